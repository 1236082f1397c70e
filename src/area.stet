// A plan's work area.
import json { Json }
import ./diagram { Diagram, FormerPipe, Meters, Pieces }

// Part of a pipe, including both ends. So a valve at either of those is inside the work area.
pub data Stretch { pipe: Text, start: Meters, end: Meters } where start <= end

pub data Area { nodes: List<Text> = [], stretches: List<Stretch> = [] }
pub Area is Json

// `area` only names pipes that are in the diagram. `removed` has those that the rest of it was on.
pub data CurrentArea { area: Area, removed: List<Text> }

// A stretch that's still to be followed. If it's on an old route that has come back, the new route
// stands for it too, so the area doesn't lose it if it's removed.
data Lead { stretch: Stretch, is_on_old_route: Bool = false }

// Follows an area through the splits and reroutes since it was saved.
pub fn Area.current(self, diagram: Diagram) -> CurrentArea {
  // Nothing is left out that still has its name.
  claim result.area.nodes == @nodes
  claim every stretch in @stretches {
    if diagram.former_pipes.row(stretch.pipe) is none { result.area.stretches.has(stretch) }
  }

  var current = CurrentArea { area: Area { nodes: @nodes }, removed: [] }
  var waiting = @stretches.reversed().map(stretch => Lead { stretch })
  while waiting.pop() is some(lead) {
    invariant every saved in @stretches {
      if diagram.former_pipes.row(saved.pipe) is none {
        waiting.has(Lead { stretch: saved }) or current.area.stretches.has(saved)
      }
    }

    match diagram.former_pipes.get(lead.stretch.pipe) {
      none => current.area.stretches.push(lead.stretch)
      some(former) if former.fate is :removed => {
        if not lead.is_on_old_route { current.removed.push(lead.stretch.pipe) }
      }
      some(former) => lead.push_heirs(diagram, former, edit waiting)
    }
  }

  current
}

// Nobody knows which part of a new route a stretch of the old one is, so the stretch grows to cover
// all of it. What's pushed last is followed first.
fn Lead.push_heirs(self, diagram: Diagram, former: FormerPipe, edit waiting: List<Lead>) {
  Stretch { start, end, .. } = @stretch
  match former.fate {
    :removed => {}
    :rerouted(successor) => {
      if former.restored_as is some(pipe) {
        waiting.push(Lead { stretch: Stretch { pipe, start, end }, is_on_old_route: true })
      }

      route = diagram.route_of(successor) else panic("a pipe's name is kept for good")
      waiting.push(Lead {
        ..self,
        stretch: Stretch { pipe: successor, start: 0, end: route.length },
      })
    }
    :split(Pieces { at, first, second }) => {
      if end >= at {
        stretch = Stretch { pipe: second, start: max(start, at) - at, end: end - at }
        waiting.push(Lead { ..self, stretch })
      }

      if start <= at {
        waiting.push(Lead { ..self, stretch: Stretch { pipe: first, start, end: min(end, at) } })
      }
    }
  }
}
