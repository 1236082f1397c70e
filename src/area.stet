// A plan's work area.
import json { Json }
import ./diagram { Diagram, Meters }

// Part of a pipe, including both ends. So a valve at either of those is inside the work area.
pub data Stretch { pipe: Text, start: Meters, end: Meters } where start <= end

pub data Area { nodes: List<Text> = [], stretches: List<Stretch> = [] }
pub Area is Json

// `area` only names pipes that are in the diagram. `removed` has those that the rest of it was on.
pub data CurrentArea { area: Area, removed: List<Text> }

// Follows an area through the splits and reroutes since it was saved. Nobody knows which part of a
// new route a stretch of the old one is, so the stretch grows to cover all of it.
pub fn Area.current(self, diagram: Diagram) -> CurrentArea {
  // Nothing is left out that still has its name.
  claim result.area.nodes == @nodes
  claim every stretch in @stretches {
    if diagram.former_pipes.row(stretch.pipe) is none { result.area.stretches.has(stretch) }
  }

  var current = CurrentArea { area: Area { nodes: @nodes }, removed: [] }
  var waiting = @stretches.reversed()
  while waiting.pop() is some(stretch) {
    invariant every saved in @stretches {
      if diagram.former_pipes.row(saved.pipe) is none {
        waiting.has(saved) or current.area.stretches.has(saved)
      }
    }

    Stretch { pipe, start, end } = stretch
    match diagram.former_pipes.get(pipe)?.fate {
      none => current.area.stretches.push(stretch)
      some(:removed) => current.removed.push(pipe)
      some(:rerouted(successor)) => {
        route = diagram.route_of(successor) else panic("a pipe's name is kept for good")
        waiting.push(Stretch { pipe: successor, start: 0, end: route.length })
      }
      some(:split(pieces)) => {
        at = pieces.at
        if end >= at {
          waiting.push(Stretch { pipe: pieces.second, start: max(start, at) - at, end: end - at })
        }

        if start <= at {
          waiting.push(Stretch { pipe: pieces.first, start, end: min(end, at) })
        }
      }
    }
  }

  current
}
