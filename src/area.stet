// A plan's work area.
import json { Json }
import ./diagram { Diagram, FormerPipe, Meters, Pieces }
import ./lineage
import ./trails { fate_of, is_direct, is_rerouted_to, is_restored_to, is_split_to, is_trail, Point }

// Part of a pipe, including both ends. So a valve at either of those is inside the work area.
pub data Stretch { pipe: Text, start: Meters, end: Meters } where start <= end

pub data Area { nodes: List<Text> = [], stretches: List<Stretch> = [] }
pub Area is Json

// `area` only names pipes that are in the diagram. `removed` has those that the rest of it was on.
pub data CurrentArea { area: Area, removed: List<Text> }

pub spec fn Stretch.has(self, point: Point) -> Bool {
  point.pipe == @pipe and @start <= point.at <= @end
}

pub spec fn Area.has(self, point: Point) -> Bool {
  any stretch in @stretches { stretch.has(point) }
}

// Whether it has the point where a trail ends, or else reports that point's pipe as removed.
pub spec fn CurrentArea.accounts_for(self, diagram: Diagram, trail: [Point]) -> Bool {
  last = trail.last() else return true
  match fate_of(diagram, last.pipe) {
    none => @area.has(last)
    some(:removed) => @removed.has(last.pipe) or not is_direct(diagram, trail)
    some(:split(_) | :rerouted(_)) => true  // The trail goes on.
  }
}

// Whether no part of the saved area is left out, wherever it may be now.
pub spec fn CurrentArea.covers(self, diagram: Diagram, saved: Area) -> Bool {
  @area.nodes == saved.nodes and every trail: List<Point> {
    if is_trail(diagram, trail) and saved.has(trail[0]) { @accounts_for(diagram, trail) }
  }
}

// A stretch that's still to be followed. If it's on an old route that has come back, and the
// reroute isn't rejected, the new route stands for it too. So the area doesn't lose it if it's
// removed.
data Lead { stretch: Stretch, is_on_old_route: Bool = false }

// Whether the lead has that step of the trail, and would report the trail's end if it's removed.
spec fn Lead.is_on(self, diagram: Diagram, trail: [Point], step: Int) -> Bool {
  0 <= step < trail.size
    and @stretch.has(trail[step])
    and not (@is_on_old_route and is_direct(diagram, trail))
}

spec fn is_awaited(diagram: Diagram, waiting: [Lead], trail: [Point]) -> Bool {
  any lead in waiting {
    any step in 0..trail.size { lead.is_on(diagram, trail, step) }
  }
}

// Follows an area through the splits and reroutes since it was saved.
pub fn Area.current(self, diagram: Diagram) -> CurrentArea {
  claim result.covers(diagram, self)
  claim every pipe in result.removed { fate_of(diagram, pipe) == :removed }

  // A stretch whose pipe still has its name is kept as it is.
  claim every stretch in @stretches {
    if diagram.former_pipes.row(stretch.pipe) is none { result.area.stretches.has(stretch) }
  }

  var current = CurrentArea { area: Area { nodes: @nodes }, removed: [] }
  var waiting = @stretches.reversed().map(stretch => Lead { stretch })
  while waiting.pop() is some(lead) {
    invariant every saved in @stretches {
      if diagram.former_pipes.row(saved.pipe) is none {
        waiting.has(Lead { stretch: saved }) or current.area.stretches.has(saved)
      }
    }

    invariant every pipe in current.removed { fate_of(diagram, pipe) == :removed }
    invariant every trail: List<Point> {
      if is_trail(diagram, trail) and @has(trail[0]) {
        current.accounts_for(diagram, trail) or is_awaited(diagram, waiting, trail)
      }
    }

    match diagram.former_pipes.get(lead.stretch.pipe) {
      none => current.area.stretches.push(lead.stretch)
      some(former) if former.fate is :removed => {
        if not lead.is_on_old_route { current.removed.push(lead.stretch.pipe) }
      }
      some(former) => lead.push_heirs(diagram, former, edit waiting)
    }
  }

  current
}

// Whether some point of the trail is on one of the stretches, unless the trail stops at a split.
pub spec fn is_met(diagram: Diagram, stretches: [Stretch], trail: [Point]) -> Bool {
  last = trail.last() else return true
  fate_of(diagram, last.pipe) is some(:split(_)) or any stretch in stretches {
    any step in 0..trail.size { stretch.has(trail[step]) }
  }
}

// Follows a stretch through splits, which are final, but not through a reroute, which may yet be
// disputed or rejected.
pub fn Stretch.pieces(self, diagram: Diagram) -> List<Stretch> {
  claim every trail: List<Point> {
    if is_trail(diagram, trail) and @has(trail[0]) { is_met(diagram, result, trail) }
  }

  var found = List<Stretch>(), waiting: List<Lead> = [Lead { stretch: self }]
  while waiting.pop() is some(lead) {
    invariant every trail: List<Point> {
      if is_trail(diagram, trail) and @has(trail[0]) {
        is_met(diagram, found, trail) or is_awaited(diagram, waiting, trail)
      }
    }

    match diagram.former_pipes.get(lead.stretch.pipe) {
      some(former) if former.fate is :split(_) => lead.push_heirs(diagram, former, edit waiting)
      else => found.push(lead.stretch)
    }
  }

  found
}

// Nobody knows which part of a new route a stretch of the old one is, so the stretch grows to cover
// all of it. What's pushed last is followed first.
fn Lead.push_heirs(self, diagram: Diagram, former: FormerPipe, edit waiting: List<Lead>) {
  proved require diagram.former_pipes.row(@stretch.pipe) == former
  claim every lead in old waiting { waiting.has(lead) }
  claim every trail: List<Point> {
    every step in 0..trail.size - 1 {
      if is_trail(diagram, trail) and @is_on(diagram, trail, step) {
        any heir in waiting { heir.is_on(diagram, trail, step + 1) }
      }
    }
  }

  Stretch { start, end, .. } = @stretch
  match former.fate {
    :removed => {}
    :rerouted(successor) => {
      if lineage.kept_route(diagram, @stretch.pipe) is some(pipe) {
        waiting.push(Lead { ..self, stretch: Stretch { pipe, start, end } })
        return
      }

      if former.restored_as is some(pipe) {
        waiting.push(Lead { stretch: Stretch { pipe, start, end }, is_on_old_route: true })
      }

      route = diagram.route_of(successor) else panic("a pipe's name is kept for good")
      waiting.push(Lead {
        ..self,
        stretch: Stretch { pipe: successor, start: 0, end: route.length },
      })
    }
    :split(Pieces { at, first, second }) => {
      if end >= at {
        stretch = Stretch { pipe: second, start: max(start, at) - at, end: end - at }
        waiting.push(Lead { ..self, stretch })
      }

      if start <= at {
        waiting.push(Lead { ..self, stretch: Stretch { pipe: first, start, end: min(end, at) } })
      }
    }
  }
}
