// Says, for claims, where a point of a pipe goes as the pipe is split and rerouted. It shares no
// code with lineage.stet or area.stet, which are proved against it.
import ./diagram { Diagram, Fate, Meters }

pub data Point { pipe: Text, at: Meters }

pub spec fn fate_of(diagram: Diagram, pipe: Str) -> Fate? { diagram.former_pipes.row(pipe)?.fate }

// Whether a split made `next` out of `point`. A point at the tee is on both pieces.
pub spec fn is_split_to(diagram: Diagram, point: Point, next: Point) -> Bool {
  fate_of(diagram, point.pipe) is some(:split(pieces))
    and (next.pipe == pieces.first and next.at == point.at and point.at <= pieces.at
      or next.pipe == pieces.second and pieces.at.units + next.at.units == point.at.units)
}

// After a reroute, a point may be anywhere along the new route, unless that's rejected.
pub spec fn is_rerouted_to(diagram: Diagram, point: Point, next: Point) -> Bool {
  fate_of(diagram, point.pipe) == :rerouted(next.pipe)
    and not is_rejected(diagram, point.pipe)
    and (diagram.pipes.row(next.pipe)?.route else diagram.former_pipes.row(next.pipe)?.route)
      is some(route)
    and next.at <= route.length
}

// It may also be just where it was, if the old route has come back.
pub spec fn is_restored_to(diagram: Diagram, point: Point, next: Point) -> Bool {
  diagram.former_pipes.row(point.pipe) is some(former)
    and former.fate is :rerouted(_)
    and former.restored_as == next.pipe
    and next.at == point.at
}

// Whether the point can't have gone anywhere else, but for the other side of a tee.
pub spec fn is_exactly_to(diagram: Diagram, point: Point, next: Point) -> Bool {
  is_split_to(diagram, point, next)
    or is_restored_to(diagram, point, next) and is_rejected(diagram, point.pipe)
}

// A trail is a point, and then each point that it may have become in turn.
pub spec fn is_trail(diagram: Diagram, trail: [Point]) -> Bool {
  trail.size > 0 and every i in 1..trail.size {
    is_split_to(diagram, trail[i - 1], trail[i])
      or is_rerouted_to(diagram, trail[i - 1], trail[i])
      or is_restored_to(diagram, trail[i - 1], trail[i])
  }
}

// Whether the trail keeps off the old routes that have come back, except those of rejected
// reroutes.
pub spec fn is_direct(diagram: Diagram, trail: [Point]) -> Bool {
  every i in 1..trail.size {
    is_exactly_to(diagram, trail[i - 1], trail[i])
      or is_rerouted_to(diagram, trail[i - 1], trail[i])
  }
}

// A trail of any length.
pub spec data Way { points: List<Point> }

// Whether `now` is somewhere that `point` may have gone.
pub spec fn may_be_at(diagram: Diagram, point: Point, now: Point) -> Bool {
  any way: Way {
    joins(way.points, point, now) and is_trail(diagram, way.points)
  }
}

// Whether `now` is the very same point, because nothing but splits and rejected reroutes has come
// between them.
pub spec fn is_same_point(diagram: Diagram, point: Point, now: Point) -> Bool {
  any way: Way {
    joins(way.points, point, now) and is_exact(diagram, way.points)
  }
}

pub spec fn joins(trail: [Point], first: Point, last: Point) -> Bool {
  trail.size > 0 and trail[0] == first and trail[trail.size - 1] == last
}

pub spec fn is_exact(diagram: Diagram, trail: [Point]) -> Bool {
  every i in 1..trail.size { is_exactly_to(diagram, trail[i - 1], trail[i]) }
}

// Whether the list has the pipe's pieces, or its old route and, if that's asked for, its new one.
pub spec fn has_heirs_of(diagram: Diagram, pipes: [Text], pipe: Str, with_new_route: Bool) -> Bool {
  former = diagram.former_pipes.row(pipe) else return true
  (if former.restored_as is some(old_route) { pipes.has(old_route) }) and match former.fate {
    :split(pieces) => pipes.has(pieces.first) and pipes.has(pieces.second)
    :rerouted(successor) => if with_new_route { pipes.has(successor) }
    :removed => true
  }
}

pub spec fn has_its_heirs(diagram: Diagram, pipes: [Text], with_new_routes: Bool) -> Bool {
  every pipe: Text {
    if pipes.has(pipe) { has_heirs_of(diagram, pipes, pipe, with_new_routes) }
  }
}

// Any number of pipes.
pub spec data Names { pipes: List<Text> }

// Whether the pipe is `ancestor`, or has come from it. Without new routes, it's then a part of the
// ancestor's own route.
pub spec fn comes_from(diagram: Diagram, pipe: Str, ancestor: Str, with_new_routes: Bool) -> Bool {
  every names: Names {
    pipes = names.pipes
    if pipes.has(ancestor) and has_its_heirs(diagram, pipes, with_new_routes) { pipes.has(pipe) }
  }
}

pub spec fn is_any_left(diagram: Diagram, ancestor: Str, with_new_routes: Bool) -> Bool {
  any pipe: Text {
    diagram.pipes.row(pipe) is not none and comes_from(diagram, pipe, ancestor, with_new_routes)
  }
}

// A pipe's reroute is rejected while some of its old route is in the diagram, and nothing of its
// new route, or of what that became, is.
pub spec fn is_rejected(diagram: Diagram, pipe: Str) -> Bool {
  diagram.former_pipes.row(pipe) is some(former)
    and former.fate is :rerouted(new_route)
    and former.restored_as is some(old_route)
    and is_any_left(diagram, old_route, with_new_routes: false)
    and not is_any_left(diagram, new_route, with_new_routes: true)
}

pub spec fn has_standing_heirs(diagram: Diagram, pipes: [Text]) -> Bool {
  every pipe in pipes {
    has_heirs_of(diagram, pipes, pipe, not is_rejected(diagram, pipe))
  }
}

// Whether the pipe is `ancestor`, or has come from it by way of no rejected route.
pub spec fn stands_for(diagram: Diagram, pipe: Str, ancestor: Str) -> Bool {
  every pipes: List<Text> {
    if pipes.has(ancestor) and has_standing_heirs(diagram, pipes) { pipes.has(pipe) }
  }
}

// Whether the pipe is still itself, though it may have been removed.
pub spec fn has_no_heirs(diagram: Diagram, pipe: Str) -> Bool {
  fate_of(diagram, pipe) is none | some(:removed)
}
