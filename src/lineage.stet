// Follows a pipe that someone named to the pipes that have since replaced it.
import ./diagram { Diagram, Meters, line_of, Reason, Route, scale }
import ./trails {
  comes_from, has_heirs_of, has_its_heirs, has_no_heirs, has_standing_heirs, is_any_left, is_exact,
  is_rejected, is_same_point, is_trail, joins, may_be_at, Names, Point, stands_for, Way,
}

// A point was at `measured` until that pipe was rerouted, and the reroute isn't rejected. So it's
// only known to be somewhere on `new_route`, which is the pipe that the reroute made.
pub data Estimate { measured: Point, new_route: Text }

// Where a point is now. Its pipe may have been removed.
pub data Spot {
  pipe: Text,
  at: Meters,
  is_at_tee: Bool = false,
  estimate: Estimate? = none,  // From the first reroute that moved it.
  forks: Forks = Forks {},
}

// What a point's way went by, up to any estimate. With these, `meeting_at` needn't follow the
// pipe's splits again, which would double the cost of a tee.
pub data Forks {
  past_tees: List<Text> = [],  // The piece that starts at each tee that was right at the point.
  rejected: List<Point> = [],  // Where it was on each pipe whose reroute is rejected.
}

// Why a valve that's put there has to be disputed.
pub fn Spot.doubt(self) -> Reason? {
  if @estimate is not none { return :estimated_place }
  if @is_at_tee { :at_a_tee } else { none }
}

pub spec fn Spot.point(self) -> Point { Point { pipe: @pipe, at: @at } }
pub spec fn Spot.is_sure(self) -> Bool { not @is_at_tee and @estimate is none }

// Whether the trail starts at that point, and goes on until it can go no further.
pub spec fn is_whole_trail(diagram: Diagram, trail: [Point], start: Point) -> Bool {
  is_trail(diagram, trail)
    and trail[0] == start
    and has_no_heirs(diagram, trail[trail.size - 1].pipe)
}

// The pipe has to be one that the diagram has had, and `at` has to be on it. A point at a split
// goes to the end of the first piece.
pub fn locate(diagram: Diagram, pipe: Str, at: Meters) -> Spot {
  claim has_no_heirs(diagram, result.pipe)
  claim may_be_at(diagram, Point { pipe, at }, result.point())
  claim if result.estimate is none { is_same_point(diagram, Point { pipe, at }, result.point()) }

  claim if result.estimate is some(estimate) {
    stands_for(diagram, result.pipe, estimate.new_route)
  }

  // Unless it says that it's in doubt, there's nowhere else that the point could be.
  claim every trail: List<Point> {
    if result.is_sure() and is_whole_trail(diagram, trail, Point { pipe, at }) {
      trail[trail.size - 1] == result.point()
    }
  }

  var spot = Spot { pipe, at }, forks = Forks {}
  spec var way = Way { points: [spot.point()] }
  while diagram.former_pipes.get(spot.pipe) is some(former) {
    invariant joins(way.points, Point { pipe, at }, spot.point()) and is_trail(diagram, way.points)
    invariant if spot.estimate is none { is_exact(diagram, way.points) }
    invariant every trail: List<Point> {
      if spot.is_sure() and is_whole_trail(diagram, trail, Point { pipe, at }) {
        way.points.size <= trail.size and trail[way.points.size - 1] == spot.point()
      }
    }

    match former.fate {
      :split(pieces) => {
        (piece, at_on_piece) = pieces.find(spot.at)
        is_at_tee = spot.is_at_tee or spot.at == pieces.at
        if spot.at == pieces.at and spot.estimate is none { forks.past_tees.push(pieces.second) }
        spot = Spot { ..spot, pipe: piece, at: at_on_piece, is_at_tee }
      }
      :rerouted(successor) => if kept_route(diagram, spot.pipe) is some(old_route) {
        if spot.estimate is none { forks.rejected.push(Point { pipe: spot.pipe, at: spot.at }) }
        spot.pipe = old_route
      } else {
        if spot.estimate is none {
          measured = Point { pipe: spot.pipe, at: spot.at }
          spot.estimate = Estimate { measured, new_route: successor }
        }

        route = diagram.route_of(successor) else panic("a pipe's name is kept for good")
        spot.at = scale(spot.at, former.route.length, route.length)
        spot.pipe = successor
      }
      :removed => break
    }

    spec way = Way { points: way.points + [spot.point()] }
  }

  Spot { ..spot, forks }
}

// The pieces that meet at the point where something was measured. Any of them may have been removed
// or rerouted since.
pub data Meeting {
  first: Point,      // Where the point is on the first of them.
  past: List<Text>,  // The others, which start there.
  // Where it is on each pipe that they stand for, as its reroute is rejected.
  rejected: List<Point>,
}

pub fn meeting_at(diagram: Diagram, spot: Spot) -> Meeting {
  first = spot.estimate?.measured else Point { pipe: spot.pipe, at: spot.at }
  var meeting = Meeting { first, past: [], rejected: spot.forks.rejected }
  var waiting = copy spot.forks.past_tees
  while waiting.pop() is some(name) {
    match diagram.former_pipes.get(name)?.fate {
      some(:split(pieces)) => {
        if pieces.at == 0 { waiting.push(pieces.second) }
        waiting.push(pieces.first)
      }
      some(:rerouted(_)) if kept_route(diagram, name) is some(old_route) => {
        meeting.rejected.push(Point { pipe: name, at: 0 })
        waiting.push(old_route)
      }
      else => meeting.past.push(name)
    }
  }

  meeting
}

// Returns the old route of a pipe whose reroute is rejected, and otherwise none.
pub fn kept_route(diagram: Diagram, pipe: Str) -> Text? {
  claim (result is not none) == is_rejected(diagram, pipe)
  claim if result is not none { result == diagram.former_pipes.row(pipe)?.restored_as }

  former = try diagram.former_pipes.get(pipe)
  :rerouted(new_route) = former.fate else return none
  old_route = try former.restored_as
  is_kept = has_any_left(diagram, old_route, with_new_routes: false)
    and not has_any_left(diagram, new_route, with_new_routes: true)
  if is_kept { old_route } else { none }
}

// Whether the pipe, or any that has come from it, is in the diagram. It stops at the first, since
// a line may have thousands of pieces.
fn has_any_left(diagram: Diagram, pipe: Str, with_new_routes: Bool) -> Bool {
  claim result == is_any_left(diagram, pipe, with_new_routes)

  if diagram.pipes.has(pipe) { return true }
  var gone: List<Text> = [pipe]
  spec var seen = Names { pipes: [pipe] }
  while gone.pop() is some(name) {
    invariant seen.pipes.has(pipe) and every each: Text {
      if seen.pipes.has(each) {
        diagram.pipes.row(each) is none
          and (gone.has(each) or has_heirs_of(diagram, seen.pipes, each, with_new_routes))
      }
    }

    invariant every each in gone { comes_from(diagram, each, pipe, with_new_routes) }

    next = heirs(diagram, name, with_new_routes)
    if next.any(heir => diagram.pipes.has(heir)) { return true }
    spec seen = Names { pipes: seen.pipes + next }
    gone.append(next)
  }

  prove has_its_heirs(diagram, seen.pipes, with_new_routes)
  false
}

// The pipes that were drawn in this one's place.
fn heirs(diagram: Diagram, pipe: Str, with_new_route: Bool) -> List<Text> {
  former = diagram.former_pipes.get(pipe) else return []
  var found = List<Text>()
  match former.fate {
    :split(pieces) => found.append([pieces.first, pieces.second])
    :rerouted(successor) => if with_new_route { found.push(successor) }
    :removed => {}
  }

  if former.restored_as is some(old_route) { found.push(old_route) }
  found
}

// The pipe and all that have come from it, whether or not they're still in the diagram.
pub fn family(diagram: Diagram, pipe: Str, with_rejected: Bool = true) -> List<Text> {
  claim result.has(pipe) and has_standing_heirs(diagram, result)
  claim if with_rejected { has_its_heirs(diagram, result, with_new_routes: true) }

  var found: List<Text> = [pipe], at = 0
  while at < found.size {
    invariant every i in 0..at {
      has_heirs_of(diagram, found, found[i], with_rejected or not is_rejected(diagram, found[i]))
    }

    with_new_route = with_rejected or kept_route(diagram, found[at]) is none
    found.append(heirs(diagram, found[at], with_new_route))
    at += 1
  }

  found
}

// Where a node already is along a piece's line. `before` has the pieces between it and the piece's
// `from` end, and `after` those between the `to` end and it. Each is none if it isn't on that side.
pub data Sides { before: List<Text>? = none, after: List<Text>? = none }

// The spot's piece has to be in the diagram, though those between may have left it. If the node is
// right at the spot, only that side is given.
pub fn find_node(diagram: Diagram, spot: Spot, node: Str) -> Sides {
  // These save walking a long line for each tee that's new, or that's reported again.
  piece = spot.pipe
  Route { from, to, length } = diagram.pipe(piece).route
  if spot.at == 0 and from == node { return Sides { before: [] } }
  if spot.at == length and to == node { return Sides { after: [] } }
  if not diagram.is_on_line(node, line_of(piece)) { return Sides {} }

  line = pieces_in_order(diagram, line_of(piece))
  position = line.find(piece) else panic("each pipe in the diagram is a piece of its line")
  routes = line.map(name => diagram.route_of(name) else panic("a pipe's name is kept for good"))
  first = routes[..position + 1].find_last_where(route => route.from == node)
  count = routes[position..].find_where(route => route.to == node)
  Sides {
    before: first.map(at => copy line[at..position]),
    after: count.map(more => copy line[position + 1..position + 1 + more]),
  }
}

// The pieces that make up a pipe's own route, from its `from` end. Some may have left the diagram.
fn pieces_in_order(diagram: Diagram, pipe: Str) -> List<Text> {
  var found = List<Text>(), waiting: List<Text> = [pipe]
  while waiting.pop() is some(name) {
    former = diagram.former_pipes.get(name)
    if former?.fate is some(:split(pieces)) {
      waiting.append([pieces.second, pieces.first])
    } else if former?.restored_as is some(old_route) {
      waiting.push(old_route)
    } else {
      found.push(name)
    }
  }

  found
}
