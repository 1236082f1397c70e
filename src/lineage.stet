// Follows a pipe that someone named to the pipes that have since replaced it.
import ./diagram { Diagram, Meters, scale }

// Where a point is now. Its pipe may have been removed.
// If the point's pipe was rerouted, it's only known to be somewhere on `estimated_along`, which is
// the pipe that the first such reroute made.
pub data Spot { pipe: Text, at: Meters, is_at_tee: Bool = false, estimated_along: Text? = none }

// The pipe has to be one that the diagram has had, and `at` has to be on it. A point at a split
// goes to the end of the first piece.
pub fn locate(diagram: Diagram, pipe: Str, at: Meters) -> Spot {
  var spot = Spot { pipe, at }
  while diagram.former_pipes.get(spot.pipe) is some(former) {
    match former.fate {
      :split(pieces) => {
        (piece, at_on_piece) = pieces.find(spot.at)
        is_at_tee = spot.is_at_tee or spot.at == pieces.at
        spot = Spot { ..spot, pipe: piece, at: at_on_piece, is_at_tee }
      }
      :rerouted(successor) => {
        route = diagram.route_of(successor) else panic("a pipe's name is kept for good")
        spot.at = scale(spot.at, former.route.length, route.length)
        spot.pipe = successor
        if spot.estimated_along is none { spot.estimated_along = successor }
      }
      :removed => break
    }
  }

  spot
}

// The pipe and all that have come from it, whether or not they're still in the diagram.
pub fn family(diagram: Diagram, pipe: Str) -> List<Text> {
  var found: List<Text> = [pipe], at = 0
  while at < found.size {
    if diagram.former_pipes.get(found[at]) is some(former) {
      match former.fate {
        :split(pieces) => found.append([pieces.first, pieces.second])
        :rerouted(successor) => found.push(successor)
        :removed => {}
      }

      if former.restored_as is some(old_route) { found.push(old_route) }
    }

    at += 1
  }

  found
}
