// Follows a pipe that someone named to the pipes that have since replaced it.
import ./diagram { Diagram, Meters }

// Where a point is now.
pub data Spot { pipe: Text, at: Meters }

// The pipe has to be one that the diagram has had, and `at` has to be on it. A point at a split
// goes to the end of the first piece.
pub fn locate(diagram: Diagram, pipe: Str, at: Meters) -> Spot {
  var spot = Spot { pipe, at }
  while diagram.former_pipes.get(spot.pipe) is some(former) {
    match former.fate {
      :split(pieces) => if spot.at <= pieces.at {
        spot.pipe = pieces.first
      } else {
        spot.pipe = pieces.second
        spot.at -= pieces.at
      }
    }
  }

  spot
}
