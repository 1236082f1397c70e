// Follows a pipe that someone named to the pipes that have since replaced it.
import ./diagram { Diagram, Meters }

// Where a point is now.
pub data Spot { pipe: Text, at: Meters, is_at_tee: Bool = false }

// The pipe has to be one that the diagram has had, and `at` has to be on it. A point at a split
// goes to the end of the first piece.
pub fn locate(diagram: Diagram, pipe: Str, at: Meters) -> Spot {
  var spot = Spot { pipe, at }
  while diagram.former_pipes.get(spot.pipe) is some(former) {
    match former.fate {
      :split(pieces) => {
        (piece, at_on_piece) = pieces.find(spot.at)
        is_at_tee = spot.is_at_tee or spot.at == pieces.at
        spot = Spot { ..spot, pipe: piece, at: at_on_piece, is_at_tee }
      }
    }
  }

  spot
}
