import ./edits { Edit }
import ./merge
import ./sample { dispute_valve, node, pipe, remove_valve, small_field, split, valve }

// The small field has A and B on P, with the vent X between them. After these edits, this gives
// each cavity's valves and then its vents, as in "A B: X".
fn cavities_after(edits: [Edit], closed: [Text] = ["B", "A"]) -> List<Text> {
  var diagram = small_field()
  _ = merge.merge(edit diagram, 1, [
    valve("A", "P", 100),
    valve("B", "P", 900),
    node("X", :vent),
    split("P", 500, "X"),
  ])

  _ = merge.merge(edit diagram, 2, edits)
  Network(diagram).cavities(closed).map(it => "{it.valves.join(" ")}: {it.vents.join(" ")}")
}

test "a cavity is one block from the gas, and no further" {
  expect cavities_after([]) == ["A B: X"]
  expect cavities_after([valve("C", "P", 50)], ["A", "B", "C"]) == ["A C: "]
  expect cavities_after([valve("C", "P", 100)], ["C", "B", "A"]) == ["A B C: X"]
}

test "a cavity is listed even if it doesn't lead to the work area" {
  spur = [node("J", :vent), pipe("Q", "W", "J", 9), valve("C", "Q", 0)]
  expect cavities_after(spur, ["C", "A", "B"]) == ["A B: X", "C: J"]
}

test "a disputed valve takes away the vents of a cavity that it may be in" {
  (at, vents): (Meters, Text) = each((99.99, "X"), (100, ""), (300, ""), (900, ""), (900.01, "X"))
  expect cavities_after([valve("C", "P", at), dispute_valve("C")]) == ["A B: {vents}"]
  expect cavities_after([valve("C", "P", at), remove_valve("C")]) == ["A B: X"]
}

test "a block with the cavity on both sides doesn't bound it" {
  ring = [pipe("Q", "X", "J", 9), pipe("R", "X", "J", 9), valve("C", "Q", 1)]
  expect cavities_after(ring, ["A", "B", "C"]) == ["A B: X"]
}
