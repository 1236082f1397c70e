import ./merge
import ./edits { Edit }
import ./sample { dispute_pipe, remove_pipe, reroute, small_field, split }

// What has become of the part of P from 100 to 500 after these edits.
fn after(edits: [Edit]) -> CurrentArea {
  var diagram = small_field()
  for change in edits { _ = merge.merge(edit diagram, diagram.revision, [change]) }
  Area { stretches: [Stretch { pipe: "P", start: 100, end: 500 }] }.current(diagram)
}

test "a stretch is split with its pipe" {
  expect after([split("P", 400, "T")]).area.stretches
    == [Stretch { pipe: "P~1", start: 100, end: 400 }, Stretch { pipe: "P~2", start: 0, end: 100 }]
  expect after([split("P", 60, "T")]).area.stretches
    == [Stretch { pipe: "P~2", start: 40, end: 440 }]
}

test "a stretch of a rerouted pipe covers the whole new route" {
  expect after([reroute("P", "R", "W", "J", 70)]).area.stretches
    == [Stretch { pipe: "R", start: 0, end: 70 }]
}

test "a removed piece is reported only if the stretch was on it" {
  expect after([split("P", 400, "T"), remove_pipe("P~2")]).removed == ["P~2"]
  expect after([split("P", 600, "T"), remove_pipe("P~2")]).removed == []
}

test "a stretch is also on an old route that has come back" {
  expect after([reroute("P", "R", "W", "J", 70), dispute_pipe("P")]).area.stretches
    == [Stretch { pipe: "R", start: 0, end: 70 }, Stretch { pipe: "P~1", start: 100, end: 500 }]
}

test "a stretch is lost with its new route, but not with its old one" {
  var diagram = small_field()
  _ = merge.merge(edit diagram, 1, [reroute("P", "R", "W", "J", 70), dispute_pipe("P")])
  (gone, lost) = each(("R", true), ("P~1", false))
  _ = merge.merge(edit diagram, 2, [remove_pipe(gone)], :settlement)
  current = Area { stretches: [Stretch { pipe: "P", start: 100, end: 500 }] }.current(diagram)
  expect current.removed.size == if lost { 1 } else { 0 }
  expect current.area.stretches.size == 1
}
