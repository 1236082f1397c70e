import ./merge
import ./edits { Edit }
import ./sample { dispute_pipe, remove_pipe, reroute, small_field, split }

// What has become of the part of P from 100 to 500 after these edits.
fn after(edits: [Edit]) -> CurrentArea {
  var diagram = small_field()
  for change in edits { _ = merge.merge(edit diagram, diagram.revision, [change]) }
  Area { stretches: [Stretch { pipe: "P", start: 100, end: 500 }] }.current(diagram)
}

test "a stretch is split with its pipe" {
  expect after([split("P", 400, "T")]).area.stretches
    == [Stretch { pipe: "P~1", start: 100, end: 400 }, Stretch { pipe: "P~2", start: 0, end: 100 }]
  expect after([split("P", 60, "T")]).area.stretches
    == [Stretch { pipe: "P~2", start: 40, end: 440 }]
}

test "a stretch of a rerouted pipe covers the whole new route" {
  expect after([reroute("P", "R", "W", "J", 70)]).area.stretches
    == [Stretch { pipe: "R", start: 0, end: 70 }]
}

test "a removed piece is reported only if the stretch was on it" {
  expect after([split("P", 400, "T"), remove_pipe("P~2")]).removed == ["P~2"]
  expect after([split("P", 600, "T"), remove_pipe("P~2")]).removed == []
}

test "a stretch is also on an old route that has come back" {
  expect after([reroute("P", "R", "W", "J", 70), dispute_pipe("P")]).area.stretches
    == [Stretch { pipe: "R", start: 0, end: 70 }, Stretch { pipe: "P~1", start: 100, end: 500 }]
}

test "a stretch is on the route that an engineer keeps, and is lost if they keep neither" {
  var diagram = small_field()
  _ = merge.merge(edit diagram, 1, [reroute("P", "R", "W", "J", 70), dispute_pipe("P")])
  (gone, kept, lost): (List<Edit>, List<Text>, List<Text>) = each(
    ([remove_pipe("R")], ["P~1"], []),
    ([remove_pipe("P~1")], ["R"], []),
    ([remove_pipe("R"), remove_pipe("P~1")], [], ["R"]),
    // The reroute isn't rejected while its new route lives on in another, or its old one doesn't.
    ([reroute("R", "Q", "W", "S", 5)], ["Q", "P~1"], []),
    ([remove_pipe("R"), reroute("P~1", "Q", "W", "J", 5)], ["Q"], ["R"]),
  )

  _ = merge.merge(edit diagram, 2, gone, :settlement)
  current = Area { stretches: [Stretch { pipe: "P", start: 100, end: 500 }] }.current(diagram)
  expect current.area.stretches.map(it => it.pipe) == kept and current.removed == lost
}

test "a stretch is lost with a piece of its new route, while another is left" {
  var diagram = small_field()
  _ = merge.merge(edit diagram, 1, [reroute("P", "R", "W", "J", 70), split("P", 900, "T")])
  _ = merge.merge(edit diagram, 2, [remove_pipe("R~1")], :settlement)
  current = Area { stretches: [Stretch { pipe: "P", start: 100, end: 500 }] }.current(diagram)
  expect current.removed == ["R~1"]
}
