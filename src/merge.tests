import ./sample { node, pipe, pipes_of, small_field, split }

test "a technician can add a gas source, but not take one away" {
  var diagram = small_field()
  outcomes = merge(edit diagram, [node("W", :junction), node("J", :supply), node("S", :equipment)])
  expect outcomes.map(it => it.effect) == [:overruled, :applied, :unchanged]
  expect diagram.nodes.get("W") == :well and diagram.nodes.get("J") == :supply
}

test "two people may report the same pipe, but not give two pipes one name" {
  var diagram = small_field()
  expect merge(edit diagram, [pipe("P", "W", "S", 1000)])[0].effect == :unchanged
  expect merge(edit diagram, [pipe("P", "W", "J", 1000)]) fails Refused { mistake: :name_taken, .. }
}

test "a split of a pipe that has already been split lands on the right piece" {
  var diagram = small_field()
  expect merge(edit diagram, [split("P", 400, "T")])[0].pieces == ["P~1", "P~2"]
  late = merge(edit diagram, [split("P", 650.25, "U")])[0]
  expect late.effect == :relocated and late.pipe == "P~2" and late.at == 250.25
  expect pipes_of(diagram) == ["P~1 W-T 400.00", "P~3 T-U 250.25", "P~4 U-S 349.75"]
}

test "two people may find the same tee, under one name or two" {
  var diagram = small_field()
  outcomes = merge(edit diagram, [split("P", 400, "T"), split("P", 400, "T"), split("P", 400, "U")])
  expect outcomes.map(it => it.effect) == [:applied, :unchanged, :relocated]
  expect pipes_of(diagram) == ["P~2 T-S 600.00", "P~3 W-U 400.00", "P~4 U-T 0.00"]
}

test "a split has to be on a pipe, and the pipe's name stays taken" {
  var diagram = small_field()
  expect merge(edit diagram, [split("Q", 1, "T")]) fails Refused { mistake: :unknown_pipe, .. }
  expect merge(edit diagram, [split("P", 1000.01, "T")]) fails Refused {
    mistake: :off_the_pipe,
    ..,
  }

  expect merge(edit diagram, [split("P", 1, "T"), pipe("P", "W", "J", 5)]) fails Refused {
    edit_index: 1,
    mistake: :name_taken,
  }
}
