import ./sample { node, pipe, small_field }

test "a technician can add a gas source, but not take one away" {
  var diagram = small_field()
  outcomes = merge(edit diagram, [node("W", :junction), node("J", :supply), node("S", :equipment)])
  expect outcomes.map(it => it.effect) == [:overruled, :applied, :unchanged]
  expect diagram.nodes.get("W") == :well and diagram.nodes.get("J") == :supply
}

test "two people may report the same pipe, but not give two pipes one name" {
  var diagram = small_field()
  expect merge(edit diagram, [pipe("P", "W", "S", 1000)])[0].effect == :unchanged
  expect merge(edit diagram, [pipe("P", "W", "J", 1000)]) fails Refused { mistake: :name_taken, .. }
}
