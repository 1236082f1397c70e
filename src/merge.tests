import ./diagram { Distance }
import ./sample {
  node, pipe, pipes_of, place_of, reroute, retag, retagged_field, small_field, split, valve,
}

test "a technician can add a gas source, but not take one away" {
  var diagram = small_field()
  outcomes =
    merge(edit diagram, 1, [node("W", :junction), node("J", :supply), node("S", :equipment)])
  expect outcomes.map(it => it.effect) == [:overruled, :applied, :unchanged]
  expect diagram.nodes.get("W") == :well and diagram.nodes.get("J") == :supply
}

test "a vent is merged like any other node" {
  var diagram = small_field()
  outcomes = merge(edit diagram, 1, [node("W", :vent), node("J", :vent), node("J", :vent)])
  expect outcomes.map(it => it.effect) == [:overruled, :applied, :unchanged]
  _ = merge(edit diagram, 1, [split("P", 500, "J")])
  expect diagram.nodes.get("J") == :vent
}

test "two people may report the same pipe, but not give two pipes one name" {
  var diagram = small_field()
  expect merge(edit diagram, 1, [pipe("P", "W", "S", 1000)])[0].effect == :unchanged
  expect merge(edit diagram, 1, [pipe("P", "W", "J", 1000)]) fails Refused {
    mistake: :name_taken,
    ..,
  }
}

test "a split of a pipe that has already been split lands on the right piece" {
  var diagram = small_field()
  expect merge(edit diagram, 1, [split("P", 400, "T")])[0].pieces == ["P~1", "P~2"]
  late = merge(edit diagram, 1, [split("P", 650.25, "U")])[0]
  expect late.effect == :relocated and late.pipe == "P~2" and late.at == 250.25
  expect pipes_of(diagram) == ["P~1 W-T 400.00", "P~3 T-U 250.25", "P~4 U-S 349.75"]
}

test "two people may find the same tee, under one name or two" {
  var diagram = small_field()
  outcomes =
    merge(edit diagram, 1, [split("P", 400, "T"), split("P", 400, "T"), split("P", 400, "U")])
  expect outcomes.map(it => it.effect) == [:applied, :unchanged, :relocated]
  expect pipes_of(diagram) == ["P~2 T-S 600.00", "P~3 W-U 400.00", "P~4 U-T 0.00"]
}

test "a split has to be on a pipe, and the pipe's name stays taken" {
  var diagram = small_field()
  expect merge(edit diagram, 1, [split("Q", 1, "T")]) fails Refused { mistake: :unknown_pipe, .. }
  expect merge(edit diagram, 1, [split("P", 1000.01, "T")]) fails Refused {
    mistake: :off_the_pipe,
    ..,
  }

  expect merge(edit diagram, 1, [split("P", 1, "T"), pipe("P", "W", "J", 5)]) fails Refused {
    edit_index: 1,
    mistake: :name_taken,
  }
}

test "a valve isn't put on someone else's piece that has the name its author guessed" {
  var diagram = small_field()
  _ = merge(edit diagram, 1, [split("P", 100, "T")])
  var guessed = copy diagram
  expect merge(edit guessed, 1, [split("P", 400, "U"), valve("V", "P~2", 50)]) fails Refused {
    edit_index: 1,
    mistake: :unseen_piece,
  }

  _ = merge(edit diagram, 1, [split("P", 400, "U"), valve("V", "P", 450)])
  expect place_of(diagram, "V") == "P~4 50.00" and diagram.pipe("P~4").route.from == "U"
}

test "an edit may only name a piece that was in its base revision" {
  change = each(
    split("P~2", 5, "U"),
    reroute("P~2", "R", "T", "J", 5),
    valve("V", "P~2", 5),
    sample.remove_pipe("P~2"),
    sample.dispute_pipe("P~2"),
    sample.confirm_pipe("P~2"),
  )

  var own = small_field(), stale = small_field()
  expect merge(edit own, 1, [split("P", 400, "T"), change], :settlement) fails Refused {
    mistake: :unseen_piece,
    ..,
  }

  _ = merge(edit stale, 1, [split("P", 400, "T")])
  var seen = copy stale
  expect merge(edit stale, 1, [change]) fails Refused { mistake: :unseen_piece, .. }
  expect merge(edit seen, 2, [change], :settlement).size == 1
}

// Two people make these edits offline, on the diagram as it is. The test runs once for each order.
fn merge_in_each_order(edit diagram: Diagram, one: Edit, other: Edit) {
  base_revision = diagram.revision
  for change in each([one, other], [other, one]) {
    _ = merge(edit diagram, base_revision, [change])
  }
}

test "a valve ends up in the same place, whether it or a split arrives first" {
  var diagram = small_field()
  merge_in_each_order(edit diagram, valve("V", "P", 700), split("P", 400, "T"))
  expect place_of(diagram, "V") == "P~2 300.00"
}

test "a valve at the same point as a tee is disputed, whichever arrives first" {
  var diagram = small_field()
  merge_in_each_order(edit diagram, valve("V", "P", 400), split("P", 400, "T"))
  expect place_of(diagram, "V") == "P~1 400.00 at_a_tee"
}

test "a valve beside one tee is disputed by another there that its author hadn't seen" {
  var diagram = small_field()
  _ = merge(edit diagram, 1, [split("P", 400, "T"), valve("V", "P", 700)])
  (is_reroute, is_tee_first) = (each(false, true), each(false, true))
  beside: List<Edit> = if is_reroute {
    [reroute("P~2", "R", "T", "J", 5, [("V", 0)])]
  } else {
    [sample.remove_valve("V"), valve("V", "P~2", 0)]
  }

  trips: List<(Int, List<Edit>)> = [(2, beside), (1, [split("P", 400, "U")])]
  for (base_revision, edits) in if is_tee_first { trips.reversed() } else { trips } {
    _ = merge(edit diagram, base_revision, edits)
  }

  // A reroute that the tee has contested doesn't move the valve.
  place = if is_reroute and is_tee_first { "P~2 300.00 two_places" } else { " 0.00 at_a_tee" }
  expect place_of(diagram, "V").ends_with(place)
}

test "a reroute disputes its valve at an unseen tee that an earlier release drew" {
  var diagram = small_field()
  _ = merge(edit diagram, 1, [split("P", 400, "T"), valve("V", "P", 700)])
  _ = merge(edit diagram, 1, [split("P", 400, "U")])
  _ = diagram.pipes.update("P~2", it => { it.reported = 2 })  // That release didn't report this.
  _ = merge(edit diagram, 2, [reroute("P~2", "R", "T", "J", 5, [("V", 0)])])
  expect place_of(diagram, "V") == "R 0.00 at_a_tee"
}

test "a tee at the end of one pipe doesn't dispute a valve at the end of another" {
  var diagram = small_field()
  _ = merge(edit diagram, 1, [pipe("Q", "S", "J", 9)])
  merge_in_each_order(edit diagram, split("Q", 0, "T"), valve("V", "P", 1000))
  expect place_of(diagram, "V") == "P 1000.00"
}

test "a tee at one end of a loop doesn't dispute a valve at its other end" {
  var diagram = small_field()
  _ = merge(edit diagram, 1, [pipe("Q", "S", "S", 9)])
  at: Meters = each(0, 9)
  merge_in_each_order(edit diagram, split("Q", 9 - at, "T"), valve("V", "Q", at))
  expect diagram.valve("V") is some(found) and not diagram.is_disputed(found)
}

test "a valve beside a tee is disputed by an unseen one, though both pieces have been rerouted" {
  var diagram = small_field()
  _ = merge(edit diagram, 1, [split("P", 400, "T")])
  _ = merge(edit diagram, 2, [reroute("P~1", "Q", "W", "T", 5), reroute("P~2", "R", "T", "S", 5)])
  trips: List<(Int, Edit)> = [(3, valve("V", "R", 0)), (1, split("P", 400, "U"))]
  for (base_revision, change) in each(copy trips, trips.reversed()) {
    _ = merge(edit diagram, base_revision, [change])
  }

  expect place_of(diagram, "V") == "R 0.00 at_a_tee"
}

test "a valve beside a tee is disputed by an unseen one, on a route that's been away" {
  var diagram = small_field()
  _ = merge(edit diagram, 1, [split("P", 400, "T")])
  trips: List<(Int, Edit)> = [(2, reroute("P~2", "R", "T", "J", 5)), (1, split("P", 400, "U"))]

  // A tee that comes first contests the reroute, unless its author had seen that tee.
  informed: List<(Int, Edit)> = [trips[1], (3, trips[0].1)]
  (arrivals, kept) = each((copy trips, "P~5"), (trips.reversed(), "P~2"), (informed, "P~5"))
  for (base_revision, change) in arrivals { _ = merge(edit diagram, base_revision, [change]) }

  _ = merge(edit diagram, 4, [sample.dispute_pipe("P~2")])
  _ = merge(edit diagram, 5, [sample.remove_pipe("R"), sample.confirm_pipe(kept)], :settlement)
  _ = merge(edit diagram, 2, [valve("V", "P~2", 0)])
  _ = merge(edit diagram, 4, [valve("SEEN", "P~2", 0)])
  expect place_of(diagram, "V") == "{kept} 0.00 at_a_tee"
  expect place_of(diagram, "SEEN") == "{kept} 0.00"
}

// The small field, with the tee T at 400 of P, and the pieces before and past it. P may have had a
// reroute rejected first.
fn teed_field(is_on_old_route: Bool) -> (Diagram, List<Text>) {
  var diagram = small_field()
  if is_on_old_route { sample.reject_detour(edit diagram, "P") }
  pieces = merge(edit diagram, 1, [split("P", 400, "T")])[0].pieces else panic("it wasn't split")
  (diagram, pieces)
}

fn settle(edit diagram: Diagram, edits: [Edit]) {
  _ = merge(edit diagram, diagram.revision, edits, :settlement)
}

// What happens to the pipe that a valve is on. Removing it after `both_routes` rejects the reroute.
type Upset = removal | reroute | both_routes

test "a valve beside a tee is disputed by an unseen one, whatever had become of its piece" (
  is_on_old_route: Bool,
  is_past: Bool,
  upsets: List<Upset>,
) {
  (first, pieces) = teed_field(is_on_old_route)
  var diagram = first
  at: Meters = if is_past { 0 } else { 400 }
  (piece, from, to) = if is_past { (pieces[1], "T", "J") } else { (pieces[0], "J", "T") }
  settle(edit diagram, [valve("V", piece, at)])
  for number, upset in upsets {
    name = diagram.valves.get("V")?.pipe else panic("a valve keeps its row")
    rerouted = reroute(name, "R{number}", from, to, 400, [("V", at)])
    settle(edit diagram, match upset {
      :removal => [sample.remove_pipe(name)]
      :reroute => [rerouted]
      :both_routes => [rerouted, sample.dispute_pipe(name)]
    })
  }

  _ = merge(edit diagram, 1, [split("P", 400, "U")])
  _ = merge(edit diagram, 1, [sample.dispute_pipe("P")])
  settle(edit diagram, diagram.pipes.all().keys().map(name => sample.confirm_pipe(name)))
  expect place_of(diagram, "V").contains("at_a_tee")
}

test "a valve that's reported twice is disputed only if the places differ" {
  var diagram = small_field()
  _ = merge(edit diagram, 1, [valve("V", "P", 700), split("P", 400, "T")])
  expect merge(edit diagram, 1, [valve("V", "P", 700)])[0].effect == :unchanged
  expect merge(edit diagram, 1, [valve("V", "P", 100)])[0].reason == :two_places
  expect place_of(diagram, "V") == "P~2 300.00 two_places"
}

test "a valve is moved by removing it and inserting it again" {
  var diagram = small_field()
  _ = merge(edit diagram, 1, [valve("V", "P", 700)])
  _ = merge(edit diagram, 2, [sample.remove_valve("V"), valve("V", "P", 20)])
  expect place_of(diagram, "V") == "P 20.00"
}

test "a valve that one person removes and another finds is disputed, whichever arrives first" {
  var diagram = small_field()
  _ = merge(edit diagram, 1, [valve("V", "P", 700)])
  merge_in_each_order(edit diagram, valve("V", "P", 700), sample.remove_valve("V"))
  expect place_of(diagram, "V") == "P 700.00 contested_removal"
}

test "a report against a valve that's gone still disputes it for whoever puts it back" {
  var diagram = small_field()
  _ = merge(edit diagram, 1, [valve("V", "P", 700)])
  _ = merge(edit diagram, 2, [sample.remove_valve("V")])
  _ = merge(edit diagram, 2, [each(sample.remove_valve("V"), sample.dispute_valve("V"))])
  _ = merge(edit diagram, 3, [valve("V", "P", 700)])
  expect diagram.valve("V") is some(found) and diagram.is_disputed(found)
}

test "a valve is disputed if one person removes its pipe and another finds it elsewhere" {
  var diagram = small_field()
  _ = merge(edit diagram, 1, [pipe("Q", "W", "S", 9), valve("V", "P", 700)])
  merge_in_each_order(edit diagram, sample.remove_pipe("P"), valve("V", "Q", 1))
  expect diagram.valve("V") is some(found) and diagram.is_disputed(found)
}

test "a valve that went with its pipe may be removed by anyone, and reused by whoever saw that" {
  var diagram = small_field()
  _ = merge(edit diagram, 1, [pipe("Q", "W", "S", 9), valve("V", "P", 700), valve("X", "P", 1)])
  _ = merge(edit diagram, 2, [sample.remove_pipe("P")])
  expect merge(edit diagram, 2, [sample.remove_valve("X")])[0].effect == :applied
  _ = merge(edit diagram, 4, [valve("V", "Q", 1), valve("X", "Q", 2)])
  expect place_of(diagram, "V") == "Q 1.00" and place_of(diagram, "X") == "Q 2.00"
}

test "a valve stays if one person disputes it and another removes it, or its pipe" {
  var diagram = small_field()
  _ = merge(edit diagram, 1, [valve("V", "P", 700)])
  removal = each(sample.remove_valve("V"), sample.remove_pipe("P"))
  merge_in_each_order(edit diagram, removal, sample.dispute_valve("V"))
  expect place_of(diagram, "V").starts_with("P 700.00 challenged")
}

test "a removed valve that's disputed comes back on what its pipe has become" {
  for (change, place) in [
    (split("P", 400, "T"), "P~2 300.00 challenged"),
    (split("P", 700, "T"), "P~1 700.00 challenged at_a_tee"),
    (reroute("P", "R", "W", "J", 10), "R 7.00 challenged estimated_place"),
  ] {
    var diagram = small_field()
    _ = merge(edit diagram, 1, [valve("V", "P", 700)])
    _ = merge(edit diagram, 2, [sample.remove_valve("V"), change])
    _ = merge(edit diagram, 2, [sample.dispute_valve("V")])
    expect place_of(diagram, "V") == place
  }
}

test "a technician can't end a dispute by moving the valve" {
  var diagram = small_field()
  _ = merge(edit diagram, 1, [valve("V", "P", 700), sample.dispute_valve("V")])
  _ = merge(edit diagram, 2, [sample.remove_valve("V"), valve("V", "P", 20)])
  expect place_of(diagram, "V") == "P 700.00 challenged contested_removal two_places"
}

test "a pipe that nobody contests is removed with its valves, however many people say so" {
  var diagram = small_field()
  _ = merge(edit diagram, 1, [valve("V", "P", 700)])
  merge_in_each_order(edit diagram, sample.remove_pipe("P"), sample.remove_pipe("P"))
  expect pipes_of(diagram) == [] and place_of(diagram, "V") == "gone"
}

test "a pipe stays if one person removes it and another finds a valve on it" {
  var diagram = small_field()
  _ = merge(edit diagram, 1, [valve("OLD", "P", 5)])
  merge_in_each_order(edit diagram, sample.remove_pipe("P"), valve("V", "P", 700))
  expect pipes_of(diagram) == ["P W-S 1000.00 contested_removal"]
  expect place_of(diagram, "OLD") == "P 5.00"
  expect diagram.valve("V") is some(found) and diagram.is_disputed(found)
}

test "a pipe stays if one person removes it and another finds its valve still there" {
  var diagram = small_field()
  _ = merge(edit diagram, 1, [valve("V", "P", 700)])
  merge_in_each_order(edit diagram, sample.remove_pipe("P"), valve("V", "P", 700))
  expect pipes_of(diagram) == ["P W-S 1000.00 contested_removal"]
  expect diagram.valve("V") is some(found) and diagram.is_disputed(found)
}

test "a pipe stays if one person removes it and another finds a valve on it that's drawn elsewhere" {
  var diagram = small_field()
  _ = merge(edit diagram, 1, [pipe("Q", "W", "J", 9), valve("V", "Q", 1)])
  merge_in_each_order(edit diagram, valve("V", "P", 700), sample.remove_pipe("P"))
  expect pipes_of(diagram) == ["P W-S 1000.00 contested_removal", "Q W-J 9.00"]
}

test "a pipe stays if one person removes it and a valve has come and gone on it since" {
  var diagram = small_field()
  _ = merge(edit diagram, 1, [valve("V", "P", 700)])
  _ = merge(edit diagram, 2, [sample.remove_valve("V")])
  _ = merge(edit diagram, 1, [sample.remove_pipe("P")])
  expect pipes_of(diagram) == ["P W-S 1000.00 contested_removal"]
}

test "a pipe stays if one person removes it and another finds a tee on it" {
  var diagram = small_field()
  merge_in_each_order(edit diagram, sample.remove_pipe("P"), split("P", 400, "T"))
  expect pipes_of(diagram)
    == ["P~1 W-T 400.00 contested_removal", "P~2 T-S 600.00 contested_removal"]
}

test "a pipe stays if one person removes it and another disputes it" {
  var diagram = small_field()
  merge_in_each_order(edit diagram, sample.remove_pipe("P"), sample.dispute_pipe("P"))
  expect not diagram.pipe("P").disputes.is_empty()
}

test "a pipe stays if one person removes it and another draws it again" {
  var diagram = small_field()
  merge_in_each_order(edit diagram, sample.remove_pipe("P"), pipe("P", "W", "S", 1000))
  expect pipes_of(diagram) == ["P W-S 1000.00 contested_removal"]
}

test "a tee that's measured in two places leaves a disputed loop" {
  var diagram = small_field()
  merge_in_each_order(edit diagram, split("P", 400, "T"), split("P", 405, "T"))
  expect pipes_of(diagram).count(it => it.ends_with("T-T 5.00 two_places")) == 1
}

test "a tee in two places is disputed even with another tee between them" {
  var diagram = small_field()
  both = [split("P", 100, "T"), split("P", 200, "X")]
  trips: List<List<Edit>> = each([both, [split("P", 300, "T")]], [[split("P", 300, "T")], both])
  outcomes = trips.flat_map(edits => merge(edit diagram, 1, edits))
  expect outcomes.count(it => it.reason == :two_places) == 1
  expect pipes_of(diagram).map(it => Text(it.cut(' ').1 else "")).sorted()
    == ["T-S 700.00", "T-X 100.00 two_places", "W-T 100.00", "X-T 100.00 two_places"]
}

test "a tee is in two places whichever piece is named, and if the first is an end of the pipe" {
  var diagram = small_field()
  _ = merge(edit diagram, 1, [split("P", 100, "T"), split("P", 200, "X")])
  change = each(split("P~4", 50, "T"), split("P~4", 50, "W"), split("P~1", 50, "S"))
  expect merge(edit diagram, 2, [change])[0].reason == :two_places
}

test "a tee in two places is disputed on an old route, and across a piece that's gone" {
  var diagram = small_field()
  _ = merge(edit diagram, 1, [split("P", 100, "T"), split("P", 200, "X")])
  _ = merge(edit diagram, 2, [sample.remove_pipe("P~3"), reroute("P~4", "R", "X", "J", 5)])
  _ = merge(edit diagram, 3, [sample.dispute_pipe("P~4")])
  _ = merge(edit diagram, 4, [sample.confirm_pipe("P~5"), sample.remove_pipe("R")], :settlement)
  _ = merge(edit diagram, 5, [split("P~5", 100, "T")])
  expect pipes_of(diagram) == ["P~1 W-T 100.00", "P~6 X-T 100.00 two_places", "P~7 T-S 700.00"]
}

test "one tee may join two different pipes" {
  var diagram = small_field()
  _ = merge(edit diagram, 1, [pipe("Q", "J", "S", 50), split("P", 100, "T")])
  expect merge(edit diagram, 2, [split("Q", 10, "T")])[0].effect == :applied
}

test "a tee that shares its point with another can be reported again" {
  var diagram = small_field()
  _ = merge(edit diagram, 1, [split("P", 400, "T"), split("P", 400, "U")])
  again = [split("P", 400, "T"), split("P", 400, "U"), split("P~2", 0, "U")]
  expect merge(edit diagram, 2, again).all(it => it.effect == :unchanged)
  expect pipes_of(diagram) == ["P~2 T-S 600.00", "P~3 W-U 400.00", "P~4 U-T 0.00"]
}

test "a tee that's reported again brings back each piece at its point, and draws no more" {
  var diagram = small_field()
  _ = merge(edit diagram, 1, [split("P", 400, "T"), split("P", 400, "U")])
  _ = merge(edit diagram, 2, [sample.remove_pipe("P~4"), sample.remove_pipe("P~2")])
  expect merge(edit diagram, 1, [split("P", 400, each("T", "U"))])
    == [Outcome { effect: :disputed, reason: :contested_removal, pipe: "P~3", at: 400 }]
  expect pipes_of(diagram)
    == ["P~2 T-S 600.00 contested_removal", "P~3 W-U 400.00", "P~4 U-T 0.00 contested_removal"]
}

test "a tee at the end of a piece says nothing of the next piece" {
  var diagram = small_field()
  _ = merge(edit diagram, 1, [split("P", 400, "T")])
  merge_in_each_order(edit diagram, split("P~1", 400, "T"), sample.remove_pipe("P~2"))
  expect pipes_of(diagram) == ["P~1 W-T 400.00"]
}

type Tag = Int where 0 <= it < 3
type Hundreds = Int where 1 <= it <= 9

test "the pipe that's disputed is just what lies between two places of one tee" (
  reports: List<(Tag, Hundreds)>,
) {
  var diagram = small_field()
  for (tag, hundreds) in reports {
    _ = merge(edit diagram, 1, [split("P", Distance.units(hundreds * 10_000), "T{tag}")])
  }

  for gap in 0..10 {
    is_in_doubt = reports.any(((tag, at)) => {
      at <= gap and reports.any(((other, later)) => other == tag and later > gap)
    })

    spot = lineage.locate(diagram, "P", Distance.units(gap * 10_000 + 5_000))
    expect diagram.pipe(spot.pipe).disputes.is_empty() != is_in_doubt
  }
}

test "a reroute puts the valves that it lists where it says, and estimates the others" {
  var diagram = small_field()
  _ = merge(edit diagram, 1, [valve("A", "P", 100), valve("B", "P", 500)])
  outcome = merge(edit diagram, 2, [reroute("P", "R", "W", "J", 600, [("A", 90), ("C", 5)])])[0]
  expect outcome.reason == :estimated_place and pipes_of(diagram) == ["R W-J 600.00"]
  expect ["A", "B", "C"].map(name => place_of(diagram, name))
    == ["R 90.00", "R 300.00 estimated_place", "R 5.00"]
}

test "a valve follows a reroute that its finder didn't know of, and is disputed" {
  var diagram = small_field()
  merge_in_each_order(edit diagram, reroute("P", "R", "W", "J", 600), valve("V", "P", 250))
  expect pipes_of(diagram) == ["R W-J 600.00"]
  expect place_of(diagram, "V") == "R 150.00 estimated_place"
}

test "a valve follows a split, a reroute and another split" {
  var diagram = small_field()
  _ = merge(edit diagram, 1, [split("P", 400, "T")])
  _ = merge(edit diagram, 2, [reroute("P~2", "R", "T", "J", 1200), split("R", 100, "U")])
  outcome = merge(edit diagram, 1, [valve("V", "P", 700)])[0]
  expect outcome == Outcome { effect: :disputed, reason: :estimated_place, pipe: "R~4", at: 500 }
}

test "a tee on a rerouted pipe puts all of its valves in doubt" {
  var diagram = small_field()
  _ = merge(edit diagram, 1, [valve("V", "P", 900)])
  rerouted = reroute("P", "R", "W", "J", 600, [("V", 10)])
  merge_in_each_order(edit diagram, rerouted, split("P", 500, "T"))
  expect diagram.pipes.all().values().all(it => not it.disputes.is_empty())
  expect diagram.valve("V") is some(found) and diagram.is_disputed(found)
}

test "a tee is drawn on an old route whose own reroute it contests too" {
  var diagram = small_field()
  _ = merge(edit diagram, 1, [reroute("P", "R", "W", "J", 10), sample.dispute_pipe("P")])
  _ = merge(edit diagram, 2, [reroute("P~1", "Q", "J", "S", 100)], :settlement)
  expect merge(edit diagram, 1, [split("P", 400, "T")])[0].pieces == ["R~2", "R~3"]
  expect pipes_of(diagram).map(it => Text(it.cut_last(' ').0)) == [
    "P~7 W-T 400.00",
    "P~8 T-S 600.00",
    "Q~5 J-T 40.00",
    "Q~6 T-S 60.00",
    "R~2 W-T 4.00 challenged",
    "R~3 T-J 6.00 challenged",
  ]
}

test "disputing, redrawing or rerouting a pipe brings back its rejected reroute" {
  var diagram = small_field()
  sample.reject_detour(edit diagram, "P")
  change = each(sample.dispute_pipe("P"), pipe("P", "W", "S", 1000), reroute("P", "Q", "W", "J", 5))
  _ = merge(edit diagram, 1, [change])
  expect ["D1", "P~1"].all(name => not diagram.pipe(name).disputes.is_empty())
}

test "a removed valve that's disputed comes back on the old route of a rejected reroute" {
  var diagram = small_field()
  _ = merge(edit diagram, 1, [valve("V", "P", 700), sample.remove_valve("V")])
  sample.reject_detour(edit diagram, "P")
  _ = merge(edit diagram, 1, [sample.dispute_valve("V")])
  expect place_of(diagram, "V") == "P~1 700.00 challenged"
  expect pipes_of(diagram) == ["P~1 W-S 1000.00"]
}

test "a valve brings back a removed piece of the route that was kept, and not the rejected one" {
  var diagram = small_field()
  sample.reject_detour(edit diagram, "P")
  _ = merge(edit diagram, 1, [split("P", 400, "T")])
  _ = merge(edit diagram, 4, [sample.remove_pipe("P~3")])
  expect merge(edit diagram, 1, [valve("V", "P", 700)])[0].reason == :contested_removal
  expect pipes_of(diagram) == ["P~2 W-T 400.00", "P~3 T-S 600.00 contested_removal"]
}

test "two reroutes of one pipe leave both routes and the old one, disputed" {
  var diagram = small_field()
  merge_in_each_order(edit diagram, reroute("P", "Q", "J", "S", 5), reroute("P", "R", "W", "J", 6))
  expect pipes_of(diagram)
    == ["P~1 W-S 1000.00 rival_routes", "Q J-S 5.00 rival_routes", "R W-J 6.00 rival_routes"]
}

test "an old route comes back once, however often it's disputed" {
  var diagram = small_field()
  _ = merge(edit diagram, 1, [reroute("P", "R", "W", "J", 600)])
  doubt = each(sample.dispute_pipe("P"), pipe("P", "W", "S", 1000))
  for _ in 0..3 { _ = merge(edit diagram, 1, [doubt]) }
  expect diagram.pipes.all().keys() == ["P~1", "R"]
  expect diagram.pipes.all().values().all(it => it.disputes.size == 3)
}

test "a long list of disputes only takes new reasons" {
  var diagram = small_field()
  _ = merge(edit diagram, 1, [valve("V", "P", 700)])
  for _ in 0..30 {
    _ = merge(edit diagram, 2, [sample.dispute_pipe("P"), sample.dispute_valve("V")])
  }

  _ = merge(edit diagram, 2, [sample.remove_pipe("P"), sample.remove_valve("V")])
  reasons = " challenged".repeat(10) + " contested_removal"
  expect pipes_of(diagram) == ["P W-S 1000.00" + reasons]
  expect place_of(diagram, "V") == "P 700.00" + reasons
}

test "an old route that's been split and settled is disputed again in its pieces" {
  var diagram = small_field()
  _ = merge(edit diagram, 1, [reroute("P", "R", "W", "J", 600), sample.dispute_pipe("P")])
  _ = merge(edit diagram, 2, [sample.confirm_pipe("P~1"), split("P~1", 400, "T")], :settlement)
  _ = merge(edit diagram, 3, [sample.remove_pipe("P~2"), sample.confirm_pipe("R")], :settlement)
  _ = merge(edit diagram, 1, [sample.dispute_pipe("P")])
  expect pipes_of(diagram)
    == ["P~2 W-T 400.00 challenged", "P~3 T-S 600.00 challenged", "R W-J 600.00 challenged"]
}

test "two people may make the same reroute" {
  var diagram = small_field()
  rerouted = reroute("P", "R", "W", "J", 600, [("V", 10)])
  merge_in_each_order(edit diagram, rerouted, rerouted)
  expect pipes_of(diagram) == ["R W-J 600.00"] and place_of(diagram, "V") == "R 10.00"
}

test "two people may make the same reroute of a pipe that's disputed" {
  var diagram = small_field()
  _ = merge(edit diagram, 1, [sample.dispute_pipe("P")])
  rerouted = reroute("P", "R", "W", "J", 600, [("V", 10)])
  merge_in_each_order(edit diagram, rerouted, rerouted)
  expect diagram.pipes.all().keys() == ["P", "R"] and place_of(diagram, "V") == "R 10.00"
  expect diagram.pipes.all().values().all(it => not it.disputes.is_empty())
}

test "a reroute to a pipe that someone else drew beside the old one disputes both" {
  var diagram = small_field()
  _ = merge(edit diagram, 1, [pipe("R", "W", "J", 600)])
  _ = merge(edit diagram, 1, [reroute("P", "R", "W", "J", 600)])
  expect pipes_of(diagram) == ["P W-S 1000.00 rival_routes", "R W-J 600.00 rival_routes"]
}

test "a reroute agrees with someone who removed the old pipe and drew the new one" {
  var diagram = small_field()
  _ = merge(edit diagram, 1, [sample.remove_pipe("P"), pipe("R", "W", "J", 600)])
  expect merge(edit diagram, 1, [reroute("P", "R", "W", "J", 600)])[0].effect == :unchanged
  expect pipes_of(diagram) == ["R W-J 600.00"]
}

test "a new route can't have the name of the old one, or of a different pipe" {
  var diagram = small_field()
  _ = merge(edit diagram, 1, [pipe("R", "W", "J", 600)])
  change = each(reroute("P", "P", "W", "S", 1000), reroute("P", "R", "W", "J", 601))
  expect merge(edit diagram, 2, [change]) fails Refused { mistake: :name_taken, .. }
}

test "a new route stays if someone else removed the old one" {
  var diagram = small_field()
  merge_in_each_order(edit diagram, reroute("P", "R", "W", "J", 600), sample.remove_pipe("P"))
  expect not diagram.pipe("R").disputes.is_empty()
}

test "a reroute has to keep an end, and to have its valves on the new route" {
  var diagram = small_field()
  expect merge(edit diagram, 1, [reroute("P", "R", "S", "W", 5)]) fails Refused {
    mistake: :no_shared_end,
    ..,
  }

  expect merge(edit diagram, 1, [reroute("P", "R", "W", "S", 5, [("V", 6)])]) fails Refused {
    mistake: :off_the_pipe,
    ..,
  }
}

test "a settlement chooses between rival routes, and a late removal doesn't undo it" {
  var diagram = small_field()
  _ = merge(edit diagram, 1, [reroute("P", "Q", "J", "S", 5, [("V", 1)])])
  _ = merge(edit diagram, 1, [reroute("P", "R", "W", "J", 6, [("V", 2)])])
  chosen = [
    sample.remove_pipe("P~1"),
    sample.remove_pipe("Q"),
    sample.confirm_pipe("R"),
    valve("V", "R", 2),
    sample.confirm_valve("V"),
  ]

  _ = merge(edit diagram, 3, chosen, :settlement)
  expect pipes_of(diagram) == ["R W-J 6.00"] and place_of(diagram, "V") == "R 2.00"
  expect merge(edit diagram, 3, [sample.remove_pipe("R")])[0].effect == :disputed
}

test "a settlement can take away a gas source, but not confirm a pipe that's gone" {
  var diagram = small_field()
  _ = merge(edit diagram, 1, [node("W", :junction), sample.remove_pipe("P")], :settlement)
  expect diagram.nodes.get("W") == :junction
  expect merge(edit diagram, 2, [sample.confirm_pipe("P")], :settlement) fails Refused {
    mistake: :not_present,
    ..,
  }
}

test "a pipe keeps an end that one person finds and another reroutes away from" {
  var diagram = small_field()
  merge_in_each_order(edit diagram, split("P", 0, "W"), reroute("P", "R", "J", "S", 600))
  expect diagram.pipes.all().values().any(it => it.route.from == "W" and not it.disputes.is_empty())
}

test "a retag can be repeated or undone, by any of the valve's tags" {
  var diagram = retagged_field()
  edits = [retag("V", "A"), retag("V", "Z"), retag("Z", "B"), retag("V", "A")]
  expect merge(edit diagram, 3, edits).map(it => it.effect)
    == [:unchanged, :applied, :applied, :applied]
  expect diagram.tags.latest_of("V") == "A" and diagram.tags.old_of("V") == ["B", "V", "Z"]
}

test "a markup can't get past a retag that it missed by agreeing with it first" {
  var diagram = retagged_field()
  outcomes = merge(edit diagram, 2, [retag("V", "A"), retag("A", "B")])
  expect outcomes.map(it => it.effect) == [:unchanged, :disputed]
  expect diagram.tags.latest_of("V") == "A"
}

test "a rival retag contests a removal too" {
  var diagram = retagged_field()
  _ = merge(edit diagram, 3, [sample.remove_valve("A")])
  expect merge(edit diagram, 2, [retag("V", "B")])[0].reason == :rival_tags
  expect place_of(diagram, "B") == "P 700.00 contested_removal rival_tags"
  expect diagram.tags.latest_of("V") == "A"
}

test "a valve can't have any tag of another, even one that's gone" {
  var diagram = retagged_field()
  gone: List<Edit> = each([], [sample.remove_valve("A")], [sample.remove_pipe("P")])
  _ = merge(edit diagram, 3, [retag("A", "B")] + gone)
  expect merge(edit diagram, 4, [retag("X", each("V", "A", "B"))]) fails Refused {
    mistake: :name_taken,
    ..,
  }
}

test "a retag doesn't bring back a valve that its author knew was gone, though others say so too" {
  var diagram = retagged_field()
  _ = merge(edit diagram, 3, [each(sample.remove_valve("A"), sample.remove_pipe("P"))])
  merge_in_each_order(
    edit diagram,
    retag("A", "B"),
    each(sample.remove_valve("A"), sample.remove_pipe("P")),
  )
  expect place_of(diagram, "B") == "gone"
  _ = merge(edit diagram, 6, [sample.dispute_valve("A")])
  expect place_of(diagram, "B") == "P 700.00 challenged" and diagram.tags.latest_of("V") == "B"
}

test "a retag doesn't contest a removal in its own markup" {
  var diagram = retagged_field()
  edits: List<Edit> = [retag("A", "B"), each(sample.remove_valve("A"), sample.remove_pipe("P"))]
  expect merge(edit diagram, 3, each(copy edits, edits.reversed())).all(it => it.effect == :applied)
  expect place_of(diagram, "B") == "gone"
}

test "a retag keeps its pipe, though the valve has been removed by someone who saw it" {
  var diagram = retagged_field()
  _ = merge(edit diagram, 3, [sample.remove_valve("A")])
  _ = merge(edit diagram, 2, [sample.remove_pipe("P")])
  expect pipes_of(diagram) == ["P W-S 1000.00 contested_removal"]
}

test "retags that bring back a pipe give its valves no disputes of their own" {
  var diagram = retagged_field()
  _ = merge(edit diagram, 3, [sample.remove_pipe("P")])
  outcomes = merge(edit diagram, 3, [retag("A", "B"), retag("X", "Y")])
  expect outcomes.all(it => it.reason == :contested_removal)
  expect place_of(diagram, "B") == "P 700.00" and place_of(diagram, "Y") == "P 5.00"
}

test "a retag disputes a valve that was moved without its author knowing, until that's settled" {
  var moved = retagged_field()
  move = [sample.remove_valve("A"), valve("A", "P", 20)]
  var by_engineer = copy moved
  _ = merge(edit moved, 3, move)
  var seen = copy moved
  _ = merge(edit seen, 4, [retag("A", "B")])
  expect place_of(seen, "B") == "P 20.00"

  _ = merge(edit moved, 3, [retag("A", "B")])
  expect place_of(moved, "B") == "P 20.00 contested_removal"
  settle(edit moved, [sample.confirm_valve("B")])
  expect merge(edit moved, 3, [retag("A", "B")])[0].effect == :unchanged

  settle(edit by_engineer, move)
  expect merge(edit by_engineer, 3, [retag("A", "B")])[0].effect == :applied
}

test "a reroute carries a valve that it lists by any tag, whether or not it missed a retag" {
  var diagram = retagged_field()
  rerouted = reroute("P", "R", "W", "J", 600, [(each("V", "A"), 10)])
  merge_in_each_order(edit diagram, retag("A", "B"), rerouted)
  expect place_of(diagram, "B") == "R 10.00" and diagram.valves.size() == 2
}

test "a valve that's reported in two places is disputed, though it's under two tags" {
  var diagram = retagged_field()
  change = each(valve("A", "P", 1), reroute("P", "R", "W", "J", 600, [("V", 10), ("A", 20)]))
  _ = merge(edit diagram, 3, [change])
  expect place_of(diagram, "V").ends_with(" two_places") and diagram.valves.size() == 2
}

test "a tag that its author didn't know is no conflict where its valve already is" {
  var diagram = retagged_field()
  rerouted = reroute("P", "R", "W", "J", 600, [("A", 10), ("X", 5)])
  expect merge(edit diagram, 2, [valve("A", "P", 700)])[0].effect == :unchanged
  _ = merge(edit diagram, 4, [rerouted])
  expect merge(edit diagram, 2, [rerouted])[0].effect == :unchanged
  expect place_of(diagram, "A") == "R 10.00"
}

test "an author knows a tag that they saw, or that their own markup has given the valve" {
  var diagram = retagged_field()
  _ = merge(edit diagram, 3, [retag("A", "B"), retag("B", "A")])
  rerouted = reroute("P", "R", "W", "J", 600, [("A", 10), ("X", 5)])
  trips: List<(Int, List<Edit>, Reason?)> = [
    (3, [rerouted], none),
    (2, [retag("V", "A"), rerouted], none),
    (2, [rerouted], :rival_tags),
  ]

  for (base_revision, edits, reason) in trips {
    var after = copy diagram
    expect merge(edit after, base_revision, edits)[edits.size - 1].reason == reason
    expect place_of(after, "A") == if reason is none { "R 10.00" } else { "R 10.00 rival_tags" }
  }
}

test "a valve that's moved keeps its tags" {
  var diagram = retagged_field()
  _ = merge(edit diagram, 3, [sample.remove_valve("A"), valve("V", "P", 20)])
  expect place_of(diagram, "A") == "P 20.00" and diagram.tags.latest_of("V") == "A"
}

// How far each node is from W, going by the pipes' lengths and not by their names.
fn distances(diagram: Diagram) -> Map<Text, Int> {
  var found = Map<Text, Int>(), here: Text = "W", total = 0
  routes = diagram.pipes.all().values().map(it => it.route)
  found[here] = 0
  while routes.first_where(route => route.from == here) is some(route) {
    total += route.length.units
    here = route.to
    found[here] = total
  }

  found
}

type Choice = Int where 0 <= it <= 8

data Finding {
  is_tee: Bool,
  revisions_behind: Choice,
  piece: Choice,
  eighths: Choice,
  detour: Choice?,
}

// A finding's place on the ground. Its markup was made on `seen` and became the revision `merged`.
data Mark { name: Text, distance: Int, seen: Int, merged: Int, is_mid_piece: Bool }

test "a valve or a tee is where it was measured, along any piece of any revision" (
  findings: List<Finding>,
) {
  var revisions: List<Diagram> = [small_field()], ground = List<Mark>()
  for number, finding in findings {
    seen = revisions[max(revisions.size - 1 - finding.revisions_behind, 0)]
    piece = seen.pipes.all().keys()[finding.piece % seen.pipes.size()]
    route = seen.pipe(piece).route
    at = Distance.units(route.length.units * finding.eighths / 8)
    name: Text = "N{number}"
    var diagram = copy revisions[revisions.size - 1]
    change = if finding.is_tee { split(piece, at, name) } else { valve(name, piece, at) }
    if finding.detour is some(choice) {
      sample.reject_detour(edit diagram, diagram.pipes.all().keys()[choice % diagram.pipes.size()])
    }

    _ = merge(edit diagram, seen.revision, [change])
    ground.push(Mark {
      name,
      distance: distances(seen)[route.from] + at.units,
      seen: seen.revision,
      merged: diagram.revision,
      is_mid_piece: 0 < at < route.length,
    })

    revisions.push(diagram)
  }

  last = revisions[revisions.size - 1]
  nodes = distances(last)
  expect nodes["S"] == 100_000
  for mark in ground {
    found = last.valve(mark.name) else {
      expect nodes[mark.name] == mark.distance
      continue
    }

    expect nodes[last.pipe(found.pipe).route.from] + found.at.units == mark.distance

    // Whoever saw a tee can say which side of it their valve is on. If they didn't, nobody can,
    // unless that tee was measured at the end of a piece, and so on one side of an older tee.
    unseen = ground.filter(tee => {
      nodes.has(tee.name) and tee.distance == mark.distance and tee.merged > mark.seen
    })

    if unseen.is_empty() { expect not last.is_disputed(found) }
    if unseen.any(tee => tee.is_mid_piece) { expect last.is_disputed(found) }
  }
}
