// Tees that cross a reroute, a removal or another tee.
import json
import tasks
import server/scenarios
import ../edits { Edit }
import ../main { with_server }
import ../sample { confirm_pipe, confirm_valve, node, split, valve }
import ./reading { disputed_pipes, shown_pipes, shown_tags, ShownDiagram, valid_plans }
import ./sending { closing, hire, markup, send, send_in_each_order, settle }
import ./setups { field_with_three_plans, separator_field, teed_well, the_reroute }

const both_routes_with_tee: List<Text> = [
  "P1~4 W1-T 400.00 disputed",
  "P1~5 T-SEP 600.00 disputed",
  "P3 W2-T 75.00",
  "R~1 W1-T 320.00 disputed",
  "R~2 T-S2 480.00 disputed",
]

test "a tee that arrives after a reroute brings the old route back, and is on both" with scenarios {
  with_server(() => {
    (tom, eve) = separator_field()
    rerouted = eve.post(each("/markups", "/settlements"), markup("reroute", 1, the_reroute()))
    expect rerouted.status() == 201
    receipt = send(tom, "tee", 1, teed_well())
    expect receipt.json_at("outcomes.0")
      == `{"effect":"disputed","reason":"estimated_place","pipe":"R","at":320.00,`
        + `"pieces":["R~1","R~2"]}`
    expect receipt.json_at("invalidated_plans") == `["sep"]`
    expect shown_pipes(tom) == both_routes_with_tee

    expect send(hire("tia", "technician"), "tee", 1, teed_well()).status() == 201
    expect shown_pipes(tom) == both_routes_with_tee
  })
}

test "an engineer who keeps the old route keeps the well that was teed into it" with scenarios {
  with_server(() => {
    (tom, eve) = separator_field()
    _ = send(tom, "reroute", 1, the_reroute())
    _ = send(tom, "tee", 1, teed_well())
    settle(eve, [
      sample.remove_pipe("R~1"),
      sample.remove_pipe("R~2"),
      confirm_pipe("P1~4"),
      confirm_pipe("P1~5"),
      valve("V1", "P1~4", 20),
    ])

    plan = eve.get("/plans/sep")
    expect plan.text_at("review.status") == "invalid"
    expect plan.json_at("review.open_path.nodes") == `["W2","T","SEP"]`
  })
}

test "a tee and a reroute that arrive together leave the separator's plan invalid" with scenarios {
  with_server(() => {
    (tom, eve) = separator_field()
    (crew, trips) = ([tom, eve], [the_reroute(), teed_well()])
    _ = simulate(only: [], () => tasks.map_index(2, i => send(crew[i], "trip", 1, trips[i])))
    expect eve.get("/plans/sep").text_at("review.status") == "invalid"
    expect shown_pipes(tom).filter(it => not it.ends_with("disputed")) == ["P3 W2-T 75.00"]
  })
}

test "a second report of a tee contests the removal of the piece past it" with scenarios {
  with_server(() => {
    (tom, _) = field_with_three_plans()
    tee: List<Edit> = [split("P1", 400, "T")]
    _ = send(tom, "tee", 1, tee)
    again = each(copy tee, teed_well("T2"))
    _ = send_in_each_order(tom, (1, again), (2, [sample.remove_pipe("P1~2")]))
    expect shown_pipes(tom).has("P1~2 T-SEP 600.00 disputed") and valid_plans(tom) == []
  })
}

test "a second report of a tee contests a reroute of the piece past it" with scenarios {
  with_server(() => {
    (tom, _) = field_with_three_plans()
    _ = send(tom, "tee", 1, [split("P1", 400, "T")])
    rerouted = sample.reroute("P1~2", "R1", "T", "J", 600, [("V2", 500), ("V3", 550)])
    _ = send_in_each_order(tom, (1, teed_well("T2")), (2, [node("J", :junction), rerouted]))
    disputed = shown_pipes(tom).filter(it => it.ends_with("disputed"))
    expect disputed.map(it => Text(it.cut(' ').1 else ""))
      == ["T-SEP 600.00 disputed", "T-J 600.00 disputed"]
    expect valid_plans(tom) == []
  })
}

test "a tee that contests both of its pieces gives the reason of the one that it's on"
    with scenarios {
  with_server(() => {
    (tom, _) = field_with_three_plans()
    _ = send(tom, "tee", 1, [split("P1", 400, "T")])
    rerouted = sample.reroute("P1~2", "R1", "T", "SEP", 800, [("V2", 700), ("V3", 750)])
    _ = send(tom, "both", 2, [sample.remove_pipe("P1~1"), rerouted])
    receipt = send(tom, "again", 1, [split("P1", 400, "T")])
    expect receipt.json_at("outcomes.0")
      == `{"effect":"disputed","reason":"contested_removal","pipe":"P1~1","at":400.00}`
    expect receipt.json_at("invalidated_plans") == `["half","one","two"]`
    expect disputed_pipes(tom) == [
      "P1~1 W1-T 400.00 contested_removal",
      "P1~3 T-SEP 600.00 estimated_place",
      "R1 T-SEP 800.00 estimated_place",
    ]
  })
}

test "a tee in two places gives that reason, though it also brings its piece back" with scenarios {
  with_server(() => {
    (tom, _) = field_with_three_plans()
    _ = send(tom, "tee", 1, [split("P1", 400, "T")])
    _ = send(tom, "gone", 2, [sample.remove_pipe("P1~2")])
    expect send(tom, "again", 1, [split("P1", 700, "T")]).json_at("outcomes.0")
      == `{"effect":"disputed","reason":"two_places","pipe":"P1~2","at":300.00,`
        + `"pieces":["P1~3","P1~4"]}`
    expect disputed_pipes(tom)
      == ["P1~3 T-T 300.00 contested_removal two_places", "P1~4 T-SEP 300.00 contested_removal"]
  })
}

test "a valve is disputed by an unseen tee that arrives while its piece is out" with scenarios {
  with_server(() => {
    (tom, eve) = field_with_three_plans()
    _ = send(tom, "tee", 1, [split("P1", 400, "T")])
    _ = send(tom, "valve", 2, [valve("X", "P1~2", 0)])
    _ = eve.put("/plans/ex", closing("X V4"))
    _ = send(tom, "gone", 3, [sample.remove_pipe("P1~2")])
    _ = send(tom, "well", 1, teed_well("T2"))
    _ = send(tom, "doubt", 5, [sample.dispute_pipe("P1~2")])
    disputed = json.decode<ShownDiagram>(eve.get("/disputes").body).pipes
    settle(eve, disputed.map(it => confirm_pipe(it.name)))
    expect eve.get("/plans/ex").text_at("review.status") == "invalid"
    expect shown_tags(eve, "/disputes") == ["X"]
    expect eve.get("/disputes").text_at("valves.0.disputes.0.reason") == "at_a_tee"

    settle(eve, [confirm_valve("X")])
    expect eve.get("/plans/ex").text_at("review.status") == "valid"
  })
}
