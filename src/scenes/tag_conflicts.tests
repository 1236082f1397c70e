// Retags that cross a removal, a move, another retag or someone's use of the tag.
import tasks
import server/scenarios
import ../diagram { Name }
import ../main { with_server }
import ../sample { confirm_valve, retag, split, valve }
import ./reading { disputed_pipes, disputed_valves, shown_pipes, shown_tags, valid_plans }
import ./sending { send, send_in_each_order, settle }
import ./setups { field_with_three_plans, the_retag }

const contested = `[{"effect":"disputed","reason":"contested_removal"}]`

test "a retag contests the removal of its valve's pipe" with scenarios {
  with_server(() => {
    (tom, _) = field_with_three_plans()
    receipt = send_in_each_order(tom, (1, the_retag()), (1, [sample.remove_pipe("P1")]))
    expect receipt.json_at("outcomes") == contested
    expect shown_pipes(tom).has("P1 W1-SEP 1000.00 disputed") and valid_plans(tom) == []
    expect disputed_valves(tom) == ["HV-102 P1 900.00", "V1 P1 20.00", "V3 P1 950.00"]
  })
}

test "a retag contests the removal of its valve" with scenarios {
  with_server(() => {
    (tom, _) = field_with_three_plans()
    receipt = send_in_each_order(tom, (1, the_retag()), (1, [sample.remove_valve("V2")]))
    expect receipt.json_at("outcomes") == contested
    expect disputed_valves(tom) == ["HV-102 P1 900.00 contested_removal"]
    expect tom.get("/disputes").int_at("pipes.size") == 0 and valid_plans(tom) == []
  })
}

test "a retag that brings its valve back at a new tee disputes it for both" with scenarios {
  with_server(() => {
    (tom, _) = field_with_three_plans()
    _ = send(tom, "gone", 1, [sample.remove_valve("V2")])
    _ = send(tom, "tee", 2, [split("P1", 900, "T")])
    expect send(tom, "retag", 1, the_retag()).json_at("outcomes") == contested
    expect disputed_valves(tom) == ["HV-102 P1~1 900.00 contested_removal at_a_tee"]
    expect disputed_pipes(tom) == []
  })
}

test "a retag that missed a move brings back the pipe that its valve was on" with scenarios {
  with_server(() => {
    (tom, _) = field_with_three_plans()
    _ = send(tom, "move", 1, [sample.remove_pipe("P1"), valve("V2", "P2", 100)])
    receipt = send(tom, "retag", 1, the_retag())
    expect receipt.json_at("outcomes") == contested
    expect receipt.json_at("invalidated_plans") == `["half","one","two"]`
    expect disputed_valves(tom)
      == ["HV-102 P2 100.00 contested_removal", "V1 P1 20.00", "V3 P1 950.00"]
    expect disputed_pipes(tom) == ["P1 W1-SEP 1000.00 contested_removal"]
  })
}

test "a retag leaves its valve removed if its author had seen that" with scenarios {
  with_server(() => {
    (tom, _) = field_with_three_plans()
    _ = send(tom, "gone", 1, [sample.remove_valve("V2")])
    expect send(tom, "retag", 2, the_retag()).json_at("outcomes") == `[{"effect":"applied"}]`
    expect shown_tags(tom) == ["V1", "V3", "V4", "V5"]
  })
}

test "a retag contests no tee, reroute or retag that agrees with it" with scenarios {
  with_server(() => {
    (tom, _) = field_with_three_plans()
    other = each(
      retag("V2", "HV-102"),
      split("P1", 400, "T"),
      sample.reroute("P1", "R1", "W1", "SEP", 1200, [("V1", 20), ("V2", 1100), ("V3", 1150)]),
    )

    _ = send_in_each_order(tom, (1, the_retag()), (1, [other]))
    expect disputed_valves(tom) == [] and tom.get("/disputes").int_at("pipes.size") == 0
    expect valid_plans(tom) == ["one", "two"]
  })
}

test "a rival tag leaves the valve its tag, disputed, until an engineer settles it" with scenarios {
  with_server(() => {
    (tom, eve) = field_with_three_plans()
    _ = send(tom, "retag", 1, the_retag())
    receipt = send(tom, "rival", 1, [retag("V2", "HV-201")])
    expect receipt.json_at("outcomes") == `[{"effect":"disputed","reason":"rival_tags"}]`
    expect receipt.json_at("invalidated_plans") == `["one","two"]`
    expect shown_tags(tom, "/disputes") == ["HV-102 HV-201 V2"]

    settle(eve, [retag("HV-102", "HV-201"), confirm_valve("HV-201")])
    one = eve.get("/plans/one")
    expect one.text_at("review.status") == "valid" and one.int_at("version") == 1
    expect one.json_at("valves") == `["HV-201","V4"]`
  })
}

test "an offline retag doesn't undo another, or an engineer's correction" with scenarios {
  with_server(() => {
    (tom, eve) = field_with_three_plans()
    stale_tag: Name = each("V2", "HV-120")
    if stale_tag == "V2" {
      _ = send(tom, "retag", 1, the_retag())
    } else {
      _ = send(tom, "typo", 1, [retag("V2", stale_tag)])
      settle(eve, [retag(stale_tag, "HV-102")])
    }

    if each(false, true) {
      scenarios.kill()
      scenarios.start([])
    }

    _ = send(tom, "late", 1, [retag("V2", stale_tag)])
    expect disputed_valves(tom) == ["HV-102 P1 900.00 rival_tags"]
  })
}

test "a valve that's given two tags at once has both, and is disputed" with scenarios {
  with_server(() => {
    (tom, eve) = field_with_three_plans()
    (crew, trips) = ([tom, eve], [retag("V2", "HV-102"), retag("V2", "V2")])
    replies =
      simulate(only: [], () => tasks.map_index(2, i => send(crew[i], "trip", 1, [trips[i]])))
    tags = if replies[0].int_at("revision") == 2 { "HV-102 V2" } else { "V2 HV-102" }
    expect shown_tags(tom, "/disputes") == [tags] and valid_plans(tom) == []
  })
}

test "an offline markup can't move a retagged valve by giving its tag to another" with scenarios {
  with_server(() => {
    (tom, _) = field_with_three_plans()
    _ = send(tom, "retag", 1, the_retag())
    _ = send(tom, "offline", 1, [
      sample.remove_valve("V2"),
      valve("HV-101", "P1", 900),
      sample.remove_valve("V3"),
      valve("HV-102", "P1", 950),
    ])

    expect disputed_valves(tom) == ["HV-102 P1 900.00 contested_removal two_places"]
    expect valid_plans(tom) == []
  })
}

test "a valve is disputed if a reroute lists it by a tag that its author didn't know"
    with scenarios {
  with_server(() => {
    (tom, _) = field_with_three_plans()
    _ = send(tom, "retag", 1, the_retag())
    rerouted = sample.reroute("P1", "R1", "W1", "SEP", 1200, [("V1", 20), ("HV-102", 1150)])
    _ = send(tom, "offline", 1, [rerouted])
    expect valid_plans(tom) == []
    expect disputed_valves(tom) == ["HV-102 R1 1150.00 rival_tags", "V3 R1 1140.00 estimated_place"]
  })
}

test "a removed valve is disputed if it's inserted by a tag that its author didn't know"
    with scenarios {
  with_server(() => {
    (tom, _) = field_with_three_plans()
    _ = send(tom, "gone", 1, [sample.remove_valve("V2")])
    _ = send(tom, "retag", 2, the_retag())
    receipt = send(tom, "offline", 2, [valve("HV-102", "P1", 950)])
    expect valid_plans(tom) == []
    expect disputed_valves(tom) == ["HV-102 P1 950.00 rival_tags"]
    expect receipt.json_at("outcomes")
      == `[{"effect":"disputed","reason":"rival_tags","pipe":"P1","at":950.00}]`
  })
}

test "a valve that's put at an unseen tee by an unknown tag is only disputed for the tee"
    with scenarios {
  with_server(() => {
    (tom, _) = field_with_three_plans()
    _ = send(tom, "gone", 1, [sample.remove_valve("V2")])
    _ = send(tom, "both", 2, the_retag() + [split("P1", 400, "T")])
    expect send(tom, "offline", 2, [valve("HV-102", "P1", 400)]).json_at("outcomes")
      == `[{"effect":"disputed","reason":"at_a_tee","pipe":"P1~1","at":400.00}]`
    expect disputed_valves(tom) == ["HV-102 P1~1 400.00 at_a_tee"]
  })
}
