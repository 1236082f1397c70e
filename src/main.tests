// These tests run the real server on a simulated network, disk and clock.
import tasks
import server/access_test { Customer }
import server/request_search
import server/scenarios { anonymous, TestClient }
import ./diagram { Name }
import ./edits { Edit }
import ./sample {
  confirm_pipe, confirm_valve, dispute_valve, first_edits, node, pipe, retag, split, valve,
}
import ./scenes/reading { disputed_pipes, disputed_valves, shown_pipes, shown_tags, valid_plans }
import ./scenes/sending { at_s, closing, hire, log_in, markup, send, send_in_each_order, settle }
import ./scenes/setups {
  field_with_plan, field_with_three_plans, sales_field, teed_well, the_retag,
}

pub fn with_server(scenario: fn()) {
  scenarios.run(main, settings: ["ADMIN_NAME=root", "ADMIN_PASSWORD=root password"], scenario)
}

// Settlements that work in turn on the small field with the valve V. They put `name` in the names
// of new pipes, so that two crews can send them.
fn every_kind_of_edit(name: Str) -> List<List<Edit>> {
  (spur, detour, stub, tag) = ("{name}_spur", "{name}_detour", "{name}_stub", "{name}_valve")
  [
    [node("K", :junction)],
    [pipe(stub, "J", "K", 10)],
    [split(stub, 5, "T")],
    [pipe(spur, "S", "K", 10), sample.reroute(spur, detour, "S", "J", 20)],
    [valve(tag, detour, 1), retag(tag, "{tag}2"), dispute_valve(tag), sample.remove_valve(tag)],
    [sample.dispute_pipe(detour), sample.remove_pipe(detour)],
    [confirm_valve("V"), confirm_pipe("P")],
  ]
}

// The access test splits P and then confirms it, which is rightly refused as `not_present`. So it
// notes that one kind of edit never worked, and this test covers each kind instead.
test "every kind of edit is settled for an engineer, and for nobody else" with scenarios {
  with_server(() => {
    (tom, eve) = field_with_plan()
    for number, change in every_kind_of_edit("x").flat_map(edits => copy edits) {
      settlement = markup("s{number}", 1 + number, [change])
      expect anonymous().post("/settlements", settlement).status() == 401
      expect tom.post("/settlements", settlement).status() == 403
      reply = eve.post("/settlements", settlement)
      expect reply.status() == 201 and reply.int_at("revision") == 2 + number
      is_challenge = change is :dispute_pipe(_) | :dispute_valve(_)
      expect reply.text_at("outcomes.0.effect") == if is_challenge { "disputed" } else { "applied" }
    }
  })
}

// The technician and the engineer share everything. The set-up sends each route a request that
// works.
fn set_up_crew(name: Str) -> Customer {
  (engineer, technician) = (hire("{name}_e", "engineer"), hire("{name}_t", "technician"))
  revision = technician.get("/diagram").int_at("revision")
  _ = send(
    technician,
    name,
    revision,
    first_edits() + [valve("V", "P", 10), valve("X", "P", 20), dispute_valve("V")],
  )
  for number, edits in every_kind_of_edit(name) {
    settlement = markup("{name}{number}", revision + 1 + number, edits)
    expect engineer.post("/settlements", settlement).status() == 201
  }

  _ = engineer.put("/plans/{name}", closing("V", at_s))
  revised = closing("V X", at_s, blocks: 2, replaces: 1, description: "x")
  _ = engineer.put("/plans/{name}", revised)
  (_, root) = (hire("{name}_a", "engineer"), log_in("root"))
  members = root.get("/members")
  newest = members.text_at("members.{members.int_at("members.size") - 1}.id")
  expect root.put("/members/{newest}", `{"role":"admin","disabled":false}`).text_at("name")
    == "{name}_a"
  Customer {
    people: [engineer, technician],
    staff: [root],
    staff_only: ["/members/*"],
    refused: [(technician, "POST /settlements"), (technician, "PUT DELETE /plans/*")],
  }
}

test "each route refuses strangers and those without its role" with scenarios {
  set_time_limit(5m)
  access_test.run(with_server, set_up_crew, [:shared("/*")])
}

test "no sequence of requests breaks a rule or panics" (seed: request_search.Seed) with scenarios {
  set_time_limit(5m)
  request_search.run(with_server, seed, set_up_crew)
}

// Retags V2 of the sales field as HV-102, in revision 2.
fn send_the_retag(client: TestClient) {
  receipt = send(client, "retag", 1, the_retag())
  expect receipt.json_at("edits") == `[{"edit":"retag_valve","valve":"V2","name":"HV-102"}]`
  expect receipt.json_at("outcomes") == `[{"effect":"applied"}]`
  expect receipt.json_at("invalidated_plans") == "[]"
}

test "a retagged valve is shown under its new tag, but not in past receipts" with scenarios {
  with_server(() => {
    (tom, _) = sales_field()
    send_the_retag(tom)
    for _ in 0..2 {
      two = tom.get("/plans/two")
      expect two.text_at("review.status") == "valid" and two.int_at("version") == 1
      expect two.json_at("valves") == `["V1","HV-102","V4","V5"]`
      expect two.json_at("review.cavities")
        == `[{"valves":["HV-102","V1"],"vents":[]},{"valves":["V4","V5"],"vents":[]}]`
      expect shown_tags(tom) == ["HV-102 V2", "V1", "V3", "V4", "V5"]
      expect tom.get("/diagram").json_at("valves.0")
        == `{"name":"HV-102","old_tags":["V2"],"pipe":"P1","at":900.00,`
          + `"is_disputed":false,"disputes":[]}`
      expect tom.get("/markups/1").text_at("edits.6.name") == "V2"
      scenarios.kill()
      scenarios.start([])
    }
  })
}

test "a receipt has the tags that its markup was sent with, and it can be sent again"
    with scenarios {
  with_server(() => {
    (tom, _) = sales_field()
    send_the_retag(tom)
    edits = [retag("HV-102", "HV-202")]
    receipt = send(tom, "again", 2, edits)
    expect receipt.text_at("edits.0.valve") == "HV-102"
    _ = send(tom, "back", 3, [retag("HV-202", "V2")])
    expect send(tom, "again", 2, edits).body == receipt.body
    expect shown_tags(tom)[1] == "V2 HV-102 HV-202"
  })
}

test "a retag needs a valve, and a tag that no other has had" with scenarios {
  with_server(() => {
    (tom, _) = sales_field()
    expect send(tom, "same", 1, [retag("V2", "V2")]).text_at("outcomes.0.effect") == "unchanged"
    unknown = send(tom, "unknown", 2, [retag("V99", "V100")])
    expect unknown.status() == 422 and unknown.text_at("error") == "unknown_valve"
    taken = send(tom, "taken", 2, [retag("V2", "V3")])
    expect taken.status() == 422 and taken.text_at("error") == "name_taken"

    _ = send(tom, "gone", 2, [sample.remove_valve("V3")])
    still_taken = send(tom, "taken", 3, [retag("V1", "HV-101"), retag("V2", "V3")])
    expect still_taken.status() == 422 and still_taken.text_at("error") == "name_taken"
    expect shown_tags(tom) == ["V1", "V2", "V4", "V5"]
  })
}

test "a retagged valve keeps its disputes" with scenarios {
  with_server(() => {
    (tom, _) = sales_field()
    _ = send(tom, "stuck", 1, [dispute_valve("V3")])
    expect send(tom, "retag", 2, [retag("V3", "HV-103")]).text_at("outcomes.0.effect") == "applied"
    expect shown_tags(tom, "/disputes") == ["HV-103 V3"]
    expect tom.get("/disputes").json_at("valves.0.disputes")
      == `[{"reason":"challenged","revision":2}]`
  })
}

test "of two valves that are given one tag at once, only one gets it" with scenarios {
  with_server(() => {
    (tom, eve) = sales_field()
    (crew, trips) = ([tom, eve], [retag("V1", "HV"), retag("V2", "HV")])
    statuses = simulate(only: [], () => tasks.map_index(2, i => {
      send(crew[i], "trip", 1, [trips[i]]).status()
    }))

    expect statuses.sorted() == [201, 422]
    expect shown_tags(tom)[..2]
      == if statuses[0] == 201 { ["HV V1", "V2"] } else { ["HV V2", "V1"] }
  })
}

test "a weak path, a replacement and an undoubled path have the latest tags" with scenarios {
  with_server(() => {
    (tom, eve) = sales_field()
    send_the_retag(tom)
    expect send(tom, "well", 2, teed_well()).json_at("invalidated_plans") == `["two"]`
    two = eve.get("/plans/two")
    expect two.json_at("review.weak_path.valves") == `["HV-102"]`
    expect two.json_at("review.replacement") == `["HV-102","V3","V4","V5"]`

    _ = send(tom, "retag2", 3, [retag("V5", "A5")])
    expect eve.get("/plans?status=invalid").json_at("plans.0.review.replacement")
      == `["A5","HV-102","V3","V4"]`
    _ = send(tom, "stuck", 4, [dispute_valve("V3"), valve("V0", "P1", 900)])
    expect eve.get("/plans/two").json_at("review.undoubled_path.valves") == `["HV-102","V0"]`
    expect eve.get("/plans/two").int_at("invalidated_by") == 3
  })
}

test "an old tag still means its valve in an edit" with scenarios {
  with_server(() => {
    (tom, eve) = sales_field()
    send_the_retag(tom)
    again = send(tom, "found", 2, [valve("V2", "P1", 900)])
    expect again.text_at("outcomes.0.effect") == "unchanged" and shown_tags(tom).size == 5

    _ = send(tom, "stuck", 3, [dispute_valve("V2")])
    expect shown_tags(tom, "/disputes") == ["HV-102 V2"]
    two = eve.get("/plans/two")
    expect two.text_at("review.status") == "invalid"
    expect two.json_at("review.unusable_valves") == `[{"name":"HV-102","fault":"disputed"}]`

    settle(eve, [confirm_valve("V2")])
    expect eve.get("/plans/two").text_at("review.status") == "valid"
  })
}

test "a plan that's saved with two tags of one valve lists it once" with scenarios {
  with_server(() => {
    (tom, eve) = sales_field()
    send_the_retag(tom)
    plan = eve.put("/plans/new", closing(each("V2 V4 HV-102", "HV-102 V4 V2")))
    expect plan.text_at("review.status") == "valid" and plan.json_at("valves") == `["HV-102","V4"]`

    // So they can't pass for two blocks.
    double = eve.put("/plans/double", closing("V2 HV-102 V4 V5", blocks: 2))
    expect double.json_at("review.weak_path.valves") == `["HV-102"]`
  })
}

test "a valve may go back to its old tag, which no other may have" with scenarios {
  with_server(() => {
    (tom, eve) = sales_field()
    send_the_retag(tom)
    taken = send(tom, "taken", 2, [retag("V1", "V2")])
    expect taken.status() == 422 and taken.text_at("error") == "name_taken"
    expect send(tom, "back", 2, [retag("HV-102", "V2")]).text_at("outcomes.0.effect") == "applied"
    expect shown_tags(tom) == ["V1", "V2 HV-102", "V3", "V4", "V5"]
    two = eve.get("/plans/two")
    expect two.text_at("review.status") == "valid"
    expect two.json_at("valves") == `["V1","V2","V4","V5"]`
  })
}

test "a plan keeps a removed valve that's retagged, in its place" with scenarios {
  with_server(() => {
    (tom, eve) = sales_field()
    _ = send(tom, "gone", 1, [sample.remove_valve("V1"), sample.remove_valve("V5")])
    _ = send(tom, "retag", 2, [retag("V5", "A5")])
    one = eve.get("/plans/one")
    expect one.json_at("valves") == `["V1","V2","V4","A5"]`
    expect one.json_at("review.unusable_valves")
      == `[{"name":"V1","fault":"gone"},{"name":"A5","fault":"gone"}]`
  })
}

test "a plan that's saved during a retag has the valve under its new tag" with scenarios {
  with_server(() => {
    (tom, eve) = sales_field()
    _ = simulate(only: [], () => tasks.map_index(2, i => match i {
      0 => eve.put("/plans/new", closing("V2 V4"))
      else => send(tom, "retag", 1, [retag("V2", "HV-102")])
    }))

    plan = eve.get("/plans/new")
    expect plan.text_at("review.status") == "valid" and plan.json_at("valves") == `["HV-102","V4"]`
  })
}

const contested = `[{"effect":"disputed","reason":"contested_removal"}]`

test "a retag contests the removal of its valve's pipe" with scenarios {
  with_server(() => {
    (tom, _) = field_with_three_plans()
    receipt = send_in_each_order(tom, (1, the_retag()), (1, [sample.remove_pipe("P1")]))
    expect receipt.json_at("outcomes") == contested
    expect shown_pipes(tom).has("P1 W1-SEP 1000.00 disputed") and valid_plans(tom) == []
    expect disputed_valves(tom) == ["HV-102 P1 900.00", "V1 P1 20.00", "V3 P1 950.00"]
  })
}

test "a retag contests the removal of its valve" with scenarios {
  with_server(() => {
    (tom, _) = field_with_three_plans()
    receipt = send_in_each_order(tom, (1, the_retag()), (1, [sample.remove_valve("V2")]))
    expect receipt.json_at("outcomes") == contested
    expect disputed_valves(tom) == ["HV-102 P1 900.00 contested_removal"]
    expect tom.get("/disputes").int_at("pipes.size") == 0 and valid_plans(tom) == []
  })
}

test "a retag leaves its valve removed if its author had seen that" with scenarios {
  with_server(() => {
    (tom, _) = field_with_three_plans()
    _ = send(tom, "gone", 1, [sample.remove_valve("V2")])
    expect send(tom, "retag", 2, the_retag()).json_at("outcomes") == `[{"effect":"applied"}]`
    expect shown_tags(tom) == ["V1", "V3", "V4", "V5"]
  })
}

test "a retag contests no tee, reroute or retag that agrees with it" with scenarios {
  with_server(() => {
    (tom, _) = field_with_three_plans()
    other = each(
      retag("V2", "HV-102"),
      split("P1", 400, "T"),
      sample.reroute("P1", "R1", "W1", "SEP", 1200, [("V1", 20), ("V2", 1100), ("V3", 1150)]),
    )

    _ = send_in_each_order(tom, (1, the_retag()), (1, [other]))
    expect disputed_valves(tom) == [] and tom.get("/disputes").int_at("pipes.size") == 0
    expect valid_plans(tom) == ["one", "two"]
  })
}

test "a rival tag leaves the valve its tag, disputed, until an engineer settles it" with scenarios {
  with_server(() => {
    (tom, eve) = field_with_three_plans()
    _ = send(tom, "retag", 1, the_retag())
    receipt = send(tom, "rival", 1, [retag("V2", "HV-201")])
    expect receipt.json_at("outcomes") == `[{"effect":"disputed","reason":"rival_tags"}]`
    expect receipt.json_at("invalidated_plans") == `["one","two"]`
    expect shown_tags(tom, "/disputes") == ["HV-102 HV-201 V2"]

    settle(eve, [retag("HV-102", "HV-201"), confirm_valve("HV-201")])
    one = eve.get("/plans/one")
    expect one.text_at("review.status") == "valid" and one.int_at("version") == 1
    expect one.json_at("valves") == `["HV-201","V4"]`
  })
}

test "an offline retag doesn't undo another, or an engineer's correction" with scenarios {
  with_server(() => {
    (tom, eve) = field_with_three_plans()
    stale_tag: Name = each("V2", "HV-120")
    if stale_tag == "V2" {
      _ = send(tom, "retag", 1, the_retag())
    } else {
      _ = send(tom, "typo", 1, [retag("V2", stale_tag)])
      settle(eve, [retag(stale_tag, "HV-102")])
    }

    if each(false, true) {
      scenarios.kill()
      scenarios.start([])
    }

    _ = send(tom, "late", 1, [retag("V2", stale_tag)])
    expect disputed_valves(tom) == ["HV-102 P1 900.00 rival_tags"]
  })
}

test "a valve that's given two tags at once has both, and is disputed" with scenarios {
  with_server(() => {
    (tom, eve) = field_with_three_plans()
    (crew, trips) = ([tom, eve], [retag("V2", "HV-102"), retag("V2", "V2")])
    replies =
      simulate(only: [], () => tasks.map_index(2, i => send(crew[i], "trip", 1, [trips[i]])))
    tags = if replies[0].int_at("revision") == 2 { "HV-102 V2" } else { "V2 HV-102" }
    expect shown_tags(tom, "/disputes") == [tags] and valid_plans(tom) == []
  })
}

test "an offline markup can't move a retagged valve by giving its tag to another" with scenarios {
  with_server(() => {
    (tom, _) = field_with_three_plans()
    _ = send(tom, "retag", 1, the_retag())
    _ = send(tom, "offline", 1, [
      sample.remove_valve("V2"),
      valve("HV-101", "P1", 900),
      sample.remove_valve("V3"),
      valve("HV-102", "P1", 950),
    ])

    expect disputed_valves(tom) == ["HV-102 P1 900.00 contested_removal two_places"]
    expect valid_plans(tom) == []
  })
}

test "a valve is disputed if a reroute lists it by a tag that its author didn't know"
    with scenarios {
  with_server(() => {
    (tom, _) = field_with_three_plans()
    _ = send(tom, "retag", 1, the_retag())
    rerouted = sample.reroute("P1", "R1", "W1", "SEP", 1200, [("V1", 20), ("HV-102", 1150)])
    _ = send(tom, "offline", 1, [rerouted])
    expect valid_plans(tom) == []
    expect disputed_valves(tom) == ["HV-102 R1 1150.00 rival_tags", "V3 R1 1140.00 estimated_place"]
  })
}

test "a removed valve is disputed if it's inserted by a tag that its author didn't know"
    with scenarios {
  with_server(() => {
    (tom, _) = field_with_three_plans()
    _ = send(tom, "gone", 1, [sample.remove_valve("V2")])
    _ = send(tom, "retag", 2, the_retag())
    receipt = send(tom, "offline", 2, [valve("HV-102", "P1", 950)])
    expect valid_plans(tom) == []
    expect disputed_valves(tom) == ["HV-102 P1 950.00 rival_tags"]
    expect receipt.json_at("outcomes")
      == `[{"effect":"disputed","reason":"rival_tags","pipe":"P1","at":950.00}]`
  })
}

test "a retag that brings its valve back at a new tee disputes it for both" with scenarios {
  with_server(() => {
    (tom, _) = field_with_three_plans()
    _ = send(tom, "gone", 1, [sample.remove_valve("V2")])
    _ = send(tom, "tee", 2, [split("P1", 900, "T")])
    expect send(tom, "retag", 1, the_retag()).json_at("outcomes") == contested
    expect disputed_valves(tom) == ["HV-102 P1~1 900.00 contested_removal at_a_tee"]
    expect disputed_pipes(tom) == []
  })
}

test "a retag that missed a move brings back the pipe that its valve was on" with scenarios {
  with_server(() => {
    (tom, _) = field_with_three_plans()
    _ = send(tom, "move", 1, [sample.remove_pipe("P1"), valve("V2", "P2", 100)])
    receipt = send(tom, "retag", 1, the_retag())
    expect receipt.json_at("outcomes") == contested
    expect receipt.json_at("invalidated_plans") == `["half","one","two"]`
    expect disputed_valves(tom)
      == ["HV-102 P2 100.00 contested_removal", "V1 P1 20.00", "V3 P1 950.00"]
    expect disputed_pipes(tom) == ["P1 W1-SEP 1000.00 contested_removal"]
  })
}

test "a valve that's put at an unseen tee by an unknown tag is only disputed for the tee"
    with scenarios {
  with_server(() => {
    (tom, _) = field_with_three_plans()
    _ = send(tom, "gone", 1, [sample.remove_valve("V2")])
    _ = send(tom, "both", 2, the_retag() + [split("P1", 400, "T")])
    expect send(tom, "offline", 2, [valve("HV-102", "P1", 400)]).json_at("outcomes")
      == `[{"effect":"disputed","reason":"at_a_tee","pipe":"P1~1","at":400.00}]`
    expect disputed_valves(tom) == ["HV-102 P1~1 400.00 at_a_tee"]
  })
}
