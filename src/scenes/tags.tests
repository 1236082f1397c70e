// Retags that conflict with nothing.
import tasks
import server/scenarios { TestClient }
import ../main { with_server }
import ../sample { confirm_valve, dispute_valve, retag, valve }
import ./reading { shown_tags }
import ./sending { closing, send, settle }
import ./setups { sales_field, teed_well, the_retag }

// Retags V2 of the sales field as HV-102, in revision 2.
fn send_the_retag(client: TestClient) {
  receipt = send(client, "retag", 1, the_retag())
  expect receipt.json_at("edits") == `[{"edit":"retag_valve","valve":"V2","name":"HV-102"}]`
  expect receipt.json_at("outcomes") == `[{"effect":"applied"}]`
  expect receipt.json_at("invalidated_plans") == "[]"
}

test "a retagged valve is shown under its new tag, but not in past receipts" with scenarios {
  with_server(() => {
    (tom, _) = sales_field()
    send_the_retag(tom)
    for _ in 0..2 {
      two = tom.get("/plans/two")
      expect two.text_at("review.status") == "valid" and two.int_at("version") == 1
      expect two.json_at("valves") == `["V1","HV-102","V4","V5"]`
      expect two.json_at("review.cavities")
        == `[{"valves":["HV-102","V1"],"vents":[]},{"valves":["V4","V5"],"vents":[]}]`
      expect shown_tags(tom) == ["HV-102 V2", "V1", "V3", "V4", "V5"]
      expect tom.get("/diagram").json_at("valves.0")
        == `{"name":"HV-102","old_tags":["V2"],"pipe":"P1","at":900.00,`
          + `"is_disputed":false,"disputes":[]}`
      expect tom.get("/markups/1").text_at("edits.6.name") == "V2"
      scenarios.kill()
      scenarios.start([])
    }
  })
}

test "a receipt has the tags that its markup was sent with, and it can be sent again"
    with scenarios {
  with_server(() => {
    (tom, _) = sales_field()
    send_the_retag(tom)
    edits = [retag("HV-102", "HV-202")]
    receipt = send(tom, "again", 2, edits)
    expect receipt.text_at("edits.0.valve") == "HV-102"
    _ = send(tom, "back", 3, [retag("HV-202", "V2")])
    expect send(tom, "again", 2, edits).body == receipt.body
    expect shown_tags(tom)[1] == "V2 HV-102 HV-202"
  })
}

test "a retag needs a valve, and a tag that no other has had" with scenarios {
  with_server(() => {
    (tom, _) = sales_field()
    expect send(tom, "same", 1, [retag("V2", "V2")]).text_at("outcomes.0.effect") == "unchanged"
    unknown = send(tom, "unknown", 2, [retag("V99", "V100")])
    expect unknown.status() == 422 and unknown.text_at("error") == "unknown_valve"
    taken = send(tom, "taken", 2, [retag("V2", "V3")])
    expect taken.status() == 422 and taken.text_at("error") == "name_taken"

    _ = send(tom, "gone", 2, [sample.remove_valve("V3")])
    still_taken = send(tom, "taken", 3, [retag("V1", "HV-101"), retag("V2", "V3")])
    expect still_taken.status() == 422 and still_taken.text_at("error") == "name_taken"
    expect shown_tags(tom) == ["V1", "V2", "V4", "V5"]
  })
}

test "a retagged valve keeps its disputes" with scenarios {
  with_server(() => {
    (tom, _) = sales_field()
    _ = send(tom, "stuck", 1, [dispute_valve("V3")])
    expect send(tom, "retag", 2, [retag("V3", "HV-103")]).text_at("outcomes.0.effect") == "applied"
    expect shown_tags(tom, "/disputes") == ["HV-103 V3"]
    expect tom.get("/disputes").json_at("valves.0.disputes")
      == `[{"reason":"challenged","revision":2}]`
  })
}

test "of two valves that are given one tag at once, only one gets it" with scenarios {
  with_server(() => {
    (tom, eve) = sales_field()
    (crew, trips) = ([tom, eve], [retag("V1", "HV"), retag("V2", "HV")])
    statuses = simulate(only: [], () => tasks.map_index(2, i => {
      send(crew[i], "trip", 1, [trips[i]]).status()
    }))

    expect statuses.sorted() == [201, 422]
    expect shown_tags(tom)[..2]
      == if statuses[0] == 201 { ["HV V1", "V2"] } else { ["HV V2", "V1"] }
  })
}

test "a weak path, a replacement and an undoubled path have the latest tags" with scenarios {
  with_server(() => {
    (tom, eve) = sales_field()
    send_the_retag(tom)
    expect send(tom, "well", 2, teed_well()).json_at("invalidated_plans") == `["two"]`
    two = eve.get("/plans/two")
    expect two.json_at("review.weak_path.valves") == `["HV-102"]`
    expect two.json_at("review.replacement") == `["HV-102","V3","V4","V5"]`

    _ = send(tom, "retag2", 3, [retag("V5", "A5")])
    expect eve.get("/plans?status=invalid").json_at("plans.0.review.replacement")
      == `["A5","HV-102","V3","V4"]`
    _ = send(tom, "stuck", 4, [dispute_valve("V3"), valve("V0", "P1", 900)])
    expect eve.get("/plans/two").json_at("review.undoubled_path.valves") == `["HV-102","V0"]`
    expect eve.get("/plans/two").int_at("invalidated_by") == 3
  })
}

test "an old tag still means its valve in an edit" with scenarios {
  with_server(() => {
    (tom, eve) = sales_field()
    send_the_retag(tom)
    again = send(tom, "found", 2, [valve("V2", "P1", 900)])
    expect again.text_at("outcomes.0.effect") == "unchanged" and shown_tags(tom).size == 5

    _ = send(tom, "stuck", 3, [dispute_valve("V2")])
    expect shown_tags(tom, "/disputes") == ["HV-102 V2"]
    two = eve.get("/plans/two")
    expect two.text_at("review.status") == "invalid"
    expect two.json_at("review.unusable_valves") == `[{"name":"HV-102","fault":"disputed"}]`

    settle(eve, [confirm_valve("V2")])
    expect eve.get("/plans/two").text_at("review.status") == "valid"
  })
}

test "a plan that's saved with two tags of one valve lists it once" with scenarios {
  with_server(() => {
    (tom, eve) = sales_field()
    send_the_retag(tom)
    plan = eve.put("/plans/new", closing(each("V2 V4 HV-102", "HV-102 V4 V2")))
    expect plan.text_at("review.status") == "valid" and plan.json_at("valves") == `["HV-102","V4"]`

    // So they can't pass for two blocks.
    double = eve.put("/plans/double", closing("V2 HV-102 V4 V5", blocks: 2))
    expect double.json_at("review.weak_path.valves") == `["HV-102"]`
  })
}

test "a valve may go back to its old tag, which no other may have" with scenarios {
  with_server(() => {
    (tom, eve) = sales_field()
    send_the_retag(tom)
    taken = send(tom, "taken", 2, [retag("V1", "V2")])
    expect taken.status() == 422 and taken.text_at("error") == "name_taken"
    expect send(tom, "back", 2, [retag("HV-102", "V2")]).text_at("outcomes.0.effect") == "applied"
    expect shown_tags(tom) == ["V1", "V2 HV-102", "V3", "V4", "V5"]
    two = eve.get("/plans/two")
    expect two.text_at("review.status") == "valid"
    expect two.json_at("valves") == `["V1","V2","V4","V5"]`
  })
}

test "a plan keeps a removed valve that's retagged, in its place" with scenarios {
  with_server(() => {
    (tom, eve) = sales_field()
    _ = send(tom, "gone", 1, [sample.remove_valve("V1"), sample.remove_valve("V5")])
    _ = send(tom, "retag", 2, [retag("V5", "A5")])
    one = eve.get("/plans/one")
    expect one.json_at("valves") == `["V1","V2","V4","A5"]`
    expect one.json_at("review.unusable_valves")
      == `[{"name":"V1","fault":"gone"},{"name":"A5","fault":"gone"}]`
  })
}

test "a plan that's saved during a retag has the valve under its new tag" with scenarios {
  with_server(() => {
    (tom, eve) = sales_field()
    _ = simulate(only: [], () => tasks.map_index(2, i => match i {
      0 => eve.put("/plans/new", closing("V2 V4"))
      else => send(tom, "retag", 1, [retag("V2", "HV-102")])
    }))

    plan = eve.get("/plans/new")
    expect plan.text_at("review.status") == "valid" and plan.json_at("valves") == `["HV-102","V4"]`
  })
}
