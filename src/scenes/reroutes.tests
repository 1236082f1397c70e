// Rejected reroutes, and the stretches of plans that are on rerouted pipes.
import json
import server/scenarios { TestClient }
import ../diagram { Distance }
import ../edits { Edit }
import ../main { with_server }
import ../sample { confirm_pipe, reroute, split, valve }
import ./reading { shown_pipes, ShownDiagram }
import ./sending { at_dig, closing, send, settle }
import ./setups { separator_field, teed_well, the_reroute }

// P1 comes back as P1~1, and Eve keeps that instead of R.
fn reject_reroute(tom: TestClient, eve: TestClient) {
  expect send(tom, "doubt", 1, [sample.dispute_pipe("P1")]).status() == 201
  settle(eve, [sample.remove_pipe("R"), confirm_pipe("P1~1"), valve("V1", "P1~1", 20)])
}

fn field_with_rejected_reroute() -> (TestClient, TestClient) {
  (tom, eve) = separator_field()
  expect send(tom, "reroute", 1, the_reroute()).status() == 201
  reject_reroute(tom, eve)
  (tom, eve)
}

const dig_on_old_route = `{"pipe":"P1~1","start":500.00,"end":600.00}`
const dig_on_new_route = `{"pipe":"R","start":0.00,"end":800.00}`

test "a plan's stretch is on the old route alone once the reroute is rejected" with scenarios {
  with_server(() => {
    (_, eve) = field_with_rejected_reroute()
    plan = eve.get("/plans/dig")
    expect plan.text_at("review.status") == "valid" and plan.json_at("invalidated_by") == "null"
    expect plan.json_at("review.current_area.stretches") == "[{dig_on_old_route}]"
    expect plan.json_at("review.removed_pipes") == "[]"
    expect eve.put("/plans/new", closing("V1", at_dig)).json_at("review") == plan.json_at("review")
  })
}

test "an offline valve or tee leaves a rejected reroute out" with scenarios {
  with_server(() => {
    (tom, eve) = field_with_rejected_reroute()
    expect send(tom, "valve", 1, [valve("V2", "P1", 950)]).json_at("outcomes.0")
      == `{"effect":"relocated","pipe":"P1~1","at":950.00}`
    expect send(tom, "tee", 1, teed_well()).text_at("outcomes.0.effect") == "relocated"
    expect shown_pipes(tom) == ["P1~2 W1-T 400.00", "P1~3 T-SEP 600.00", "P3 W2-T 75.00"]
    expect tom.get("/disputes").int_at("valves.size") == 0
    sep = eve.get("/plans/sep")
    expect sep.text_at("review.status") == "invalid"
    expect sep.json_at("review.replacement") == `["V2"]`

    // The stretch is now lost with its piece of the old route.
    settle(eve, [sample.remove_pipe("P1~3")])
    dig = eve.get("/plans/dig")
    expect dig.text_at("review.status") == "invalid"
    expect dig.json_at("review.removed_pipes") == `["P1~3"]`
  })
}

test "a valve that's found on a rejected route itself brings it back" with scenarios {
  with_server(() => {
    (tom, eve) = field_with_rejected_reroute()
    _ = send(tom, "valve", 2, [valve("V3", "R", 100)])
    expect shown_pipes(tom) == ["P1~1 W1-SEP 1000.00", "R W1-S2 800.00 disputed"]
    dig = eve.get("/plans/dig")
    expect dig.text_at("review.status") == "invalid"
    expect dig.json_at("review.current_area.stretches") == "[{dig_on_new_route},{dig_on_old_route}]"
  })
}

test "a stretch that's saved after its pipe was rerouted is still measured on that pipe"
    with scenarios {
  with_server(() => {
    (tom, eve) = separator_field()
    _ = send(tom, "reroute", 1, the_reroute())
    expect eve.put("/plans/during", closing("V1", at_dig)).json_at("work_area.stretches")
      == "[{dig_on_new_route}]"
    _ = eve.put("/plans/on_r", closing("V1", `{"stretches":[{"pipe":"R"}]}`))
    reject_reroute(tom, eve)
    expect eve.get("/plans/during").json_at("review.current_area.stretches")
      == "[{dig_on_old_route}]"
    expect eve.get("/plans/on_r").json_at("review.removed_pipes") == `["R"]`
  })
}

test "a stretch that's saved while a reroute is rejected is on it again if it comes back"
    with scenarios {
  with_server(() => {
    (tom, eve) = field_with_rejected_reroute()
    expect eve.put("/plans/new", closing("V1", at_dig)).json_at("work_area.stretches")
      == "[{dig_on_old_route}]"
    receipt = send(tom, "valve", 2, [valve("V3", "R", 100)])
    expect receipt.json_at("invalidated_plans") == `["dig","new"]`
  })
}

// Something that happens to P1, or to one of the pipes that are in the diagram.
type Few = Int where 0 <= it < 4
type Turn = dispute | tee(Few) | reroute(Few) | remove(Few)
type Turns = List<Turn> where it.size <= 6

test "a stretch is reviewed the same, whenever its plan was saved" (turns: Turns) with scenarios {
  with_server(() => {
    (tom, eve) = separator_field()
    _ = send(tom, "reroute", 1, the_reroute())
    var saved = List<Text>()
    for number, turn in turns {
      path: Text = "/plans/{number}"
      is_lost = eve.get("/plans/dig").int_at("review.removed_pipes.size") > 0
      expect eve.put(path, closing("V1", at_dig)).status() == if is_lost { 422 } else { 200 }
      if not is_lost { saved.push(path) }

      pipes = json.decode<ShownDiagram>(tom.get("/diagram").body).pipes
      change: Edit = match turn {
        :tee(n) => split("P1", Distance.units(45_000 + n * 5_000), "T{number}")
        :reroute(n) if pipes.get(n) is some(it) =>
          sample.reroute(it.name, "R{number}", it.from, "S2", 9)
        :remove(n) if pipes.get(n) is some(it) => sample.remove_pipe(it.name)
        else => sample.dispute_pipe("P1")
      }

      settle(eve, [change])
      review = eve.get("/plans/dig").json_at("review")
      for each in saved { expect eve.get(each).json_at("review") == review }
    }
  })
}
