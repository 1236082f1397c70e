// What's shown of plans as the diagram changes.
import json
import tasks
import server/scenarios { TestClient }
import ../main { with_server }
import ../sample { node, pipe, split, valve }
import ./reading { ShownPlans }
import ./sending { at_s, closing, send }
import ./setups { field_with_plan, field_with_three_plans }

test "a plan is shown as invalid, with its open path, once a bypass is reported" with scenarios {
  with_server(() => {
    (tom, eve) = field_with_plan()
    _ = send(tom, "bypass", 1, [pipe("Q", "W", "J", 5), pipe("R", "J", "S", 5)])
    plan = tom.get("/plans/repair")
    expect plan.text_at("review.status") == "invalid"
    expect plan.json_at("review.open_path") == `{"nodes":["W","J","S"],"pipes":["Q","R"]}`
    expect eve.get("/plans").text_at("plans.0.review.status") == "invalid"
    expect plan.header("cache-control").contains("no-store")
    expect plan.json_at("review.replacement") == "null"
    expect plan.json_at("review.unstoppable_path.pipes") == `["Q","R"]`

    // Once the bypass has a valve, there's a list to propose, and it makes the plan valid.
    _ = send(tom, "found", 2, [valve("X", "Q", 1)])
    expect eve.get("/plans/repair").json_at("review.replacement") == `["V","X"]`
    revised = closing("V X", at_s, replaces: 1)
    expect eve.put("/plans/repair", revised).text_at("review.status") == "valid"
  })
}

test "a plan isn't valid just because its work area has left the diagram" with scenarios {
  with_server(() => {
    (tom, eve) = field_with_plan()
    weld = closing("V", `{"stretches":[{"pipe":"P","start":500}]}`)
    expect eve.put("/plans/weld", weld).text_at("review.status") == "valid"
    _ = send(tom, "gone", 1, [sample.remove_pipe("P")])
    plan = eve.get("/plans/weld")
    expect plan.text_at("review.status") == "invalid"
    expect plan.json_at("review.removed_pipes") == `["P"]`
  })
}

test "a plan names the markup that invalidated it, and that markup names the plan" with scenarios {
  with_server(() => {
    (tom, eve) = field_with_plan()
    _ = eve.put("/plans/draft", closing("", at_s))
    _ = eve.put("/plans/spare", closing("", `{"nodes":["J"]}`))

    // The tee is behind the valve, so it takes another well to reach the separator.
    expect send(tom, "tee", 1, [split("P", 500, "T")]).json_at("invalidated_plans") == "[]"
    well = send(tom, "well", 2, [node("W2", :well), pipe("Q", "W2", "T", 5)])
    expect well.json_at("invalidated_plans") == `["repair"]`
    expect send(tom, "later", 3, [node("K", :junction)]).json_at("invalidated_plans") == "[]"

    invalid = eve.get("/plans?status=invalid")
    expect invalid.int_at("plans.size") == 2
    expect invalid.json_at("plans.0.invalidated_by") == "null"
    expect invalid.int_at("plans.1.invalidated_by") == 3

    _ = send(tom, "cut", 4, [sample.remove_pipe("Q")])
    expect eve.get("/plans/repair").json_at("invalidated_by") == "null"
    expect eve.get("/plans?status=valid").int_at("plans.size") == 2
  })
}

test "a plan that's saved while a bypass is reported ends up invalid" with scenarios {
  with_server(() => {
    (tom, eve) = field_with_plan()
    replies = simulate(only: [], () => tasks.map_index(2, i => match i {
      0 => eve.put("/plans/paint", closing("V", at_s))
      else => send(tom, "bypass", 1, [pipe("Q", "W", "S", 5)])
    }))

    if replies[0].text_at("review.status") == "valid" {
      expect replies[0].int_at("review.revision") == 1
      expect replies[1].json_at("invalidated_plans") == `["paint","repair"]`
    }

    expect eve.get("/plans?status=valid").int_at("plans.size") == 0
  })
}

// The names on each page of plans, from the first until one's `next` is null.
fn pages_of_plans(client: TestClient, query: Str) -> List<List<Text>> {
  var reply = client.get("/plans?{query}"), pages = List<List<Text>>()
  loop {
    pages.push(json.decode<ShownPlans>(reply.body).plans.map(it => it.name))
    if reply.json_at("next") == "null" { return pages }
    reply = client.get("/plans?{query}&from={reply.text_at("next")}")
  }
}

test "plans are listed a page at a time, with or without a status" with scenarios {
  with_server(() => {
    (tom, _) = field_with_three_plans()
    expect pages_of_plans(tom, "limit=1") == [["half"], ["one"], ["two"]]
    expect pages_of_plans(tom, "limit=1&status=valid") == [["one"], ["two"]]
  })
}
