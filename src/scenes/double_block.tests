// Plans that need two blocks, and their cavities.
import server/scenarios { Reply }
import ../edits { Edit }
import ../main { with_server }
import ../sample { dispute_valve, node, pipe, split, valve }
import ./reading { disputed_pipes, disputed_valves }
import ./sending { closing, hire, send }
import ./setups { field_with_three_plans, sales_field, teed_well, usual_valves }

const double_block_fields = "weak_path undoubled_path cavities"

fn are_null(plan: Reply, fields: Str) -> Bool {
  fields.words().all(field => plan.json_at("review.{field}") == "null")
}

const path_from_w2 = `{"nodes":["W2","T","SEP"],"pipes":["P3","P1~2"],"valves":["V2"]}`

test "a well between two valves only invalidates the plan that needs both" with scenarios {
  with_server(() => {
    (tom, eve) = sales_field()
    expect send(tom, "well", 1, teed_well()).json_at("invalidated_plans") == `["two"]`
    (one, two) = (eve.get("/plans/one"), eve.get("/plans/two"))
    expect one.text_at("review.status") == "valid" and are_null(one, double_block_fields)
    expect two.text_at("review.status") == "invalid" and two.int_at("invalidated_by") == 2
    expect are_null(two, "open_path unstoppable_path undoubled_path cavities")
    expect two.json_at("review.weak_path") == path_from_w2
    expect two.json_at("review.replacement") == `["V2","V3","V4","V5"]`
    expect eve.get("/plans?status=invalid").json_at("plans") == "[{two.body}]"
    expect eve.get("/plans?status=valid").json_at("plans") == "[{one.body}]"

    revised = eve.put("/plans/two", closing("V2 V3 V4 V5", replaces: 1))
    expect revised.text_at("review.status") == "valid"
    expect revised.json_at("invalidated_by") == "null"
  })
}

test "a plan that no list can doubly block is shown where a valve is needed" with scenarios {
  with_server(() => {
    (tom, eve) = sales_field()
    _ = send(tom, "well", 1, teed_well())
    _ = send(tom, "stuck", 2, [dispute_valve("V3")])
    weak = eve.get("/plans/two")
    expect are_null(weak, "replacement unstoppable_path")
    expect weak.json_at("review.undoubled_path") == path_from_w2

    expect send(tom, "also", 3, [dispute_valve("V2")]).json_at("invalidated_plans") == `["one"]`
    open = eve.get("/plans/two")
    expect open.json_at("review.open_path.pipes") == `["P3","P1~2"]`
    expect open.json_at("review.unstoppable_path.pipes") == `["P3","P1~2"]`
    expect are_null(open, "replacement") and are_null(open, double_block_fields)
  })
}

test "a plan with a removed pipe is shown its weak path, but no replacement" with scenarios {
  with_server(() => {
    (tom, eve) = sales_field()
    _ = send(tom, "stub", 1, [node("J", :junction), pipe("P5", "SEP", "J", 5)])
    area = `{"nodes":["SEP"],"stretches":[{"pipe":"P5"}]}`
    _ = eve.put("/plans/stub", closing(usual_valves, area, blocks: 2))
    _ = send(tom, "gone", 2, teed_well() + [sample.remove_pipe("P5")])
    plan = eve.get("/plans/stub")
    expect plan.json_at("review.weak_path") == path_from_w2
    expect are_null(plan, "replacement unstoppable_path undoubled_path")
  })
}

test "two tags at one point aren't a double block" with scenarios {
  with_server(() => {
    (tom, eve) = sales_field()
    _ = send(tom, "tag", 1, [valve("V6", "P2", 10)])
    plan = eve.put("/plans/x", closing("V1 V2 V4 V6", blocks: 2))
    expect plan.text_at("review.status") == "invalid"
    expect plan.json_at("review.weak_path")
      == `{"nodes":["SALES","SEP"],"pipes":["P2"],"valves":["V4","V6"]}`
    expect plan.json_at("review.replacement") == `["V1","V2","V4","V5"]`
  })
}

test "a valve inside the work area isn't one of its two blocks" with scenarios {
  with_server(() => {
    (tom, eve) = sales_field()
    _ = send(tom, "found", 1, [valve("V6", "P1", 100)])
    area = `{"stretches":[{"pipe":"P1","start":500,"end":900}]}`
    plan = eve.put("/plans/x", closing("V1 V2 V3 V6", area, blocks: 2))
    expect plan.text_at("review.status") == "invalid"
    expect plan.json_at("review.weak_path")
      == `{"nodes":["SALES","SEP"],"pipes":["P2"],"valves":["V3"]}`
    expect plan.json_at("review.replacement") == `["V1","V3","V4","V6"]`
  })
}

test "the fewest valves for two blocks needn't include the fewest for one" with scenarios {
  with_server(() => {
    eve = hire("eve", "engineer")
    var edits: List<Edit> = [
      node("W", :well),
      node("A", :junction),
      node("B", :junction),
      node("SEP", :equipment),
    ]
    for name in "W-B-1 W-B-2 W-B-3 A-SEP-1 A-SEP-2 A-SEP-3 W-A A-B B-SEP".words() {
      ends = name.split('-').list()
      edits.append([pipe(name, ends[0], ends[1], 10), valve(name, name, 5)])
    }

    _ = send(eve, "survey", 0, edits)
    expect eve.put("/plans/one", closing("", blocks: 1)).json_at("review.replacement")
      == `["A-B","B-SEP","W-A"]`
    expect eve.put("/plans/two", closing("", blocks: 2)).json_at("review.replacement")
      == `["A-SEP-1","A-SEP-2","A-SEP-3","B-SEP","W-A","W-B-1","W-B-2","W-B-3"]`
  })
}

test "a valid double block plan lists its cavities, with the vents that can be counted on"
    with scenarios {
  with_server(() => {
    (tom, eve) = sales_field()
    expect are_null(eve.get("/plans/one"), double_block_fields)
    unvented = `[{"valves":["V1","V2"],"vents":[]},{"valves":["V4","V5"],"vents":[]}]`
    expect eve.get("/plans/two").json_at("review.cavities") == unvented

    _ = send(tom, "vent", 1, [node("B1", :vent), split("P1", 500, "B1")])
    expect eve.get("/plans/two").json_at("review.cavities")
      == `[{"valves":["V1","V2"],"vents":["B1"]},{"valves":["V4","V5"],"vents":[]}]`

    spur: List<Edit> = [node("J", :junction), pipe("P4", "B1", "J", 30), sample.dispute_pipe("P4")]
    expect send(tom, "spur", 2, spur).json_at("invalidated_plans") == "[]"
    plan = eve.get("/plans/two")
    expect plan.text_at("review.status") == "valid" and plan.json_at("review.cavities") == unvented
  })
}

// README.md gives this as a limit.
test "two tees with one name are one node, so a cavity is shown another's vent" with scenarios {
  with_server(() => {
    (tom, _) = field_with_three_plans()
    _ = send(tom, "vent", 1, [split("P1", 400, "T1"), node("B", :vent), pipe("P3", "T1", "B", 2)])
    _ = send(tom, "tee", 1, [split("P2", 200, "T1")])
    expect disputed_pipes(tom) == [] and disputed_valves(tom) == []
    two = tom.get("/plans/two")
    expect two.text_at("review.status") == "valid"
    expect two.json_at("review.cavities") == `[{"valves":["V1","V2","V4","V5"],"vents":["B"]}]`
  })
}
