// These tests break each write rule on purpose. The routes never do, so nothing else would notice
// if a rule were weakened or removed.
import ./area { Area }
import ./diagram { Pipe, Valve }
import ./histories { try_merge }
import ./merge
import ./sample {
  confirm_pipe, confirm_valve, dispute_pipe, dispute_valve, field_with_past, node, plan_for,
  remove_pipe, remove_valve, retag, retagged_field, small_field, split, valve,
}

const only_engineers = "only an engineer ends a dispute or takes away a gas source"
const over_quota = "A diagram can have at most 20,000 each of nodes, pipes and valves."

// The small field, with one markup on record. Its pipe P and the valve V are disputed.
fn disputed_state() -> State {
  var state = State { diagram: small_field() }
  _ = merge.merge(edit state.diagram, 1, [
    valve("V", "P", 5),
    dispute_valve("V"),
    dispute_pipe("P"),
  ])
  state.markups.insert(1, Markup {
    name: "survey",
    kind: :correction,
    author_id: "tom",
    author_name: "tom",
    merged_at: Moment.epoch(),
    base_revision: 0,
    note: "",
    edits: [],
    outcomes: [],
    invalidated_plans: [],
  })

  state
}

// Merges the edits as a settlement, so that only the rules can stop them.
fn settle(edit state: State, edits: [Edit]) {
  _ = merge.merge(edit state.diagram, state.diagram.revision, edits, :settlement)
}

test "only an engineer ends a dispute or takes away a gas source" {
  change = each(
    confirm_pipe("P"),
    remove_pipe("P"),
    confirm_valve("V"),
    remove_valve("V"),
    node("W", :junction),
  )

  before = disputed_state()
  expect rule_against(:engineer, before, state => settle(edit state, [change])) is none
  expect rule_against(:technician, before, state => settle(edit state, [change])) == only_engineers
}

test "a technician may split a disputed pipe" {
  tee = split("P", 100, "T")
  expect rule_against(:technician, disputed_state(), state => settle(edit state, [tee])) is none
}

test "nobody removes a node or a markup" {
  expect rule_against(:admin, disputed_state(), state => state.diagram.nodes.remove("J"))
    == "a node is never removed"
  expect rule_against(:admin, disputed_state(), state => state.markups.remove(1))
    == "a markup is never changed or removed"
}

test "nobody rewrites what became of a pipe" {
  (before, slip) = (State { diagram: field_with_past() }, each(0..6))
  broken = rule_against(:admin, before, state => {
    edit diagram = state.diagram
    match slip {
      0 => diagram.pipes.remove("R")
      1 => diagram.former_pipes.remove("P")
      2 => _ = diagram.pipes.update("R", it => { it.route.to = "S" })
      3 => _ = diagram.former_pipes.update("P", it => { it.fate = :removed })
      4 => _ = diagram.restore_old_route("P~2")
      else => diagram.pipes.insert("P", Pipe { ..diagram.pipe("R"), route: whole_of_p })
    }
  })

  expect broken == "a pipe's past is never rewritten"
}

const whole_of_p = Route { from: "W", to: "S", length: 1000 }

test "nobody adds a piece that no pipe had, or loses length in a split" {
  before = State { diagram: field_with_past() }
  twin = before.diagram.pipe("R")
  expect rule_against(:admin, before, state => state.diagram.pipes.insert("Q", twin)) is none
  expect rule_against(:admin, before, state => state.diagram.pipes.insert("R~9", twin))
    == "only drawing a pipe adds length"
  expect rule_against(:admin, before, state => {
    pieces = state.diagram.split("R", 2, "S")
    _ = state.diagram.pipes.update(pieces.second, it => { it.route.length = 2.99 })
  }) == "only drawing a pipe adds length"
}

test "a technician can't lose a valve's dispute by way of its pipe" {
  var before = State { diagram: small_field() }
  _ = merge.merge(edit before.diagram, 1, [
    sample.pipe("Q", "S", "J", 8),
    valve("V", "P", 5),
    valve("X", "Q", 5),
    dispute_valve("V"),
    dispute_pipe("Q"),
  ])

  edits: List<Edit> = each([remove_pipe("P")], [remove_valve("X"), valve("X", "P", 9)])
  expect rule_against(:technician, before, state => settle(edit state, edits)) == only_engineers
}

test "the diagram and the plans have quotas" {
  before = disputed_state()
  expect rule_against(:technician, before, state => add_wells(edit state, 19_997)) is none
  expect rule_against(:technician, before, state => add_wells(edit state, 19_998)) == over_quota
  expect rule_against(:engineer, before, state => add_plans(edit state, 1_000)) is none
  expect rule_against(:engineer, before, state => add_plans(edit state, 1_001))
    == "There can be at most 1,000 plans."
}

fn add_wells(edit state: State, count: Int) {
  for n in 0..count { state.diagram.nodes.insert("W{n}", :well) }
}

fn add_plans(edit state: State, count: Int) {
  for n in 0..count { state.plans.insert("{n}", plan_for(Area { nodes: ["S"] })) }
}

test "nobody makes a tag mean another valve, or none" {
  var before = State { diagram: retagged_field() }
  settle(edit before, [retag("A", "B")])  // So A is neither V's first tag nor its latest.
  slip = each(0..6)
  broken = rule_against(:admin, before, state => match slip {
    0 => state.diagram.tags.give("X", "A", 5)
    1 => state.diagram.tags.give("V", "X", 5)
    2 => state.diagram.tags.give("NEVER", "C", 5)
    3 => state.diagram.tags = Diagram().tags
    4 => state.diagram.valves.remove("V")
    else => state.diagram.valves.insert("A", Valve { pipe: "P", at: 7, reported: 5 })
  })

  expect broken == "a tag always means the same valve"
}

test "rival tags leave a valve removed, and it's still disputed when a technician puts it back" {
  var diagram = retagged_field()
  for (base_revision, change) in [
    (3, each(remove_valve("V"), remove_pipe("P"))),
    (4, retag("V", "C")),
    (4, retag("V", "D")),
    (4, retag("V", "E")),
    (7, remove_valve("V")),
  ] {
    expect try_merge(edit diagram, base_revision, [change]) is :taken(_)
    expect diagram.valve("V") is none
  }

  before = State { diagram: copy diagram }
  expect try_merge(edit diagram, 8, [valve("V", "P", 700)]) is :taken(_)
  expect sample.place_of(diagram, "C").starts_with("P 700.00 rival_tags")
  _ = diagram.valves.update("V", it => { it.disputes = [] })
  expect rule_against(:technician, before, state => { state.diagram = copy diagram })
    == only_engineers
}

test "each old tag counts toward the quota on valves, but only once" {
  var full = State { diagram: retagged_field() }
  for n in 3..20_000 { full.diagram.tags.give("X", "X{n}", 3) }
  for (change, is_over) in [
    (retag("X", "X4"), false),
    (retag("A", "V"), false),
    (retag("A", "C"), true),
    (valve("C", "P", 1), true),
  ] {
    broken = rule_against(:admin, full, state => settle(edit state, [change]))
    expect broken == if is_over { over_quota } else { none }
  }
}

test "nobody gives a plan a version that its name has had, or forgets one" {
  var before = State {}
  for name in ["kept", "deleted"] { before.plans.put(name, plan_for(Area {})) }
  before.remove_plan("deleted")
  slip = each(0..4)
  broken = rule_against(:admin, before, state => match slip {
    0 => state.plans.put("deleted", plan_for(Area {}))
    1 => state.plans.put("kept", plan_for(Area { nodes: ["S"] }))
    2 => state.plans.remove("kept")
    else => state.deleted_plans.remove("deleted")
  })

  expect broken == "a plan's name never has a version twice"
}
