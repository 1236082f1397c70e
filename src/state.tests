// These tests break each rule in `State.rules` on purpose. The routes never do, so nothing else
// would notice if a rule were weakened or removed.
import ./merge
import ./roles { Role }
import ./sample {
  confirm_pipe, confirm_valve, dispute_pipe, dispute_valve, node, remove_pipe, remove_valve,
  small_field, split, valve,
}

// Whether the rules let someone make this change to a field whose pipe and valve are disputed.
fn is_allowed(role: Role, change: fn(edit State)) -> Bool {
  var before = State { diagram: small_field() }
  _ = merge.merge(edit before.diagram, 1, [
    valve("V", "P", 5),
    dispute_valve("V"),
    dispute_pipe("P"),
  ])
  before.markups.insert(1, Markup {
    name: "survey",
    kind: :correction,
    author_id: "tom",
    author_name: "tom",
    merged_at: Moment.epoch(),
    base_revision: 0,
    note: "",
    edits: [],
    outcomes: [],
    invalidated_plans: [],
  })

  var after = copy before, tx = saved_state.fake_tx("someone", Moment.epoch(), Int(role))
  change(edit after)
  saved_state.run_rules(before, after, edit tx)
  tx.broken_rule is none
}

fn may_settle(role: Role, change: Edit) -> Bool {
  is_allowed(role, state => {
    _ = merge.merge(edit state.diagram, 2, [change], :settlement)
  })
}

test "only an engineer ends a dispute or takes away a gas source" {
  change = each(
    confirm_pipe("P"),
    remove_pipe("P"),
    confirm_valve("V"),
    remove_valve("V"),
    node("W", :junction),
  )
  expect may_settle(:engineer, change) and not may_settle(:technician, change)
}

test "a technician may split a disputed pipe" {
  expect may_settle(:technician, split("P", 100, "T"))
}

test "nobody removes a node or a markup" {
  expect not is_allowed(:admin, state => state.diagram.nodes.remove("J"))
  expect not is_allowed(:admin, state => state.markups.remove(1))
}
