import ./area { Area, Stretch }
import ./merge
import ./sample { plan_for, small_field, valve }

pub fn state_with(take diagram: Diagram) -> State { State { diagram } }

// The rule that stops someone with that role from making the change, if one does.
pub fn rule_against(role: Role, before: State, change: fn(edit State)) -> Text? {
  var after = copy before, tx = saved_state.fake_tx("someone", Moment.epoch(), Int(role))
  change(edit after)
  saved_state.run_rules(before, after, edit tx)
  tx.broken_rule.map(rule => "{rule}")
}

test "an earlier release's blame is only cleared from the plans that are now valid" {
  var state = State { diagram: small_field() }
  sample.reject_detour(edit state.diagram, "P")
  _ = merge.merge(edit state.diagram, 1, [valve("V0", "P", 20)])
  state.plans.put("dig", plan_for(Area { stretches: [Stretch { pipe: "P", start: 50, end: 60 }] }))
  state.plans.put("well", plan_for(Area { nodes: ["W"] }))
  for name in ["dig", "well"] { state.blame.put(name, Blame { markup: 2 }) }
  expect state.wrongly_blamed() == ["dig"]
}
