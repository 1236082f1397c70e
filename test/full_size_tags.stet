// Runs the built server with the quota on valves filled by tags of the greatest length. The plans
// are as many as there can be, and each has the most valves, all of which are retagged.
import json { Json }
import web
import ./client {
  log_in, most_edits, most_parts, most_plans, most_valves_in_plan, node, pipe, retag,
  save_most_plans, send, start, stop, timed, valve,
}

// Those that are left over go to one valve.
const spare_tags = most_parts - 2 * most_valves_in_plan

data Cavity { valves: List<Text> }
data Review { cavities: List<Cavity>? }
data Plan { version: Int, valves: List<Text>, review: Review }
data Plans is Json { plans: List<Plan> }
data Valve { name: Text, old_tags: List<Text> }
data Diagram is Json { valves: List<Valve> }

// These sort the other way from their numbers.
fn tag(number: Int) -> Text { (most_parts - number).zero_pad(40) }

fn main() {
  server = start()
  api = log_in()

  // Each valve is on a pipe of its own, which leads to the vent H.
  first = List.filled_by(most_valves_in_plan, n => "V{n}")
  var field: List<Text> = [node("W", "well"), node("H", "vent"), node("S", "equipment")]
  for n, name in first {
    field.append([pipe(name, if n % 2 == 0 { "W" } else { "S" }, "H"), valve(name, name, 1)])
  }

  _ = send(api, "field", 0, field)
  var last = send(api, "retag", 0, List.filled_by(first.size, n => retag(first[n], tag(n))))
  closed = List.filled_by(first.size, n => tag(n))
  save_most_plans(api, `{"nodes":["S"]}`, closed, blocks: 2)

  // Each markup is based on the one before, or its retags would be rivals of that one's.
  again = List.filled_by(spare_tags, n => retag("V0", tag(first.size + n)))
  for number, batch in again.chunks(most_edits).list() {
    last = send(api, "again{number}-", last.revision, batch)
  }

  latest = [tag(first.size + spare_tags - 1)] + closed[1..]
  valves = timed("the diagram", () => api.get_json<Diagram>("/diagram")).valves
  if valves.map(it => it.name) != latest.sorted() or valves[0].old_tags.size != spare_tags + 1 {
    panic("the tags are wrong")
  }

  plans = timed("a page of plans", () => api.get_json<Plans>("/plans?limit=50&status=valid")).plans
  if plans.is_empty() { panic("no plan is valid") }
  for Plan { version, valves: listed, review } in plans {
    if version != 1 or listed != latest or review.cavities != [Cavity { valves: latest.sorted() }] {
      panic("a plan is wrong")
    }
  }

  _ = send(api, "back", last.revision, [retag("V0", "V0")])
  rivals = send(api, "rival", 0, first.map(name => retag(name, name)))
  if rivals.invalidated_plans.size != most_plans { panic("a plan is still valid") }
  if not is_over_quota(api, retag("V0", "one-more")) { panic("the quota doesn't count old tags") }
  stop(server)
}

fn is_over_quota(api: web.Client, change: Str) -> Bool {
  _ = send(api, "over", 0, [change]) catch refusal { return refusal.code == "409" }
  false
}
