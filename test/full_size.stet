// Runs the built server with every quota full, and with plans that are as costly as plans can be:
// each has the most valves, and its work area is open to the whole field.
import json { Json }
import web
import ./client {
  check_diagram_is_full, log_in, most_edits, most_in_area, most_parts, most_plans,
  most_valves_in_plan, node, pipe, Receipt, restart, save_most_plans, send, start, stop, timed,
  valve,
}

const most_in_page = 100

// Reports the first pipe's new route, with enough valves for a full markup of these to near 1 MiB.
fn long_reroute() -> Text {
  valves = List.filled_by(40, n => "\{\"name\":\"V{n}\",\"at\":{n}}").join(",")
  `{"edit":"reroute_pipe","pipe":"old","name":"P0","from":"W","to":"J0","length":5000,`
    + "\"valves\":[{valves}]}"
}

data History is Json { markups: List<Receipt>, next: Int? }
data Review { status: Text, replacement: List<Text>? }
data Plan is Json { review: Review }
data Plans is Json { plans: List<Plan>, next: Text? }

// The reviews of the first 100 plans. Plans this large end a page before its limit.
fn first_reviews(api: web.Client) -> List<Review> {
  var reviews = List<Review>(), cursor = ""
  while reviews.size < 100 {
    page = timed("a page of plans", () => api.get_json<Plans>("/plans?limit=50&from={cursor}"))
    reviews.append(page.plans.map(plan => plan.review))
    cursor = page.next else panic("some plans aren't listed")
  }

  reviews
}

// Reads all of the history, in pages of as many markups as may be asked for.
fn count_markups(api: web.Client) -> Int {
  var count = 0
  loop {
    page = api.get_json<History>("/markups?limit={most_in_page}&after={count}")
    count += page.markups.size
    if (page.next else return count) != count { panic("a page skips or repeats a markup") }
  }
}

fn main() {
  var server = start()
  api = log_in()

  // The one well feeds J0 through a pipe that has all of the plans' valves.
  closed = List.filled_by(most_valves_in_plan, n => "V{n}")
  ends = [node("W", "well"), node("J0", "junction")]
  _ = send(api, "well", 0, ends + [pipe("old", "W", "J0"), long_reroute()])

  // A page of the largest markups can be read.
  latest = send(api, "repeat", 0, List.filled(most_in_page * most_edits, long_reroute())).revision
  if timed("the history", () => count_markups(api)) != latest { panic("a markup isn't listed") }

  _ = send(api, "header", 0, List.filled_by(closed.size, n => valve(closed[n], "P0", n)))
  stretches =
    List.filled_by(most_in_area - 1, n => "\{\"pipe\":\"P0\",\"start\":{2_000 + n}}").join(",")
  area = "\{\"nodes\":[\"J0\"],\"stretches\":[{stretches}]}"
  save_most_plans(api, area, closed, blocks: 1)

  // The rest of the field is one long line, with room left for a bypass.
  var line = List<Text>()
  for n in 1..most_parts - 1 {
    line.append([node("J{n}", "junction"), pipe("P{n}", "J{n - 1}", "J{n}")])
    if n > closed.size { line.push(valve("V{n}", "P{n}", 1)) }
  }

  if not send(api, "line", 0, line).invalidated_plans.is_empty() { panic("a plan was invalidated") }
  if first_reviews(api).any(it => it.status != "valid") { panic("a plan isn't valid") }

  bypass = [
    pipe("bypass", "W", "J{most_parts - 2}"),
    valve("X", "bypass", 1),
    valve("Y", "bypass", 2),
  ]
  if send(api, "bypass", 0, bypass).invalidated_plans.size != most_plans {
    panic("a plan is still valid")
  }

  // It's all really on the disk.
  server = restart(server)
  check_diagram_is_full(api)
  if first_reviews(api).any(it => it.replacement != ["V1001", "V999"]) {
    panic("a replacement is wrong")
  }

  stop(server)
}
