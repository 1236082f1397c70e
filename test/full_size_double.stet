// Runs the built server with every quota full, and with every plan needing two blocks. Each has the
// most valves, each of those is a block on its own pipe, and its cavity is most of the field.
import json { Json }
import web
import ./client {
  check_diagram_is_full, log_in, most_in_area, most_parts, most_plans, most_valves_in_plan, node,
  pipe, save_most_plans, send, start, stop, timed, valve,
}

const layer_size = most_valves_in_plan / 2                      // A plan closes two layers.
const header_size = most_parts - 2 * layer_size - most_in_area  // That leaves one pipe spare.

data Cavity { valves: List<Text>, vents: List<Text> }
data WeakPath { pipes: List<Text> }

data Review { weak_path: WeakPath?, replacement: List<Text>?, cavities: List<Cavity>? }

data Plan { review: Review }
data Plans is Json { plans: List<Plan> }

fn reviews(api: web.Client, status: Str) -> List<Review> {
  page = timed("the {status} plans", () => api.get_json<Plans>("/plans?limit=50&status={status}"))
  page.plans.map(plan => plan.review)
}

fn main() {
  server = start()
  api = log_in()

  // The well W feeds the vent H0 by one layer of pipes, and that feeds the work area by another.
  area = List.filled_by(most_in_area, n => "S{n}")
  var core = area.map(name => node(name, "equipment")) + [node("W", "well"), node("H0", "vent")]
  var closed = List<Text>()
  for n in 1..area.size { core.push(pipe(area[n], area[n - 1], area[n])) }
  for n in 0..layer_size {
    core.append([pipe("A{n}", "W", "H0"), pipe("B{n}", "H0", "S0")])
    core.append([valve("A{n}", "A{n}", 1), valve("B{n}", "B{n}", 1)])
    closed.append(["A{n}", "B{n}"])
  }

  _ = send(api, "core", 0, core)
  save_most_plans(api, json.object().texts("nodes", area).finish(), closed, blocks: 2)

  // A long line of vents runs from H0. The rest only fills the quotas, and leaves room for a well.
  var field = List<Text>()
  for n in 1..=header_size {
    field.append([node("H{n}", "vent"), pipe("H{n}", "H{n - 1}", "H{n}"), valve("H{n}", "H{n}", 1)])
  }

  for n in 0..most_parts - header_size - most_in_area - 3 { field.push(node("J{n}", "junction")) }
  for n in 0..most_in_area { field.push(valve("X{n}", "S1", n)) }
  if not send(api, "field", 0, field).invalidated_plans.is_empty() {
    panic("a plan was invalidated")
  }

  if not reviews(api, "invalid").is_empty() { panic("a plan is invalid") }
  valid = reviews(api, "valid")
  if valid.is_empty() or not valid.all(has_whole_cavity) { panic("a cavity is wrong") }

  well = [node("W2", "well"), pipe("spur", "W2", "H{header_size}")]
  if send(api, "well", 0, well).invalidated_plans.size != most_plans {
    panic("a plan is still valid")
  }

  check_diagram_is_full(api)
  if not reviews(api, "valid").is_empty() { panic("a plan is valid") }
  invalid = reviews(api, "invalid")
  replacement = (closed + ["H1"]).sorted()
  if invalid.is_empty() or invalid.any(it => it.weak_path?.pipes.size != header_size + 2) {
    panic("a weak path is wrong")
  }

  if invalid.any(it => it.replacement != replacement) { panic("a replacement is wrong") }
  stop(server)
}

fn has_whole_cavity(review: Review) -> Bool {
  review.cavities is some([cavity])
    and cavity.valves.size == 2 * layer_size
    and cavity.vents.size == header_size + 1
}
