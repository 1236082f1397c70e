// The routes for isolation plans. Every member may read them, and engineers write them.
import error
import json { Json }
import server/http { Request, Response, SignedIn }
import server/saved_state { Tx }
import server/verbs { Verbs }
import ./accounts
import ./area { Area, is_met, Stretch }
import ./diagram { Diagram, Meters, Name }
import ./edits { Mistake, PipeName }
import ./isolation
import ./network { Network }
import ./plans { BlockCount, Plan, Review, Status }
import ./roles { Engineer }
import ./state { State, database }
import ./trails { fate_of, is_direct, is_trail, Point }

pub fn add_routes(edit router: http.Router<Text>) {
  router.read("GET /plans", list_plans)
  router.read("GET /plans/:name", show_plan)
  router.write("DELETE /plans/:name", delete_plan)
  router.with(http.Options { max_body: 1 << 20, cpu: 1s }, group => {
    group.write("PUT /plans/:name", save_plan)
  })
}

data PlanView {
  name: Text,
  version: Int,
  description: Text,
  author: Text,
  saved_at: Moment,
  work_area: Area,
  valves: List<Text>,
  blocks: BlockCount,
  invalidated_by: Int?,  // A markup's revision.
  review: Review,
}

PlanView is Json { writes_null = true }

// Returns none if there's no such plan.
fn view(state: State, network: Network, name: Str) -> PlanView? {
  claim (result is none) == (state.plans.row(name) is none)

  // What's shown is the plan that's saved under that name, with its own review.
  claim if result is some(shown) {
    state.plans.row(name) is some(saved)
      and shown.name == name
      and shown.work_area == (saved.rerouted_area else saved.area)
      and shown.valves == saved.valves.map(id => state.diagram.tags.latest_of(id))
      and shown.blocks == saved.blocks
      and shown.review == plans.review(state.diagram, network, saved).by_tags(state.diagram.tags)
  }

  claim if result is some(shown) and shown.review.status is :valid {
    closed = state.diagram.tags.ids_of(shown.valves)
    isolation.is_isolated(state.diagram, shown.review.current_area, closed)
      and state.plans.row(name) is some(saved)
      and plans.is_safe(state.diagram, saved.area, closed)
  }

  claim if result is some(shown) and shown.review.status is :valid and shown.blocks == 2 {
    state.plans.row(name) is some(saved)
      and plans.is_safe_despite_one(
        state.diagram,
        saved.area,
        state.diagram.tags.ids_of(shown.valves),
      )
  }

  // However they've been retagged, the valves that a crew is sent to are those that were saved.
  claim if result is some(shown) {
    state.diagram.tags.ids_of(shown.valves) == state.plans.row(name)?.valves
  }

  claim if result is some(shown) and shown.review.replacement is some(valves) {
    closed = state.diagram.tags.ids_of(valves)
    state.plans.row(name) is some(saved)
      and plans.is_safe(state.diagram, saved.area, closed)
      and (shown.blocks == 1 or plans.is_safe_despite_one(state.diagram, saved.area, closed))
  }

  plan = try state.plans.get(name)
  tags = state.diagram.tags
  by_ids = plans.review(state.diagram, network, plan)
  review = by_ids.by_tags(tags)
  if review.replacement is some(shown) and by_ids.replacement is some(ids) {
    proof plans.is_safe_by_tags(state.diagram, plan.area, shown, ids)
  }

  PlanView {
    name,
    version: plan.version,
    description: plan.description,
    author: plan.author_name,
    saved_at: plan.saved_at,
    work_area: plan.rerouted_area else plan.area,
    valves: plan.valves.map(id => tags.latest_of(id)),
    blocks: plan.blocks,
    invalidated_by: state.blame.get(name)?.markup,
    review,
  }
}

fn show_plan(_: SignedIn<Text>, request: Request, name: Str) -> PlanView {
  read_plan(request, name)
}

fn read_plan(request: Request, name: Str) -> PlanView {
  database.read(request, state => {
    if not state.plans.has(name) { fail error.not_found() }
    view(state, Network(state.diagram), name) else panic("the plan is there")
  })
}

type PageSize = Int where 1 <= it <= 50
data Wanted is http.Query { status: Status? = none, from: Text = "", limit: PageSize = 20 }

data PlanList { plans: List<PlanView>, next: Text? }
PlanList is Json { writes_null = true }

fn list_plans(_: SignedIn<Text>, request: Request, wanted: Wanted) -> PlanList {
  database.read(request, state => {
    network = Network(state.diagram)
    page = state.plans.all().page(wanted.from, wanted.limit, (name, plan) => {
      if wanted.status is some(status)
          and plans.quick_status(state.diagram, network, plan) != status {
        return none
      }

      view(state, network, name)
    })

    PlanList { plans: page.items, next: page.next }
  })
}

const max_area_size = 200

// A stretch runs to the ends of its pipe unless it says otherwise.
data NewStretch { pipe: PipeName, start: Meters = 0, end: Meters? = none }

data NewArea { nodes: List<Name> = [], stretches: List<NewStretch> = [] }
  where 1 <= nodes.size + stretches.size <= max_area_size, "must have 1 to 200 nodes and stretches"

type Description = Text where it.size <= 2_000
type ValveList = List<Name> where it.size <= 1_000, "must have at most 1,000 valves"

// `replaces_version` is 0 for a new plan.
data NewPlan {
  replaces_version: Size = 0,
  description: Description = "",
  work_area: NewArea,
  valves: ValveList,
  blocks: BlockCount? = none,
}

NewPlan is Json { null_is_none = false }

// A plan that doesn't isolate its area is saved too, and is shown as invalid.
fn save_plan(engineer: Engineer, request: Request, name: Name, new: NewPlan) -> PlanView {
  _ = database.write(request, engineer.caller, (state, tx) => {
    store_plan(edit state, tx, name, new)
    http.empty(204)
  })

  // The review stays out of the write's response. That's stored, and a retry under the same
  // idempotency key would be shown an old "valid".
  read_plan(request, name)
}

fn store_plan(edit state: State, tx: Tx, name: Name, new: NewPlan) {
  // A save that leaves out `blocks` keeps that of the plan that it replaces, or else gets 1.
  claim if succeeds {
    state.plans.row(name)?.blocks == (new.blocks else (old state).plans.row(name)?.blocks else 1)
  }

  if new.replaces_version != (state.plans.get(name)?.version else 0) {
    fail error.conflict("that isn't the plan's latest version", code: "stale_version")
  }

  CheckedArea { measured, current } = checked_area(state.diagram, new.work_area)
  plan = Plan {
    version: state.last_version(name) + 1,
    description: new.description,
    area: measured,
    rerouted_area: if current == measured { none } else { current },
    valves: checked_valves(state.diagram, new.valves),
    blocks: new.blocks else state.plans.get(name)?.blocks else 1,
    author_name: accounts.name_of_caller(tx),
    saved_at: tx.now,
  }

  state.save_plan(name, plan)
}

spec fn NewStretch.has(self, diagram: Diagram, point: Point) -> Bool {
  point.pipe == @pipe
    and diagram.route_of(@pipe) is some(route)
    and @start <= point.at <= (@end else route.length)
}

spec fn is_kept(diagram: Diagram, asked: NewStretch, kept: [Stretch]) -> Bool {
  every trail: List<Point> {
    if is_trail(diagram, trail) and asked.has(diagram, trail[0]) {
      last = trail[trail.size - 1]
      match fate_of(diagram, last.pipe) {
        none => any stretch in kept { stretch.has(last) }
        some(:removed) => not is_direct(diagram, trail)
        some(:split(_) | :rerouted(_)) => true
      }
    }
  }
}

spec fn is_followed(diagram: Diagram, asked: NewStretch, measured: [Stretch]) -> Bool {
  every trail: List<Point> {
    if is_trail(diagram, trail) and asked.has(diagram, trail[0]) {
      is_met(diagram, measured, trail)
    }
  }
}

// `measured` is what each review starts from. `current` is by the pipes that it's on now, so its
// size says what a recheck will cost.
data CheckedArea { measured: Area, current: Area }

fn checked_area(diagram: Diagram, new: NewArea) -> CheckedArea {
  // No part of what the engineer asked for is left out.
  claim if succeeds {
    (every name in new.nodes {
      result.measured.nodes.has(name) and result.current.nodes.has(name)
    })
      and every asked in new.stretches {
        is_followed(diagram, asked, result.measured.stretches)
          and is_kept(diagram, asked, result.current.stretches)
      }
  }

  if new.nodes.find_where(name => not diagram.nodes.has(name)) is some(position) {
    fail Mistake.unknown_node.at("work_area.nodes[{position}]")
  }

  var measured = List<Stretch>(), stretches = List<Stretch>()
  for position, stretch in new.stretches {
    invariant every i in 0..position { is_kept(diagram, new.stretches[i], stretches) }
    invariant every i in 0..position { is_followed(diagram, new.stretches[i], measured) }

    field = "work_area.stretches[{position}]"
    route = diagram.route_of(stretch.pipe) else fail Mistake.unknown_pipe.at(field)
    end = stretch.end else route.length
    if not stretch.start <= end <= route.length { fail Mistake.off_the_pipe.at(field) }
    named = Stretch { pipe: stretch.pipe, start: stretch.start, end }
    current = Area { stretches: [named] }.current(diagram)
    if not current.removed.is_empty() { fail Mistake.not_present.at(field) }
    stretches.extend(current.area.stretches)
    if new.nodes.size + stretches.size > max_area_size { fail Mistake.area_too_large.at(field) }
    measured.extend(named.pieces(diagram))
  }

  nodes = new.nodes.map(name => Text(name))
  CheckedArea { measured: Area { nodes, stretches: measured }, current: Area { nodes, stretches } }
}

// Returns their ids, each where it first came.
fn checked_valves(diagram: Diagram, names: [Name]) -> List<Text> {
  claim if succeeds {
    (every name in names { result.has(diagram.tags.id_of(name)) }) and every valve in result {
      any name in names { diagram.tags.id_of(name) == valve }
    }
  }

  // So two tags of one valve don't list it twice.
  claim if succeeds {
    every i in 0..result.size {
      every j in 0..i { result[i] != result[j] }
    }
  }

  var valves = Set<Text>()
  for position, name in names {
    id = diagram.tags.id_of(name)
    if not diagram.valves.has(id) { fail Mistake.unknown_valve.at("valves[{position}]") }
    valves.add(id)
  }

  valves.keys()
}

fn delete_plan(engineer: Engineer, request: Request, name: Str) -> Response {
  database.write(request, engineer.caller, (state, _) => {
    if not state.plans.has(name) { fail error.not_found() }
    state.remove_plan(name)
    http.empty(204)
  })
}
