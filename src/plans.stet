// Isolation plans, and what the diagram says about them now.
import json { Json }
import ./area { Area, CurrentArea, Stretch }
import ./diagram { Diagram }
import ./isolation { all_but, is_doubly_blocked, is_isolated, is_open_path, WeakPath }
import ./network { Cavity, GasPath, Network }
import ./tags { Tags }
import ./trails { fate_of, is_direct, is_trail }

// How many blocks a plan needs on every path from the gas.
pub type BlockCount = Int where 1 <= it <= 2

// A plan is saved without a status, so there's none to go stale.
pub data Plan {
  version: Int,
  description: Text,
  area: Area,  // Its stretches are on the pipes that they were measured on, or on pieces of those.
  rerouted_area: Area? = none,  // Where they were when it was saved, if a reroute had moved them.
  valves: List<Text>,  // By their ids.
  blocks: BlockCount = 1,
  author_name: Text,
  saved_at: Moment,
}

pub type Status = valid | invalid
pub Status is Json

// Why one of a plan's valves counts as open.
pub type Fault = disputed | gone
pub data UnusableValve { name: Text, fault: Fault }

pub data Review {
  revision: Int,
  status: Status,
  current_area: Area,
  open_path: GasPath?,
  weak_path: WeakPath?,        // If there's none, a path with one block where the plan needs two.
  replacement: List<Text>?,    // Valves that would give that path, and every other, enough blocks.
  unstoppable_path: GasPath?,  // If there's no such list, a path that no valve can shut,
  undoubled_path: WeakPath?,   // or else one that only one block can.
  cavities: List<Cavity>?,     // Where to bleed, if the plan is valid with two blocks.
  removed_pipes: List<Text>,   // The work area was on these, so it can no longer be found.
  unusable_valves: List<UnusableValve>,
}

pub Review is Json { writes_null = true }

// What a crew relies on when it's told "valid": gas can't get to a node of the area that was saved,
// or to anywhere that a point of its stretches may be now, and none of those points is lost.
pub spec fn is_safe(diagram: Diagram, saved: Area, closed: [Text]) -> Bool {
  is_isolated(diagram, Area { nodes: saved.nodes }, closed) and every trail: List<trails.Point> {
    if is_trail(diagram, trail) and saved.has(trail[0]) {
      last = trail[trail.size - 1]
      match fate_of(diagram, last.pipe) {
        none => is_isolated(diagram, area_at(last), closed)
        some(:removed) => not is_direct(diagram, trail)
        some(:split(_) | :rerouted(_)) => true
      }
    }
  }
}

spec fn area_at(point: trails.Point) -> Area {
  Area { stretches: [Stretch { pipe: point.pipe, start: point.at, end: point.at }] }
}

// What a crew relies on with two blocks: it's still safe whichever one valve fails.
pub spec fn is_safe_despite_one(diagram: Diagram, saved: Area, closed: [Text]) -> Bool {
  every failed: Text { is_safe(diagram, saved, all_but(closed, failed)) }
}

// A point of a stretch is shut off by any valves that shut off the whole stretch.
proof fn covered_is_safe(diagram: Diagram, saved: Area, current: CurrentArea, closed: [Text]) {
  require current.covers(diagram, saved), current.removed.is_empty()
  require is_isolated(diagram, current.area, closed)
  claim is_safe(diagram, saved, closed)
}

proof fn doubled_is_safe(diagram: Diagram, saved: Area, current: CurrentArea, closed: [Text]) {
  require current.covers(diagram, saved), current.removed.is_empty()
  require is_doubly_blocked(diagram, current.area, closed)
  claim is_safe_despite_one(diagram, saved, closed)

  prove every failed: Text { is_safe(diagram, saved, all_but(closed, failed)) } by {
    isolation.outlasts_any_valve(diagram, current.area, closed, failed)
    covered_is_safe(diagram, saved, current, all_but(closed, failed))
  }
}

proof fn stays_safe(diagram: Diagram, saved: Area, fewer: [Text], more: [Text]) {
  require is_safe(diagram, saved, fewer), every name in fewer { more.has(name) }
  claim is_safe(diagram, saved, more)

  prove every part: Area {
    if is_isolated(diagram, part, fewer) { is_isolated(diagram, part, more) }
  }
}

// A list is as safe under its valves' tags, in any order, as it is by their ids.
pub proof fn is_safe_by_tags(diagram: Diagram, saved: Area, tags: [Text], ids: [Text]) {
  require diagram.tags.are_tags_of(tags, ids), is_safe(diagram, saved, ids)
  claim is_safe(diagram, saved, diagram.tags.ids_of(tags))
  claim if is_safe_despite_one(diagram, saved, ids) {
    is_safe_despite_one(diagram, saved, diagram.tags.ids_of(tags))
  }

  closed = diagram.tags.ids_of(tags)
  prove every id in ids { closed.has(id) }
  stays_safe(diagram, saved, ids, closed)
  if is_safe_despite_one(diagram, saved, ids) {
    prove every failed: Text { is_safe(diagram, saved, all_but(closed, failed)) } by {
      stays_safe(diagram, saved, all_but(ids, failed), all_but(closed, failed))
    }
  }
}

spec fn Review.answer_count(self) -> Int {
  (if @replacement is none { 0 } else { 1 })
    + (if @unstoppable_path is none { 0 } else { 1 })
    + (if @undoubled_path is none { 0 } else { 1 })
}

// This is the only source of a status that's shown. `network` has to be the diagram's. The
// review names valves by their ids, so show it `by_tags`.
pub fn review(diagram: Diagram, network: Network, plan: Plan) -> Review {
  claim if result.status is :valid { is_safe(diagram, plan.area, plan.valves) }
  claim if result.replacement is some(valves) { is_safe(diagram, plan.area, valves) }

  claim if result.status is :valid { is_isolated(diagram, result.current_area, plan.valves) }
  claim if result.open_path is some(path) {
    is_open_path(diagram, result.current_area, plan.valves, path)
  }

  claim if result.replacement is some(valves) { is_isolated(diagram, result.current_area, valves) }

  claim if result.unstoppable_path is some(path) {
    every closed: List<Text> { is_open_path(diagram, result.current_area, closed, path) }
  }

  claim result.current_area == plan.area.current(diagram).area
  claim CurrentArea { area: result.current_area, removed: result.removed_pipes }.covers(
    diagram, plan.area,
  )

  // If the plan needs two blocks, "valid" and a replacement list both have two on every path.
  claim if plan.blocks == 2 and result.status is :valid {
    is_doubly_blocked(diagram, result.current_area, plan.valves)
      and is_safe_despite_one(diagram, plan.area, plan.valves)
  }

  claim if plan.blocks == 2 and result.replacement is some(valves) {
    is_doubly_blocked(diagram, result.current_area, valves)
      and is_safe_despite_one(diagram, plan.area, valves)
  }

  claim if result.weak_path is some(weak) {
    plan.blocks == 2
      and is_isolated(diagram, result.current_area, plan.valves)
      and isolation.is_weak_path(diagram, result.current_area, plan.valves, weak)
  }

  claim if result.undoubled_path is some(weak) {
    plan.blocks == 2 and isolation.is_undoubled_path(diagram, result.current_area, weak)
  }

  claim (result.cavities is not none) == (plan.blocks == 2 and result.status is :valid)

  // A plan is never called invalid without a reason.
  claim (result.status is :valid)
    == (result.open_path is none and result.weak_path is none and result.removed_pipes.is_empty())
  claim every pipe in result.removed_pipes { fate_of(diagram, pipe) == :removed }

  // An engineer with an open or a weak path is told what to close, or why nothing will do.
  claim result.answer_count()
    == if result.status is :invalid and result.removed_pipes.is_empty() { 1 } else { 0 }

  current = plan.area.current(diagram)
  open_path = isolation.find_open_path(diagram, network, current.area, plan.valves)
  weak_path = if plan.blocks == 2 and open_path is none {
    isolation.find_weak_path(diagram, network, current.area, plan.valves)
  } else {
    none
  }

  is_blocked = open_path is none and weak_path is none
  var replacement: List<Text>? = none
  var unstoppable_path: GasPath? = none, undoubled_path: WeakPath? = none

  // A list for what's left of an area would look as if it covered the rest.
  if not is_blocked and current.removed.is_empty() {
    proposal = if plan.blocks == 2 {
      isolation.propose_double(diagram, network, current.area, plan.valves)
    } else {
      isolation.propose(diagram, network, current.area, plan.valves)
    }

    match proposal {
      :close(valves) => replacement = valves
      :impossible(path) => unstoppable_path = path
      :undoubled(path) => undoubled_path = path
    }
  }

  is_valid = is_blocked and current.removed.is_empty()
  if is_valid {
    proof covered_is_safe(diagram, plan.area, current, plan.valves)
  }

  if plan.blocks == 2 and is_valid {
    proof doubled_is_safe(diagram, plan.area, current, plan.valves)
  }

  if plan.blocks == 2 and replacement is some(valves) {
    proof doubled_is_safe(diagram, plan.area, current, valves)
  }

  Review {
    revision: diagram.revision,
    status: if is_valid { :valid } else { :invalid },
    current_area: current.area,
    open_path,
    weak_path,
    replacement,
    unstoppable_path,
    undoubled_path,
    cavities: if is_valid and plan.blocks == 2 { network.cavities(plan.valves) } else { none },
    removed_pipes: current.removed,
    unusable_valves: plan.valves.filter_map(name => UnusableValve {
      name,
      fault: try fault(diagram, name),
    }),
  }
}

// The same review, with each valve under its latest tag.
pub fn Review.by_tags(self, tags: Tags) -> Review {
  claim result.status == @status
    and result.current_area == @current_area
    and result.open_path == @open_path
    and result.unstoppable_path == @unstoppable_path
    and result.removed_pipes == @removed_pipes

  claim match (result.replacement, @replacement) {
    (some(shown), some(valves)) => tags.are_tags_of(shown, valves)
    (shown, valves) => shown is none and valves is none
  }

  claim is_same_path(tags, result.weak_path, @weak_path)
  claim is_same_path(tags, result.undoubled_path, @undoubled_path)

  Review {
    ..self,
    weak_path: @weak_path.map(path => path_by_tags(path, tags)),
    replacement: @replacement.map(valves => tags.sorted_latest(valves)),
    undoubled_path: @undoubled_path.map(path => path_by_tags(path, tags)),
    cavities: @cavities.map(cavities => cavities_by_tags(cavities, tags)),
    unusable_valves: @unusable_valves.map(it => UnusableValve {
      ..it,
      name: tags.latest_of(it.name),
    }),
  }
}

spec fn is_same_path(tags: Tags, by_tags: WeakPath?, by_ids: WeakPath?) -> Bool {
  match (by_tags, by_ids) {
    (some(shown), some(path)) =>
      shown.course() == path.course() and tags.are_tags_of(shown.valves, path.valves)
    else => by_tags is none and by_ids is none
  }
}

fn path_by_tags(path: WeakPath, tags: Tags) -> WeakPath {
  WeakPath { ..path, valves: tags.sorted_latest(path.valves) }
}

fn cavities_by_tags(cavities: [Cavity], tags: Tags) -> List<Cavity> {
  cavities
    .map(cavity => Cavity { ..cavity, valves: tags.sorted_latest(cavity.valves) })
    .sorted_by(cavity => cavity.valves[..])
}

// The status that `review` gives, but without its check, which reads the whole diagram. It's for
// going through every plan, and mustn't be shown as a plan's status.
pub fn quick_status(diagram: Diagram, network: Network, plan: Plan) -> Status {
  current = plan.area.current(diagram)
  if not current.removed.is_empty() { return :invalid }
  falls_short = if plan.blocks == 2 {
    network.lacks_double_block(current.area, plan.valves)
  } else {
    network.has_open_path(current.area, plan.valves)
  }

  if falls_short { :invalid } else { :valid }
}

fn fault(diagram: Diagram, name: Str) -> Fault? {
  valve = diagram.valve(name) else return :gone
  if diagram.is_disputed(valve) { :disputed } else { none }
}
