// Merges a markup's edits into the diagram.
import ./diagram { Diagram, Meters, Pipe, Reason, Route, Valve }
import ./edits { AddNode, AddPipe, Edit, Effect, InsertValve, Mistake, Outcome, Refused, SplitPipe }
import ./lineage { Spot }

// What a markup's author knew. They had seen `base_revision`, and the diagram had reached `before`
// by the time that their markup arrived.
type Author { base_revision: Int, before: Diagram }

// Whether someone else has reported on this valve since the author's copy of the diagram.
fn Author.missed_valve(self, name: Str) -> Bool {
  @before.valves.get(name) is some(valve) and valve.reported > @base_revision
}

// Returns an outcome for each edit. If it fails, the diagram is half merged and must be dropped.
pub fn merge(edit diagram: Diagram, base_revision: Int, edits: [Edit]) -> List<Outcome> {
  author = Author { base_revision, before: copy diagram }
  diagram.revision += 1
  var outcomes = List<Outcome>()
  for edit_index, each in edits {
    outcome = apply(edit diagram, author, each) catch mistake {
      fail Refused { edit_index, mistake }
    }

    outcomes.push(outcome)
  }

  outcomes
}

fn apply(edit diagram: Diagram, author: Author, change: Edit) -> Outcome {
  match change {
    :add_node(new) => add_node(edit diagram, new)
    :add_pipe(new) => add_pipe(edit diagram, new)
    :split_pipe(split) => split_pipe(edit diagram, split)
    :insert_valve(new) => insert_valve(edit diagram, author, new)
    :remove_valve(target) => remove_valve(edit diagram, author, target.valve)
    :dispute_valve(target) => challenge_valve(edit diagram, target.valve)
  }
}

// Nodes of one name are one node. If two people meant different ones, that only adds paths.
fn add_node(edit diagram: Diagram, new: AddNode) -> Outcome {
  if diagram.nodes.get(new.name) is some(kind) {
    if kind == new.kind { return Outcome { effect: :unchanged } }
    if kind.is_source() and not new.kind.is_source() { return Outcome { effect: :overruled } }
  }

  diagram.nodes.put(new.name, new.kind)
  Outcome { effect: :applied }
}

fn add_pipe(edit diagram: Diagram, new: AddPipe) -> Outcome {
  route = Route { from: new.from, to: new.to, length: new.length }
  if diagram.pipes.get(new.name)?.route == route {
    _ = diagram.pipes.update(new.name, pipe => { pipe.reported = diagram.revision })
    return Outcome { effect: :unchanged }
  }

  draw_pipe(edit diagram, new.name, route)
  Outcome { effect: :applied }
}

fn draw_pipe(edit diagram: Diagram, name: Str, route: Route) {
  if not diagram.nodes.has(route.from) or not diagram.nodes.has(route.to) {
    fail Mistake.unknown_node
  }

  if diagram.route_of(name) is not none { fail Mistake.name_taken }
  diagram.pipes.insert(name, Pipe { route, reported: diagram.revision })
}

fn split_pipe(edit diagram: Diagram, split: SplitPipe) -> Outcome {
  spot = find_spot(diagram, split.pipe, split.at)
  route = diagram.pipe(spot.pipe).route
  if spot.at == route.length and split.node == route.to
      or spot.at == 0 and split.node == route.from {
    return Outcome { effect: :unchanged }
  }

  if not diagram.nodes.has(split.node) { diagram.nodes.insert(split.node, :junction) }
  pieces = diagram.split(spot.pipe, spot.at, split.node)
  Outcome { ..landed(split.pipe, spot), pieces: [pieces.first, pieces.second] }
}

fn insert_valve(edit diagram: Diagram, author: Author, new: InsertValve) -> Outcome {
  spot = find_spot(diagram, new.pipe, new.at)
  if diagram.valve(new.name) is some(known) {
    diagram.valves.put(new.name, Valve { ..known, reported: diagram.revision })
    if known.pipe == spot.pipe and known.at == spot.at { return Outcome { effect: :unchanged } }
    return dispute_valve(edit diagram, new.name, :two_places)
  }

  diagram.valves.put(new.name, Valve { pipe: spot.pipe, at: spot.at, reported: diagram.revision })
  doubt: Reason? = if author.missed_valve(new.name) {
    :contested_removal
  } else if spot.is_at_tee {
    :at_a_tee
  } else {
    none
  }

  reason = doubt else return landed(new.pipe, spot)
  Outcome { ..dispute_valve(edit diagram, new.name, reason), pipe: spot.pipe, at: spot.at }
}

fn remove_valve(edit diagram: Diagram, author: Author, name: Str) -> Outcome {
  valve = diagram.valves.get(name) else fail Mistake.unknown_valve
  if valve.is_removed { return Outcome { effect: :unchanged } }
  if diagram.is_disputed(valve) or author.missed_valve(name) {
    return dispute_valve(edit diagram, name, :contested_removal)
  }

  diagram.valves.put(name, Valve { ..valve, is_removed: true, reported: diagram.revision })
  Outcome { effect: :applied }
}

fn challenge_valve(edit diagram: Diagram, name: Str) -> Outcome {
  valve = diagram.valves.get(name) else fail Mistake.unknown_valve
  if valve.is_removed { return Outcome { effect: :unchanged } }
  dispute_valve(edit diagram, name, :challenged)
}

fn dispute_valve(edit diagram: Diagram, name: Str, reason: Reason) -> Outcome {
  diagram.dispute_valve(name, reason)
  Outcome { effect: :disputed, reason }
}

fn find_spot(diagram: Diagram, pipe: Str, at: Meters) -> Spot {
  route = diagram.route_of(pipe) else fail Mistake.unknown_pipe
  if at > route.length { fail Mistake.off_the_pipe }
  lineage.locate(diagram, pipe, at)
}

fn landed(named_pipe: Str, spot: Spot) -> Outcome {
  effect: Effect = if spot.pipe == named_pipe { :applied } else { :relocated }
  Outcome { effect, pipe: spot.pipe, at: spot.at }
}
