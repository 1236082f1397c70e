// Merges a markup's edits into the diagram.
import ./diagram { Diagram, Meters, Pipe, Route }
import ./edits { AddNode, AddPipe, Edit, Effect, Mistake, Outcome, Refused, SplitPipe }
import ./lineage { Spot }

// Returns an outcome for each edit. If it fails, the diagram is half merged and must be dropped.
pub fn merge(edit diagram: Diagram, edits: [Edit]) -> List<Outcome> {
  diagram.revision += 1
  var outcomes = List<Outcome>()
  for edit_index, each in edits {
    outcome = apply(edit diagram, each) catch mistake { fail Refused { edit_index, mistake } }
    outcomes.push(outcome)
  }

  outcomes
}

fn apply(edit diagram: Diagram, change: Edit) -> Outcome {
  match change {
    :add_node(new) => add_node(edit diagram, new)
    :add_pipe(new) => add_pipe(edit diagram, new)
    :split_pipe(split) => split_pipe(edit diagram, split)
  }
}

// Nodes of one name are one node. If two people meant different ones, that only adds paths.
fn add_node(edit diagram: Diagram, new: AddNode) -> Outcome {
  if diagram.nodes.get(new.name) is some(kind) {
    if kind == new.kind { return Outcome { effect: :unchanged } }
    if kind.is_source() and not new.kind.is_source() { return Outcome { effect: :overruled } }
  }

  diagram.nodes.put(new.name, new.kind)
  Outcome { effect: :applied }
}

fn add_pipe(edit diagram: Diagram, new: AddPipe) -> Outcome {
  route = Route { from: new.from, to: new.to, length: new.length }
  if diagram.pipes.get(new.name)?.route == route {
    _ = diagram.pipes.update(new.name, pipe => { pipe.reported = diagram.revision })
    return Outcome { effect: :unchanged }
  }

  draw_pipe(edit diagram, new.name, route)
  Outcome { effect: :applied }
}

fn draw_pipe(edit diagram: Diagram, name: Str, route: Route) {
  if not diagram.nodes.has(route.from) or not diagram.nodes.has(route.to) {
    fail Mistake.unknown_node
  }

  if diagram.route_of(name) is not none { fail Mistake.name_taken }
  diagram.pipes.insert(name, Pipe { route, reported: diagram.revision })
}

fn split_pipe(edit diagram: Diagram, split: SplitPipe) -> Outcome {
  spot = find_spot(diagram, split.pipe, split.at)
  route = diagram.pipe(spot.pipe).route
  if spot.at == route.length and split.node == route.to
      or spot.at == 0 and split.node == route.from {
    return Outcome { effect: :unchanged }
  }

  if not diagram.nodes.has(split.node) { diagram.nodes.insert(split.node, :junction) }
  pieces = diagram.split(spot.pipe, spot.at, split.node)
  Outcome { ..landed(split.pipe, spot), pieces: [pieces.first, pieces.second] }
}

fn find_spot(diagram: Diagram, pipe: Str, at: Meters) -> Spot {
  route = diagram.route_of(pipe) else fail Mistake.unknown_pipe
  if at > route.length { fail Mistake.off_the_pipe }
  lineage.locate(diagram, pipe, at)
}

fn landed(named_pipe: Str, spot: Spot) -> Outcome {
  effect: Effect = if spot.pipe == named_pipe { :applied } else { :relocated }
  Outcome { effect, pipe: spot.pipe, at: spot.at }
}
