// Merges a markup's edits into the diagram.
import ./diagram { Diagram, Pipe, Route }
import ./edits { AddNode, AddPipe, Edit, Mistake, Outcome, Refused }

// Returns an outcome for each edit. If it fails, the diagram is half merged and must be dropped.
pub fn merge(edit diagram: Diagram, edits: [Edit]) -> List<Outcome> {
  diagram.revision += 1
  var outcomes = List<Outcome>()
  for edit_index, each in edits {
    outcome = apply(edit diagram, each) catch mistake { fail Refused { edit_index, mistake } }
    outcomes.push(outcome)
  }

  outcomes
}

fn apply(edit diagram: Diagram, change: Edit) -> Outcome {
  match change {
    :add_node(new) => add_node(edit diagram, new)
    :add_pipe(new) => add_pipe(edit diagram, new)
  }
}

// Nodes of one name are one node. If two people meant different ones, that only adds paths.
fn add_node(edit diagram: Diagram, new: AddNode) -> Outcome {
  if diagram.nodes.get(new.name) is some(kind) {
    if kind == new.kind { return Outcome { effect: :unchanged } }
    if kind.is_source() and not new.kind.is_source() { return Outcome { effect: :overruled } }
  }

  diagram.nodes.put(new.name, new.kind)
  Outcome { effect: :applied }
}

fn add_pipe(edit diagram: Diagram, new: AddPipe) -> Outcome {
  route = Route { from: new.from, to: new.to, length: new.length }
  if diagram.pipes.get(new.name)?.route == route {
    _ = diagram.pipes.update(new.name, pipe => { pipe.reported = diagram.revision })
    return Outcome { effect: :unchanged }
  }

  draw_pipe(edit diagram, new.name, route)
  Outcome { effect: :applied }
}

fn draw_pipe(edit diagram: Diagram, name: Str, route: Route) {
  if not diagram.nodes.has(route.from) or not diagram.nodes.has(route.to) {
    fail Mistake.unknown_node
  }

  if diagram.pipes.has(name) { fail Mistake.name_taken }
  diagram.pipes.insert(name, Pipe { route, reported: diagram.revision })
}
