// Merges a markup's edits into the diagram. Where two reports conflict, the one that lets gas
// through is kept, and what's in doubt is marked as disputed.
part merge_author, merge_pipes, merge_tags, merge_tees, merge_valves

import ./area { Area, Stretch }
import ./diagram { Diagram, Meters, Name, Pieces, Pipe, Place, Reason, Route, scale, Valve }
import ./edits {
  AddNode, AddPipe, Edit, Effect, InsertValve, MarkupKind, Mistake, Outcome, Placement, Refused,
  ReroutePipe, SplitPipe,
}
import ./lineage { Meeting, Spot }
import ./trails { comes_from, has_no_heirs, is_same_point, may_be_at, Point }

// Returns an outcome for each edit. If it fails, the diagram is half merged and must be dropped.
pub fn merge(
  edit diagram: Diagram,
  base_revision: Int,
  edits: [Edit],
  kind: MarkupKind = :correction,
) -> List<Outcome> {
  claim diagram.revision == (old diagram).revision + 1
  claim if succeeds { result.size == edits.size }

  var author = Author { base_revision, before: copy diagram, is_settling: kind is :settlement }
  diagram.revision += 1
  var outcomes = List<Outcome>()
  for edit_index, each in edits {
    outcome = apply(edit diagram, author, each) catch mistake {
      fail Refused { edit_index, mistake }
    }

    outcomes.push(outcome)
    if each is :retag_valve(retag) { author.own_tags.add(retag.name) }
  }

  outcomes
}

fn apply(edit diagram: Diagram, author: Author, change: Edit) -> Outcome {
  // No plan relies on a valve that the author may have put in another's place.
  claim every new in change.placed_valves() {
    if succeeds and may_be_mistaken(old diagram, author, new) {
      diagram.valves.row((old diagram).tags.id_of(new.name))?.disputes.is_empty() == false
    }
  }

  // The author can only have guessed such a name, and it may have gone to quite another piece.
  if change.pipe() is some(name) and diagram.is_made_after(name, author.base_revision) {
    fail Mistake.unseen_piece
  }

  mistaken = mistaken_valves(diagram, author, change)
  outcome = carry_out(edit diagram, author, change)
  if mistaken.is_empty() { return outcome }
  dispute_mistaken(edit diagram, mistaken)
  Outcome { ..outcome, effect: :disputed, reason: outcome.reason else :rival_tags }
}

// A valve's tag is looked up here, or in `reroute_pipe` if that lists it. From then on it has its
// id.
fn carry_out(edit diagram: Diagram, author: Author, change: Edit) -> Outcome {
  match change {
    :add_node(new) => add_node(edit diagram, author, new)
    :add_pipe(new) => add_pipe(edit diagram, new)
    :split_pipe(split) => split_pipe(edit diagram, split)
    :reroute_pipe(reroute) => reroute_pipe(edit diagram, author, reroute)
    :remove_pipe(target) => remove_pipe(edit diagram, author, target.pipe)
    :dispute_pipe(target) => dispute_pipe(edit diagram, target.pipe)
    :insert_valve(new) => insert_valve(edit diagram, author, new.by_id(diagram.tags))
    :remove_valve(target) => remove_valve(edit diagram, author, diagram.tags.id_of(target.valve))
    :dispute_valve(target) => dispute_valve(edit diagram, diagram.tags.id_of(target.valve))
    :retag_valve(retag) =>
      retag_valve(edit diagram, author, diagram.tags.id_of(retag.valve), retag.name)
    :confirm_pipe(_) | :confirm_valve(_) if not author.is_settling => fail Mistake.needs_engineer
    :confirm_pipe(target) => confirm_pipe(edit diagram, target.pipe)
    :confirm_valve(target) => confirm_valve(edit diagram, diagram.tags.id_of(target.valve))
  }
}

// Nodes of one name are one node. If two people meant different ones, that only adds paths.
fn add_node(edit diagram: Diagram, author: Author, new: AddNode) -> Outcome {
  if diagram.nodes.get(new.name) is some(kind) {
    if kind == new.kind { return Outcome { effect: :unchanged } }
    loses_source = kind.is_source() and not new.kind.is_source()
    if loses_source and not author.is_settling { return Outcome { effect: :overruled } }
  }

  diagram.nodes.put(new.name, new.kind)
  Outcome { effect: :applied }
}

fn known_route(diagram: Diagram, pipe: Str) -> Route {
  diagram.route_of(pipe) else fail Mistake.unknown_pipe
}

fn find_spot(diagram: Diagram, pipe: Str, at: Meters) -> Spot {
  if at > known_route(diagram, pipe).length { fail Mistake.off_the_pipe }
  lineage.locate(diagram, pipe, at)
}

fn disputed(reason: Reason) -> Outcome { Outcome { effect: :disputed, reason } }

fn landed(named_pipe: Str, spot: Spot, doubt: Reason?) -> Outcome {
  effect: Effect = if doubt is not none {
    :disputed
  } else if spot.pipe == named_pipe {
    :applied
  } else {
    :relocated
  }

  Outcome { effect, reason: doubt, pipe: spot.pipe, at: spot.at }
}
