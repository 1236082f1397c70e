// The edits that draw, reroute, remove, dispute and confirm pipes.
part of merge

fn add_pipe(edit diagram: Diagram, new: AddPipe) -> Outcome {
  route = Route { from: new.from, to: new.to, length: new.length }
  if diagram.route_of(new.name) == route { return report_again(edit diagram, new.name) }
  draw_pipe(edit diagram, new.name, route)
  Outcome { effect: :applied }
}

// Someone else has found a pipe that the diagram has had. That's no conflict if it has only been
// split since.
fn report_again(edit diagram: Diagram, name: Str) -> Outcome {
  var outcome = Outcome { effect: :unchanged }
  for each in lineage.family(diagram, name) {
    match diagram.former_pipes.get(each)?.fate {
      none => note_report(edit diagram, each)
      some(:split(_)) => {}
      some(:rerouted(_)) => {
        dispute_family(edit diagram, name, :rival_routes)
        return disputed(:rival_routes)
      }
      some(:removed) => outcome = Outcome {
        effect: :disputed,
        reason: restore_if_removed(edit diagram, each),
      }
    }
  }

  outcome
}

// From now on, it's contested if someone who hasn't seen this revision removes or reroutes the
// pipe.
fn note_report(edit diagram: Diagram, name: Str) {
  _ = diagram.pipes.update(name, pipe => { pipe.reported = diagram.revision })
}

fn draw_pipe(edit diagram: Diagram, name: Str, route: Route) {
  if not diagram.nodes.has(route.from) or not diagram.nodes.has(route.to) {
    fail Mistake.unknown_node
  }

  if diagram.route_of(name) is not none { fail Mistake.name_taken }
  diagram.pipes.insert(name, Pipe { route, reported: diagram.revision })
}

fn reroute_pipe(edit diagram: Diagram, author: Author, reroute: ReroutePipe) -> Outcome {
  old_route = known_route(diagram, reroute.pipe)
  route = Route { from: reroute.from, to: reroute.to, length: reroute.length }
  if route.from != old_route.from and route.to != old_route.to { fail Mistake.no_shared_end }
  if reroute.valves.any(valve => valve.at > route.length) { fail Mistake.off_the_pipe }

  listed = reroute.listed_valves().map(new => new.by_id(diagram.tags))
  is_drawn = reroute.name != reroute.pipe and diagram.route_of(reroute.name) == route
  fate = diagram.former_pipes.get(reroute.pipe)?.fate
  var outcome = Outcome { effect: :applied }
  if is_drawn and (fate == :rerouted(reroute.name) or fate == :removed) {
    outcome = report_again(edit diagram, reroute.name)
  } else if is_uncontested(diagram, author, reroute.pipe) and (author.is_settling or not is_drawn) {
    draw_pipe(edit diagram, reroute.name, route)
    if route.from == old_route.from {
      tee_at_start = diagram.pipe(reroute.pipe).tee_at_start
      _ = diagram.pipes.update(reroute.name, it => { it.tee_at_start = tee_at_start })
    }

    if carry_valves(edit diagram, author, reroute, listed) is some(reason) {
      outcome = disputed(reason)
    }

    diagram.retire(reroute.pipe, :rerouted(reroute.name))
  } else {
    if not is_drawn { draw_pipe(edit diagram, reroute.name, route) }
    dispute_family(edit diagram, reroute.name, :rival_routes)
    dispute_family(edit diagram, reroute.pipe, :rival_routes)
    outcome = disputed(:rival_routes)
  }

  // The list may have valves that are new, or that the diagram has somewhere else.
  for new in listed {
    inserted = insert_valve(edit diagram, author, new)
    if inserted.effect is not :unchanged and outcome.effect is not :disputed {
      outcome = Outcome { effect: inserted.effect, reason: inserted.reason }
    }
  }

  outcome
}

fn remove_pipe(edit diagram: Diagram, author: Author, name: Str) -> Outcome {
  // A technician's removal leaves a pipe disputed if it was, or if there's a report that they
  // missed.
  claim if not author.is_settling and (old diagram).pipes.row(name) is some(pipe) {
    if not pipe.disputes.is_empty()
        or author.before.pipes.row(name) is some(latest)
          and max(latest.reported, latest.valve_found) > author.base_revision {
      succeeds and diagram.has_disputed_pipe(name)
    }
  }

  _ = known_route(diagram, name)
  if is_uncontested(diagram, author, name) and not has_contested_valve(diagram, author, name) {
    for (id, _) in diagram.valves_on(name) { note_removal(edit diagram, id, diagram.revision) }
    diagram.retire(name, :removed)
    return Outcome { effect: :applied }
  }

  remaining = lineage.family(diagram, name).filter(each => diagram.pipes.has(each))
  if remaining.is_empty() { return Outcome { effect: :unchanged } }
  dispute_present(edit diagram, remaining, :contested_removal)
  disputed(:contested_removal)
}

// Whether the author's word is enough to remove or reroute the pipe.
fn is_uncontested(diagram: Diagram, author: Author, name: Str) -> Bool {
  pipe = diagram.pipes.get(name) else return false
  author.is_settling or pipe.disputes.is_empty() and not author.missed_pipe(name)
}

fn has_contested_valve(diagram: Diagram, author: Author, pipe: Str) -> Bool {
  author.missed_valve_on(pipe)
    or diagram.valves_on(pipe).any(((id, valve)) => is_valve_contested(diagram, author, id, valve))
}

fn confirm_pipe(edit diagram: Diagram, name: Str) -> Outcome {
  _ = known_route(diagram, name)
  pipe = diagram.pipes.get(name) else fail Mistake.not_present
  diagram.pipes.put(name, Pipe { ..pipe, reported: diagram.revision, disputes: [] })
  Outcome { effect: :applied }
}

fn dispute_pipe(edit diagram: Diagram, name: Str) -> Outcome {
  _ = known_route(diagram, name)
  dispute_family(edit diagram, name, :challenged)
  disputed(:challenged)
}

// Disputes those of the pipes that are in the diagram.
fn dispute_present(edit diagram: Diagram, names: [Text], reason: Reason) {
  claim diagram.keeps_pipes_of(old diagram)
  claim every name in names {
    if (old diagram).pipes.row(name) is not none { diagram.has_disputed_pipe(name) }
  }

  for name in names {
    if diagram.pipes.has(name) { diagram.add_pipe_dispute(name, reason) }
  }
}

// Disputes all that has become of a pipe, and brings back any part of it that was removed or
// rerouted. So gas can get between all the nodes that anyone has had on it.
fn dispute_family(edit diagram: Diagram, name: Str, reason: Reason) {
  claim diagram.keeps_pipes_of(old diagram)
  claim every pipe: Text {
    if comes_from(old diagram, pipe, name, with_new_routes: true)
        and has_no_heirs(old diagram, pipe) {
      diagram.has_disputed_pipe(pipe)
    }
  }

  dispute_all(edit diagram, lineage.family(diagram, name), reason)
}

// The same, for pipes that `lineage.family` has listed.
fn dispute_all(edit diagram: Diagram, family: [Text], reason: Reason) {
  claim diagram.keeps_pipes_of(old diagram)
  claim every pipe in family {
    if has_no_heirs(old diagram, pipe) { diagram.has_disputed_pipe(pipe) }
  }

  for each in family {
    invariant every pipe: Text {
      if has_no_heirs(old diagram, pipe) { has_no_heirs(diagram, pipe) }
    }

    former = diagram.former_pipes.get(each)
    match former?.fate {
      none | some(:removed) => diagram.add_pipe_dispute(each, reason)
      some(:split(_)) => {}
      // An old route that's already back is one of the family.
      some(:rerouted(_)) => if former?.restored_as is none {
        old_route = diagram.restore_old_route(each)
        diagram.add_pipe_dispute(old_route, reason)
      }
    }
  }
}

// Finding a tee or a valve on a pipe shows that the pipe is there. If it had been removed, this
// brings it back, and returns why it's disputed.
fn restore_if_removed(edit diagram: Diagram, pipe: Str) -> Reason? {
  if diagram.pipes.has(pipe) { return none }
  diagram.add_pipe_dispute(pipe, :contested_removal)
  :contested_removal
}
