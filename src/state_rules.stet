// The rules that every change to the stored data has to pass.
part of state

pub State is saved_state.Stored {
  keeps_members = true

  fn rules(before: State, after: State, edit tx: saved_state.Tx) {
    // Offline edits and saved plans may name a node at any later time.
    nodes_stay =
      after.diagram.nodes.all_changes(before.diagram.nodes, (_, _, kind) => kind is not none)
    kept_nodes = tx.keeps_rule("a node is never removed", nodes_stay)
    proved require kept_nodes

    history_is_fixed = after.markups.all_old_rows(before.markups, _ => false)
    kept_history = tx.keeps_rule("a markup is never changed or removed", history_is_fixed)
    proved require kept_history

    // So a version stands for one save of one plan, and is enough to tell that a save is stale.
    versions_rise = after.plans.all_changes(before.plans, (name, _, now) => {
      after.last_version(name) == before.last_version(name) + if now is none { 0 } else { 1 }
    })
      and after.deleted_plans.all_changes(before.deleted_plans, (name, _, _) => {
        after.last_version(name) >= before.last_version(name)
      })

    kept_versions = tx.keeps_rule("a plan's name never has a version twice", versions_rise)
    proved require kept_versions

    // Offline edits and saved plans are followed through these records, and the proofs trust them.
    tx.guard_rule("a pipe's past is never rewritten", keeps_lineage(before.diagram, after.diagram))
    tx.guard_rule("only drawing a pipe adds length", keeps_length(before.diagram, after.diagram))

    // Saved plans and old drawings rely on this.
    tx.guard_rule("a tag always means the same valve", keeps_tags(before.diagram, after.diagram))

    may_settle = roles.is_engineer(tx.role) or keeps_hazards(before.diagram, after.diagram)
    tx.guard_rule("only an engineer ends a dispute or takes away a gas source", may_settle)

    // Nobody outranks an admin. So nobody can disable one, or could enable one again.
    admins_are_enabled = tx.members.new_roles().all(given => {
      given.role != Int(Role.admin) or tx.members.get(given.id)?.disabled == false
    })

    tx.guard_rule("nobody becomes a disabled admin", admins_are_enabled)

    // Every plan is rechecked in each markup's change, and these keep that within its time limit.
    diagram = after.diagram
    tx.guard_rule(
      "the diagram is within its quota",
      diagram.nodes.size() <= 20_000
        and diagram.pipes.size() <= 20_000
        and diagram.valves.size() + diagram.tags.later.size() <= 20_000,
      message: "A diagram can have at most 20,000 each of nodes, pipes and valves.",
    )

    tx.guard_rule(
      "the plans are within their quota",
      after.plans.size() <= 1_000,
      message: "There can be at most 1,000 plans.",
    )
  }
}

// Whether each pipe's name keeps its route, is either in the diagram or has a fate, and keeps a
// fate that has given it heirs.
fn keeps_lineage(before: Diagram, after: Diagram) -> Bool {
  after.pipes.all_changes(before.pipes, (name, _, _) => keeps_name(before, after, name))
    and after.former_pipes.all_changes(before.former_pipes, (name, was, now) => {
      keeps_name(before, after, name)
        and (was?.fate is none | some(:removed) or now?.fate == was?.fate)
        and (was?.restored_as is none or now?.restored_as == was?.restored_as)
    })
}

fn keeps_name(before: Diagram, after: Diagram, name: Str) -> Bool {
  route = before.route_of(name)
  (route is none or after.route_of(name) == route)
    and after.pipes.has(name) != after.former_pipes.has(name)
}

// Whether the pipe that's in the diagram, and the pipe that has left it with nothing to stand for
// its route, add up to what they did before, plus the pipes that someone has just drawn.
fn keeps_length(before: Diagram, after: Diagram) -> Bool {
  var drawn = 0
  _ = after.pipes.all_changes(before.pipes, (name, _, now) => {
    drawn += newly_drawn(before, name, now?.route)
    true
  })

  _ = after.former_pipes.all_changes(before.former_pipes, (name, _, now) => {
    drawn += newly_drawn(before, name, now?.route)
    true
  })

  present = after.pipes.total_change(before.pipes, pipe => pipe.route.length.units)
  departed = after.former_pipes.total_change(before.former_pipes, former => {
    if former.fate is :split(_) or former.restored_as is not none {
      0
    } else {
      former.route.length.units
    }
  })

  present + departed == i128(drawn)
}

// The length of a pipe whose name is new and was chosen by a person, or else 0.
fn newly_drawn(before: Diagram, name: Str, route: Route?) -> Int {
  if line_of(name) != name or before.route_of(name) is not none { return 0 }
  route?.length.units else 0
}

// Whether each valve keeps its id and all of its tags, and no tag is shared by two of them.
fn keeps_tags(before: Diagram, after: Diagram) -> Bool {
  after.valves.all_changes(before.valves, (id, _, now) => {
    now is not none and not after.tags.later.has(id)
  })
    and after.tags.later.all_changes(before.tags.later, (tag, was, now) => {
      was is none and now is some(id) and after.valves.has(id) and not after.valves.has(tag)
    })
    and after.tags.latest.all_changes(before.tags.latest, (id, _, now) => {
      now is some(tag) and after.tags.id_of(tag) == id
    })
}

// Whether every gas source is still one, and everything that was disputed is still there and still
// disputed.
fn keeps_hazards(before: Diagram, after: Diagram) -> Bool {
  keeps_sources(before, after)
    and keeps_pipes_disputed(before, after)
    and keeps_own_disputes(before, after)
    and keeps_valves_open(before, after)
}

fn keeps_sources(before: Diagram, after: Diagram) -> Bool {
  after.nodes.all_changes(before.nodes, (_, was, now) => {
    was?.is_source() != true or now?.is_source() == true
  })
}

// A disputed pipe may be split, so long as its pieces are disputed.
fn keeps_pipes_disputed(before: Diagram, after: Diagram) -> Bool {
  after.pipes.all_changes(before.pipes, (name, was, _) => {
    was?.disputes.is_empty() != false or is_wholly_disputed(after, name)
  })
}

fn is_wholly_disputed(diagram: Diagram, pipe: Str) -> Bool {
  lineage.family(diagram, pipe).all(name => {
    diagram.pipes.get(name)?.disputes.is_empty() == false
      or diagram.former_pipes.get(name)?.fate is some(:split(_))
  })
}

// Whether each valve that had a dispute of its own still has one, and hasn't just been removed.
// That goes for one that's out of the diagram too, which rival retags can dispute.
fn keeps_own_disputes(before: Diagram, after: Diagram) -> Bool {
  after.valves.all_changes(before.valves, (_, was, now) => {
    was?.disputes.is_empty() != false
      or now is some(valve)
        and not valve.disputes.is_empty()
        and (not valve.is_removed or was?.is_removed == true)
  })
}

// Whether each valve in the diagram that counted as open, if only through its pipe, is still there
// and still does. It could get out of that by a change to its own row, or by leaving with its pipe.
fn keeps_valves_open(before: Diagram, after: Diagram) -> Bool {
  after.valves.all_changes(before.valves, (id, _, _) => stays_open(before, after, id))
    and after.pipes.all_changes(before.pipes, (name, was, now) => {
      has_left = was is not none and now is none
      not has_left or before.valves_on(name).all(((id, _)) => stays_open(before, after, id))
    })
}

fn stays_open(before: Diagram, after: Diagram, id: Str) -> Bool {
  was = before.valve(id) else return true
  not before.is_disputed(was) or after.valve(id) is some(now) and after.is_disputed(now)
}
