// The edit that retags a valve, and what comes of using a tag that someone else has given.
part of merge

// Whether the valve is in the diagram, and it or its pipe is disputed.
spec fn is_present_and_open(diagram: Diagram, id: Str) -> Bool {
  diagram.valves.row(id) is some(now)
    and not now.is_removed
    and diagram.pipes.row(now.pipe) is not none
    and (not now.disputes.is_empty() or diagram.has_disputed_pipe(now.pipe))
}

// This reports that the valve is there, but not where. So it contests a removal, but no tee or
// reroute.
fn retag_valve(edit diagram: Diagram, author: Author, id: Name, tag: Name) -> Outcome {
  // It's refused just if there's no such valve, or a different one has had the tag.
  claim succeeds
    == ((old diagram).valves.row(id) is not none
      and ((old diagram).tags.meant_by(tag) == id
        or (old diagram).valves.row((old diagram).tags.meant_by(tag)) is none))

  // The tag means the valve. It's the valve's present tag, unless it rivals a retag that its author
  // hadn't seen, and then the valve is disputed.
  claim if succeeds { diagram.tags.meant_by(tag) == id }
  claim if succeeds {
    present = (old diagram).tags.latest_of(id)
    if author.has_missed_retag_of(id) and tag != present {
      diagram.tags.latest_of(id) == present
        and diagram.valves.row(id)?.disputes.is_empty() == false
        and result.effect is :disputed
    } else {
      diagram.tags.latest_of(id) == tag
    }
  }

  // No tag that a crew may be carrying comes to mean a different valve.
  claim every known: Text {
    meant = (old diagram).tags.meant_by(known)
    if (old diagram).valves.row(meant) is not none { diagram.tags.meant_by(known) == meant }
  }

  claim every other: Text {
    other == id or diagram.tags.latest.row(other) == (old diagram).tags.latest.row(other)
  }

  // It's only disputed if its author missed a removal, a move or a retag of the valve.
  claim if succeeds and result.effect is :disputed {
    author.has_missed_removal_of(id)
      or author.has_missed_move_of(id)
      or author.has_missed_retag_of(id)
  }

  // Unless its outcome is `disputed`, nothing moves or comes back, and no dispute begins or ends.
  claim identical(diagram.nodes, (old diagram).nodes)
  claim if fails or result.effect is not :disputed {
    identical(diagram.former_pipes, (old diagram).former_pipes)
      and identical(diagram.valves, (old diagram).valves)
      and every name: Text {
        diagram.pipes.row(name).map(pipe => Pipe { ..pipe, valve_found: 0 })
          == (old diagram).pipes.row(name).map(pipe => Pipe { ..pipe, valve_found: 0 })
      }
  }

  // If it crosses a removal that has gone through, the valve comes back and counts as open.
  claim if succeeds and author.has_missed_removal_of(id) and (old diagram).valve(id) is none {
    is_present_and_open(diagram, id)
  }

  // It's there for a later edit to conflict with.
  claim if succeeds { diagram.tags.retagged_in.row(id) == diagram.revision }
  claim if succeeds and (old diagram).tags.meant_by(tag) != id {
    diagram.tags.given_in.row(tag) == diagram.revision
  }

  claim if succeeds and diagram.valve(id) is some(now) {
    diagram.pipes.row(now.pipe)?.valve_found == diagram.revision
  }

  if not diagram.valves.has(id) { fail Mistake.unknown_valve }
  owner = diagram.tags.id_of(tag)
  if owner != id and diagram.valves.has(owner) { fail Mistake.name_taken }

  doubt = contest_removal(edit diagram, author, id)
  if diagram.valve(id) is some(valve) { note_valve_found(edit diagram, valve.pipe) }
  is_present_tag = diagram.tags.latest_of(id) == tag
  if author.missed_retag(id) and not is_present_tag {
    diagram.tags.note(id, tag, diagram.revision)
    diagram.add_valve_dispute(id, :rival_tags)
    return disputed(:rival_tags)
  }

  diagram.tags.give(id, tag, diagram.revision)
  if doubt is some(reason) { return disputed(reason) }
  Outcome { effect: if is_present_tag { :unchanged } else { :applied } }
}

// If the author missed a removal of the valve or its pipe, this brings back what was removed, and
// returns why that's disputed. A valve that has since been put somewhere else is disputed there.
fn contest_removal(edit diagram: Diagram, author: Author, id: Str) -> Reason? {
  claim if author.has_missed_removal_of(id) and (old diagram).valve(id) is none {
    is_present_and_open(diagram, id)
  }

  place = try author.missed_removal(id)
  valve = diagram.valves.get(id) else panic("a valve keeps its row")
  if valve.place() == place and not valve.is_removed and author.before.valve(id) is none {
    _ = restore_if_removed(edit diagram, valve.pipe)  // It only went with its pipe.
  } else {
    bring_back(edit diagram, id, valve, :contested_removal)
    _ = restore_if_removed(edit diagram, lineage.locate(diagram, place.pipe, place.at).pipe)
  }

  :contested_removal
}

// Whether the tag is news to the author, and its valve isn't anywhere that they may have measured.
spec fn may_be_mistaken(diagram: Diagram, author: Author, new: InsertValve) -> Bool {
  is_there = diagram.valves.row(diagram.tags.meant_by(new.name)) is some(valve)
    and not valve.is_removed
    and diagram.pipes.row(valve.pipe) is not none
    and may_be_at(diagram, Point { pipe: new.pipe, at: new.at }, place_of_valve(valve))
  author.before.tags.given_in.row(new.name) is some(given)
    and given > author.base_revision
    and not author.own_tags.has(new.name)
    and not is_there
}

// The ids of the valves that the edit puts somewhere by a tag that its author didn't know they had,
// and so may have meant for another. That leaves out any that's already in the diagram at that very
// place.
fn mistaken_valves(diagram: Diagram, author: Author, change: Edit) -> List<Name> {
  claim every new in change.placed_valves() {
    if may_be_mistaken(diagram, author, new) { result.has(diagram.tags.id_of(new.name)) }
  }

  change.placed_valves().filter_map(new => {
    if not author.missed_tag(new.name) { return none }
    placement = new.by_id(diagram.tags)
    if is_already_there(diagram, placement) { none } else { placement.id }
  })
}

fn is_already_there(diagram: Diagram, new: Placement) -> Bool {
  valve = diagram.valve(new.id) else return false

  // A new route isn't drawn yet.
  spot = find_spot(diagram, new.pipe, new.at) catch _ { return false }
  (valve.pipe, valve.at) == (spot.pipe, spot.at)
}

// Disputes each of those valves, unless the markup has already disputed it.
fn dispute_mistaken(edit diagram: Diagram, ids: [Name]) {
  claim every id in ids { diagram.valves.row(id)?.disputes.is_empty() == false }

  for id in ids {
    valve = diagram.valves.get(id) else panic("a valve keeps its row")
    if not valve.disputes.any(it => it.revision == diagram.revision) {
      diagram.add_valve_dispute(id, :rival_tags)
    }
  }
}
