// The edits to valves, which are named here by their ids.
part of merge

spec fn place_of_valve(valve: Valve) -> Point { Point { pipe: valve.pipe, at: valve.at } }

fn insert_valve(edit diagram: Diagram, author: Author, new: InsertValve) -> Outcome {
  // The valve is in the diagram. Unless it's disputed, it's just where it was measured, or it was
  // there already and that's somewhere the measurement may have been.
  claim if succeeds {
    measured = Point { pipe: new.pipe, at: new.at }
    diagram.valves.row(new.name) is some(valve)
      and not valve.is_removed
      and diagram.pipes.row(valve.pipe) is not none
      and (not valve.disputes.is_empty()
        or is_same_point(old diagram, measured, place_of_valve(valve))
        or (old diagram).valves.row(new.name) is some(known)
          and place_of_valve(known) == place_of_valve(valve)
          and may_be_at(old diagram, measured, place_of_valve(valve)))
  }

  // It's disputed if someone else has removed it in the meantime.
  claim if succeeds and (old diagram).valves.row(new.name)?.is_removed == true {
    if author.has_missed_report_of(new.name) {
      diagram.valves.row(new.name)?.disputes.is_empty() == false
    }
  }

  spot = find_spot(diagram, new.pipe, new.at)
  pipe_doubt = restore_if_removed(edit diagram, spot.pipe)
  note_valve_found(edit diagram, spot.pipe)

  // A valve that went with its pipe can be put on another, but stays disputed if it was.
  var valve = Valve { pipe: spot.pipe, at: spot.at, reported: diagram.revision }
  if diagram.valves.get(new.name) is some(earlier) { valve.disputes = earlier.disputes }
  if diagram.valve(new.name) is some(known) {
    diagram.valves.put(new.name, Valve { ..known, reported: diagram.revision })
    if (known.pipe, known.at) != (spot.pipe, spot.at) {
      return dispute_valve(edit diagram, new.name, :two_places)
    }

    return if pipe_doubt is none {
      Outcome { effect: :unchanged }
    } else {
      landed(new.pipe, spot, pipe_doubt)
    }
  }

  note_move(edit diagram, author, new.name)
  diagram.valves.put(new.name, valve)
  doubt: Reason? = if author.missed_valve(new.name) {
    :contested_removal
  } else if spot.doubt() is some(reason) {
    reason
  } else if author.missed_tee(diagram.pipe(spot.pipe), spot.at) {
    :at_a_tee
  } else {
    none
  }

  if doubt is some(reason) { diagram.dispute_valve(new.name, reason) }
  landed(new.pipe, spot, doubt else pipe_doubt)
}

// Call this before inserting a valve that isn't in the diagram, which overwrites its removal.
fn note_move(edit diagram: Diagram, author: Author, name: Str) {
  if author.is_settling { return forget_moves(edit diagram, name) }
  gone = diagram.valves.get(name) else return
  key = (Text(name), gone.gone_since())
  if not diagram.moved_from.has(key) { diagram.moved_from.insert(key, gone.place()) }
}

fn forget_moves(edit diagram: Diagram, name: Str) {
  _ = diagram.moved_from.remove_range(:under(name))
}

// Whether the tag is news to the author, and its valve isn't anywhere that they may have measured.
spec fn may_be_mistaken(diagram: Diagram, author: Author, new: InsertValve) -> Bool {
  is_there = diagram.valves.row(diagram.tags.meant_by(new.name)) is some(valve)
    and not valve.is_removed
    and diagram.pipes.row(valve.pipe) is not none
    and may_be_at(diagram, Point { pipe: new.pipe, at: new.at }, place_of_valve(valve))
  author.before.tags.given_in.row(new.name) is some(given)
    and given > author.base_revision
    and not author.own_tags.has(new.name)
    and not is_there
}

// The valves that the edit puts somewhere by a tag that its author didn't know they had, and so may
// have meant for another. That leaves out any that's already in the diagram at that very place.
fn mistaken_valves(diagram: Diagram, author: Author, change: Edit) -> List<Name> {
  claim every new in change.placed_valves() {
    if may_be_mistaken(diagram, author, new) { result.has(diagram.tags.id_of(new.name)) }
  }

  change.placed_valves().filter_map(new => {
    if not author.missed_tag(new.name) { return none }
    id = diagram.tags.id_of(new.name)
    if is_valve_at(diagram, id, new.pipe, new.at) { none } else { id }
  })
}

fn is_valve_at(diagram: Diagram, name: Str, pipe: Str, at: Meters) -> Bool {
  valve = diagram.valve(name) else return false
  spot = find_spot(diagram, pipe, at) catch _ { return false }  // A new route isn't drawn yet.
  (valve.pipe, valve.at) == (spot.pipe, spot.at)
}

// Disputes each of those valves, unless the markup has already disputed it.
fn dispute_mistaken(edit diagram: Diagram, names: [Name]) {
  claim every name in names { diagram.valves.row(name)?.disputes.is_empty() == false }

  for name in names {
    valve = diagram.valves.get(name) else panic("a valve keeps its row")
    if not valve.disputes.any(it => it.revision == diagram.revision) {
      diagram.dispute_valve(name, :rival_tags)
    }
  }
}

// Moves a pipe's valves to its new route. If that leaves any of them in doubt, it returns a reason.
fn carry_valves(edit diagram: Diagram, author: Author, reroute: ReroutePipe) -> Reason? {
  old_length = diagram.pipe(reroute.pipe).route.length
  var doubt: Reason? = none
  for (name, valve) in diagram.valves_on(reroute.pipe) {
    measured = reroute.valves.first_where(it => it.name == name)?.at
    at = measured else scale(valve.at, old_length, reroute.length)
    diagram.valves.put(name, Valve { ..valve, pipe: reroute.name, at })
    reason: Reason = if measured is none {
      :estimated_place
    } else if author.missed_valve(name) {
      :two_places
    } else if author.missed_tee(diagram.pipe(reroute.name), at) {
      :at_a_tee
    } else {
      continue
    }

    diagram.dispute_valve(name, reason)
    doubt = reason
  }

  doubt
}

spec fn Author.has_missed_report_of(self, name: Str) -> Bool {
  @before.valves.row(name) is some(latest) and latest.reported > @base_revision
}

spec fn Author.has_missed_retag_of(self, name: Str) -> Bool {
  @before.tags.retagged_in.row(name) is some(latest) and latest > @base_revision
}

fn remove_valve(edit diagram: Diagram, author: Author, name: Str) -> Outcome {
  // The valve stays, disputed, just if a technician removes one that's in doubt, or that's newly
  // reported or retagged and hasn't gone with its pipe.
  claim if (old diagram).valves.row(name) is some(was) and not was.is_removed {
    is_contested = not was.disputes.is_empty()
      or (old diagram).has_disputed_pipe(was.pipe)
      or (author.has_missed_report_of(name) or author.has_missed_retag_of(name))
        and (old diagram).pipes.row(was.pipe) is not none
    succeeds
      and diagram.valves.row(name) is some(now)
      and now.is_removed == (author.is_settling or not is_contested)
      and now.is_removed == now.disputes.is_empty()
  }

  // Whatever had become of the valve, this report is there for a later one to conflict with.
  claim if succeeds {
    diagram.valves.row(name) is some(now)
      and (now.reported == diagram.revision or not now.disputes.is_empty())
  }

  valve = diagram.valves.get(name) else fail Mistake.unknown_valve
  left_in = if diagram.valve(name) is none { valve.gone_since() } else { diagram.revision }
  if valve.is_removed {
    note_removal(edit diagram, name, left_in)
    return Outcome { effect: :unchanged }
  }

  if is_valve_contested(diagram, author, name, valve) {
    return dispute_valve(edit diagram, name, :contested_removal)
  }

  diagram.valves.put(name, Valve { ..valve, is_removed: true, disputes: [] })
  note_removal(edit diagram, name, left_in)
  Outcome { effect: :applied }
}

// From now on, it's contested if someone who hasn't seen this revision inserts the valve, or
// someone who hasn't seen `left_in` retags it.
fn note_removal(edit diagram: Diagram, name: Str, left_in: Int) {
  _ = diagram.valves.update(name, valve => {
    valve.reported = diagram.revision
    valve.left_in = left_in
  })
}

// Whether it takes more than the author's word to remove the valve. If it has gone with its pipe,
// the report that they missed agrees with theirs.
fn is_valve_contested(diagram: Diagram, author: Author, name: Str, valve: Valve) -> Bool {
  has_news = author.missed_valve(name) or author.missed_retag(name)
  not author.is_settling
    and (diagram.is_disputed(valve) or has_news and diagram.pipes.has(valve.pipe))
}

fn confirm_valve(edit diagram: Diagram, name: Str) -> Outcome {
  if not diagram.valves.has(name) { fail Mistake.unknown_valve }
  valve = diagram.valve(name) else fail Mistake.not_present
  diagram.valves.put(name, Valve { ..valve, disputes: [], reported: diagram.revision })
  forget_moves(edit diagram, name)
  Outcome { effect: :applied }
}

// Whether the valve was out of the diagram when the markup arrived, and had left since its author's
// copy.
spec fn Author.has_missed_removal_of(self, name: Str) -> Bool {
  @before.valves.row(name) is some(valve)
    and (valve.is_removed or @before.pipes.row(valve.pipe) is none)
    and (valve.left_in else valve.reported) > @base_revision
}

// This reports that the valve is there, but not where. So it contests a removal, but no tee or
// reroute.
fn retag_valve(edit diagram: Diagram, author: Author, id: Name, tag: Name) -> Outcome {
  require diagram.tags.id_of(id) == id

  // It's refused just if there's no such valve, or a different one has had the tag.
  claim succeeds
    == ((old diagram).valves.row(id) is not none
      and ((old diagram).tags.meant_by(tag) == id
        or (old diagram).valves.row((old diagram).tags.meant_by(tag)) is none))

  // The tag means the valve. It's the valve's present tag, unless it rivals a retag that its author
  // hadn't seen, and then the valve is disputed.
  claim if succeeds { diagram.tags.meant_by(tag) == id }
  claim if succeeds {
    present = (old diagram).tags.latest_of(id)
    if author.has_missed_retag_of(id) and tag != present {
      diagram.tags.latest_of(id) == present
        and diagram.valves.row(id)?.disputes.is_empty() == false
        and result.effect is :disputed
    } else {
      diagram.tags.latest_of(id) == tag
    }
  }

  // No tag that a crew may be carrying comes to mean a different valve.
  claim every known: Text {
    meant = (old diagram).tags.meant_by(known)
    if (old diagram).valves.row(meant) is not none { diagram.tags.meant_by(known) == meant }
  }

  claim every other: Text {
    other == id or diagram.tags.latest.row(other) == (old diagram).tags.latest.row(other)
  }

  // Unless its outcome is `disputed`, nothing moves or comes back, and no dispute begins or ends.
  claim identical(diagram.nodes, (old diagram).nodes)
  claim if fails or result.effect is not :disputed {
    identical(diagram.former_pipes, (old diagram).former_pipes)
      and identical(diagram.valves, (old diagram).valves)
      and every name: Text {
        diagram.pipes.row(name).map(pipe => Pipe { ..pipe, valve_found: 0 })
          == (old diagram).pipes.row(name).map(pipe => Pipe { ..pipe, valve_found: 0 })
      }
  }

  // If it crosses a removal that has gone through, the valve comes back and counts as open.
  claim if succeeds and author.has_missed_removal_of(id) and (old diagram).valve(id) is none {
    diagram.valves.row(id) is some(now)
      and not now.is_removed
      and diagram.pipes.row(now.pipe) is not none
      and (not now.disputes.is_empty() or diagram.has_disputed_pipe(now.pipe))
  }

  // It's there for a later edit to conflict with.
  claim if succeeds { diagram.tags.retagged_in.row(id) == diagram.revision }
  claim if succeeds and (old diagram).tags.meant_by(tag) != id {
    diagram.tags.given_in.row(tag) == diagram.revision
  }

  claim if succeeds and diagram.valve(id) is some(now) {
    diagram.pipes.row(now.pipe)?.valve_found == diagram.revision
  }

  if not diagram.valves.has(id) { fail Mistake.unknown_valve }
  owner = diagram.tags.id_of(tag)
  if owner != id and diagram.valves.has(owner) { fail Mistake.name_taken }

  doubt = contest_removal(edit diagram, author, id)
  if diagram.valve(id) is some(valve) { note_valve_found(edit diagram, valve.pipe) }
  is_present_tag = diagram.tags.latest_of(id) == tag
  if author.missed_retag(id) and not is_present_tag {
    diagram.tags.note(id, tag, diagram.revision)
    return dispute_valve(edit diagram, id, :rival_tags)
  }

  diagram.tags.give(id, tag, diagram.revision)
  if doubt is not none { return Outcome { effect: :disputed, reason: doubt } }
  Outcome { effect: if is_present_tag { :unchanged } else { :applied } }
}

// If the author missed a removal of the valve or its pipe, this brings back what was removed, and
// returns why that's disputed. A valve that has since been put somewhere else is disputed there.
fn contest_removal(edit diagram: Diagram, author: Author, name: Str) -> Reason? {
  place = try author.missed_removal(name)
  valve = diagram.valves.get(name) else panic("a valve keeps its row")
  if valve.place() == place and not valve.is_removed and author.before.valve(name) is none {
    _ = restore_if_removed(edit diagram, valve.pipe)  // It only went with its pipe.
  } else {
    bring_back(edit diagram, name, valve, :contested_removal)
    _ = restore_if_removed(edit diagram, lineage.locate(diagram, place.pipe, place.at).pipe)
  }

  :contested_removal
}

// From now on, it's contested if someone who hasn't seen this revision removes the pipe.
fn note_valve_found(edit diagram: Diagram, pipe: Str) {
  _ = diagram.pipes.update(pipe, it => { it.valve_found = diagram.revision })
}

fn challenge_valve(edit diagram: Diagram, name: Str) -> Outcome {
  // Whatever had become of the valve, it's in the diagram and disputed, for an engineer to settle.
  claim if (old diagram).valves.row(name) is not none {
    succeeds
      and diagram.valves.row(name) is some(now)
      and not now.is_removed
      and not now.disputes.is_empty()
      and diagram.pipes.row(now.pipe) is not none
  }

  valve = diagram.valves.get(name) else fail Mistake.unknown_valve
  bring_back(edit diagram, name, valve, :challenged)
  Outcome { effect: :disputed, reason: :challenged }
}

// Disputes the valve. If it's been removed, it comes back, though it wasn't carried along as its
// pipe changed.
fn bring_back(edit diagram: Diagram, name: Str, valve: Valve, reason: Reason) {
  spot = lineage.locate(diagram, valve.pipe, valve.at)
  _ = restore_if_removed(edit diagram, spot.pipe)
  diagram.valves.put(name, Valve { ..valve, pipe: spot.pipe, at: spot.at, is_removed: false })
  diagram.dispute_valve(name, reason)
  if spot.doubt() is some(doubt) { diagram.dispute_valve(name, doubt) }
}

fn dispute_valve(edit diagram: Diagram, name: Str, reason: Reason) -> Outcome {
  diagram.dispute_valve(name, reason)
  Outcome { effect: :disputed, reason }
}
