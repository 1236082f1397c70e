// The edits that insert, remove, dispute and confirm valves, and how a reroute carries them.
// The comment on `Valve` explains what they record for later edits to conflict with.
part of merge

spec fn place_of_valve(valve: Valve) -> Point { Point { pipe: valve.pipe, at: valve.at } }

fn insert_valve(edit diagram: Diagram, author: Author, new: Placement) -> Outcome {
  // The valve is in the diagram. Unless it's disputed, it's just where it was measured, or it was
  // there already and that's somewhere the measurement may have been.
  claim if succeeds {
    measured = Point { pipe: new.pipe, at: new.at }
    diagram.valves.row(new.id) is some(valve)
      and not valve.is_removed
      and diagram.pipes.row(valve.pipe) is not none
      and (not valve.disputes.is_empty()
        or is_same_point(old diagram, measured, place_of_valve(valve))
        or (old diagram).valves.row(new.id) is some(known)
          and place_of_valve(known) == place_of_valve(valve)
          and may_be_at(old diagram, measured, place_of_valve(valve)))
  }

  // It's disputed if someone else has removed it in the meantime.
  claim if succeeds and (old diagram).valves.row(new.id)?.is_removed == true {
    if author.has_missed_report_of(new.id) {
      diagram.valves.row(new.id)?.disputes.is_empty() == false
    }
  }

  spot = find_spot(diagram, new.pipe, new.at)
  pipe_doubt = restore_if_removed(edit diagram, spot.pipe)
  note_valve_found(edit diagram, spot.pipe)

  // A valve that went with its pipe can be put on another, but stays disputed if it was.
  var valve = Valve { pipe: spot.pipe, at: spot.at, reported: diagram.revision }
  if diagram.valves.get(new.id) is some(earlier) { valve.disputes = earlier.disputes }
  if diagram.valve(new.id) is some(known) {
    diagram.valves.put(new.id, Valve { ..known, reported: diagram.revision })
    if (known.pipe, known.at) != (spot.pipe, spot.at) {
      diagram.add_valve_dispute(new.id, :two_places)
      return disputed(:two_places)
    }

    return if pipe_doubt is none {
      Outcome { effect: :unchanged }
    } else {
      landed(new.pipe, spot, pipe_doubt)
    }
  }

  note_move(edit diagram, author, new.id)
  diagram.valves.put(new.id, valve)
  doubt: Reason? = if author.missed_valve(new.id) {
    :contested_removal
  } else if spot.doubt() is some(reason) {
    reason
  } else if author.missed_tee(diagram.pipe(spot.pipe), spot.at) {
    :at_a_tee
  } else {
    none
  }

  if doubt is some(reason) { diagram.add_valve_dispute(new.id, reason) }
  landed(new.pipe, spot, doubt else pipe_doubt)
}

// From now on, it's contested if someone who hasn't seen this revision removes the pipe.
fn note_valve_found(edit diagram: Diagram, pipe: Str) {
  _ = diagram.pipes.update(pipe, it => { it.valve_found = diagram.revision })
}

// Call this before inserting a valve that isn't in the diagram, which overwrites its removal.
fn note_move(edit diagram: Diagram, author: Author, id: Str) {
  if author.is_settling { return forget_moves(edit diagram, id) }
  gone = diagram.valves.get(id) else return
  key = (Text(id), gone.gone_since())
  if not diagram.moved_from.has(key) { diagram.moved_from.insert(key, gone.place()) }
}

fn forget_moves(edit diagram: Diagram, id: Str) { _ = diagram.moved_from.remove_range(:under(id)) }

// Moves a pipe's valves to its new route. If that leaves any of them in doubt, it returns a reason.
fn carry_valves(
  edit diagram: Diagram,
  author: Author,
  reroute: ReroutePipe,
  listed: [Placement],
) -> Reason? {
  old_length = diagram.pipe(reroute.pipe).route.length
  var doubt: Reason? = none
  for (id, valve) in diagram.valves_on(reroute.pipe) {
    measured = listed.first_where(it => it.id == id)?.at
    at = measured else scale(valve.at, old_length, reroute.length)
    diagram.valves.put(id, Valve { ..valve, pipe: reroute.name, at })
    reason: Reason = if measured is none {
      :estimated_place
    } else if author.missed_valve(id) {
      :two_places
    } else if author.missed_tee(diagram.pipe(reroute.name), at) {
      :at_a_tee
    } else {
      continue
    }

    diagram.add_valve_dispute(id, reason)
    doubt = reason
  }

  doubt
}

fn remove_valve(edit diagram: Diagram, author: Author, id: Str) -> Outcome {
  // The valve stays, disputed, just if a technician removes one that's in doubt, or that's newly
  // reported or retagged and hasn't gone with its pipe.
  claim if (old diagram).valves.row(id) is some(was) and not was.is_removed {
    is_contested = not was.disputes.is_empty()
      or (old diagram).has_disputed_pipe(was.pipe)
      or (author.has_missed_report_of(id) or author.has_missed_retag_of(id))
        and (old diagram).pipes.row(was.pipe) is not none
    succeeds
      and diagram.valves.row(id) is some(now)
      and now.is_removed == (author.is_settling or not is_contested)
      and now.is_removed == now.disputes.is_empty()
  }

  // Whatever had become of the valve, this report is there for a later one to conflict with.
  claim if succeeds {
    diagram.valves.row(id) is some(now)
      and (now.reported == diagram.revision or not now.disputes.is_empty())
  }

  valve = diagram.valves.get(id) else fail Mistake.unknown_valve
  left_in = if diagram.valve(id) is none { valve.gone_since() } else { diagram.revision }
  if valve.is_removed {
    note_removal(edit diagram, id, left_in)
    return Outcome { effect: :unchanged }
  }

  if is_valve_contested(diagram, author, id, valve) {
    diagram.add_valve_dispute(id, :contested_removal)
    return disputed(:contested_removal)
  }

  diagram.valves.put(id, Valve { ..valve, is_removed: true, disputes: [] })
  note_removal(edit diagram, id, left_in)
  Outcome { effect: :applied }
}

// From now on, it's contested if someone who hasn't seen this revision inserts the valve, or
// someone who hasn't seen `left_in` retags it.
fn note_removal(edit diagram: Diagram, id: Str, left_in: Int) {
  _ = diagram.valves.update(id, valve => {
    valve.reported = diagram.revision
    valve.left_in = left_in
  })
}

// Whether it takes more than the author's word to remove the valve. If it has gone with its pipe,
// the report that they missed agrees with theirs.
fn is_valve_contested(diagram: Diagram, author: Author, id: Str, valve: Valve) -> Bool {
  has_news = author.missed_valve(id) or author.missed_retag(id)
  not author.is_settling
    and (diagram.is_disputed(valve) or has_news and diagram.pipes.has(valve.pipe))
}

fn confirm_valve(edit diagram: Diagram, id: Str) -> Outcome {
  if not diagram.valves.has(id) { fail Mistake.unknown_valve }
  valve = diagram.valve(id) else fail Mistake.not_present
  diagram.valves.put(id, Valve { ..valve, disputes: [], reported: diagram.revision })
  forget_moves(edit diagram, id)
  Outcome { effect: :applied }
}

fn dispute_valve(edit diagram: Diagram, id: Str) -> Outcome {
  // Whatever had become of the valve, it's in the diagram and disputed, for an engineer to settle.
  claim if (old diagram).valves.row(id) is not none {
    succeeds
      and diagram.valves.row(id) is some(now)
      and not now.is_removed
      and not now.disputes.is_empty()
      and diagram.pipes.row(now.pipe) is not none
  }

  valve = diagram.valves.get(id) else fail Mistake.unknown_valve
  bring_back(edit diagram, id, valve, :challenged)
  disputed(:challenged)
}

// Disputes the valve. If it's been removed, it comes back, though it wasn't carried along as its
// pipe changed.
fn bring_back(edit diagram: Diagram, id: Str, valve: Valve, reason: Reason) {
  spot = lineage.locate(diagram, valve.pipe, valve.at)
  _ = restore_if_removed(edit diagram, spot.pipe)
  diagram.valves.put(id, Valve { ..valve, pipe: spot.pipe, at: spot.at, is_removed: false })
  diagram.add_valve_dispute(id, reason)
  if spot.doubt() is some(doubt) { diagram.add_valve_dispute(id, doubt) }
}
