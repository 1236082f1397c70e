// What a markup's author knew, and what they missed. An edit conflicts with the reports that its
// author missed.
part of merge

// They had seen `base_revision`, and the diagram had reached `before` by the time that their markup
// arrived. `own_tags` are those that its retags have given so far.
type Author { base_revision: Int, before: Diagram, is_settling: Bool, own_tags: Set<Text> = Set() }

fn Author.missed_pipe(self, name: Str) -> Bool {
  @before.pipes.get(name) is some(pipe) and pipe.reported > @base_revision
}

fn Author.missed_valve_on(self, name: Str) -> Bool {
  @before.pipes.get(name) is some(pipe) and pipe.valve_found > @base_revision
}

// Whether a tee that the author hadn't seen is at that point, though it's drawn on another piece.
fn Author.missed_tee(self, pipe: Pipe, at: Meters) -> Bool {
  at == 0 and pipe.tee_at_start > @base_revision
}

// Whether someone else has reported on this valve since the author's copy of the diagram.
fn Author.missed_valve(self, id: Str) -> Bool {
  @before.valves.get(id) is some(valve) and valve.reported > @base_revision
}

// If the valve has left the diagram since the author's copy, returns where it was until then.
fn Author.missed_removal(self, id: Str) -> Place? {
  claim if result is not none { @has_missed_move_of(id) or @has_missed_removal_of(id) }
  claim if @has_missed_removal_of(id) { result is not none }

  moves = @before.moved_from.all().under(id).after((id, @base_revision))
  if moves.limit(1).to_list() is [(key, place)] {
    prove key.1 > @base_revision and @before.moved_from.row((id, key.1)) is not none
    return place
  }

  valve = try @before.valves.get(id)
  if @before.valve(id) is none and valve.gone_since() > @base_revision {
    valve.place()
  } else {
    none
  }
}

fn Author.missed_retag(self, id: Str) -> Bool {
  @before.tags.retagged_in.get(id) is some(revision) and revision > @base_revision
}

// Whether a valve has been given this tag without the author knowing.
fn Author.missed_tag(self, tag: Str) -> Bool {
  @before.tags.given_in.get(tag) is some(revision)
    and revision > @base_revision
    and not @own_tags.has(tag)
}

// The rest are for claims, and share no code with the questions above.

spec fn Author.has_missed_report_of(self, id: Str) -> Bool {
  @before.valves.row(id) is some(latest) and latest.reported > @base_revision
}

// Whether the valve was out of the diagram when the markup arrived, and had left since its author's
// copy.
spec fn Author.has_missed_removal_of(self, id: Str) -> Bool {
  @before.valves.row(id) is some(valve)
    and (valve.is_removed or @before.pipes.row(valve.pipe) is none)
    and (valve.left_in else valve.reported) > @base_revision
}

spec fn Author.has_missed_move_of(self, id: Str) -> Bool {
  any revision: Int {
    revision > @base_revision and @before.moved_from.row((id, revision)) is not none
  }
}

spec fn Author.has_missed_retag_of(self, id: Str) -> Bool {
  @before.tags.retagged_in.row(id) is some(latest) and latest > @base_revision
}
