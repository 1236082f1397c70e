// Generated histories in which valves are retagged.
import ./diagram { Diagram, Name, Pipe }
import ./edits { Edit, MarkupKind, Outcome }
import ./histories {
  Action, Answer, first_tags, own_pieces, Pick, revisions, Trip, try_merge, Wish,
}
import ./merge
import ./sample { remove_pipe, remove_valve, retag, small_field, valve }

test "what's removed stays, disputed, if a retag crosses that, whatever else its remover does" (
  trips: List<Trip>,
  pick: Pick,
  is_unchanged: Bool,
  removes_pipe: Bool,
  more: List<Wish>,
) {
  all = revisions(trips)
  seen = all[all.size - 1]
  id = first_tags[pick % 3]
  pipe = seen.valve(id)?.pipe else return
  tag: Name = if is_unchanged { id } else { "A" }
  var theirs: List<Edit> = [if removes_pipe { remove_pipe(pipe) } else { remove_valve(id) }]
  for number, wish in more {
    if wish.action is :confirm | :confirm_valve { continue }
    theirs.push(wish.as_edit(seen, 10_000 + number, [id, id, id]))
  }

  // Their edits are one markup or several, and the retag comes before or after them.
  var markups: List<List<Edit>> = each([copy theirs], theirs.map(change => [copy change]))
  markups.insert(each(0, markups.size), [retag(id, tag)])
  var diagram = copy seen
  for edits in markups {
    expect try_merge(edit diagram, seen.revision, edits) is :taken(_)
  }

  expect diagram.valve(id) is some(found) and diagram.is_disputed(found)
  expect diagram.tags.latest_of(id) == tag
  if removes_pipe {
    expect own_pieces(diagram, pipe).all(it => diagram.pipes.get(it)?.disputes.is_empty() == false)
  }
}

test "a retagged valve isn't trusted in the place of another that was given its tag offline" (
  trips: List<Trip>,
  is_removed: Bool,
  wishes: [Wish; 2],
) {
  all = revisions(trips)
  var seen = copy all[all.size - 1]
  if is_removed {
    _ = merge.merge(edit seen, seen.revision, [remove_valve("V0")], :settlement)
  }

  var retagged = copy seen
  _ = merge.merge(edit retagged, seen.revision, [retag("V0", "A")])

  // The same markup, where the other valve has that tag, and where it has one of its own.
  finding = Wish { ..wishes[0], action: each(Action.insert, Action.reroute) }
  markup: List<Wish> = each([finding], [finding, wishes[1]], [wishes[1], finding])
  [clashing, apart] = ["A", "B"].filter_map(other => {
    tags: List<Name> = [other, other, "V0"]
    edits = List.filled_by(markup.size, i => markup[i].as_edit(seen, 10_000 + i, tags))
    var after = copy retagged
    if try_merge(edit after, seen.revision, edits) is :taken(_) { after } else { none }
  }) else return

  // Confirming a pipe doesn't ask which valve is on it, so this needs a dispute of its own.
  if clashing.valve("V0")?.disputes.is_empty() == true {
    expect sample.place_of(clashing, "V0") == sample.place_of(apart, "V0")
  }
}

// Someone tries to give a valve one of a few tags, which the valves compete for.
data Retag { valve: Pick, name: Pick, revisions_behind: Pick }

fn Retag.tag(self) -> Name { ["V0", "V1", "A", "B", "C", "Z"][@name % 6] }

// What's painted in the field: all the tags that each valve has been said to have, from its first
// to its present one, and the last revision that said any of them.
type Paint { tags: List<List<Name>>, retagged_in: List<Int> = [0, 0, 0] }

// Returns what should come of the retag, which was made on `seen` and would be that revision.
fn Paint.retag(edit self, number: Int, name: Name, seen: Int, revision: Int) -> Answer {
  if @tags.find_where(tags => tags.has(name)) is some(owner) and owner != number {
    return :refused(:name_taken)
  }

  present = @tags[number][@tags[number].size - 1]
  previous = replace(edit @retagged_in[number], revision)
  if name == present { return :taken([Outcome { effect: :unchanged }]) }
  @tags[number].push(name)
  if previous <= seen { return :taken([Outcome { effect: :applied }]) }
  @tags[number].push(present)
  :taken([Outcome { effect: :disputed, reason: :rival_tags }])
}

fn Paint.expect_in(self, diagram: Diagram) {
  for painted in @tags {
    latest = painted[painted.size - 1]
    expect diagram.tags.latest_of(painted[0]) == latest
    expect diagram.tags.old_of(painted[0])
      == Set.of(painted.filter(tag => tag != latest).map(tag => Text(tag))).keys().sorted()
  }
}

fn painted_field() -> (Diagram, Paint) {
  var diagram = small_field()
  _ = merge.merge(edit diagram, 1, first_tags.map(tag => valve(tag, "P", 250)))
  (diagram, Paint { tags: first_tags.map(tag => [copy tag]) })
}

fn Paint.any_tags(self, pick: Pick) -> List<Name> { @tags.map(tags => tags[pick % tags.size]) }

test "a valve's tag only changes on the word of someone who had seen its last retag" (
  changes: List<(Retag, Pick)>,
) {
  var (diagram, paint) = painted_field()
  var in_doubt = Set<Int>()
  for (change, pick) in changes {
    (number, seen) = (change.valve % 3, max(diagram.revision - change.revisions_behind, 2))
    renaming = retag(paint.any_tags(pick)[number], change.tag())
    expected = paint.retag(number, change.tag(), seen, diagram.revision + 1)
    expect try_merge(edit diagram, seen, [renaming]) == expected
    paint.expect_in(diagram)
    if expected is :taken([outcome]) and outcome.effect is :disputed { in_doubt.add(number) }
    for each, id in first_tags {
      expect sample.place_of(diagram, id).ends_with("rival_tags") == in_doubt.has(each)
    }
  }
}

fn Trip.has_removal(self) -> Bool { @wishes.any(wish => wish.action is :remove | :take_out) }

// The pipes, but for when a valve was last found on each.
fn pipes_apart_from_valves(diagram: Diagram) -> List<(Text, Pipe)> {
  diagram.pipes.all().map(row => (row.key(), Pipe { ..row.value(), valve_found: 0 }))
}

// No retag crosses a removal or another of its valve, and an edit may use any tag that its author
// saw.
test "a history with retags that conflict with nothing goes just as one without" (
  steps: List<(Retag, Trip, Pick)>,
) {
  var (plain, paint) = painted_field()
  var retagged = copy plain, history = List<(Diagram, Paint)>(), last_removal = 0
  for number, (change, trip, pick) in steps {
    history.push((copy plain, copy paint))
    chosen = change.valve % 3
    renaming = retag(paint.any_tags(pick)[chosen], change.tag())
    last_rival = max(last_removal, paint.retagged_in[chosen])
    stale = max(retagged.revision - change.revisions_behind, last_rival)
    expected = paint.retag(chosen, change.tag(), stale, retagged.revision + 1)
    expect try_merge(edit retagged, stale, [renaming]) == expected
    plain.revision = retagged.revision

    kind: MarkupKind = if trip.is_settlement { :settlement } else { :correction }
    offline = history[max(history.size - 1 - trip.revisions_behind, 0)]
    (seen, known) = if trip.has_removal() { (copy plain, copy paint) } else { copy offline }
    by_first = List.filled_by(2, i => trip.wishes[i].as_edit(seen, 2 * number + i))
    tags = known.any_tags(pick)
    by_any = List.filled_by(2, i => trip.wishes[i].as_edit(seen, 2 * number + i, tags))
    expect try_merge(edit retagged, seen.revision, by_any, kind)
      == try_merge(edit plain, seen.revision, by_first, kind)
    expect retagged.valves.all().to_list() == plain.valves.all().to_list()
    expect pipes_apart_from_valves(retagged) == pipes_apart_from_valves(plain)
    if trip.has_removal() { last_removal = plain.revision }
    paint.expect_in(retagged)
  }
}
