// Generates histories of markups, many of them offline, and checks what has to hold after any of
// them. tag_histories.tests does the same with retags.
import ./area { Area, Stretch }
import ./diagram { Diagram, Distance, Meters, Name }
import ./edits { Edit, MarkupKind, Mistake, Outcome }
import ./isolation
import ./merge
import ./network { Network }
import ./plans { Plan }
import ./roles { Role }
import ./sample {
  confirm_pipe, confirm_valve, dispute_pipe, dispute_valve, field_with_past, node, plan_for,
  remove_pipe, remove_valve, small_field, split, valve,
}
import ./state { rule_against, state_with }

// Generated edits choose among few names, and among the pipes and points that their author can see.
pub type Pick = Int where 0 <= it < 12

pub type Action =
  | draw
  | tee
  | reroute
  | remove
  | doubt
  | confirm
  | insert
  | take_out
  | doubt_valve
  | confirm_valve

pub data Wish { action: Action, a: Pick, b: Pick, c: Pick }

pub const first_tags: List<Name> = ["V0", "V1", "V2"]

// `number` makes the names of new pipes and tees unique.
pub fn Wish.as_edit(self, seen: Diagram, number: Int, tags: [Name] = first_tags) -> Edit {
  (nodes, pipes) = (seen.nodes.all().keys(), seen.pipes.all().keys())
  (some_node, new_pipe, tag) = (nodes[@b % nodes.size], "N{number}", tags[@b % 3])
  if pipes.is_empty() or @action is :draw {
    return sample.pipe(new_pipe, nodes[@a % nodes.size], some_node, 8)
  }

  name = pipes[@a % pipes.size]
  route = seen.pipe(name).route
  at = Distance.units(route.length.units * (@c % 5) / 4)
  match @action {
    :draw | :insert => valve(tag, name, at)
    :tee => split(name, at, if @b < 3 { copy some_node } else { "T{number}" })
    :reroute => {
      (from, to) = if @c % 2 == 0 { (route.from, some_node) } else { (some_node, route.to) }
      measured: List<(Name, Meters)> = if @c < 6 { [] } else { [(tag, 3)] }
      sample.reroute(name, new_pipe, from, to, 12, measured)
    }
    :remove => remove_pipe(name)
    :doubt => dispute_pipe(name)
    :confirm => confirm_pipe(name)
    :take_out => remove_valve(tag)
    :doubt_valve => dispute_valve(tag)
    :confirm_valve => confirm_valve(tag)
  }
}

pub type Answer = taken(List<Outcome>) | refused(Mistake)

// Merges a markup as the server does, whole or not at all, and expects it to pass the write rules.
pub fn try_merge(
  edit diagram: Diagram,
  base_revision: Int,
  edits: [Edit],
  kind: MarkupKind = :correction,
) -> Answer {
  var after = copy diagram
  outcomes = merge.merge(edit after, base_revision, edits, kind) catch refused {
    // An edit that made sense to its author is never refused because of what others have done,
    // unless they've taken a tag that it gives.
    expect refused.mistake is :needs_engineer | :unknown_valve
      or refused.mistake is :name_taken and edits[refused.edit_index] is :retag_valve(_)
      or kind is :settlement
    return :refused(refused.mistake)
  }

  role: Role = if kind is :settlement { :engineer } else { :technician }
  before = state_with(replace(edit diagram, after))
  expect rule_against(role, before, state => { state.diagram = copy diagram }) is none
  :taken(outcomes)
}

pub data Trip { wishes: [Wish; 2], revisions_behind: Pick, is_settlement: Bool }

// Merges the trips in turn, and returns every revision.
pub fn revisions(trips: [Trip], take first: Diagram = small_field()) -> List<Diagram> {
  _ = merge.merge(edit first, first.revision, [
    sample.pipe("Q", "S", "J", 8),
    valve("V0", "P", 250),
    valve("V1", "Q", 2),
  ])
  var all: List<Diagram> = [first]
  for number, trip in trips {
    kind: MarkupKind = if trip.is_settlement { :settlement } else { :correction }
    seen = all[
      if trip.is_settlement { all.size - 1 } else { max(all.size - 1 - trip.revisions_behind, 0) }
    ]
    edits = [trip.wishes[0].as_edit(seen, 2 * number), trip.wishes[1].as_edit(seen, 2 * number + 1)]
    var next = copy all[all.size - 1]
    if try_merge(edit next, seen.revision, edits, kind) is :taken(_) { all.push(next) }
  }

  all
}

test "whatever is merged, valves stay on their pipes and every plan can be reviewed" (
  trips: List<Trip>,
) {
  areas = [Area { nodes: ["J"] }, Area { stretches: [Stretch { pipe: "P", start: 400, end: 600 }] }]
  for diagram in revisions(trips) {
    for found in diagram.valves.all().values() {
      expect diagram.route_of(found.pipe) is some(route) and found.at <= route.length
      expect found.is_removed or diagram.former_pipes.get(found.pipe)?.fate is none | some(:removed)
    }

    network = Network(diagram)
    for area in areas {
      for plan in [plan_for(area), Plan { ..plan_for(area), blocks: 2 }] {
        expect plans.review(diagram, network, plan).status
          == plans.quick_status(diagram, network, plan)
      }
    }
  }
}

test "whatever is merged, there's no more of a pipe than was drawn" (trips: List<Trip>) {
  for diagram in revisions(trips) {
    var lengths = Map<Text, Int>()
    for (name, found) in diagram.pipes.all().to_list() {
      lengths.get_or_insert(name.cut('~').0, 0) += found.route.length.units
    }

    for name, length in lengths {
      expect diagram.route_of(name) is some(drawn) and length <= drawn.length.units
    }
  }
}

fn has_all_of(diagram: Diagram, pipe: Str) -> Bool {
  diagram.pipes.has(pipe)
    or diagram.former_pipes.get(pipe)?.fate is some(:split(pieces))
      and has_all_of(diagram, pieces.first)
      and has_all_of(diagram, pieces.second)
}

// Whether the tee, the valve or the pipe that an edit reports is in the diagram.
fn shows_finding(diagram: Diagram, change: Edit) -> Bool {
  routes = diagram.pipes.all().values().map(it => it.route)
  match change {
    :add_pipe(new) => has_all_of(diagram, new.name)
    :reroute_pipe(new) => has_all_of(diagram, new.name)
    :split_pipe(new) => routes.any(route => route.from == new.node or route.to == new.node)
    :insert_valve(new) => diagram.valve(new.name) is not none
    else => true
  }
}

test "what one technician finds isn't lost to another's offline edit" (
  trips: List<Trip>,
  mine: Wish,
  theirs: Wish,
) {
  all = revisions(trips)
  seen = all[all.size - 1]
  (finding, other) = (mine.as_edit(seen, 10_000), theirs.as_edit(seen, 10_001))
  var diagram = copy seen
  for change in each([finding, other], [other, finding]) {
    if try_merge(edit diagram, seen.revision, [change]) is :refused(_) { return }
  }

  expect shows_finding(diagram, finding)
}

test "two technicians may always report the same thing" (trips: List<Trip>, wish: Wish) {
  all = revisions(trips)
  seen = all[all.size - 1]
  finding = wish.as_edit(seen, 10_000)
  var diagram = copy seen
  if try_merge(edit diagram, seen.revision, [finding]) is :refused(_) { return }
  pipes = diagram.pipes.all().keys()
  expect try_merge(edit diagram, seen.revision, [finding]) is :taken(_)
  expect diagram.pipes.all().keys() == pipes
}

test "a pipe that someone has found something on isn't removed by anyone who hasn't seen that" (
  trips: List<Trip>,
  wish: Wish,
  later: [Wish; 2],
) {
  all = revisions(trips)
  seen = all[all.size - 1]
  finding = wish.as_edit(seen, 10_000)
  if finding is not :insert_valve(_) | :split_pipe(_) | :dispute_pipe(_) { return }

  var diagram = copy seen
  if try_merge(edit diagram, seen.revision, [finding]) is :refused(_) { return }
  for number, next in later {
    change = next.as_edit(diagram, 10_001 + number)
    _ = try_merge(edit diagram, diagram.revision, [change])
  }

  removal = remove_pipe(finding.pipe() else panic("those edits name a pipe"))
  pipes = diagram.pipes.all().keys()
  expect try_merge(edit diagram, seen.revision, [removal]) is :taken(_)
  expect diagram.pipes.all().keys() == pipes
}

type Along = Int where 0 <= it < 10

test "a well that's teed in offline has an open path to everywhere that its tee may be" (
  trips: List<Trip>,
  has_past: Bool,
  along: Along,
) {
  all = if has_past { revisions(trips, field_with_past()) } else { revisions(trips) }
  at = Distance.units(along * 10_000 + 4_321)  // No generated tee is at the same point.
  well = [split("P", at, "NEW"), node("NEW", :well)]
  var diagram = copy all[all.size - 1]
  expect try_merge(edit diagram, 1, well) is :taken(_)
  diagram.nodes.put("W", :junction)  // So any gas has to come from the new well.

  (network, closed) = (Network(diagram), diagram.valves.all().keys())
  point = Area { stretches: [Stretch { pipe: "P", start: at, end: at }] }
  for stretch in point.current(diagram).area.stretches {
    path = isolation.find_open_path(diagram, network, Area { stretches: [stretch] }, closed)
    expect path is not none
  }
}

// The pieces that a pipe's own route is drawn as, in order. Some may have left the diagram.
pub fn own_pieces(diagram: Diagram, pipe: Str) -> List<Text> {
  former = diagram.former_pipes.get(pipe) else return [pipe]
  if former.fate is :split(pieces) {
    return own_pieces(diagram, pieces.first) + own_pieces(diagram, pieces.second)
  }

  own_pieces(diagram, former.restored_as else return [pipe])
}

// How far along a pipe's own route the tee is, if the piece that ends there is in the diagram.
fn distance_to(diagram: Diagram, pipe: Str, tee: Str) -> Distance? {
  var distance: Distance = 0
  for name in own_pieces(diagram, pipe) {
    route = try diagram.route_of(name)
    distance += route.length
    if route.to == tee and diagram.pipes.has(name) { return distance }
  }

  none
}

test "a tee is drawn where it was measured, whatever has become of its pipe" (
  trips: List<Trip>,
  has_past: Bool,
  revision: Pick,
  pick: Pick,
  along: Along,
) {
  all = if has_past { revisions(trips, field_with_past()) } else { revisions(trips) }
  seen = all[revision % all.size]
  name = seen.pipes.all().keys().get(pick % max(seen.pipes.size(), 1)) else return
  at = Distance.units(seen.pipe(name).route.length.units * along / 9)
  var diagram = copy all[all.size - 1]
  expect try_merge(edit diagram, seen.revision, [split(name, at, "NEW")]) is :taken(_)
  expect distance_to(diagram, name, "NEW") == at
}

test "when a tee and a reroute of its pipe cross, all of both routes stays, disputed" (
  trips: List<Trip>,
  pick: Pick,
  along: Along,
  is_settlement: Bool,
) {
  all = revisions(trips)
  seen = all[all.size - 1]
  name = seen.pipes.all().keys().get(pick % max(seen.pipes.size(), 1)) else return
  route = seen.pipe(name).route
  tee = split(name, Distance.units(route.length.units * along / 9), "NEW")
  reroute = sample.reroute(name, "DETOUR", route.from, "J", 12)

  // A settlement has to be on the latest revision, so it can only come first.
  first_kind: MarkupKind = if is_settlement { :settlement } else { :correction }
  (first, second) = each((tee, reroute), (reroute, tee))
  var diagram = copy seen
  expect try_merge(edit diagram, seen.revision, [first], first_kind) is :taken(_)
  expect try_merge(edit diagram, seen.revision, [second]) is :taken(_)
  for piece in own_pieces(diagram, name) + own_pieces(diagram, "DETOUR") {
    expect diagram.pipes.get(piece)?.disputes.is_empty() == false
  }
}

test "a tee contests a removal or a reroute of each piece of its pipe that it touches" (
  trips: List<Trip>,
  picks: [Pick; 2],
  is_at_start: Bool,
  is_new_name: Bool,
  is_reroute: Bool,
) {
  all = revisions(trips, field_with_past())
  seen = all[all.size - 1]
  name = seen.former_pipes.all().keys()[picks[0] % seen.former_pipes.size()]
  pieces = own_pieces(seen, name)
  position = picks[1] % pieces.size
  piece = pieces[position]
  route = seen.pipes.get(piece)?.route else return
  start = pieces[..position].filter_map(it => seen.route_of(it)).sum(it => it.length.units)
  (at, end) = if is_at_start { (start, route.from) } else { (start + route.length.units, route.to) }
  tee = split(name, Distance.units(at), if is_new_name { "NEW" } else { copy end })
  other = if is_reroute {
    sample.reroute(piece, "DETOUR", route.from, "J", 12)
  } else {
    remove_pipe(piece)
  }

  var diagram = copy seen
  for change in each([tee, other], [other, tee]) {
    expect try_merge(edit diagram, seen.revision, [change]) is :taken(_)
  }

  for kept in own_pieces(diagram, piece)
      + if is_reroute { own_pieces(diagram, "DETOUR") } else { [] } {
    expect diagram.pipes.get(kept)?.disputes.is_empty() == false
  }
}

// A pipe, and all that has been drawn in its place.
fn descendants(diagram: Diagram, pipe: Str) -> List<Text> {
  former = diagram.former_pipes.get(pipe) else return [pipe]
  var heirs: List<Text> = match former.fate {
    :split(pieces) => [pieces.first, pieces.second]
    :rerouted(new_route) => [new_route]
    :removed => []
  }

  if former.restored_as is some(old_route) { heirs.push(old_route) }
  [Text(pipe)] + heirs.flat_map(heir => descendants(diagram, heir))
}

// All that has come from the new route of each rejected reroute.
fn rejected_pipes(diagram: Diagram) -> List<Text> {
  var found = List<Text>()
  for (name, former) in diagram.former_pipes.all().to_list() {
    :rerouted(new_route) = former.fate else continue
    new_pipes = descendants(diagram, new_route)
    has_old_route = own_pieces(diagram, name).any(it => diagram.pipes.has(it))
    if has_old_route and not new_pipes.any(it => diagram.pipes.has(it)) { found.append(new_pipes) }
  }

  found
}

test "nothing that's measured on another pipe gets onto a rejected route" (
  trips: List<Trip>,
  has_past: Bool,
  picks: [Pick; 2],
  along: Along,
) {
  all = if has_past { revisions(trips, field_with_past()) } else { revisions(trips) }
  var before = copy all[all.size - 1]
  for pick in picks {
    pipes = before.pipes.all().keys()
    if not pipes.is_empty() { sample.reject_detour(edit before, pipes[pick % pipes.size]) }
  }

  rejected = rejected_pipes(before)
  for (name, former) in before.former_pipes.all().to_list() {
    if rejected.has(name) { continue }
    whole = Area { stretches: [Stretch { pipe: name, start: 0, end: former.route.length }] }
    expect not whole.current(before).removed.any(it => rejected.has(it))

    at = Distance.units(former.route.length.units * along / 9)
    for finding in [split(name, at, "NEW"), valve("NEW", name, at)] {
      var after = copy before
      expect try_merge(edit after, before.revision, [finding]) is :taken(_)
      expect not rejected.any(it => after.pipes.has(it))
    }
  }
}

test "a valve that has left the diagram isn't trusted on the word of anyone who missed that" (
  trips: List<Trip>,
  theirs: Wish,
  pick: Pick,
) {
  all = revisions(trips)
  seen = all[all.size - 1]
  var without = copy seen
  if try_merge(edit without, seen.revision, [theirs.as_edit(seen, 10_000)]) is :refused(_) {
    return
  }

  for name in seen.valves.all().keys() {
    if seen.valve(name) is none or without.valve(name) is not none { continue }
    pipes = seen.pipes.all().keys()
    found_again = valve(name, pipes[pick % pipes.size], 0)
    var after = copy without
    expect try_merge(edit after, seen.revision, [found_again]) is :taken(_)
    expect after.valve(name) is some(found) and after.is_disputed(found)
  }
}

// How many rows and disputes the diagram has.
fn bulk(diagram: Diagram) -> Int {
  diagram.former_pipes.size()
    + diagram.pipes.all().values().sum(it => 1 + it.disputes.size)
    + diagram.valves.all().values().sum(it => 1 + it.disputes.size)
}

test "the diagram stops growing, however often one edit is sent" (trips: List<Trip>, wish: Wish) {
  all = revisions(trips)
  seen = all[all.size - 1]
  change = wish.as_edit(seen, 10_000)
  var diagram = copy seen, sizes = List<Int>()
  for _ in 0..15 {
    if try_merge(edit diagram, seen.revision, [change]) is :refused(_) { return }
    sizes.push(bulk(diagram))
  }

  expect sizes[13] == sizes[14]
}
