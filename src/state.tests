// These tests break each rule in `State.rules` on purpose. The routes never do, so nothing else
// would notice if a rule were weakened or removed.
import ./area { Area, Stretch }
import ./diagram { Distance, Meters, Name, Pipe, Valve }
import ./edits { Mistake }
import ./isolation
import ./merge
import ./roles { Role }
import ./sample {
  confirm_pipe, confirm_valve, dispute_pipe, dispute_valve, node, remove_pipe, remove_valve, retag,
  small_field, split, valve,
}

// The rule that stops someone with that role from making the change, if one does.
pub fn rule_against(role: Role, before: State, change: fn(edit State)) -> Text? {
  var after = copy before, tx = saved_state.fake_tx("someone", Moment.epoch(), Int(role))
  change(edit after)
  saved_state.run_rules(before, after, edit tx)
  tx.broken_rule.map(rule => "{rule}")
}

const only_engineers = "only an engineer ends a dispute or takes away a gas source"
const over_quota = "A diagram can have at most 20,000 each of nodes, pipes and valves."

// The small field, with one markup on record. Its pipe P and the valve V are disputed.
fn disputed_state() -> State {
  var state = State { diagram: small_field() }
  _ = merge.merge(edit state.diagram, 1, [
    valve("V", "P", 5),
    dispute_valve("V"),
    dispute_pipe("P"),
  ])
  state.markups.insert(1, Markup {
    name: "survey",
    kind: :correction,
    author_id: "tom",
    author_name: "tom",
    merged_at: Moment.epoch(),
    base_revision: 0,
    note: "",
    edits: [],
    outcomes: [],
    invalidated_plans: [],
  })

  state
}

// Merges the edits as a settlement, so that only the rules can stop them.
fn settle(edit state: State, edits: [Edit]) {
  _ = merge.merge(edit state.diagram, state.diagram.revision, edits, :settlement)
}

test "only an engineer ends a dispute or takes away a gas source" {
  change = each(
    confirm_pipe("P"),
    remove_pipe("P"),
    confirm_valve("V"),
    remove_valve("V"),
    node("W", :junction),
  )

  before = disputed_state()
  expect rule_against(:engineer, before, state => settle(edit state, [change])) is none
  expect rule_against(:technician, before, state => settle(edit state, [change])) == only_engineers
}

test "a technician may split a disputed pipe" {
  tee = split("P", 100, "T")
  expect rule_against(:technician, disputed_state(), state => settle(edit state, [tee])) is none
}

test "nobody removes a node or a markup" {
  expect rule_against(:admin, disputed_state(), state => state.diagram.nodes.remove("J"))
    == "a node is never removed"
  expect rule_against(:admin, disputed_state(), state => state.markups.remove(1))
    == "a markup is never changed or removed"
}

// The small field, where P is split into P~1 and P~2, and P~2 has been rerouted and is back as P~3.
fn field_with_past() -> Diagram {
  var diagram = small_field()
  _ = merge.merge(edit diagram, 1, [split("P", 400, "T")])
  _ = merge.merge(edit diagram, 2, [sample.reroute("P~2", "R", "T", "J", 5), dispute_pipe("P~2")])
  diagram
}

test "nobody rewrites what became of a pipe" {
  (before, slip) = (State { diagram: field_with_past() }, each(0..6))
  broken = rule_against(:admin, before, state => {
    edit diagram = state.diagram
    match slip {
      0 => diagram.pipes.remove("R")
      1 => diagram.former_pipes.remove("P")
      2 => _ = diagram.pipes.update("R", it => { it.route.to = "S" })
      3 => _ = diagram.former_pipes.update("P", it => { it.fate = :removed })
      4 => _ = diagram.restore_old_route("P~2")
      else => diagram.pipes.insert("P", Pipe { ..diagram.pipe("R"), route: whole_of_p })
    }
  })

  expect broken == "a pipe's past is never rewritten"
}

const whole_of_p = Route { from: "W", to: "S", length: 1000 }

test "nobody adds a piece that no pipe had, or loses length in a split" {
  before = State { diagram: field_with_past() }
  twin = before.diagram.pipe("R")
  expect rule_against(:admin, before, state => state.diagram.pipes.insert("Q", twin)) is none
  expect rule_against(:admin, before, state => state.diagram.pipes.insert("R~9", twin))
    == "only drawing a pipe adds length"
  expect rule_against(:admin, before, state => {
    pieces = state.diagram.split("R", 2, "S")
    _ = state.diagram.pipes.update(pieces.second, it => { it.route.length = 2.99 })
  }) == "only drawing a pipe adds length"
}

test "a technician can't lose a valve's dispute by way of its pipe" {
  var before = State { diagram: small_field() }
  _ = merge.merge(edit before.diagram, 1, [
    sample.pipe("Q", "S", "J", 8),
    valve("V", "P", 5),
    valve("X", "Q", 5),
    dispute_valve("V"),
    dispute_pipe("Q"),
  ])

  edits: List<Edit> = each([remove_pipe("P")], [remove_valve("X"), valve("X", "P", 9)])
  expect rule_against(:technician, before, state => settle(edit state, edits)) == only_engineers
}

test "the diagram and the plans have quotas" {
  before = disputed_state()
  expect rule_against(:technician, before, state => add_wells(edit state, 19_997)) is none
  expect rule_against(:technician, before, state => add_wells(edit state, 19_998)) == over_quota
  expect rule_against(:engineer, before, state => add_plans(edit state, 1_000)) is none
  expect rule_against(:engineer, before, state => add_plans(edit state, 1_001))
    == "There can be at most 1,000 plans."
}

fn add_wells(edit state: State, count: Int) {
  for n in 0..count { state.diagram.nodes.insert("W{n}", :well) }
}

fn add_plans(edit state: State, count: Int) {
  for n in 0..count { state.plans.insert("{n}", plan_for(Area { nodes: ["S"] })) }
}

// The small field, with V and X on P. V has been retagged as A, and then as B.
fn retagged_field() -> Diagram {
  var diagram = small_field()
  edits = [valve("V", "P", 5), valve("X", "P", 9), retag("V", "A"), retag("V", "B")]
  _ = merge.merge(edit diagram, 1, edits)
  diagram
}

test "nobody makes a tag mean another valve, or none" {
  (before, slip) = (State { diagram: retagged_field() }, each(0..6))
  broken = rule_against(:admin, before, state => match slip {
    0 => state.diagram.tags.give("X", "A", 3)
    1 => state.diagram.tags.give("V", "X", 3)
    2 => state.diagram.tags.give("NEVER", "C", 3)
    3 => state.diagram.tags = Diagram().tags
    4 => state.diagram.valves.remove("V")
    else => state.diagram.valves.insert("A", Valve { pipe: "P", at: 7, reported: 2 })
  })

  expect broken == "a tag always means the same valve"
}

test "rival tags leave a valve removed, and it's still disputed when a technician puts it back" {
  var diagram = retagged_field()
  for (base_revision, change) in [
    (2, each(remove_valve("V"), remove_pipe("P"))),
    (3, retag("V", "C")),
    (3, retag("V", "D")),
    (3, retag("V", "E")),
    (6, remove_valve("V")),
  ] {
    expect try_merge(edit diagram, base_revision, [change]) is :taken(_)
    expect diagram.valve("V") is none
  }

  before = State { diagram: copy diagram }
  expect try_merge(edit diagram, 7, [valve("V", "P", 5)]) is :taken(_)
  expect sample.place_of(diagram, "C").starts_with("P 5.00 rival_tags")
  _ = diagram.valves.update("V", it => { it.disputes = [] })
  expect rule_against(:technician, before, state => { state.diagram = copy diagram })
    == only_engineers
}

test "each old tag counts toward the quota on valves, but only once" {
  var full = State { diagram: retagged_field() }
  for n in 4..20_000 { full.diagram.tags.give("X", "X{n}", 2) }
  for (change, is_over) in [
    (retag("X", "X4"), false),
    (retag("B", "V"), false),
    (retag("B", "C"), true),
    (valve("C", "P", 1), true),
  ] {
    broken = rule_against(:admin, full, state => settle(edit state, [change]))
    expect broken == if is_over { over_quota } else { none }
  }
}

fn plan_for(area: Area) -> Plan {
  Plan {
    version: 1,
    description: "",
    area,
    valves: ["V0", "V1"],
    author_name: "eve",
    saved_at: Moment.epoch(),
  }
}

test "nobody gives a plan a version that its name has had, or forgets one" {
  var before = State {}
  for name in ["kept", "deleted"] { before.plans.put(name, plan_for(Area {})) }
  before.remove_plan("deleted")
  slip = each(0..4)
  broken = rule_against(:admin, before, state => match slip {
    0 => state.plans.put("deleted", plan_for(Area {}))
    1 => state.plans.put("kept", plan_for(Area { nodes: ["S"] }))
    2 => state.plans.remove("kept")
    else => state.deleted_plans.remove("deleted")
  })

  expect broken == "a plan's name never has a version twice"
}

test "an earlier release's blame is only cleared from the plans that are now valid" {
  var state = State { diagram: small_field() }
  sample.reject_detour(edit state.diagram, "P")
  _ = merge.merge(edit state.diagram, 1, [valve("V0", "P", 20)])
  state.plans.put("dig", plan_for(Area { stretches: [Stretch { pipe: "P", start: 50, end: 60 }] }))
  state.plans.put("well", plan_for(Area { nodes: ["W"] }))
  for name in ["dig", "well"] { state.blame.put(name, Blame { markup: 2 }) }
  expect state.wrongly_blamed() == ["dig"]
}

// Generated edits choose among few names, and among the pipes and points that their author can see.
type Pick = Int where 0 <= it < 12

type Action =
  | draw
  | tee
  | reroute
  | remove
  | doubt
  | confirm
  | insert
  | take_out
  | doubt_valve
  | confirm_valve

data Wish { action: Action, a: Pick, b: Pick, c: Pick }

const first_tags: List<Name> = ["V0", "V1", "V2"]

// `number` makes the names of new pipes and tees unique.
fn Wish.as_edit(self, seen: Diagram, number: Int, tags: [Name] = first_tags) -> Edit {
  (nodes, pipes) = (seen.nodes.all().keys(), seen.pipes.all().keys())
  (some_node, new_pipe, tag) = (nodes[@b % nodes.size], "N{number}", tags[@b % 3])
  if pipes.is_empty() or @action is :draw {
    return sample.pipe(new_pipe, nodes[@a % nodes.size], some_node, 8)
  }

  name = pipes[@a % pipes.size]
  route = seen.pipe(name).route
  at = Distance.units(route.length.units * (@c % 5) / 4)
  match @action {
    :draw | :insert => valve(tag, name, at)
    :tee => split(name, at, if @b < 3 { copy some_node } else { "T{number}" })
    :reroute => {
      (from, to) = if @c % 2 == 0 { (route.from, some_node) } else { (some_node, route.to) }
      measured: List<(Name, Meters)> = if @c < 6 { [] } else { [(tag, 3)] }
      sample.reroute(name, new_pipe, from, to, 12, measured)
    }
    :remove => remove_pipe(name)
    :doubt => dispute_pipe(name)
    :confirm => confirm_pipe(name)
    :take_out => remove_valve(tag)
    :doubt_valve => dispute_valve(tag)
    :confirm_valve => confirm_valve(tag)
  }
}

fn has_all_of(diagram: Diagram, pipe: Str) -> Bool {
  diagram.pipes.has(pipe)
    or diagram.former_pipes.get(pipe)?.fate is some(:split(pieces))
      and has_all_of(diagram, pieces.first)
      and has_all_of(diagram, pieces.second)
}

// Whether the tee, the valve or the pipe that an edit reports is in the diagram.
fn shows_finding(diagram: Diagram, change: Edit) -> Bool {
  routes = diagram.pipes.all().values().map(it => it.route)
  match change {
    :add_pipe(new) => has_all_of(diagram, new.name)
    :reroute_pipe(new) => has_all_of(diagram, new.name)
    :split_pipe(new) => routes.any(route => route.from == new.node or route.to == new.node)
    :insert_valve(new) => diagram.valve(new.name) is not none
    else => true
  }
}

type Answer = taken(List<Outcome>) | refused(Mistake)

// Merges a markup as the server does, whole or not at all, and expects it to pass the write rules.
fn try_merge(
  edit diagram: Diagram,
  base_revision: Int,
  edits: [Edit],
  kind: MarkupKind = :correction,
) -> Answer {
  var after = copy diagram
  outcomes = merge.merge(edit after, base_revision, edits, kind) catch refused {
    // An edit that made sense to its author is never refused because of what others have done,
    // unless they've taken a tag that it gives.
    expect refused.mistake is :needs_engineer | :unknown_valve
      or refused.mistake is :name_taken and edits[refused.edit_index] is :retag_valve(_)
      or kind is :settlement
    return :refused(refused.mistake)
  }

  role: Role = if kind is :settlement { :engineer } else { :technician }
  before = State { diagram: replace(edit diagram, after) }
  expect rule_against(role, before, state => { state.diagram = copy diagram }) is none
  :taken(outcomes)
}

data Trip { wishes: [Wish; 2], revisions_behind: Pick, is_settlement: Bool }

// Merges the trips in turn, and returns every revision.
fn revisions(trips: [Trip], take first: Diagram = small_field()) -> List<Diagram> {
  _ = merge.merge(edit first, first.revision, [
    sample.pipe("Q", "S", "J", 8),
    valve("V0", "P", 250),
    valve("V1", "Q", 2),
  ])
  var all: List<Diagram> = [first]
  for number, trip in trips {
    kind: MarkupKind = if trip.is_settlement { :settlement } else { :correction }
    seen = all[
      if trip.is_settlement { all.size - 1 } else { max(all.size - 1 - trip.revisions_behind, 0) }
    ]
    edits = [trip.wishes[0].as_edit(seen, 2 * number), trip.wishes[1].as_edit(seen, 2 * number + 1)]
    var next = copy all[all.size - 1]
    if try_merge(edit next, seen.revision, edits, kind) is :taken(_) { all.push(next) }
  }

  all
}

test "whatever is merged, valves stay on their pipes and every plan can be reviewed" (
  trips: List<Trip>,
) {
  areas = [Area { nodes: ["J"] }, Area { stretches: [Stretch { pipe: "P", start: 400, end: 600 }] }]
  for diagram in revisions(trips) {
    for found in diagram.valves.all().values() {
      expect diagram.route_of(found.pipe) is some(route) and found.at <= route.length
      expect found.is_removed or diagram.former_pipes.get(found.pipe)?.fate is none | some(:removed)
    }

    network = Network(diagram)
    for area in areas {
      for plan in [plan_for(area), Plan { ..plan_for(area), blocks: 2 }] {
        expect plans.review(diagram, network, plan).status
          == plans.quick_status(diagram, network, plan)
      }
    }
  }
}

test "whatever is merged, there's no more of a pipe than was drawn" (trips: List<Trip>) {
  for diagram in revisions(trips) {
    var lengths = Map<Text, Int>()
    for (name, found) in diagram.pipes.all().to_list() {
      lengths.get_or_insert(name.cut('~').0, 0) += found.route.length.units
    }

    for name, length in lengths {
      expect diagram.route_of(name) is some(drawn) and length <= drawn.length.units
    }
  }
}

test "what one technician finds isn't lost to another's offline edit" (
  trips: List<Trip>,
  mine: Wish,
  theirs: Wish,
) {
  all = revisions(trips)
  seen = all[all.size - 1]
  (finding, other) = (mine.as_edit(seen, 10_000), theirs.as_edit(seen, 10_001))
  var diagram = copy seen
  for change in each([finding, other], [other, finding]) {
    if try_merge(edit diagram, seen.revision, [change]) is :refused(_) { return }
  }

  expect shows_finding(diagram, finding)
}

test "two technicians may always report the same thing" (trips: List<Trip>, wish: Wish) {
  all = revisions(trips)
  seen = all[all.size - 1]
  finding = wish.as_edit(seen, 10_000)
  var diagram = copy seen
  if try_merge(edit diagram, seen.revision, [finding]) is :refused(_) { return }
  pipes = diagram.pipes.all().keys()
  expect try_merge(edit diagram, seen.revision, [finding]) is :taken(_)
  expect diagram.pipes.all().keys() == pipes
}

test "a pipe that someone has found something on isn't removed by anyone who hasn't seen that" (
  trips: List<Trip>,
  wish: Wish,
  later: [Wish; 2],
) {
  all = revisions(trips)
  seen = all[all.size - 1]
  finding = wish.as_edit(seen, 10_000)
  if finding is not :insert_valve(_) | :split_pipe(_) | :dispute_pipe(_) { return }

  var diagram = copy seen
  if try_merge(edit diagram, seen.revision, [finding]) is :refused(_) { return }
  for number, next in later {
    change = next.as_edit(diagram, 10_001 + number)
    _ = try_merge(edit diagram, diagram.revision, [change])
  }

  removal = remove_pipe(finding.pipe() else panic("those edits name a pipe"))
  pipes = diagram.pipes.all().keys()
  expect try_merge(edit diagram, seen.revision, [removal]) is :taken(_)
  expect diagram.pipes.all().keys() == pipes
}

type Along = Int where 0 <= it < 10

test "a well that's teed in offline has an open path to everywhere that its tee may be" (
  trips: List<Trip>,
  has_past: Bool,
  along: Along,
) {
  all = if has_past { revisions(trips, field_with_past()) } else { revisions(trips) }
  at = Distance.units(along * 10_000 + 4_321)  // No generated tee is at the same point.
  well = [split("P", at, "NEW"), node("NEW", :well)]
  var diagram = copy all[all.size - 1]
  expect try_merge(edit diagram, 1, well) is :taken(_)
  diagram.nodes.put("W", :junction)  // So any gas has to come from the new well.

  (network, closed) = (Network(diagram), diagram.valves.all().keys())
  point = Area { stretches: [Stretch { pipe: "P", start: at, end: at }] }
  for stretch in point.current(diagram).area.stretches {
    path = isolation.find_open_path(diagram, network, Area { stretches: [stretch] }, closed)
    expect path is not none
  }
}

// The pieces that a pipe's own route is drawn as, in order. Some may have left the diagram.
fn own_pieces(diagram: Diagram, pipe: Str) -> List<Text> {
  former = diagram.former_pipes.get(pipe) else return [pipe]
  if former.fate is :split(pieces) {
    return own_pieces(diagram, pieces.first) + own_pieces(diagram, pieces.second)
  }

  own_pieces(diagram, former.restored_as else return [pipe])
}

// How far along a pipe's own route the tee is, if the piece that ends there is in the diagram.
fn distance_to(diagram: Diagram, pipe: Str, tee: Str) -> Distance? {
  var distance: Distance = 0
  for name in own_pieces(diagram, pipe) {
    route = try diagram.route_of(name)
    distance += route.length
    if route.to == tee and diagram.pipes.has(name) { return distance }
  }

  none
}

test "a tee is drawn where it was measured, whatever has become of its pipe" (
  trips: List<Trip>,
  has_past: Bool,
  revision: Pick,
  pick: Pick,
  along: Along,
) {
  all = if has_past { revisions(trips, field_with_past()) } else { revisions(trips) }
  seen = all[revision % all.size]
  name = seen.pipes.all().keys().get(pick % max(seen.pipes.size(), 1)) else return
  at = Distance.units(seen.pipe(name).route.length.units * along / 9)
  var diagram = copy all[all.size - 1]
  expect try_merge(edit diagram, seen.revision, [split(name, at, "NEW")]) is :taken(_)
  expect distance_to(diagram, name, "NEW") == at
}

test "when a tee and a reroute of its pipe cross, all of both routes stays, disputed" (
  trips: List<Trip>,
  pick: Pick,
  along: Along,
  is_settlement: Bool,
) {
  all = revisions(trips)
  seen = all[all.size - 1]
  name = seen.pipes.all().keys().get(pick % max(seen.pipes.size(), 1)) else return
  route = seen.pipe(name).route
  tee = split(name, Distance.units(route.length.units * along / 9), "NEW")
  reroute = sample.reroute(name, "DETOUR", route.from, "J", 12)

  // A settlement has to be on the latest revision, so it can only come first.
  first_kind: MarkupKind = if is_settlement { :settlement } else { :correction }
  (first, second) = each((tee, reroute), (reroute, tee))
  var diagram = copy seen
  expect try_merge(edit diagram, seen.revision, [first], first_kind) is :taken(_)
  expect try_merge(edit diagram, seen.revision, [second]) is :taken(_)
  for piece in own_pieces(diagram, name) + own_pieces(diagram, "DETOUR") {
    expect diagram.pipes.get(piece)?.disputes.is_empty() == false
  }
}

test "a tee contests a removal or a reroute of each piece of its pipe that it touches" (
  trips: List<Trip>,
  picks: [Pick; 2],
  is_at_start: Bool,
  is_new_name: Bool,
  is_reroute: Bool,
) {
  all = revisions(trips, field_with_past())
  seen = all[all.size - 1]
  name = seen.former_pipes.all().keys()[picks[0] % seen.former_pipes.size()]
  pieces = own_pieces(seen, name)
  position = picks[1] % pieces.size
  piece = pieces[position]
  route = seen.pipes.get(piece)?.route else return
  start = pieces[..position].filter_map(it => seen.route_of(it)).sum(it => it.length.units)
  (at, end) = if is_at_start { (start, route.from) } else { (start + route.length.units, route.to) }
  tee = split(name, Distance.units(at), if is_new_name { "NEW" } else { copy end })
  other = if is_reroute {
    sample.reroute(piece, "DETOUR", route.from, "J", 12)
  } else {
    remove_pipe(piece)
  }

  var diagram = copy seen
  for change in each([tee, other], [other, tee]) {
    expect try_merge(edit diagram, seen.revision, [change]) is :taken(_)
  }

  for kept in own_pieces(diagram, piece)
      + if is_reroute { own_pieces(diagram, "DETOUR") } else { [] } {
    expect diagram.pipes.get(kept)?.disputes.is_empty() == false
  }
}

// A pipe, and all that has been drawn in its place.
fn descendants(diagram: Diagram, pipe: Str) -> List<Text> {
  former = diagram.former_pipes.get(pipe) else return [pipe]
  var heirs: List<Text> = match former.fate {
    :split(pieces) => [pieces.first, pieces.second]
    :rerouted(new_route) => [new_route]
    :removed => []
  }

  if former.restored_as is some(old_route) { heirs.push(old_route) }
  [Text(pipe)] + heirs.flat_map(heir => descendants(diagram, heir))
}

// All that has come from the new route of each rejected reroute.
fn rejected_pipes(diagram: Diagram) -> List<Text> {
  var found = List<Text>()
  for (name, former) in diagram.former_pipes.all().to_list() {
    :rerouted(new_route) = former.fate else continue
    new_pipes = descendants(diagram, new_route)
    has_old_route = own_pieces(diagram, name).any(it => diagram.pipes.has(it))
    if has_old_route and not new_pipes.any(it => diagram.pipes.has(it)) { found.append(new_pipes) }
  }

  found
}

test "nothing that's measured on another pipe gets onto a rejected route" (
  trips: List<Trip>,
  has_past: Bool,
  picks: [Pick; 2],
  along: Along,
) {
  all = if has_past { revisions(trips, field_with_past()) } else { revisions(trips) }
  var before = copy all[all.size - 1]
  for pick in picks {
    pipes = before.pipes.all().keys()
    if not pipes.is_empty() { sample.reject_detour(edit before, pipes[pick % pipes.size]) }
  }

  rejected = rejected_pipes(before)
  for (name, former) in before.former_pipes.all().to_list() {
    if rejected.has(name) { continue }
    whole = Area { stretches: [Stretch { pipe: name, start: 0, end: former.route.length }] }
    expect not whole.current(before).removed.any(it => rejected.has(it))

    at = Distance.units(former.route.length.units * along / 9)
    for finding in [split(name, at, "NEW"), valve("NEW", name, at)] {
      var after = copy before
      expect try_merge(edit after, before.revision, [finding]) is :taken(_)
      expect not rejected.any(it => after.pipes.has(it))
    }
  }
}

test "a valve that has left the diagram isn't trusted on the word of anyone who missed that" (
  trips: List<Trip>,
  theirs: Wish,
  pick: Pick,
) {
  all = revisions(trips)
  seen = all[all.size - 1]
  var without = copy seen
  if try_merge(edit without, seen.revision, [theirs.as_edit(seen, 10_000)]) is :refused(_) {
    return
  }

  for name in seen.valves.all().keys() {
    if seen.valve(name) is none or without.valve(name) is not none { continue }
    pipes = seen.pipes.all().keys()
    found_again = valve(name, pipes[pick % pipes.size], 0)
    var after = copy without
    expect try_merge(edit after, seen.revision, [found_again]) is :taken(_)
    expect after.valve(name) is some(found) and after.is_disputed(found)
  }
}

// How many rows and disputes the diagram has.
fn bulk(diagram: Diagram) -> Int {
  diagram.former_pipes.size()
    + diagram.pipes.all().values().sum(it => 1 + it.disputes.size)
    + diagram.valves.all().values().sum(it => 1 + it.disputes.size)
}

test "the diagram stops growing, however often one edit is sent" (trips: List<Trip>, wish: Wish) {
  all = revisions(trips)
  seen = all[all.size - 1]
  change = wish.as_edit(seen, 10_000)
  var diagram = copy seen, sizes = List<Int>()
  for _ in 0..15 {
    if try_merge(edit diagram, seen.revision, [change]) is :refused(_) { return }
    sizes.push(bulk(diagram))
  }

  expect sizes[13] == sizes[14]
}

test "what's removed stays, disputed, if a retag crosses that, whatever else its remover does" (
  trips: List<Trip>,
  pick: Pick,
  is_unchanged: Bool,
  removes_pipe: Bool,
  more: List<Wish>,
) {
  all = revisions(trips)
  seen = all[all.size - 1]
  id = first_tags[pick % 3]
  pipe = seen.valve(id)?.pipe else return
  tag: Name = if is_unchanged { id } else { "A" }
  var theirs: List<Edit> = [if removes_pipe { remove_pipe(pipe) } else { remove_valve(id) }]
  for number, wish in more {
    if wish.action is :confirm | :confirm_valve { continue }
    theirs.push(wish.as_edit(seen, 10_000 + number, [id, id, id]))
  }

  // Their edits are one markup or several, and the retag comes before or after them.
  var markups: List<List<Edit>> = each([copy theirs], theirs.map(change => [copy change]))
  markups.insert(each(0, markups.size), [retag(id, tag)])
  var diagram = copy seen
  for edits in markups {
    expect try_merge(edit diagram, seen.revision, edits) is :taken(_)
  }

  expect diagram.valve(id) is some(found) and diagram.is_disputed(found)
  expect diagram.tags.latest_of(id) == tag
  if removes_pipe {
    expect own_pieces(diagram, pipe).all(it => diagram.pipes.get(it)?.disputes.is_empty() == false)
  }
}

test "a retagged valve isn't trusted in the place of another that was given its tag offline" (
  trips: List<Trip>,
  is_removed: Bool,
  wishes: [Wish; 2],
) {
  all = revisions(trips)
  var seen = copy all[all.size - 1]
  if is_removed {
    _ = merge.merge(edit seen, seen.revision, [remove_valve("V0")], :settlement)
  }

  var retagged = copy seen
  _ = merge.merge(edit retagged, seen.revision, [retag("V0", "A")])

  // The same markup, where the other valve has that tag, and where it has one of its own.
  finding = Wish { ..wishes[0], action: each(Action.insert, Action.reroute) }
  markup: List<Wish> = each([finding], [finding, wishes[1]], [wishes[1], finding])
  [clashing, apart] = ["A", "B"].filter_map(other => {
    tags: List<Name> = [other, other, "V0"]
    edits = List.filled_by(markup.size, i => markup[i].as_edit(seen, 10_000 + i, tags))
    var after = copy retagged
    if try_merge(edit after, seen.revision, edits) is :taken(_) { after } else { none }
  }) else return

  // Confirming a pipe doesn't ask which valve is on it, so this needs a dispute of its own.
  if clashing.valve("V0")?.disputes.is_empty() == true {
    expect sample.place_of(clashing, "V0") == sample.place_of(apart, "V0")
  }
}

// Someone tries to give a valve one of a few tags, which the valves compete for.
data Retag { valve: Pick, name: Pick, revisions_behind: Pick }

fn Retag.tag(self) -> Name { ["V0", "V1", "A", "B", "C", "Z"][@name % 6] }

// What's painted in the field: all the tags that each valve has been said to have, from its first
// to its present one, and the last revision that said any of them.
type Paint { tags: List<List<Name>>, retagged_in: List<Int> = [0, 0, 0] }

// Returns what should come of the retag, which was made on `seen` and would be that revision.
fn Paint.retag(edit self, number: Int, name: Name, seen: Int, revision: Int) -> Answer {
  if @tags.find_where(tags => tags.has(name)) is some(owner) and owner != number {
    return :refused(:name_taken)
  }

  present = @tags[number][@tags[number].size - 1]
  previous = replace(edit @retagged_in[number], revision)
  if name == present { return :taken([Outcome { effect: :unchanged }]) }
  @tags[number].push(name)
  if previous <= seen { return :taken([Outcome { effect: :applied }]) }
  @tags[number].push(present)
  :taken([Outcome { effect: :disputed, reason: :rival_tags }])
}

fn Paint.expect_in(self, diagram: Diagram) {
  for painted in @tags {
    latest = painted[painted.size - 1]
    expect diagram.tags.latest_of(painted[0]) == latest
    expect diagram.tags.old_of(painted[0])
      == Set.of(painted.filter(tag => tag != latest).map(tag => Text(tag))).keys().sorted()
  }
}

fn painted_field() -> (Diagram, Paint) {
  var diagram = small_field()
  _ = merge.merge(edit diagram, 1, first_tags.map(tag => valve(tag, "P", 250)))
  (diagram, Paint { tags: first_tags.map(tag => [copy tag]) })
}

fn Paint.any_tags(self, pick: Pick) -> List<Name> { @tags.map(tags => tags[pick % tags.size]) }

test "a valve's tag only changes on the word of someone who had seen its last retag" (
  changes: List<(Retag, Pick)>,
) {
  var (diagram, paint) = painted_field()
  var in_doubt = Set<Int>()
  for (change, pick) in changes {
    (number, seen) = (change.valve % 3, max(diagram.revision - change.revisions_behind, 2))
    renaming = retag(paint.any_tags(pick)[number], change.tag())
    expected = paint.retag(number, change.tag(), seen, diagram.revision + 1)
    expect try_merge(edit diagram, seen, [renaming]) == expected
    paint.expect_in(diagram)
    if expected is :taken([outcome]) and outcome.effect is :disputed { in_doubt.add(number) }
    for each, id in first_tags {
      expect sample.place_of(diagram, id).ends_with("rival_tags") == in_doubt.has(each)
    }
  }
}

fn Trip.has_removal(self) -> Bool { @wishes.any(wish => wish.action is :remove | :take_out) }

// The pipes, but for when a valve was last found on each.
fn pipes_apart_from_valves(diagram: Diagram) -> List<(Text, Pipe)> {
  diagram.pipes.all().map(row => (row.key(), Pipe { ..row.value(), valve_found: 0 }))
}

// No retag crosses a removal or another of its valve, and an edit may use any tag that its author
// saw.
test "a history with retags that conflict with nothing goes just as one without" (
  steps: List<(Retag, Trip, Pick)>,
) {
  var (plain, paint) = painted_field()
  var retagged = copy plain, history = List<(Diagram, Paint)>(), last_removal = 0
  for number, (change, trip, pick) in steps {
    history.push((copy plain, copy paint))
    chosen = change.valve % 3
    renaming = retag(paint.any_tags(pick)[chosen], change.tag())
    last_rival = max(last_removal, paint.retagged_in[chosen])
    stale = max(retagged.revision - change.revisions_behind, last_rival)
    expected = paint.retag(chosen, change.tag(), stale, retagged.revision + 1)
    expect try_merge(edit retagged, stale, [renaming]) == expected
    plain.revision = retagged.revision

    kind: MarkupKind = if trip.is_settlement { :settlement } else { :correction }
    offline = history[max(history.size - 1 - trip.revisions_behind, 0)]
    (seen, known) = if trip.has_removal() { (copy plain, copy paint) } else { copy offline }
    by_first = List.filled_by(2, i => trip.wishes[i].as_edit(seen, 2 * number + i))
    tags = known.any_tags(pick)
    by_any = List.filled_by(2, i => trip.wishes[i].as_edit(seen, 2 * number + i, tags))
    expect try_merge(edit retagged, seen.revision, by_any, kind)
      == try_merge(edit plain, seen.revision, by_first, kind)
    expect retagged.valves.all().to_list() == plain.valves.all().to_list()
    expect pipes_apart_from_valves(retagged) == pipes_apart_from_valves(plain)
    if trip.has_removal() { last_removal = plain.revision }
    paint.expect_in(retagged)
  }
}
