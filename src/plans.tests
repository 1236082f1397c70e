// Compares the service with a model of the ground itself, which knows nothing of pieces or merging.
// Its pipes are rows of points a meter apart, and gas spreads from each point to the next.
import random
import ./area { Stretch }
import ./diagram { Distance, Meters }
import ./edits { Edit }
import ./merge
import ./sample { node, pipe, retag, split, valve }

const length = 4
const node_count = 5  // The first two are wells, and the rest are vents.
const pipe_count = 4
const every_valve = [0, 1, 2, 3, 4, 5]

type Node = Int where 0 <= it < node_count
type Line = Int where 0 <= it < pipe_count
type Offset = Int where 0 <= it <= length
type Letter = Int where 0 <= it < 3

data Point { line: Line, at: Offset }
data Tee { point: Point, branch_to: Node }

data Ground {
  lines: [(Node, Node); pipe_count],
  valves: [Point; 6],
  letters: [Letter; 6],  // The valve that was found as V3 may since have been retagged A3 or Z3.
  tees: List<Tee>,
  work: [Point; 2],
  work_length: Offset,
} where tees.size <= 3

// There's a place for each point, and one between each point and the next.
fn Point.place(self) -> Int { node_count + 2 * (@line * (length + 1) + @at) }

fn Ground.tag(self, valve_number: Int) -> Text {
  ["V", "A", "Z"][@letters[valve_number]] + "{valve_number}"
}

fn Ground.stretches(self) -> List<(Line, Offset, Offset)> {
  @work.map(point => (point.line, point.at, Offset(min(point.at + @work_length, length))))
}

fn Ground.joints(self) -> List<(Int, Int)> {
  var joints = @tees.map(tee => (tee.point.place(), Int(tee.branch_to)))
  for line, (from, to) in @lines {
    (start, end) = (Point { line, at: 0 }.place(), Point { line, at: length }.place())
    joints.append([(from, start), (end, to)])
    for place in start..end { joints.push((place, place + 1)) }
  }

  joints
}

fn Ground.beside(self, place: Int) -> List<Int> {
  @joints().filter_map(((one, other)) => {
    if one == place { other } else if other == place { one } else { none }
  })
}

fn Ground.is_at_tee(self, point: Point) -> Bool { @tees.any(tee => tee.point == point) }

// `closed` has a bit for each valve. Nobody can tell which side of a tee a valve at the same point
// is on, so it isn't trusted.
fn Ground.shut_places(self, closed: Int) -> Set<Int> {
  var shut = Set<Int>()
  for number, point in @valves {
    if (closed >> number) % 2 == 1 and not @is_at_tee(point) { shut.add(point.place()) }
  }

  shut
}

// Gas gets as far as a shut valve, and no further.
fn Ground.reached_from(self, starts: [Int], shut: Set<Int>) -> Set<Int> {
  joints = @joints()
  var has_gas = Set.of(starts), size = 0
  while size < has_gas.size {
    size = has_gas.size
    for (one, other) in joints {
      if has_gas.has(one) and not shut.has(one) { has_gas.add(other) }
      if has_gas.has(other) and not shut.has(other) { has_gas.add(one) }
    }
  }

  has_gas
}

fn Ground.is_safe(self, closed: Int) -> Bool {
  has_gas = @reached_from([0, 1], @shut_places(closed))
  not @stretches().any(((line, start, end)) => {
    has_gas.any(
      place => Point { line, at: start }.place() <= place <= Point { line, at: end }.place()
    )
  })
}

// The closed valves that are at the same point as that one.
fn Ground.block_of(self, valve_number: Int, closed: Int) -> Int {
  every_valve.filter(n => @valves[n] == @valves[valve_number]).sum(n => 1 << n) & closed
}

// The lists that are safe, and for two blocks, would still be with any one left open.
fn Ground.safe_lists(self, blocks: BlockCount) -> List<Int> {
  safe = List.filled_by(64, closed => closed).filter(closed => @is_safe(closed))
  safe.filter(closed => {
    blocks == 1 or every_valve.all(n => safe.has(closed - @block_of(n, closed)))
  })
}

fn meters(whole: Int) -> Meters { Distance.units(whole * 100) }

// Each valve and tee is found by a different technician, who only knows the first revision.
// With `has_detours`, a reroute is reported and rejected before each of their markups.
fn Ground.survey(self, seed: u64, has_detours: Bool) -> Diagram {
  var first = List.filled_by(node_count, n => node("N{n}", if n < 2 { :well } else { :vent }))
  for line, (from, to) in @lines {
    first.push(pipe("L{line}", "N{from}", "N{to}", meters(length)))
  }

  var markups = List<List<Edit>>()
  for n, point in @valves {
    markups.push([valve("V{n}", "L{point.line}", meters(point.at)), retag("V{n}", @tag(n))])
  }

  for n, Tee { point, branch_to } in @tees {
    markups.push([
      split("L{point.line}", meters(point.at), "T{n}"),
      pipe("B{n}", "T{n}", "N{branch_to}", 1),
    ])
  }

  var diagram = Diagram(), rng = random.new(seed)
  _ = merge.merge(edit diagram, 0, first)
  rng.shuffle(edit markups)
  for edits in markups {
    pipes = diagram.pipes.all().keys()
    if has_detours {
      sample.reject_detour(edit diagram, pipes[rng.below(pipes.size)])
    }

    _ = merge.merge(edit diagram, 1, edits)
  }

  diagram
}

fn Ground.plan(self, closed: Int, blocks: BlockCount) -> Plan {
  stretches = @stretches().map(((line, start, end)) => {
    Stretch { pipe: "L{line}", start: meters(start), end: meters(end) }
  })

  Plan {
    version: 1,
    description: "",
    area: Area { stretches },
    valves: every_valve.filter(n => (closed >> n) % 2 == 1).map(n => "V{n}"),
    blocks,
    author_name: "eve",
    saved_at: Moment.epoch(),
  }
}

fn bits_of(valves: [Text]) -> Int { valves.sum(name => 1 << (name[1] - '0')) }

fn Ground.sorted_tags(self, chosen: Int) -> List<Text> {
  every_valve.filter(n => (chosen >> n) % 2 == 1).map(n => @tag(n)).sorted()
}

// Lower is better: the fewest valves, and then the most from the old list.
fn rank(chosen: Int, before: Int) -> (Int, Int) {
  (u8(chosen).count_ones(), -Int(u8(chosen & before).count_ones()))
}

test "a review agrees with the ground, in whatever order the markups arrived" (
  ground: Ground,
  seed: u64,
) {
  diagram = ground.survey(seed, has_detours: each(false, true))
  expect diagram.pipes.all().values().sum(it => it.route.length.units)
    == meters(pipe_count * length + ground.tees.size).units

  network = Network(diagram)
  blocks: BlockCount = each(1, 2)
  (isolating, safe_lists) = (ground.safe_lists(1), ground.safe_lists(blocks))
  for closed in 0..64 {
    plan = ground.plan(closed, blocks)
    found = review(diagram, network, plan).by_tags(diagram.tags)
    expect (found.status is :valid) == safe_lists.has(closed)
    expect quick_status(diagram, network, plan) == found.status
    expect (found.open_path is none) == isolating.has(closed)
    expect (found.weak_path is not none) == (isolating.has(closed) and not safe_lists.has(closed))
    if found.weak_path is some(path) { expect ground.is_lone_block(path.valves, closed) }
    if found.status is :valid { continue }

    expect (found.unstoppable_path is not none) == isolating.is_empty()
    expect (found.undoubled_path is not none)
      == (safe_lists.is_empty() and not isolating.is_empty())
    if found.undoubled_path is some(path) { expect ground.is_lone_block(path.valves, 63) }
    expect found.replacement.map(valves => rank(bits_of(valves), closed))
      == safe_lists.map(list => rank(list, closed)).min()
    if found.replacement is some(valves) {
      expect safe_lists.has(bits_of(valves)) and valves == ground.sorted_tags(bits_of(valves))
    }
  }
}

// Whether those valves are one whole block, and gas gets in without it.
fn Ground.is_lone_block(self, valves: [Text], closed: Int) -> Bool {
  valves == @sorted_tags(bits_of(valves))
    and every_valve.any(n => @block_of(n, closed) == bits_of(valves))
    and not @is_safe(closed - bits_of(valves))
}

// The ground's cavities, found a meter at a time.
fn Ground.cavities(self, closed: Int) -> List<Cavity> {
  shut = @shut_places(closed)
  has_gas = @reached_from([0, 1], shut)
  var found = List<Cavity>()
  for failed in shut {
    if not has_gas.has(failed) { continue }

    for side in @beside(failed).filter(it => not has_gas.has(it)) {
      space = @reached_from([side], shut)
      valves = every_valve.filter(n => {
        place = @valves[n].place()
        (closed >> n) % 2 == 1
          and shut.has(place)
          and @beside(place).count(it => space.has(it)) == 1
      })

      is_in_doubt = @valves.any(point => @is_at_tee(point) and space.has(point.place()))
      vents = [2, 3, 4].filter(n => space.has(n) and not is_in_doubt)
      _ = found.push_unique(Cavity {
        valves: valves.map(n => @tag(n)).sorted(),
        vents: vents.map(n => "N{n}"),
      })
    }
  }

  found.sorted_by(it => it.valves.join(" "))
}

test "cavities agree with the ground" (ground: Ground, seed: u64) {
  diagram = ground.survey(seed, has_detours: false)
  network = Network(diagram)
  for closed in 0..64 {
    found = network.cavities(ground.plan(closed, 2).valves)
    expect cavities_by_tags(found, diagram.tags) == ground.cavities(closed)
  }
}

// P was rerouted to run from J, but an engineer has found that both routes are really there. V is
// on the old one.
fn both_routes_confirmed(valve_at: Meters) -> Diagram {
  var diagram = sample.small_field()
  _ = merge.merge(edit diagram, 1, [
    sample.reroute("P", "R", "J", "S", 70),
    sample.dispute_pipe("P"),
  ])
  settled = [sample.confirm_pipe("R"), sample.confirm_pipe("P~1"), valve("V", "P~1", valve_at)]
  _ = merge.merge(edit diagram, 2, settled, :settlement)
  diagram
}

fn weld() -> Plan {
  Plan {
    version: 1,
    description: "",
    area: Area { stretches: [Stretch { pipe: "P", start: 100, end: 500 }] },
    valves: ["V"],
    author_name: "eve",
    saved_at: Moment.epoch(),
  }
}

fn status_of_weld(diagram: Diagram) -> Status { review(diagram, Network(diagram), weld()).status }

test "a plan isn't valid while gas gets to its stretch of an old route" {
  expect status_of_weld(both_routes_confirmed(900)) == :invalid
  expect status_of_weld(both_routes_confirmed(20)) == :valid
}

test "a plan isn't valid once an offline edit finds a tee on its old route" {
  var diagram = both_routes_confirmed(20)
  _ = merge.merge(edit diagram, 1, [split("P", 300, "T")])
  expect sample.pipes_of(diagram).filter(it => it.starts_with("P~"))
    == ["P~4 W-T 300.00 estimated_place", "P~5 T-S 700.00 estimated_place"]
  expect status_of_weld(diagram) == :invalid
}

test "a plan isn't valid once a well is teed into its old route, even if part of that is gone" {
  var diagram = sample.small_field()
  _ = merge.merge(edit diagram, 1, [
    sample.reroute("P", "R", "W", "J", 70),
    sample.dispute_pipe("P"),
  ])
  _ = merge.merge(edit diagram, 2, [split("P~1", 50, "T"), sample.confirm_pipe("R")], :settlement)
  _ = merge.merge(
    edit diagram,
    3,
    [sample.remove_pipe("P~2"), sample.confirm_pipe("P~3")],
    :settlement,
  )
  plan = Plan { ..weld(), area: Area { nodes: ["S"] } }
  expect review(diagram, Network(diagram), plan).status == :valid

  _ = merge.merge(edit diagram, 1, [split("P", 300, "W2"), node("W2", :well)])
  expect review(diagram, Network(diagram), plan).status == :invalid
}
