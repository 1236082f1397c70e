import random
import ./edits { Edit }
import ./merge
import ./sample { dispute_pipe, dispute_valve, node, pipe, remove_valve, small_field, valve }

const separator = Area { nodes: ["S"] }

// The small field, with the valves A and B on P, and then these edits.
fn field(edits: [Edit]) -> Diagram {
  var diagram = small_field()
  _ = merge.merge(edit diagram, 1, [valve("A", "P", 100), valve("B", "P", 900)])
  _ = merge.merge(edit diagram, 2, edits)
  diagram
}

// The nodes of the open path, as in "W J S", or "isolated".
fn leak(edits: [Edit], area: Area, closed: [Text]) -> Text {
  diagram = field(edits)
  find_open_path(diagram, Network(diagram), area, closed)?.nodes.join(" ") else "isolated"
}

fn stretch(start: Meters, end: Meters) -> Area {
  Area { stretches: [Stretch { pipe: "P", start, end }] }
}

test "a closed valve isolates what's behind it, until there's a way around" {
  expect leak([], separator, []) == "W S"
  expect leak([], separator, ["A"]) == "isolated"
  expect leak([pipe("Q", "J", "W", 5), pipe("R", "S", "J", 5)], separator, ["A"]) == "W J S"
}

test "a valve that's disputed, on a disputed pipe or gone counts as open" {
  change = each(dispute_valve("A"), dispute_pipe("P"), remove_valve("A"))
  expect leak([change], separator, ["A"]) == "W S"
}

test "a disputed pipe counts as present" {
  bypass = [pipe("Q", "W", "S", 5), dispute_pipe("Q"), sample.remove_pipe("Q")]
  expect leak(bypass, separator, ["A"]) == "W S"
}

test "a stretch needs a valve beyond each end that gas can come from" {
  expect leak([], stretch(200, 300), ["A"]) == "isolated"
  expect leak([], stretch(200, 300), ["B"]) == "W"
  expect leak([], stretch(100, 300), ["A"]) == "W"
  expect leak([node("S", :supply)], stretch(200, 300), ["A"]) == "S"
  expect leak([node("S", :supply)], stretch(200, 900), ["A", "B"]) == "S"
  expect leak([node("S", :supply)], stretch(200, 899.99), ["A", "B"]) == "isolated"
}

test "a vent isn't a source, and stops no gas" {
  vent: List<Edit> = [node("B", :vent), sample.split("P", 500, "B")]
  expect leak(vent, separator, []) == "W B S"
  expect leak(vent, separator, ["A"]) == "isolated"
}

test "no valve isolates a well from itself" {
  expect leak([], Area { nodes: ["W"] }, ["A", "B"]) == "W"
}

test "a wrong finding doesn't pass the check" {
  diagram = field([])
  expect not is_sealed(diagram, separator, [], Set.of(["S"]))
  expect not is_sealed(diagram, separator, ["A"], Set.of(["S", "W"]))
  expect not is_sealed(diagram, separator, ["A"], Set.of(["J"]))
  expect not is_open(diagram, separator, ["A"], GasPath { nodes: ["W", "S"], pipes: ["P"] })
}

// The valves that are proposed, as in "A B", or else the path that none can shut.
fn proposed(edits: [Edit], area: Area, preferred: [Text] = []) -> Text {
  diagram = field(edits)
  describe(propose(diagram, Network(diagram), area, preferred))
}

fn describe(proposal: Proposal) -> Text {
  match proposal {
    :close(valves) => valves.join(" ")
    :impossible(path) => "open by {path.pipes.join(" ")}"
    :undoubled(path) => "only {path.valves.join(" ")} by {path.pipes.join(" ")}"
  }
}

test "a proposal keeps the plan's valves where it can, and otherwise takes the nearest" {
  bypass = [pipe("Q", "S", "W", 50), valve("C", "Q", 10), valve("D", "Q", 40)]
  expect proposed(bypass, separator) == "B C"
  expect proposed(bypass, separator, ["A"]) == "A C"
  expect proposed(bypass + [dispute_valve("C")], separator, ["A", "C"]) == "A D"
}

test "a proposal takes one new valve over two of the plan's" {
  loop_to_header = [
    pipe("Q", "S", "J", 9),
    pipe("R", "S", "J", 9),
    valve("C", "Q", 1),
    valve("D", "R", 1),
  ]

  expect proposed(loop_to_header, Area { nodes: ["J"] }, ["C", "D"]) == "B"
}

test "a proposal for a stretch only has valves outside it" {
  expect proposed([], stretch(100.01, 950)) == "A"
  expect proposed([node("S", :supply)], stretch(200, 300)) == "A B"
  expect proposed([], stretch(100, 950)) == "open by "
}

test "a bypass with no valve can't be shut" {
  expect proposed([pipe("Q", "S", "W", 50)], separator, ["A"]) == "open by Q"
}

// The weak path's nodes and then its valves, as in "W S: A", or "double".
fn weakness(edits: [Edit], area: Area, closed: [Text]) -> Text {
  diagram = field(edits)
  network = Network(diagram)
  found = find_weak_path(diagram, network, area, closed)
  expect network.lacks_double_block(area, closed) == (found is not none)
  found.map(weak => "{weak.nodes.join(" ")}: {weak.valves.join(" ")}") else "double"
}

test "two valves are two blocks, along one pipe or on either side of a tee" {
  expect weakness([], separator, ["A"]) == "W S: A"
  expect weakness([], separator, ["A", "B"]) == "double"
  expect weakness([sample.split("P", 500, "T")], separator, ["A", "B"]) == "double"
}

test "a source between two blocks has a weak path" {
  well: List<Edit> = [sample.split("P", 500, "T"), node("T", :well)]
  expect weakness(well, separator, ["A", "B"]) == "T S: B"
}

test "valves at the very same point are one block" {
  expect weakness([valve("C", "P", 100)], separator, ["C", "A"]) == "W S: A C"
  expect weakness([valve("C", "P", 100.01)], separator, ["C", "A"]) == "double"
}

test "a valve that's disputed or gone isn't a block, or part of one" {
  change = each(dispute_valve("A"), remove_valve("A"))
  expect weakness([change], separator, ["A", "B"]) == "W S: B"
  expect weakness([valve("C", "P", 100), change], separator, ["A", "C"]) == "W S: C"
}

test "a stretch needs two blocks beyond each end that gas can come from" {
  expect weakness([], stretch(900.01, 950), ["A", "B"]) == "double"
  expect weakness([], stretch(900, 950), ["A", "B"]) == "W: A"
  fed_back: List<Edit> = [node("S", :supply), valve("C", "P", 50), valve("D", "P", 950)]
  expect weakness(fed_back, stretch(200, 899.99), ["A", "B", "C", "D"]) == "double"
  expect weakness(fed_back, stretch(200, 900), ["A", "B", "C", "D"]) == "S: D"
}

fn proposed_double(edits: [Edit], area: Area, preferred: [Text] = []) -> Text {
  diagram = field(edits)
  describe(propose_double(diagram, Network(diagram), area, preferred))
}

test "a double proposal keeps the plan's valves where it can, and otherwise takes the nearest" {
  more = [valve("C", "P", 500), valve("D", "P", 900)]
  expect proposed_double(more, separator) == "C D"
  expect proposed_double(more, separator, ["A"]) == "A D"
  expect proposed_double(more, separator, ["B", "D"]) == "C D"
  expect proposed_double(more + [sample.split("P", 300, "T")], separator, ["A", "B"]) == "A B"
}

test "a double proposal for a stretch only has valves outside it" {
  expect proposed_double([], stretch(900.01, 950)) == "A B"
  expect proposed_double([], stretch(900, 950)) == "only A by "
}

test "a bypass can't be doubly blocked until it has valves at two points" {
  bypass = [pipe("Q", "S", "W", 50), valve("C", "Q", 9), valve("D", "Q", 9), valve("E", "Q", 8)]
  expect proposed_double(bypass[..1], separator) == "open by Q"
  expect proposed_double(bypass[..3], separator) == "only C D by Q"
  expect proposed_double(bypass, separator) == "A B C E"
}

// The model of the ground has too few valves to give a double cut much choice. This field has two
// ways from W to S, with cross pipes, and ten valves that often share a point.
fn meshed_field(edit rng: random.Rng) -> Diagram {
  names = ["W", "S", "J", "K"]
  var edits: List<Edit> = [node("K", :junction)]
  ends = [(0, 2), (2, 1), (0, 3), (3, 1), (2, 3), (rng.below(4), 2 + rng.below(2))]
  for n, (from, to) in ends { edits.push(pipe("L{n}", names[from], names[to], 9)) }
  for n in 0..10 {
    line = if n < 4 { n } else { rng.below(ends.size) }
    edits.push(valve("V{n}", "L{line}", [Meters(1), 5, 8][rng.below(3)]))
  }

  field(edits + [sample.remove_pipe("P")])
}

fn each_meshed_area() -> Area {
  on_pipe = Area { stretches: [Stretch { pipe: "L1", start: 5, end: 5 }] }
  each(separator, on_pipe, Area { stretches: [Stretch { pipe: "L4", start: 4, end: 5 }] })
}

fn every_list() -> List<List<Text>> {
  List.filled_by(1 << 10, bits => {
    List.filled_by(10, n => n).filter(n => (bits >> n) % 2 == 1).map(n => "V{n}")
  })
}

test "a weak path is found just when leaving some block open would make an open one" (seed: u64) {
  var rng = random.new(seed)
  diagram = meshed_field(edit rng)
  (network, area) = (Network(diagram), each_meshed_area())
  places = Map.of(diagram.valves.all().keys(), name => (copy name, sample.place_of(diagram, name)))
  for closed in every_list().filter(list => not network.has_open_path(area, list)) {
    is_weak = closed.any(failed => {
      network.has_open_path(area, closed.filter(name => places[name] != places[failed]))
    })

    expect network.lacks_double_block(area, closed) == is_weak
    expect (find_weak_path(diagram, network, area, closed) is not none) == is_weak
  }
}

test "a double proposal is as good as the best of all lists" (seed: u64) {
  var rng = random.new(seed)
  diagram = meshed_field(edit rng)
  network = Network(diagram)
  (area, lists) = (each_meshed_area(), every_list())
  doubled = lists.filter(list => not network.lacks_double_block(area, list))
  preferred = lists[rng.below(lists.size)]
  best = doubled.map(list => rank(list, preferred)).min()
  match propose_double(diagram, network, area, preferred) {
    :close(valves) => expect rank(valves, preferred) == best
    :impossible(_) | :undoubled(_) => expect best is none
  }
}

// Lower is better: the fewest valves, and then the most that are preferred.
fn rank(valves: [Text], preferred: [Text]) -> (Int, Int) {
  (valves.size, -valves.count(name => preferred.has(name)))
}
