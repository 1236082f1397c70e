// Chooses valves that isolate a work area, as a minimum cut between it and the gas sources.
part of network

// An edge of the graph that's cut, with the valves that could shut it, from `ends.0` to `ends.1`.
data Gate { ends: (Int, Int), valves: List<(Meters, Text)> = [] }

// Returns the fewest valves that isolate a current area, or none if no valves can. Among those it
// keeps as many of `preferred` as it can, and then stays as close to the area as it can.
pub fn Network.cut(self, area: Area, preferred: [Text]) -> List<Text>? {
  (work, gas) = (@nodes.size, @nodes.size + 1)
  gates = @gates(area, work, gas)
  is_preferred = Set.of(preferred)

  // The discounts on all the preferred valves add up to less than the cost of one more valve.
  full_cost = u32(is_preferred.size + 2)
  costs = gates.map(gate => if gate.valves.is_empty() {
    u32.max_value()
  } else if gate.valves.any(((_, name)) => is_preferred.has(name)) {
    full_cost - 1
  } else {
    full_cost
  })

  links = graph.Network.undirected(gas + 1, gates.map(gate => gate.ends))
    else panic("every gate ends at nodes")
  is_inside = links.max_flow(work, gas, costs).is_source_side
  var chosen = List<Text>()
  for Gate { ends, valves } in gates {
    if is_inside[ends.0] == is_inside[ends.1] { continue }
    outward = if is_inside[ends.0] { copy valves } else { valves.reversed() }
    kept = outward.first_where(((_, name)) => is_preferred.has(name))
    chosen.push((kept else try outward.first()).1)
  }

  chosen.sorted()
}

// As `cut`, but with two blocks on every path. Taking a cut and then another beyond it may need
// more valves, or find none, so this chooses both together. Each node gets a level, from 0 at the
// work area to 2 at the gas, and a gate needs a block for each level between its ends. The graph
// that's cut has every node twice: the first is inside the cut at level 0, and the second at 0
// or 1.
pub fn Network.double_cut(self, area: Area, preferred: [Text]) -> List<Text>? {
  if @lacks_double_block(area, @valves.keys()) { return none }

  size = @nodes.size + 2
  (gates, groups) = contract(@gates(area, size - 2, size - 1), size)
  (work, gas) = (groups[size - 2], groups[size - 1])
  is_preferred = Set.of(preferred)
  full_cost = u32(is_preferred.size + 2)  // As in `cut`.
  never_cut = u32.max_value()

  // Whatever is inside the cut in the first copy is also inside it in the second.
  var edges = List.filled_by(size, node => ((node, size + node), never_cut))
  for Gate { ends, valves } in gates {
    costs = best_blocks(valves, is_preferred).map(name => {
      if is_preferred.has(name) { full_cost - 1 } else { full_cost }
    })

    // A step of one level cuts the gate in one copy. A step of two cuts it in both, and also cuts
    // an edge between the copies, for what the second block costs more than the first.
    first = costs[0]
    extra = costs.get(1).map(second => second - first) else never_cut
    for (one, other) in [ends, (ends.1, ends.0)] {
      edges.push(((one, other), first))
      edges.push(((size + one, size + other), first))
      if extra > 0 { edges.push(((one, size + other), extra)) }
    }
  }

  links = graph.Network.from_edges(2 * size, edges.map(edge => edge.0))
    else panic("every gate ends at nodes")
  is_inside = links.max_flow(work, size + gas, edges.map(edge => edge.1)).is_source_side
  levels = List.filled_by(size, node => [node, size + node].count(each => not is_inside[each]))
  var chosen = List<Text>()
  for Gate { ends, valves } in gates {
    rise = levels[ends.1] - levels[ends.0]
    if rise == 0 { continue }
    outward = if rise > 0 { copy valves } else { valves.reversed() }
    chosen.extend(best_blocks(outward, is_preferred)[..rise.abs()])
  }

  chosen.sorted()
}

// Makes one node of those that no valve can part, and returns the gates between such groups, and
// each node's group. Otherwise a long header takes the flow a search for each well along it.
fn contract(gates: [Gate], size: Size) -> (List<Gate>, List<Size>) {
  var joined = graph.UnionFind()
  for Gate { ends, valves } in gates {
    if valves.is_empty() { _ = joined.union(ends.0, ends.1) }
  }

  groups = joined.labels(size)
  between = gates.filter_map(gate => {
    (one, other) = (groups[gate.ends.0], groups[gate.ends.1])
    if one == other { none } else { Gate { ..gate, ends: (one, other) } }
  })

  (between, groups)
}

// One or two of a gate's valves, at different points. Preferred ones come first, then the earliest.
fn best_blocks(valves: [(Meters, Text)], is_preferred: Set<Text>) -> List<Text> {
  ranked = valves.sorted_by(((_, name)) => not is_preferred.has(name))
  (point, best) = ranked[0]
  (_, second) = ranked.first_where(((at, _)) => at != point) else return [best]
  [best, second]
}

// `work` and `gas` are two more nodes, which stand for the whole area and for all the sources.
fn Network.gates(self, area: Area, work: Int, gas: Int) -> List<Gate> {
  var gates = area.nodes.map(name => Gate { ends: (work, @node_numbers[name]) })
  for node, is_source in @is_source {
    if is_source { gates.push(Gate { ends: (node, gas) }) }
  }

  // Gas only enters a pipe at its ends, so a valve between two stretches of it is no help.
  var worked_on = Map<Size, (Meters, Meters)>()
  for stretch in area.stretches {
    pipe = @pipe_numbers[stretch.pipe]
    (start, end) = worked_on.get(pipe) else (stretch.start, stretch.end)
    worked_on[pipe] = (min(start, stretch.start), max(end, stretch.end))
  }

  var valves_on = List.filled(@pipes.size, List<(Meters, Text)>())
  for name, seat in @valves { valves_on[seat.pipe].push((seat.at, name)) }
  for pipe, (from, to) in @ends {
    valves = valves_on[pipe].sorted()
    if worked_on.get(pipe) is some((start, end)) {
      gates.push(Gate { ends: (from, work), valves: valves.filter(((at, _)) => at < start) })
      gates.push(Gate { ends: (work, to), valves: valves.filter(((at, _)) => at > end) })
    } else {
      gates.push(Gate { ends: (from, to), valves })
    }
  }

  gates
}
