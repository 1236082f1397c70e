// Chooses valves that isolate a work area, as a minimum cut between it and the gas sources.
part of network

// An edge of the graph that's cut, with the valves that could shut it, from `ends.0` to `ends.1`.
data Gate { ends: (Int, Int), valves: List<Text> = [] }

// Returns the fewest valves that isolate a current area, or none if no valves can. Among those it
// keeps as many of `preferred` as it can, and then stays as close to the area as it can.
pub fn Network.cut(self, area: Area, preferred: [Text]) -> List<Text>? {
  (work, gas) = (@nodes.size, @nodes.size + 1)
  gates = @gates(area, work, gas)
  is_preferred = Set.of(preferred)

  // The discounts on all the preferred valves add up to less than the cost of one more valve.
  full_cost = u32(is_preferred.size + 2)
  costs = gates.map(gate => if gate.valves.is_empty() {
    u32.max_value()
  } else if gate.valves.any(name => is_preferred.has(name)) {
    full_cost - 1
  } else {
    full_cost
  })

  links = graph.Network.undirected(gas + 1, gates.map(gate => gate.ends))
    else panic("every gate ends at nodes")
  is_inside = links.max_flow(work, gas, costs).is_source_side
  var chosen = List<Text>()
  for Gate { ends, valves } in gates {
    if is_inside[ends.0] == is_inside[ends.1] { continue }
    outward = if is_inside[ends.0] { copy valves } else { valves.reversed() }
    chosen.push(outward.first_where(name => is_preferred.has(name)) else try outward.first())
  }

  chosen.sorted()
}

// `work` and `gas` are two more nodes, which stand for the whole area and for all the sources.
fn Network.gates(self, area: Area, work: Int, gas: Int) -> List<Gate> {
  var gates = area.nodes.map(name => Gate { ends: (work, @node_numbers[name]) })
  for node, is_source in @is_source {
    if is_source { gates.push(Gate { ends: (node, gas) }) }
  }

  // Gas only enters a pipe at its ends, so a valve between two stretches of it is no help.
  var worked_on = Map<Size, (Meters, Meters)>()
  for stretch in area.stretches {
    pipe = @pipe_numbers[stretch.pipe]
    (start, end) = worked_on.get(pipe) else (stretch.start, stretch.end)
    worked_on[pipe] = (min(start, stretch.start), max(end, stretch.end))
  }

  var valves_on = List.filled(@pipes.size, List<(Meters, Text)>())
  for name, seat in @valves { valves_on[seat.pipe].push((seat.at, name)) }
  for pipe, (from, to) in @ends {
    valves = valves_on[pipe].sorted()
    if worked_on.get(pipe) is some((start, end)) {
      gates.push(Gate { ends: (from, work), valves: names_where(valves, at => at < start) })
      gates.push(Gate { ends: (work, to), valves: names_where(valves, at => at > end) })
    } else {
      gates.push(Gate { ends: (from, to), valves: names_where(valves, _ => true) })
    }
  }

  gates
}

fn names_where(valves: [(Meters, Text)], is_wanted: fn(Meters) -> Bool) -> List<Text> {
  valves.filter(((at, _)) => is_wanted(at)).map(((_, name)) => copy name)
}
