// Decides whether closing some valves isolates a work area. The spec functions say what an open
// path is, and whatever the search finds is checked against the stored diagram.
part isolation_double

import ./area { Area, Stretch }
import ./diagram { Diagram, Meters, Valve }
import ./network { Block, GasPath, Network }

// A valve only holds gas if it's there, and neither it nor its pipe is disputed.
pub spec fn holds_gas(diagram: Diagram, valve: Valve) -> Bool {
  not valve.is_removed
    and valve.disputes.is_empty()
    and diagram.pipes.row(valve.pipe) is some(pipe)
    and pipe.disputes.is_empty()
}

// Whether a closed valve holds gas on that pipe, at a point that `is_between` accepts.
pub spec fn is_shut(
  diagram: Diagram,
  closed: [Text],
  pipe: Str,
  is_between: fn(Meters) -> Bool,
) -> Bool {
  any name in closed {
    diagram.valves.row(name) is some(valve)
      and holds_gas(diagram, valve)
      and valve.pipe == pipe
      and is_between(valve.at)
  }
}

// Gas goes either way through any pipe in the diagram that isn't shut, whether or not it's
// disputed.
pub spec fn flows(diagram: Diagram, closed: [Text], name: Str, one: Str, other: Str) -> Bool {
  diagram.pipes.row(name) is some(pipe)
    and (pipe.route.from == one and pipe.route.to == other
      or pipe.route.from == other and pipe.route.to == one)
    and not is_shut(diagram, closed, name, _ => true)
}

// Whether gas gets from a node at an end of the stretch's pipe into the stretch.
pub spec fn enters(diagram: Diagram, closed: [Text], node: Str, stretch: Stretch) -> Bool {
  diagram.pipes.row(stretch.pipe) is some(pipe)
    and (pipe.route.from == node
        and not is_shut(diagram, closed, stretch.pipe, at => at < stretch.start)
      or pipe.route.to == node
        and not is_shut(diagram, closed, stretch.pipe, at => at > stretch.end))
}

pub spec fn is_way_in(diagram: Diagram, area: Area, closed: [Text], node: Str) -> Bool {
  area.nodes.has(node) or any stretch in area.stretches { enters(diagram, closed, node, stretch) }
}

pub spec fn is_open_path(diagram: Diagram, area: Area, closed: [Text], path: GasPath) -> Bool {
  GasPath { nodes, pipes } = path
  nodes.size == pipes.size + 1
    and diagram.nodes.row(nodes[0]) is some(:well | :supply)
    and (every i in 0..pipes.size { flows(diagram, closed, pipes[i], nodes[i], nodes[i + 1]) })
    and is_way_in(diagram, area, closed, nodes[pipes.size])
}

pub spec fn is_isolated(diagram: Diagram, area: Area, closed: [Text]) -> Bool {
  every path: GasPath { not is_open_path(diagram, area, closed, path) }
}

// Returns none only if there's no open path. `network` has to be the diagram's.
pub fn find_open_path(diagram: Diagram, network: Network, area: Area, closed: [Text]) -> GasPath? {
  claim if result is none { is_isolated(diagram, area, closed) }
  claim if result is some(path) { is_open_path(diagram, area, closed, path) }

  match network.find(area, closed) {
    :open(path) => {
      if not is_open(diagram, area, closed, path) { panic("the search's path isn't open") }
      path
    }
    :sealed(zone) => {
      if not is_sealed(diagram, area, closed, zone) { panic("the search missed a path") }
      proof sealed_is_isolated(diagram, area, closed, zone)
      none
    }
  }
}

pub type Proposal = close(valves: List<Text>) | impossible(GasPath) | undoubled(WeakPath)

// Returns valves that isolate the area, or else a path that's open with every valve closed.
pub fn propose(diagram: Diagram, network: Network, area: Area, preferred: [Text]) -> Proposal {
  claim if result is :close(valves) { is_isolated(diagram, area, valves) }
  claim if result is :impossible(path) {
    every closed: List<Text> { is_open_path(diagram, area, closed, path) }
  }

  claim result is not :undoubled(_)

  if network.cut(area, preferred) is some(valves) {
    if find_open_path(diagram, network, area, valves) is not none { panic("the cut leaks") }
    return :close(valves)
  }

  path = find_open_path(diagram, network, area, diagram.valves.all().keys())
  :impossible(path else panic("closing every valve would have been a cut"))
}

// A zone seals an area if it has no source, has every way into the area, and no gas flows into it.
spec fn seals(diagram: Diagram, area: Area, closed: [Text], zone: Set<Text>) -> Bool {
  (every node in zone { diagram.nodes.row(node) is not some(:well | :supply) })
    and (every node: Text {
      if is_way_in(diagram, area, closed, node) { zone.has(node) }
    })
    and every name: Text {
      if diagram.pipes.row(name) is some(pipe) and not is_shut(diagram, closed, name, _ => true) {
        zone.has(pipe.route.from) == zone.has(pipe.route.to)
      }
    }
}

// An open path starts outside a zone that seals its area, and is still outside at each step.
proof fn stays_outside(
  diagram: Diagram,
  area: Area,
  closed: [Text],
  zone: Set<Text>,
  path: GasPath,
  step: Int,
) {
  require seals(diagram, area, closed, zone), is_open_path(diagram, area, closed, path)
  require 0 <= step <= path.pipes.size
  claim not zone.has(path.nodes[step])

  if step > 0 { stays_outside(diagram, area, closed, zone, path, step - 1) }
}

proof fn sealed_is_isolated(diagram: Diagram, area: Area, closed: [Text], zone: Set<Text>) {
  require seals(diagram, area, closed, zone)
  claim is_isolated(diagram, area, closed)

  prove every path: GasPath { not is_open_path(diagram, area, closed, path) } by {
    if is_open_path(diagram, area, closed, path) {
      stays_outside(diagram, area, closed, zone, path, path.pipes.size)
    }
  }
}

// Those of the closed valves that hold gas.
fn barriers(diagram: Diagram, closed: [Text]) -> List<Valve> {
  claim every valve in result {
    holds_gas(diagram, valve) and any name in closed { diagram.valves.row(name) == valve }
  }

  claim every name in closed {
    if diagram.valves.row(name) is some(valve) and holds_gas(diagram, valve) { result.has(valve) }
  }

  closed.filter_map(name => {
    valve = try diagram.valve(name)
    if diagram.is_disputed(valve) { none } else { valve }
  })
}

fn shut_pipes(diagram: Diagram, closed: [Text]) -> Set<Text> {
  claim every name: Text {
    result.has(name) == is_shut(diagram, closed, name, _ => true)
  }

  Set.of(barriers(diagram, closed).map(valve => valve.pipe))
}

// The nodes that are in the area, or from which gas would get straight into one of its stretches.
fn ways_in(diagram: Diagram, area: Area, closed: [Text]) -> Set<Text> {
  claim every node: Text { result.has(node) == is_way_in(diagram, area, closed, node) }

  valves = barriers(diagram, closed)
  var nodes = Set.of(area.nodes)
  for done, stretch in area.stretches {
    invariant every node: Text {
      nodes.has(node)
        == (area.nodes.has(node)
          or any i in 0..done { enters(diagram, closed, node, area.stretches[i]) })
    }

    route = diagram.pipe(stretch.pipe).route
    is_shut_before = valves.any(it => it.pipe == stretch.pipe and it.at < stretch.start)
    is_shut_after = valves.any(it => it.pipe == stretch.pipe and it.at > stretch.end)
    if not is_shut_before { nodes.add(route.from) }
    if not is_shut_after { nodes.add(route.to) }
  }

  nodes
}

fn is_open(diagram: Diagram, area: Area, closed: [Text], path: GasPath) -> Bool {
  claim if result { is_open_path(diagram, area, closed, path) }

  GasPath { nodes, pipes } = path
  if nodes.size != pipes.size + 1 or diagram.nodes.get(nodes[0])?.is_source() != true {
    return false
  }

  shut = shut_pipes(diagram, closed)
  for i, name in pipes {
    route = (diagram.pipes.get(name) else return false).route
    joins = route.from == nodes[i] and route.to == nodes[i + 1]
      or route.from == nodes[i + 1] and route.to == nodes[i]
    if not joins or shut.has(name) { return false }
  }

  ways_in(diagram, area, closed).has(nodes[pipes.size])
}

fn is_sealed(diagram: Diagram, area: Area, closed: [Text], zone: Set<Text>) -> Bool {
  claim if result { seals(diagram, area, closed, zone) }

  shut = shut_pipes(diagram, closed)
  for row in diagram.pipes.all() {
    route = row.value().route
    if zone.has(route.from) != zone.has(route.to) and not shut.has(row.key()) { return false }
  }

  zone.all(node => diagram.nodes.get(node)?.is_source() != true)
    and zone.has_all(ways_in(diagram, area, closed))
}
