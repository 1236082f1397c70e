// Decides whether closed valves put two blocks between a work area and the gas.
part of isolation

pub spec fn is_in_block(diagram: Diagram, name: Str, block: Block) -> Bool {
  diagram.valves.row(name) is some(valve)
    and holds_gas(diagram, valve)
    and valve.pipe == block.pipe
    and valve.at == block.at
}

// The valves that are still closed if that block is left open.
pub spec fn without(diagram: Diagram, closed: [Text], block: Block) -> [Text] {
  closed.filter(name => not is_in_block(diagram, name, block))
}

pub spec fn is_doubly_blocked(diagram: Diagram, area: Area, closed: [Text]) -> Bool {
  is_isolated(diagram, area, closed)
    and every block: Block { is_isolated(diagram, area, without(diagram, closed, block)) }
}

// A path that has one block, and that block's valves.
pub data WeakPath { nodes: List<Text>, pipes: List<Text>, valves: List<Text> }

pub spec fn WeakPath.course(self) -> GasPath { GasPath { nodes: @nodes, pipes: @pipes } }

// Whether the path is shut, but is open without one block, whose valves are just those it lists.
pub spec fn is_weak_path(diagram: Diagram, area: Area, closed: [Text], weak: WeakPath) -> Bool {
  not is_open_path(diagram, area, closed, weak.course()) and any block: Block {
    is_open_path(diagram, area, without(diagram, closed, block), weak.course())
      and every name: Text {
        weak.valves.has(name) == (closed.has(name) and is_in_block(diagram, name, block))
      }
  }
}

// Returns none only if every path has two blocks. It's for valves that leave no open path.
pub fn find_weak_path(diagram: Diagram, network: Network, area: Area, closed: [Text]) -> WeakPath? {
  claim if result is none { is_doubly_blocked(diagram, area, closed) }
  claim if result is some(weak) and is_isolated(diagram, area, closed) {
    is_weak_path(diagram, area, closed, weak)
  }

  match network.find_layers(area, closed) {
    :single(path, block) => checked_weak_path(diagram, area, closed, path, block)
    // No block is in both layers, so whichever fails, one layer is left whole.
    :double(blocks) => {
      (outer, inner) = divide(diagram, closed, blocks)
      if find_open_path(diagram, network, area, outer) is not none
          or find_open_path(diagram, network, area, inner) is not none {
        panic("the search missed a weak path")
      }

      proof stays_isolated(diagram, area, outer, closed)
      prove every failed: Block {
        is_isolated(diagram, area, without(diagram, closed, failed))
      } by {
        if blocks.has(failed) {
          stays_isolated(diagram, area, inner, without(diagram, closed, failed))
        } else {
          stays_isolated(diagram, area, outer, without(diagram, closed, failed))
        }
      }

      none
    }
  }
}

fn checked_weak_path(
  diagram: Diagram,
  area: Area,
  closed: [Text],
  path: GasPath,
  block: Block,
) -> WeakPath {
  claim is_open_path(diagram, area, without(diagram, closed, block), result.course())
  claim every name: Text {
    result.valves.has(name) == (closed.has(name) and is_in_block(diagram, name, block))
  }

  (valves, rest) = divide(diagram, closed, Set.of([block]))
  if not is_open(diagram, area, rest, path) { panic("the search's path has another block") }
  proof stays_open(diagram, area, rest, without(diagram, closed, block), path)
  WeakPath { nodes: path.nodes, pipes: path.pipes, valves: valves.sorted() }
}

// Whether `more` has each of those in `fewer` that holds gas.
spec fn closes_all_of(diagram: Diagram, more: [Text], fewer: [Text]) -> Bool {
  every name in fewer {
    if diagram.valves.row(name) is some(valve) and holds_gas(diagram, valve) { more.has(name) }
  }
}

// Opening valves shuts no path.
proof fn stays_open(diagram: Diagram, area: Area, more: [Text], fewer: [Text], path: GasPath) {
  require is_open_path(diagram, area, more, path), closes_all_of(diagram, more, fewer)
  claim is_open_path(diagram, area, fewer, path)
}

proof fn stays_isolated(diagram: Diagram, area: Area, fewer: [Text], more: [Text]) {
  require is_isolated(diagram, area, fewer), closes_all_of(diagram, more, fewer)
  claim is_isolated(diagram, area, more)
}

// The valves that are still closed if that one fails.
pub spec fn all_but(closed: [Text], failed: Text) -> [Text] {
  claim every name in result { closed.has(name) }

  closed.filter(name => name != failed)
}

pub proof fn outlasts_any_valve(diagram: Diagram, area: Area, closed: [Text], failed: Text) {
  require is_doubly_blocked(diagram, area, closed)
  claim is_isolated(diagram, area, all_but(closed, failed))

  block = match diagram.valves.row(failed) {
    some(valve) => Block { pipe: valve.pipe, at: valve.at }
    none => Block { pipe: "", at: 0 }
  }

  stays_isolated(diagram, area, without(diagram, closed, block), all_but(closed, failed))
}

// Whether valves can isolate the area, but the path has only one block with every valve closed.
pub spec fn is_undoubled_path(diagram: Diagram, area: Area, weak: WeakPath) -> Bool {
  any all: List<Text> {
    (every name: Text {
      if diagram.valves.row(name) is not none { all.has(name) }
    })
      and is_isolated(diagram, area, all)
      and is_weak_path(diagram, area, all, weak)
  }
}

// Returns valves that doubly block the area, or else a path that shows why none can.
pub fn propose_double(
  diagram: Diagram,
  network: Network,
  area: Area,
  preferred: [Text],
) -> Proposal {
  claim if result is :close(valves) { is_doubly_blocked(diagram, area, valves) }
  claim if result is :impossible(path) {
    every closed: List<Text> { is_open_path(diagram, area, closed, path) }
  }

  claim if result is :undoubled(weak) { is_undoubled_path(diagram, area, weak) }

  if network.double_cut(area, preferred) is some(valves) {
    if find_weak_path(diagram, network, area, valves) is not none { panic("the cut is single") }
    return :close(valves)
  }

  all = diagram.valves.all().keys()
  if find_open_path(diagram, network, area, all) is some(path) { return :impossible(path) }
  weak = find_weak_path(diagram, network, area, all)
  :undoubled(weak else panic("closing every valve would have been a double cut"))
}

// Returns the closed valves that are in those blocks, and then the rest.
fn divide(diagram: Diagram, closed: [Text], blocks: Set<Block>) -> (List<Text>, List<Text>) {
  claim every name: Text {
    result.0.has(name) == (closed.has(name) and is_in_any(diagram, name, blocks))
      and result.1.has(name) == (closed.has(name) and not is_in_any(diagram, name, blocks))
  }

  (
    closed.filter(name => is_in_any(diagram, name, blocks)),
    closed.filter(name => not is_in_any(diagram, name, blocks)),
  )
}

fn is_in_any(diagram: Diagram, name: Str, blocks: Set<Block>) -> Bool {
  valve = diagram.valve(name) else return false
  not diagram.is_disputed(valve) and blocks.has(Block { pipe: valve.pipe, at: valve.at })
}
