// Finds the spaces that a crew bleeds: those with no gas, but only one block between them and it.
part of network

// `valves` are those of the blocks that bound it.
pub data Cavity { valves: List<Text> = [], vents: List<Text> = [] }

// What's connected while the blocks are closed. It's a group of nodes with the pipe around them, or
// else just the length of a pipe that's past that many of its blocks.
type Space = around(group: Size) | within(pipe: Size, past: Size)

// The names in each cavity are sorted, and the cavities are in order of their valves.
pub fn Network.cavities(self, closed: [Text]) -> List<Cavity> {
  blocks = @blocks(closed)
  groups = @groups(blocks)
  var has_gas = Set<Space>()
  for node, is_source in @is_source {
    if is_source { has_gas.add(:around(groups[node])) }
  }

  // A block with the same space on both sides bounds nothing.
  var bounded = Map<Space, Cavity>(), is_cavity = Set<Space>()
  for name in closed.sorted() {
    (before, after) = @sides(blocks, groups, @valves.get(name) else continue)
    if before == after { continue }
    for (space, other) in [(before, after), (after, before)] {
      bounded.get_or_insert(space, Cavity {}).valves.push(name)
      if has_gas.has(other) and not has_gas.has(space) { is_cavity.add(space) }
    }
  }

  // A disputed valve that's at the same point as a block may be on either side of it.
  var is_in_doubt = Set<Space>()
  for seat in @doubts {
    (before, after) = @sides(blocks, groups, seat)
    is_in_doubt.extend([before, after])
  }

  for node, is_vent in @is_vent {
    space = Space.around(groups[node])
    if is_vent and is_cavity.has(space) and not is_in_doubt.has(space) {
      bounded[space].vents.push(@nodes[node])
    }
  }

  is_cavity
    .map(space => Cavity { ..bounded[space], vents: bounded[space].vents.sorted() })
    .sorted_by(cavity => cavity.valves[..])
}

// A number for each node, which it shares with those that it has an open way to.
fn Network.groups(self, blocks: Blocks) -> List<Size> {
  var joined = graph.UnionFind()
  for pipe, (from, to) in @ends {
    if not blocks.is_shut[pipe] { _ = joined.union(from, to) }
  }

  joined.labels(@nodes.size)
}

// The spaces just before and just after a point on a pipe.
fn Network.sides(self, blocks: Blocks, groups: [Size], seat: Seat) -> (Space, Space) {
  points = blocks.along(seat.pipe)
  (
    @space_past(blocks, groups, seat.pipe, points.partition_point(at => at < seat.at)),
    @space_past(blocks, groups, seat.pipe, points.partition_point(at => at <= seat.at)),
  )
}

fn Network.space_past(self, blocks: Blocks, groups: [Size], pipe: Size, past: Size) -> Space {
  (from, to) = @ends[pipe]
  if past == 0 { return :around(groups[from]) }
  if past == blocks.along(pipe).size { :around(groups[to]) } else { :within(pipe, past) }
}
