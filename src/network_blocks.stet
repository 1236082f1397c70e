// Looks for a way from a gas source to a work area that has fewer than two blocks.
part of network

// A point where closed valves hold gas. All of those at one point may be one valve, so they fail
// together.
pub data Block { pipe: Text, at: Meters }

// For each pipe that has any blocks, where they are, in order.
type Blocks { on: Map<Size, List<Meters>>, is_shut: List<Bool> }

fn Network.blocks(self, closed: [Text]) -> Blocks {
  var blocks = Blocks { on: Map(), is_shut: List.filled(@pipes.size, false) }
  for name in closed {
    Seat { pipe, at } = @valves.get(name) else continue
    blocks.on.get_or_insert(pipe, []).push(at)
    blocks.is_shut[pipe] = true
  }

  for _, edit points in blocks.on {
    points.sort()
    points.dedup()
  }

  blocks
}

fn Blocks.along(self, pipe: Size) -> [Meters] {
  if @is_shut[pipe] { @on[pipe] } else { [] }
}

// `outer` is some blocks that isolate the area by themselves, as do the rest without them.
pub type Layers = single(GasPath, Block) | double(outer: Set<Block>)

// The area has to be a current one, with no open path.
pub fn Network.find_layers(self, area: Area, closed: [Text]) -> Layers {
  blocks = @blocks(closed)
  (search, crossings) = @search_past_one(area, blocks)
  if search.source is some(source) {
    path = @path_from(source, search)
    on_path = Set.of(path.nodes)
    crossing = crossings.first_where(it => on_path.has(@nodes[it.node]))
      else panic("the caller has found that there's no open path")
    return :single(path, Block { pipe: @pipes[crossing.seat.pipe], at: crossing.seat.at })
  }

  var outer = Set<Block>()
  for pipe, points in blocks.on {
    (from, to) = @ends[pipe]
    for (end, at) in [(from, points[0]), (to, points[points.size - 1])] {
      if not search.has_reached(end) { outer.add(Block { pipe: @pipes[pipe], at }) }
    }
  }

  :double(outer)
}

// Whether there's an open path, or would be with some block left open.
pub fn Network.lacks_double_block(self, area: Area, closed: [Text]) -> Bool {
  @search_past_one(area, @blocks(closed)).0.source is not none
}

// A way to a node that's one block away from the work area.
data Crossing { node: Int, arrival: Arrival, seat: Seat }

// Searches as far as the first blocks, and then from just past those. So it visits each node once,
// however many blocks there are. It also returns the crossings that it took.
fn Network.search_past_one(self, area: Area, blocks: Blocks) -> (Search, List<Crossing>) {
  var search = @start_search(area), crossings = List<Crossing>()
  for stretch in area.stretches {
    pipe = @pipe_numbers[stretch.pipe]
    (from, to) = @ends[pipe]
    points = blocks.along(pipe)
    before = points[..points.partition_point(at => at < stretch.start)]
    after = points[points.partition_point(at => at <= stretch.end)..]
    for (node, between) in [(from, before), (to, after)] {
      match between {
        [] => search.arrive(node, :at_start)
        [at] => crossings.push(Crossing { node, arrival: :at_start, seat: Seat { pipe, at } })
        else => {}
      }
    }
  }

  @spread(edit search, blocks.is_shut)
  if search.source is not none { return (search, []) }

  for pipe, points in blocks.on {
    [at] = points else continue
    (from, to) = @ends[pipe]
    if search.has_reached(from) == search.has_reached(to) { continue }
    node = if search.has_reached(from) { to } else { from }
    crossings.push(Crossing { node, arrival: :by(u32(pipe)), seat: Seat { pipe, at } })
  }

  inside = search.reached.size
  var taken = List<Crossing>()
  for crossing in crossings {
    if search.has_reached(crossing.node) { continue }
    search.arrive(crossing.node, crossing.arrival)
    taken.push(crossing)
  }

  @spread(edit search, blocks.is_shut, skip: inside)
  (search, taken)
}
