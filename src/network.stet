// The diagram as a numbered graph, which is built once and then searched for many plans. Nothing
// here is proved, so isolation.stet checks the paths and cuts that it finds before they're shown.
part network_blocks, network_cavities, network_cut

import graph
import ./area { Area }
import ./diagram { Diagram, Meters, Pipe }

// Where a valve is, by its pipe's number.
data Seat { pipe: Size, at: Meters }

pub type Network {
  nodes: List<Text>,
  node_numbers: Map<Text, Size>,
  is_source: List<Bool>,
  is_vent: List<Bool>,
  pipes: List<Text>,
  pipe_numbers: Map<Text, Size>,
  ends: List<(Int, Int)>,
  links: graph.Network,
  valves: Map<Text, Seat>,  // Only those that hold gas when they're closed.
  doubts: List<Seat>,       // The disputed valves, and the start of each disputed pipe.
}

pub fn Network.new(diagram: Diagram) -> Network {
  nodes = diagram.nodes.all().keys()
  pipes = diagram.pipes.all().keys()
  (node_numbers, pipe_numbers) = (number(nodes), number(pipes))
  var ends = List<(Int, Int)>(), doubts = List<Seat>()
  for row in diagram.pipes.all() {
    Pipe { route, disputes, .. } = row.value()
    if not disputes.is_empty() { doubts.push(Seat { pipe: ends.size, at: 0 }) }
    ends.push((node_numbers[route.from], node_numbers[route.to]))
  }

  var valves = Map<Text, Seat>()
  for name in diagram.valves.all().keys() {
    valve = diagram.valve(name) else continue
    seat = Seat { pipe: pipe_numbers[valve.pipe], at: valve.at }
    if diagram.is_disputed(valve) { doubts.push(seat) } else { valves[name] = seat }
  }

  links = graph.Network.undirected(nodes.size, ends) else panic("every pipe ends at nodes")
  kinds = diagram.nodes.all().values()
  is_source = kinds.map(kind => kind.is_source())
  is_vent = kinds.map(kind => kind is :vent)
  Network {
    nodes,
    node_numbers,
    is_source,
    is_vent,
    pipes,
    pipe_numbers,
    ends,
    links,
    valves,
    doubts,
  }
}

fn number(names: [Text]) -> Map<Text, Size> {
  var numbers = Map<Text, Size>()
  for position, name in names { numbers[name] = position }
  numbers
}

// A way for gas to go, from a source. `pipes[i]` joins `nodes[i]` to the next node.
pub data GasPath { nodes: List<Text>, pipes: List<Text> }

// A zone is the nodes that a work area is open to.
pub type Finding = open(GasPath) | sealed(zone: Set<Text>)

// Returns a path with the fewest pipes, or else the zone. The area has to be a current one.
pub fn Network.find(self, area: Area, closed: [Text]) -> Finding {
  search = @search(area, closed)
  source = search.source else return :sealed(Set.of(search.reached.map(each => @nodes[each])))
  :open(@path_from(source, search))
}

// Retraces the search, from a source that it reached back to the work area.
fn Network.path_from(self, source: Int, search: Search) -> GasPath {
  var node = source, path = GasPath { nodes: [@nodes[source]], pipes: [] }
  while search.arrivals[node] is :by(pipe) {
    (from, to) = @ends[pipe]
    node = if node == from { to } else { from }
    path.pipes.push(@pipes[pipe])
    path.nodes.push(@nodes[node])
  }

  path
}

pub fn Network.has_open_path(self, area: Area, closed: [Text]) -> Bool {
  @search(area, closed).source is not none
}

type Arrival = not_yet | at_start | by(pipe: u32)
data Search { arrivals: List<Arrival>, reached: List<Int>, source: Int? = none }

fn Search.has_reached(self, node: Int) -> Bool { @arrivals[node] is not :not_yet }

fn Search.arrive(edit self, node: Int, arrival: Arrival) {
  if @has_reached(node) { return }
  @arrivals[node] = arrival
  @reached.push(node)
}

// This goes outward from the work area, so it usually stops within a few pipes.
fn Network.search(self, area: Area, closed: [Text]) -> Search {
  // For each pipe that's shut, the positions of its first and last closed valves.
  var spans = Map<Size, (Meters, Meters)>(), is_shut = List.filled(@pipes.size, false)
  for name in closed {
    Seat { pipe, at } = @valves.get(name) else continue
    (first, last) = spans.get(pipe) else (at, at)
    spans[pipe] = (min(first, at), max(last, at))
    is_shut[pipe] = true
  }

  var search = @start_search(area)
  for stretch in area.stretches {
    pipe = @pipe_numbers[stretch.pipe]
    (from, to) = @ends[pipe]
    if not is_shut[pipe] or spans[pipe].0 >= stretch.start { search.arrive(from, :at_start) }
    if not is_shut[pipe] or spans[pipe].1 <= stretch.end { search.arrive(to, :at_start) }
  }

  @spread(edit search, is_shut)
  search
}

fn Network.start_search(self, area: Area) -> Search {
  var search = Search { arrivals: List.filled(@nodes.size, Arrival.not_yet), reached: [] }
  for name in area.nodes { search.arrive(@node_numbers[name], :at_start) }
  search
}

// Follows the open pipes from all but the first `skip` nodes that were reached, as far as a source.
// Rechecking the plans takes a tenth longer if this isn't inline.
inline fn Network.spread(self, edit search: Search, is_shut: [Bool], skip: Size = 0) {
  var done = skip
  while done < search.reached.size {
    node = search.reached[done]
    if @is_source[node] {
      search.source = node
      return
    }

    neighbors = @links.successors(node)
    for position, pipe in @links.out_edges(node) {
      if not is_shut[pipe] { search.arrive(neighbors[position], :by(pipe)) }
    }

    done += 1
  }
}
