// The gas field's diagram: nodes, the pipes between them, and the valves along those pipes.
import json { Json }
import server/store
import ./tags { Tags }

const name_bytes = ascii_set_where(c => c is 'a'..='z' | 'A'..='Z' | '0'..='9' | '-' | '_' | '.')

// What a person calls something, which is usually the tag that it has in the field.
pub type Name = Text
  where 1 <= it.size <= 40 and it.bytes.all(c => name_bytes.has(c)),
    "must be 1 to 40 letters, digits, dots, dashes or underscores"

pub type Distance = Decimal(2)

// A pipe's length, or a point on a pipe, measured from its `from` end.
pub type Meters = Distance where 0 <= it <= 1_000_000

// A supply is any source of gas other than a well, such as a tie-in that can flow back. A vent
// is where a crew can let gas out.
pub type NodeKind = well | supply | junction | equipment | vent
pub NodeKind is Json

pub table NodeKind.is_source(self) -> Bool {
  :well or :supply                 => true
  :junction or :equipment or :vent => false
}

// A pipe's ends and length never change, so its name says what a technician was looking at.
pub data Route { from: Text, to: Text, length: Meters }

// Why a pipe or a valve is disputed.
pub type Reason =
  | challenged         // Someone doubts it.
  | contested_removal  // One report says that it's gone, and another that it's there.
  | two_places         // It has been reported in two places.
  | rival_routes       // The reports of where the pipe goes don't agree.
  | estimated_place    // The valve, or a tee on the pipe, was measured along an earlier route.
  | at_a_tee           // The valve is at the same point as a tee, and may be on either side.
  | rival_tags         // The reports don't agree on the valve's tag, or on which valve has a tag.

// The markup of that revision says who raised it.
pub data Dispute { reason: Reason, revision: Int }
pub Dispute is Json

// One edit can dispute thousands of pieces, so their lists can't grow with every markup. Those that
// are left out are still in the history.
const full_dispute_list = 10

fn add_dispute(edit disputes: List<Dispute>, dispute: Dispute) {
  claim any kept in disputes { kept.reason == dispute.reason }
  claim every earlier in old disputes { disputes.has(earlier) }

  if disputes.size < full_dispute_list or not disputes.any(it => it.reason == dispute.reason) {
    _ = disputes.push_unique(dispute)
  }
}

// Each Int is the last revision in which someone said so.
pub data Pipe {
  route: Route,
  reported: Int,          // The pipe is there.
  valve_found: Int = 0,   // There's a valve on it. That contests its removal, but not a reroute.
  tee_at_start: Int = 0,  // There's a tee at its `from` end, which is drawn on the piece before.
  disputes: List<Dispute> = [],
}

// A valve that's been removed keeps its row, so that a later report of it can be seen to conflict.
// Three records say what an offline author may have missed:
// - `reported` is the last revision in which someone said where it is, or that it's gone. An
//   insertion or a removal conflicts with that.
// - `left_in` is the revision that last took it out of the diagram, even with its pipe. A retag
//   conflicts with that, and not with `reported`, which rises if someone else says that it's gone.
// - `Diagram.moved_from` keeps that revision, and where the valve was, once an insertion has
//   overwritten the row. So a retag conflicts with a move too.
//
// Say that V is removed in revision 3, removed again in 4, and inserted elsewhere in 5. After 4,
// `reported` is 4 and `left_in` is 3. After 5, they're 5 and none, and `moved_from` has (V, 3).
pub data Valve {
  pipe: Text,
  at: Meters,
  reported: Int,
  is_removed: Bool = false,
  left_in: Int? = none,
  disputes: List<Dispute> = [],
}

// When a valve that's out of the diagram left it. Older data only has the last report of that.
pub fn Valve.gone_since(self) -> Int { @left_in else @reported }

pub data Place { pipe: Text, at: Meters }

pub fn Valve.place(self) -> Place { Place { pipe: @pipe, at: @at } }

pub data ValveIndexes { pipe: store.Index<Text> }

pub ValveIndexes is store.Indexes<Text, Valve> {
  fn add_keys(edit self, _name: Text, valve: Valve) {
    if not valve.is_removed { @pipe.add(valve.pipe) }
  }
}

// What became of a pipe that's no longer in the diagram.
pub type Fate = split(Pieces) | rerouted(Text) | removed
pub data Pieces { at: Meters, first: Text, second: Text }

// If a pipe was rerouted and then disputed, its old route is back as the pipe `restored_as`.
pub data FormerPipe {
  route: Route,
  fate: Fate,
  restored_as: Text? = none,
  tee_at_start: Int = 0,  // As a Pipe's, for when it comes back.
}

fn FormerPipe.drawn_again(self, revision: Int) -> Pipe {
  Pipe { route: @route, reported: revision, tee_at_start: @tee_at_start }
}

// The name of the pipe that someone drew and that this one is, or is a piece of.
pub fn line_of(pipe: Str) -> Str { pipe.cut('~').0 }

// These find a pipe by its line and either of its ends.
pub data PipeIndexes { ends: store.Index<(Text, Text)> }
pub data FormerIndexes { ends: store.Index<(Text, Text)> }

pub PipeIndexes is store.Indexes<Text, Pipe> {
  fn add_keys(edit self, name: Text, pipe: Pipe) {
    @ends.add((line_of(name), pipe.route.from))
    @ends.add((line_of(name), pipe.route.to))
  }
}

pub FormerIndexes is store.Indexes<Text, FormerPipe> {
  fn add_keys(edit self, name: Text, former: FormerPipe) {
    @ends.add((line_of(name), former.route.from))
    @ends.add((line_of(name), former.route.to))
  }
}

// The piece that has a point of the whole pipe, and how far along that piece it is.
pub fn Pieces.find(self, point: Meters) -> (Text, Meters) {
  if point <= @at { (@first, point) } else { (@second, point - @at) }
}

pub type Diagram {
  pub revision: Int = 0,  // Each markup adds one.
  pub nodes: store.Table<Text, NodeKind> = store.Table(),
  pub pipes: store.Table<Text, Pipe, store.InMemory, PipeIndexes> = store.Table(),
  // A valve's key is its id, which stays the same when it's retagged.
  pub valves: store.Table<Text, Valve, store.InMemory, ValveIndexes> = store.Table(),
  pub tags: Tags = Tags(),
  // By a valve's id and the revision that removed it (see `Valve`). Its rows are kept until an
  // engineer inserts or confirms the valve.
  pub moved_from: store.Table<(Text, Int), Place> = store.Table(),
  // These are kept for good, since an offline edit or a saved plan may still name one.
  pub former_pipes: store.Table<Text, FormerPipe, store.InMemory, FormerIndexes> = store.Table(),
  names_made: Int = 0,
  made_in: store.Table<Text, Int> = store.Table(),  // The revision that made each of those names.
}

pub Diagram is store.Tables

pub fn Diagram.new() -> Diagram { Diagram {} }

// The route of any pipe that has ever had this name.
pub fn Diagram.route_of(self, name: Str) -> Route? {
  @pipes.get(name)?.route else @former_pipes.get(name)?.route
}

// Whether any piece of the line has ever ended at the node.
pub fn Diagram.is_on_line(self, node: Str, line: Str) -> Bool {
  @pipes.count_by(it => it.ends, (line, node)) > 0
    or @former_pipes.count_by(it => it.ends, (line, node)) > 0
}

pub fn Diagram.pipe(self, name: Str) -> Pipe {
  @pipes.get(name) else panic("the caller has found this pipe in the diagram")
}

// Returns none unless the valve is in the diagram now.
pub fn Diagram.valve(self, id: Str) -> Valve? {
  valve = try @valves.get(id)
  if valve.is_removed or not @pipes.has(valve.pipe) { none } else { valve }
}

pub fn Diagram.valves_on(self, pipe: Str) -> List<(Text, Valve)> {
  claim every (id, valve) in result {
    @valves.row(id) == valve and valve.pipe == pipe and not valve.is_removed
  }

  claim every id: Text {
    if @valves.row(id) is some(valve) and valve.pipe == pipe and not valve.is_removed {
      result.has((id, valve))
    }
  }

  @valves.all_with_key(it => it.pipe, pipe).to_list()
}

// If a pipe is in doubt, so is what the valves on it separate.
pub fn Diagram.is_disputed(self, valve: Valve) -> Bool {
  not valve.disputes.is_empty()
    or @pipes.get(valve.pipe) is some(pipe) and not pipe.disputes.is_empty()
}

pub fn Diagram.add_valve_dispute(edit self, id: Str, reason: Reason) {
  dispute = Dispute { reason, revision: @revision }
  _ = @valves.update(id, valve => add_dispute(edit valve.disputes, dispute))
}

pub spec fn Diagram.has_disputed_pipe(self, name: Str) -> Bool {
  @pipes.row(name) is some(pipe) and not pipe.disputes.is_empty()
}

// Whether each pipe that was in the diagram still is, on the same route, and disputed if it was.
pub spec fn Diagram.keeps_pipes_of(self, before: Diagram) -> Bool {
  every name: Text { @keeps_pipe_of(before, name) }
}

pub spec fn Diagram.keeps_other_pipes_of(self, before: Diagram, pipe: Str) -> Bool {
  every name: Text { name == pipe or @keeps_pipe_of(before, name) }
}

spec fn Diagram.keeps_pipe_of(self, before: Diagram, name: Str) -> Bool {
  if before.pipes.row(name) is some(was) {
    @pipes.row(name)?.route == was.route and (was.disputes.is_empty() or @has_disputed_pipe(name))
  }
}

// A disputed pipe counts as present, so one that was removed comes back, with its valves.
pub fn Diagram.add_pipe_dispute(edit self, name: Str, reason: Reason) {
  claim @has_disputed_pipe(name) and @keeps_pipes_of(old self)

  if @former_pipes.get(name) is some(former) {
    if former.fate is not :removed {
      panic("a pipe that was replaced is disputed through its heirs")
    }

    @pipes.insert(name, former.drawn_again(@revision))
    @former_pipes.remove(name)
  }

  // Each tee on a rerouted pipe disputes every piece of it, and writing a row costs more than this.
  dispute = Dispute { reason, revision: @revision }
  if @pipes.read(name, pipe => pipe.disputes.has(dispute)) == true { return }

  is_known = @pipes.update(name, pipe => add_dispute(edit pipe.disputes, dispute))
  if not is_known {
    panic("the caller has found that the diagram has had this pipe")
  }
}

pub fn Diagram.retire(edit self, name: Str, take fate: Fate) {
  Pipe { route, tee_at_start, .. } = @pipe(name)
  @former_pipes.insert(name, FormerPipe { route, fate, tee_at_start })
  @pipes.remove(name)
}

// Draws the old route of a rerouted pipe again, and returns its name. It can't have the pipe's own
// name, which has to go on leading to the new route.
pub fn Diagram.restore_old_route(edit self, name: Str) -> Text {
  former = @former_pipes.get(name) else panic("the caller has found that it was rerouted")
  restored_as = @name_after(name)
  @pipes.insert(restored_as, former.drawn_again(@revision))
  @former_pipes.put(name, FormerPipe { ..former, restored_as })
  restored_as
}

// Makes a name such as P~7 for a pipe that comes from P. Nobody can choose a name with a ~ in it.
fn Diagram.name_after(edit self, parent: Str) -> Text {
  @names_made += 1
  name = "{line_of(parent)}~{@names_made}"
  @made_in.insert(name, @revision)
  name
}

// Whether the service made this name later than that revision.
pub fn Diagram.is_made_after(self, name: Str, revision: Int) -> Bool {
  @made_in.get(name) is some(made) and made > revision
}

// Whether a valve has come through a split in the same place and with the same disputes. One that's
// at the tee gains a dispute.
pub spec fn is_carried(was: Valve, now: Valve, pieces: Pieces) -> Bool {
  not now.is_removed
    and now.reported == was.reported
    and (now.pipe == pieces.first and now.at == was.at and now.at <= pieces.at
      or now.pipe == pieces.second and pieces.at.units + now.at.units == was.at.units)
    and if was.at == pieces.at {
      not now.disputes.is_empty() and every dispute in was.disputes { now.disputes.has(dispute) }
    } else {
      now.disputes == was.disputes
    }
}

// Replaces a pipe with two that meet at `node`. One has no length if `at` is an end of the pipe.
pub fn Diagram.split(edit self, name: Str, at: Meters, node: Str) -> Pieces {
  // The pieces run from end to end of the pipe, and add up to its length.
  claim (old @pipes).row(name) is some(whole)
    and @pipes.row(result.first) is some(first)
    and @pipes.row(result.second) is some(second)
    and first.route == Route { from: whole.route.from, to: node, length: at }
    and second.route.from == node
    and second.route.to == whole.route.to
    and first.route.length + second.route.length == whole.route.length

  // Each is disputed if the pipe was, and the pipe's name leads to them.
  claim (old @pipes).row(name) is some(whole)
    and @pipes.row(result.first)?.disputes == whole.disputes
    and @pipes.row(result.second)?.disputes == whole.disputes
    and @former_pipes.row(name)
      == FormerPipe { route: whole.route, fate: :split(result), tee_at_start: whole.tee_at_start }
    and result.at == at

  // The pipe's valves are as far along it as they were, and no other valve changes.
  claim every id: Text {
    if (old @valves).row(id) is some(was) and was.pipe == name and not was.is_removed {
      @valves.row(id) is some(now) and is_carried(was, now, result)
    } else {
      @valves.row(id) == (old @valves).row(id)
    }
  }

  // No length is gained or lost anywhere in the diagram.
  claim @pipes.sum_change(old @pipes, each => each.route.length.units) == 0
  claim @keeps_other_pipes_of(old self, name)

  pipe = @pipe(name)
  Route { from, to, length } = pipe.route
  pieces = Pieces { at, first: @name_after(name), second: @name_after(name) }
  @pipes.insert(pieces.first, Pipe { ..pipe, route: Route { from, to: node, length: at } })
  @pipes.insert(pieces.second, Pipe {
    ..pipe,
    route: Route { from: node, to, length: length - at },
    tee_at_start: 0,
  })

  @retire(name, :split(pieces))
  on_pipe = @valves_on(name)
  for done, (id, valve) in on_pipe {
    invariant every i in 0..done {
      @valves.row(on_pipe[i].0) is some(now) and is_carried(on_pipe[i].1, now, pieces)
    }

    (piece, at_on_piece) = pieces.find(valve.at)
    @valves.put(id, Valve { ..valve, pipe: piece, at: at_on_piece })
    if valve.at == at { @add_valve_dispute(id, :at_a_tee) }
  }

  pieces
}

// The point that's the same share of the way along another route.
pub fn scale(at: Meters, old_length: Meters, new_length: Meters) -> Meters {
  require at <= old_length
  claim result <= new_length

  if old_length == 0 { return 0 }
  Distance.units(at.units * new_length.units / old_length.units)
}
