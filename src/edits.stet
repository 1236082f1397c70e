// The edits that a markup is made of, and what can become of each. An edit names a valve by
// whichever tag its author used, and never by its id.
import error
import json { Json }
import ./diagram { Meters, Name, NodeKind, Reason }
import ./tags { Tags }

pub type Length = Meters where it > 0

// A Name, or one that the service made for a piece.
pub type PipeName = Text where 1 <= it.size <= 64

pub data AddNode { name: Name, kind: NodeKind }
pub data AddPipe { name: Name, from: Name, to: Name, length: Length }

// Puts a tee at a point on a pipe. `node` becomes a junction, unless there's a node of that name.
pub data SplitPipe { pipe: PipeName, at: Meters, node: Name }

// Replaces `pipe` with a pipe called `name`, which keeps its `from`, its `to` or both. `valves`
// says where the valves are along the new route.
pub data ReroutePipe {
  pipe: PipeName,
  name: Name,
  from: Name,
  to: Name,
  length: Length,
  valves: Measurements = [],
}

pub fn ReroutePipe.listed_valves(self) -> List<InsertValve> {
  @valves.map(valve => InsertValve { name: valve.name, pipe: @name, at: valve.at })
}

pub data Measurement { name: Name, at: Meters }
pub type Measurements = List<Measurement> where it.size <= 100, "must have at most 100 valves"

pub data InsertValve { name: Name, pipe: PipeName, at: Meters }
pub data OnPipe { pipe: PipeName }
pub data OnValve { valve: Name }
pub data RetagValve { valve: Name, name: Name }

pub type Edit =
  | add_node(AddNode)
  | add_pipe(AddPipe)
  | split_pipe(SplitPipe)
  | reroute_pipe(ReroutePipe)
  | remove_pipe(OnPipe)
  | dispute_pipe(OnPipe)
  | insert_valve(InsertValve)
  | remove_valve(OnValve)
  | dispute_valve(OnValve)
  | confirm_pipe(OnPipe)
  | confirm_valve(OnValve)
  | retag_valve(RetagValve)

pub Edit is Json { tag = :member("edit") }

// The pipe that the edit acts on, unless it draws that pipe itself or names none.
pub fn Edit.pipe(self) -> Str? {
  match self {
    :split_pipe(split) => split.pipe
    :reroute_pipe(reroute) => reroute.pipe
    :insert_valve(valve) => valve.pipe
    :remove_pipe(target) | :dispute_pipe(target) | :confirm_pipe(target) => target.pipe
    :add_node(_) | :add_pipe(_) => none
    :remove_valve(_) | :dispute_valve(_) | :confirm_valve(_) | :retag_valve(_) => none
  }
}

// The valves that the edit inserts, or lists along its new route.
pub fn Edit.placed_valves(self) -> List<InsertValve> {
  match self {
    :insert_valve(new) => [new]
    :reroute_pipe(reroute) => reroute.listed_valves()
    else => []
  }
}

// Where an edit puts a valve, once its tag has been looked up.
pub data Placement { id: Name, pipe: PipeName, at: Meters }

pub fn InsertValve.by_id(self, tags: Tags) -> Placement {
  Placement { id: tags.id_of(@name), pipe: @pipe, at: @at }
}

// A settlement is an engineer's markup of the latest revision. It can end disputes, and its
// removals and reroutes go through whatever has been reported.
pub type MarkupKind = correction | settlement
pub MarkupKind is Json

pub type Effect =
  | applied
  | relocated  // It was applied to a pipe that has replaced the one it names.
  | disputed   // It conflicts with another report or is in doubt, so an engineer has to look.
  | unchanged  // The diagram already said so.
  | overruled  // It would have taken away a gas source.

// `pipe` and `at` say where the edit landed, and `pieces` names the two halves of a split.
pub data Outcome {
  effect: Effect,
  reason: Reason? = none,
  pipe: Text? = none,
  at: Meters? = none,
  pieces: List<Text>? = none,
}

pub Outcome is Json

// Why an edit or a plan makes no sense. The whole request is then refused.
pub table Mistake | message: Literal {
  unknown_node    | "names a node that isn't in the diagram"
  unknown_pipe    | "names a pipe that the diagram has never had"
  unseen_piece    | "names a piece of pipe that wasn't in its base_revision"
  unknown_valve   | "names a valve that the diagram has never had"
  off_the_pipe    | "isn't along the pipe that it names"
  no_shared_end   | "has to keep the pipe's from or its to"
  not_present     | "names something that's no longer in the diagram"
  needs_engineer  | "is only allowed in a settlement"
  area_too_large  | "is on too many pieces of pipe"
  name_taken      | "gives a new pipe or a valve the name of another"
}

pub fn Mistake.at(self, field: Str) -> error.Error {
  error.with_field(error.new(422, "{@message}", code: "{self}"), field)
}

pub data Refused { edit_index: Int, mistake: Mistake }
