// The edits that a markup is made of, and what can become of each.
import json { Json }
import ./diagram { Meters, Name, NodeKind }

pub type Length = Meters where it > 0

pub data AddNode { name: Name, kind: NodeKind }
pub data AddPipe { name: Name, from: Name, to: Name, length: Length }

pub type Edit = add_node(AddNode) | add_pipe(AddPipe)
pub Edit is Json { tag = :member("edit") }

pub type Effect =
  | applied
  | unchanged  // The diagram already said so.
  | overruled  // It would have taken away a gas source.

pub data Outcome { effect: Effect }
pub Outcome is Json

// Why an edit makes no sense. Its whole markup is then refused.
pub table Mistake | message: Literal {
  unknown_node    | "names a node that isn't in the diagram"
  name_taken      | "gives a new pipe the name of another"
}

pub data Refused { edit_index: Int, mistake: Mistake }
