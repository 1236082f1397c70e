// The gas field's diagram: nodes, and the pipes between them.
import json { Json }
import server/store

const name_bytes = ascii_set_where(c => c is 'a'..='z' | 'A'..='Z' | '0'..='9' | '-' | '_' | '.')

// What a person calls something, which is usually the tag that it has in the field.
pub type Name = Text
  where 1 <= it.size <= 40 and it.bytes.all(c => name_bytes.has(c)),
    "must be 1 to 40 letters, digits, dots, dashes or underscores"

pub type Distance = Decimal(2)

// A pipe's length, or a point on a pipe, measured from its `from` end.
pub type Meters = Distance where 0 <= it <= 1_000_000

// A supply is any source of gas other than a well, such as a tie-in that can flow back.
pub type NodeKind = well | supply | junction | equipment
pub NodeKind is Json

pub table NodeKind.is_source(self) -> Bool {
  :well or :supply        => true
  :junction or :equipment => false
}

// A pipe's ends and length never change, so its name says what a technician was looking at.
pub data Route { from: Text, to: Text, length: Meters }

// `reported` is the last revision in which someone said that the pipe is there.
pub data Pipe { route: Route, reported: Int }

pub type Diagram {
  pub revision: Int = 0,  // Each markup adds one.
  pub nodes: store.Table<Text, NodeKind> = store.Table(),
  pub pipes: store.Table<Text, Pipe> = store.Table(),
}

pub Diagram is store.Tables
