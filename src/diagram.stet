// The gas field's diagram: nodes, and the pipes between them.
import json { Json }
import server/store

const name_bytes = ascii_set_where(c => c is 'a'..='z' | 'A'..='Z' | '0'..='9' | '-' | '_' | '.')

// What a person calls something, which is usually the tag that it has in the field.
pub type Name = Text
  where 1 <= it.size <= 40 and it.bytes.all(c => name_bytes.has(c)),
    "must be 1 to 40 letters, digits, dots, dashes or underscores"

pub type Distance = Decimal(2)

// A pipe's length, or a point on a pipe, measured from its `from` end.
pub type Meters = Distance where 0 <= it <= 1_000_000

// A supply is any source of gas other than a well, such as a tie-in that can flow back.
pub type NodeKind = well | supply | junction | equipment
pub NodeKind is Json

pub table NodeKind.is_source(self) -> Bool {
  :well or :supply        => true
  :junction or :equipment => false
}

// A pipe's ends and length never change, so its name says what a technician was looking at.
pub data Route { from: Text, to: Text, length: Meters }

// `reported` is the last revision in which someone said that the pipe is there.
pub data Pipe { route: Route, reported: Int }

// What became of a pipe that's no longer in the diagram.
pub type Fate = split(Pieces)
pub data Pieces { at: Meters, first: Text, second: Text }
pub data FormerPipe { route: Route, fate: Fate }

pub type Diagram {
  pub revision: Int = 0,  // Each markup adds one.
  pub nodes: store.Table<Text, NodeKind> = store.Table(),
  pub pipes: store.Table<Text, Pipe> = store.Table(),
  // These are kept for good, since an offline edit or a saved plan may still name one.
  pub former_pipes: store.Table<Text, FormerPipe> = store.Table(),
  names_made: Int = 0,
}

pub Diagram is store.Tables

pub fn Diagram.new() -> Diagram { Diagram {} }

// The route of any pipe that has ever had this name.
pub fn Diagram.route_of(self, name: Str) -> Route? {
  @pipes.get(name)?.route else @former_pipes.get(name)?.route
}

pub fn Diagram.pipe(self, name: Str) -> Pipe {
  @pipes.get(name) else panic("the caller has found this pipe in the diagram")
}

// Makes a name such as P~7 for a pipe that comes from P. Nobody can choose a name with a ~ in it.
pub fn Diagram.name_after(edit self, parent: Str) -> Text {
  @names_made += 1
  "{parent.cut('~').0}~{@names_made}"
}

// Replaces a pipe with two that meet at `node`. One has no length if `at` is an end of the pipe.
pub fn Diagram.split(edit self, name: Str, at: Meters, node: Str) -> Pieces {
  pipe = @pipe(name)
  Route { from, to, length } = pipe.route
  pieces = Pieces { at, first: @name_after(name), second: @name_after(name) }
  @pipes.insert(pieces.first, Pipe { ..pipe, route: Route { from, to: node, length: at } })
  @pipes.insert(pieces.second, Pipe {
    ..pipe,
    route: Route { from: node, to, length: length - at },
  })

  @pipes.remove(name)
  @former_pipes.insert(name, FormerPipe { route: pipe.route, fate: :split(pieces) })
  pieces
}
