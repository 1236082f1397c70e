// Short ways to write edits, for the other tests.
import ./diagram { Diagram, Name, NodeKind }
import ./edits { AddNode, AddPipe, Edit, Length }
import ./merge

pub fn node(name: Name, kind: NodeKind) -> Edit { :add_node(AddNode { name, kind }) }

pub fn pipe(name: Name, from: Name, to: Name, length: Length) -> Edit {
  :add_pipe(AddPipe { name, from, to, length })
}

// The well W feeds the separator S by the pipe P. The junction J has no pipes yet.
pub fn first_edits() -> List<Edit> {
  [node("W", :well), node("S", :equipment), node("J", :junction), pipe("P", "W", "S", 1000)]
}

// Those edits, as revision 1.
pub fn small_field() -> Diagram {
  var diagram = Diagram {}
  _ = merge.merge(edit diagram, first_edits())
  diagram
}
