// Short ways to write edits, and a few fields to start from, for the other tests.
import ./area { Area }
import ./diagram { Diagram, Dispute, Meters, Name, NodeKind }
import ./edits {
  AddNode, AddPipe, Edit, InsertValve, Length, Measurement, OnPipe, OnValve, PipeName, ReroutePipe,
  RetagValve, SplitPipe,
}
import ./merge
import ./plans { Plan }

pub fn node(name: Name, kind: NodeKind) -> Edit { :add_node(AddNode { name, kind }) }

pub fn pipe(name: Name, from: Name, to: Name, length: Length) -> Edit {
  :add_pipe(AddPipe { name, from, to, length })
}

pub fn split(pipe_name: PipeName, at: Meters, node_name: Name) -> Edit {
  :split_pipe(SplitPipe { pipe: pipe_name, at, node: node_name })
}

pub fn reroute(
  pipe_name: PipeName,
  name: Name,
  from: Name,
  to: Name,
  length: Length,
  valves: [(Name, Meters)] = [],
) -> Edit {
  measured = valves.map(((valve_name, at)) => Measurement { name: valve_name, at })
  :reroute_pipe(ReroutePipe { pipe: pipe_name, name, from, to, length, valves: measured })
}

pub fn valve(name: Name, pipe_name: PipeName, at: Meters) -> Edit {
  :insert_valve(InsertValve { name, pipe: pipe_name, at })
}

pub fn remove_pipe(name: PipeName) -> Edit { :remove_pipe(OnPipe { pipe: name }) }
pub fn dispute_pipe(name: PipeName) -> Edit { :dispute_pipe(OnPipe { pipe: name }) }
pub fn confirm_pipe(name: PipeName) -> Edit { :confirm_pipe(OnPipe { pipe: name }) }
pub fn confirm_valve(name: Name) -> Edit { :confirm_valve(OnValve { valve: name }) }
pub fn remove_valve(name: Name) -> Edit { :remove_valve(OnValve { valve: name }) }
pub fn dispute_valve(name: Name) -> Edit { :dispute_valve(OnValve { valve: name }) }
pub fn retag(tag: Name, name: Name) -> Edit { :retag_valve(RetagValve { valve: tag, name }) }

// The well W feeds the separator S by the pipe P. The junction J has no pipes yet.
pub fn first_edits() -> List<Edit> {
  [node("W", :well), node("S", :equipment), node("J", :junction), pipe("P", "W", "S", 1000)]
}

// Those edits, as revision 1.
pub fn small_field() -> Diagram {
  var diagram = Diagram()
  _ = merge.merge(edit diagram, 0, first_edits())
  diagram
}

// The small field, where P is split into P~1 and P~2, and P~2 has been rerouted and is back as P~3.
pub fn field_with_past() -> Diagram {
  var diagram = small_field()
  _ = merge.merge(edit diagram, 1, [split("P", 400, "T")])
  _ = merge.merge(edit diagram, 2, [reroute("P~2", "R", "T", "J", 5), dispute_pipe("P~2")])
  diagram
}

// The small field, with V and X on P. In revision 3, V is retagged as A.
pub fn retagged_field() -> Diagram {
  var diagram = small_field()
  _ = merge.merge(edit diagram, 1, [valve("V", "P", 700), valve("X", "P", 5)])
  _ = merge.merge(edit diagram, 2, [retag("V", "A")])
  diagram
}

// Has a pipe rerouted and disputed, and an engineer keep just its old route. So on the ground,
// nothing has changed. It leaves alone a pipe with valves or disputes, which that would end.
pub fn reject_detour(edit diagram: Diagram, name: PipeName) {
  if not diagram.valves_on(name).is_empty() or not diagram.pipe(name).disputes.is_empty() { return }
  (from, detour) = (diagram.pipe(name).route.from, "D{diagram.revision}")
  proposed = [reroute(name, detour, from, from, 7), dispute_pipe(name)]
  _ = merge.merge(edit diagram, diagram.revision, proposed)
  old_route = diagram.former_pipes.get(name)?.restored_as else panic("it didn't come back")
  settled = [remove_pipe(detour), confirm_pipe(old_route)]
  _ = merge.merge(edit diagram, diagram.revision, settled, :settlement)
}

// A plan that closes V0 and V1.
pub fn plan_for(area: Area) -> Plan {
  Plan {
    version: 1,
    description: "",
    area,
    valves: ["V0", "V1"],
    author_name: "eve",
    saved_at: Moment.epoch(),
  }
}

// The pipes in the order of their names, with any disputes, as in "P W-S 1000.00".
pub fn pipes_of(diagram: Diagram) -> List<Text> {
  diagram.pipes.all().map(row => {
    route = row.value().route
    "{row.key()} {route.from}-{route.to} {route.length}" + reasons(row.value().disputes)
  })
}

// Where a valve is, and why it's disputed if it is, as in "P 10.00 at_a_tee".
pub fn place_of(diagram: Diagram, tag: Name) -> Text {
  found = diagram.valve(diagram.tags.id_of(tag)) else return "gone"
  "{found.pipe} {found.at}" + reasons(found.disputes)
}

pub fn reasons(disputes: [Dispute]) -> Text { disputes.map(it => " {it.reason}").join("") }
