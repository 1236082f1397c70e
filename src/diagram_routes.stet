// The routes that show the diagram.
import json { Json }
import server/http { Request, SignedIn }
import server/verbs { Verbs }
import ./diagram { Diagram, Dispute, Meters, NodeKind, Pipe }
import ./state { database }

pub fn add_routes(edit router: http.Router<Text>) {
  router.read("GET /diagram", show_diagram)
  router.read("GET /disputes", list_disputes)
}

data NodeView { name: Text, kind: NodeKind }

data PipeView {
  name: Text,
  from: Text,
  to: Text,
  length: Meters,
  is_disputed: Bool,
  disputes: List<Dispute>,
}

data ValveView {
  name: Text,
  old_tags: List<Text>,
  pipe: Text,
  at: Meters,
  is_disputed: Bool,
  disputes: List<Dispute>,
}

data DiagramView is Json {
  revision: Int,
  nodes: List<NodeView>,
  pipes: List<PipeView>,
  valves: List<ValveView>,
}

// It isn't paged, since a technician takes all of one revision into the field.
fn show_diagram(_: SignedIn<Text>, request: Request) -> DiagramView {
  database.read(request, state => {
    diagram = state.diagram
    DiagramView {
      revision: diagram.revision,
      nodes: diagram.nodes.all().map(row => NodeView { name: row.key(), kind: row.value() }),
      pipes: pipe_views(diagram),
      valves: valve_views(diagram),
    }
  })
}

data Disputes is Json { revision: Int, pipes: List<PipeView>, valves: List<ValveView> }

fn list_disputes(_: SignedIn<Text>, request: Request) -> Disputes {
  database.read(request, state => Disputes {
    revision: state.diagram.revision,
    pipes: pipe_views(state.diagram).filter(pipe => pipe.is_disputed),
    valves: valve_views(state.diagram).filter(valve => valve.is_disputed),
  })
}

fn pipe_views(diagram: Diagram) -> List<PipeView> {
  diagram.pipes.all().map(row => pipe_view(row.key(), row.value()))
}

fn pipe_view(name: Str, pipe: Pipe) -> PipeView {
  PipeView {
    name,
    from: pipe.route.from,
    to: pipe.route.to,
    length: pipe.route.length,
    is_disputed: not pipe.disputes.is_empty(),
    disputes: pipe.disputes,
  }
}

fn valve_views(diagram: Diagram) -> List<ValveView> {
  views = diagram.valves.all().keys().filter_map(id => {
    valve = try diagram.valve(id)
    ValveView {
      name: diagram.tags.latest_of(id),
      old_tags: diagram.tags.old_of(id),
      pipe: valve.pipe,
      at: valve.at,
      is_disputed: diagram.is_disputed(valve),
      disputes: valve.disputes,
    }
  })

  views.sorted_by(view => view.name[..])
}
