// The routes that show the diagram.
import json { Json }
import server/http { Request, SignedIn }
import server/verbs { Verbs }
import ./diagram { NodeKind }
import ./state { database }

pub fn add_routes(edit router: http.Router<Text>) { router.read("GET /diagram", show_diagram) }

data NodeView { name: Text, kind: NodeKind }
data DiagramView is Json { nodes: List<NodeView> }

// It isn't paged, since a technician takes all of one revision into the field.
fn show_diagram(_: SignedIn<Text>, request: Request) -> DiagramView {
  database.read(request, state => DiagramView {
    nodes: state.diagram.nodes.all().map(row => NodeView { name: row.key(), kind: row.value() }),
  })
}
