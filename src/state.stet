// The stored data, and the rules that every change to it has to pass.
import server/saved_state
import server/store
import ./diagram { Diagram }

pub type State { pub diagram: Diagram = Diagram {} }
pub State is store.Tables

pub const database = saved_state.Database<State>.new()

pub State is saved_state.Stored {
  keeps_members = true

  fn rules(before: State, after: State, edit tx: saved_state.Tx) {
    // Offline edits and saved plans may name a node at any later time.
    nodes_stay =
      after.diagram.nodes.all_changes(before.diagram.nodes, (_, _, kind) => kind is not none)
    tx.guard_rule("a node is never removed", nodes_stay)
  }
}
