// The stored data, and the rules that every change to it has to pass.
import server/saved_state
import server/store
import ./diagram { Diagram }
import ./edits { Edit, Outcome }

pub data Markup {
  name: Text,
  author_id: Text,
  author_name: Text,
  merged_at: Moment,
  base_revision: Int,
  note: Text,
  edits: List<Edit>,
  outcomes: List<Outcome>,
}

pub data MarkupIndexes { sent_as: store.Index<(Text, Text)> }

pub MarkupIndexes is store.Indexes<Int, Markup> {
  fn add_keys(edit self, _revision: Int, markup: Markup) {
    @sent_as.add_unique((markup.author_id, markup.name))
  }
}

pub type State {
  pub diagram: Diagram = Diagram(),
  // A markup's key is the revision that it made.
  pub markups: store.Table<Int, Markup, store.InMemory, MarkupIndexes> = store.Table(),
}

pub State is store.Tables

pub const database = saved_state.Database<State>.new()

pub State is saved_state.Stored {
  keeps_members = true

  fn rules(before: State, after: State, edit tx: saved_state.Tx) {
    // Offline edits and saved plans may name a node at any later time.
    nodes_stay =
      after.diagram.nodes.all_changes(before.diagram.nodes, (_, _, kind) => kind is not none)
    tx.guard_rule("a node is never removed", nodes_stay)

    history_is_fixed = after.markups.all_old_rows(before.markups, _ => false)
    tx.guard_rule("a markup is never changed or removed", history_is_fixed)
  }
}
