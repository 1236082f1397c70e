// The stored data: the diagram, its markups and the plans.
part state_rules

import server/rules
import server/saved_state
import server/store
import ./diagram { Diagram, line_of, Route }
import ./edits { Edit, MarkupKind, Outcome }
import ./lineage
import ./network { Network }
import ./plans { Plan }
import ./roles { Role }

pub data Markup {
  name: Text,
  kind: MarkupKind,
  author_id: Text,
  author_name: Text,
  merged_at: Moment,
  base_revision: Int,
  note: Text,
  edits: List<Edit>,
  outcomes: List<Outcome>,
  invalidated_plans: List<Text>,
}

pub data MarkupIndexes { sent_as: store.Index<(Text, Text)> }

pub MarkupIndexes is store.Indexes<Int, Markup> {
  fn add_keys(edit self, _revision: Int, markup: Markup) {
    @sent_as.add_unique((markup.author_id, markup.name))
  }
}

// `markup` is the revision that made a plan invalid, or none if it was invalid when it was saved.
pub data Blame { markup: Int? }

pub type State {
  pub diagram: Diagram = Diagram(),
  // A markup's key is the revision that it made.
  pub markups: store.Table<Int, Markup, store.InMemory, MarkupIndexes> = store.Table(),
  pub plans: store.Table<Text, Plan> = store.Table(),
  pub blame: store.Table<Text, Blame> = store.Table(),    // It has a row for each invalid plan.
  deleted_plans: store.Table<Text, Int> = store.Table(),  // The version that each had when deleted.
}

pub State is store.Tables

pub const database = saved_state.Database<State>.new()

// The last version that any plan of that name has had, or else 0.
pub fn State.last_version(self, name: Str) -> Int {
  @plans.get(name)?.version else @deleted_plans.get(name) else 0
}

pub fn State.save_plan(edit self, name: Str, take plan: Plan) {
  match plans.quick_status(@diagram, Network(@diagram), plan) {
    :valid => @blame.remove(name)
    :invalid => @blame.put(name, Blame { markup: none })
  }

  @plans.put(name, plan)
}

pub fn State.remove_plan(edit self, name: Str) {
  @deleted_plans.put(name, @last_version(name))
  @plans.remove(name)
  @blame.remove(name)
}

// Call this after each merge. It returns the plans that were valid until then, and no longer are.
pub fn State.recheck_plans(edit self) -> List<Text> {
  network = Network(@diagram)
  var invalidated = List<Text>()
  for row in @plans.all() {
    name = row.key()
    match (plans.quick_status(@diagram, network, row.value()), @blame.has(name)) {
      (:valid, true) => @blame.remove(name)
      (:invalid, false) => {
        @blame.insert(name, Blame { markup: @diagram.revision })
        invalidated.push(name)
      }
      (:valid, false) | (:invalid, true) => {}
    }
  }

  invalidated
}

// Data from a release that didn't know of rejected reroutes may blame a plan that's valid. The next
// markup to invalidate it wouldn't then say so. Call this before serving.
pub fn clear_stale_blame() {
  names = database.state().wrongly_blamed()
  if names.is_empty() { return }
  database.change(rules.no_caller(), (state, _) => for name in names { state.blame.remove(name) })
}

fn State.wrongly_blamed(self) -> List<Text> {
  network = Network(@diagram)
  @blame.all().keys().filter(name => {
    @plans.get(name) is some(plan) and plans.quick_status(@diagram, network, plan) is :valid
  })
}
