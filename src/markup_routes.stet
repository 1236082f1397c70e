// The routes that take markups and show their history.
import error
import json { Json }
import server/http { Created, Reply, Request, Response, SignedIn }
import server/saved_state { Tx }
import server/verbs { Verbs }
import ./accounts
import ./diagram { Name }
import ./edits { Edit, MarkupKind, Outcome }
import ./merge
import ./roles { Engineer }
import ./state { database, Markup, State }

pub fn add_routes(edit router: http.Router<Text>) {
  router.read("GET /markups", list_markups)
  router.read("GET /markups/:revision", show_markup)
  router.with(http.Options { max_body: 1 << 20, cpu: 1s }, group => {
    group.write("POST /markups", post_markup)
    group.write("POST /settlements", post_settlement)
  })
}

type Note = Text where it.size <= 2_000
type Edits = List<Edit> where 1 <= it.size <= 1_000, "must have 1 to 1,000 edits"

// The sender chooses `name`, so that a markup can be sent again, however long after.
data NewMarkup is Json { name: Name, base_revision: Size, note: Note = "", edits: Edits }

data Receipt is Json {
  revision: Int,
  name: Text,
  kind: MarkupKind,
  author: Text,
  merged_at: Moment,
  base_revision: Int,
  note: Text,
  edits: List<Edit>,
  outcomes: List<Outcome>,
  invalidated_plans: List<Text>,
}

fn receipt(revision: Int, markup: Markup) -> Receipt {
  Receipt {
    revision,
    name: markup.name,
    kind: markup.kind,
    author: markup.author_name,
    merged_at: markup.merged_at,
    base_revision: markup.base_revision,
    note: markup.note,
    edits: markup.edits,
    outcomes: markup.outcomes,
    invalidated_plans: markup.invalidated_plans,
  }
}

fn post_markup(caller: SignedIn<Text>, request: Request, new: NewMarkup) -> Response {
  database.write(request, caller, (state, tx) => submit(edit state, tx, :correction, new))
}

fn post_settlement(engineer: Engineer, request: Request, new: NewMarkup) -> Response {
  database.write(request, engineer.caller, (state, tx) => submit(edit state, tx, :settlement, new))
}

spec fn is_sent_as(state: State, revision: Int, author_id: Str, name: Str) -> Bool {
  state.markups.row(revision) is some(markup)
    and markup.author_id == author_id
    and markup.name == name
}

fn submit(edit state: State, tx: Tx, kind: MarkupKind, new: NewMarkup) -> Response {
  // A markup that its author has sent before changes nothing.
  claim if any revision: Int { is_sent_as(old state, revision, tx.user_id, new.name) } {
    identical(state, old state)
  }

  // Any other is the next revision, and is kept with an outcome for each of its edits.
  claim if succeeds
      and every revision: Int { not is_sent_as(old state, revision, tx.user_id, new.name) } {
    state.diagram.revision == (old state).diagram.revision + 1
      and is_sent_as(state, state.diagram.revision, tx.user_id, new.name)
      and state.markups.row(state.diagram.revision) is some(kept)
      and kept.edits == new.edits
      and kept.outcomes.size == new.edits.size
  }

  if state.markups.find(it => it.sent_as, (tx.user_id, new.name)) is some((revision, earlier)) {
    if earlier.kind != kind
        or earlier.base_revision != new.base_revision
        or earlier.edits != new.edits {
      fail error.conflict("you've sent another markup under that name", code: "name_reused")
    }

    return http.json_of(200, receipt(revision, earlier))
  }

  if new.base_revision > state.diagram.revision {
    fail error.conflict("the diagram hasn't reached that revision", code: "unknown_revision")
  }

  // Otherwise an engineer could end a dispute over a report that they haven't seen.
  if kind is :settlement and new.base_revision != state.diagram.revision {
    fail error.conflict("the diagram has changed since that revision", code: "stale_revision")
  }

  outcomes = merge.merge(edit state.diagram, new.base_revision, new.edits, kind) catch refused {
    fail refused.mistake.at("edits[{refused.edit_index}]")
  }

  markup = Markup {
    name: new.name,
    kind,
    author_id: tx.user_id,
    author_name: accounts.name_of_caller(tx),
    merged_at: tx.now,
    base_revision: new.base_revision,
    note: new.note,
    edits: new.edits,
    outcomes,
    invalidated_plans: state.recheck_plans(),
  }

  state.markups.insert(state.diagram.revision, markup)
  Created(receipt(state.diagram.revision, markup)).respond()
}

fn show_markup(_: SignedIn<Text>, revision: Int) -> Receipt {
  receipt(revision, error.found(database.state().markups.get(revision)))
}

type PageSize = Int where 1 <= it <= 100
data Wanted is http.Query { after: Size = 0, limit: PageSize = 20 }

// Large markups end a page before its limit. `next` is the `after` of the following page.
data History { markups: List<Receipt>, next: Int? }
History is Json { writes_null = true }

fn list_markups(_: SignedIn<Text>, request: Request, wanted: Wanted) -> History {
  database.read(request, state => {
    rows = state.markups.all().after(wanted.after)
    page = rows.page("", wanted.limit, (revision, markup) => receipt(revision, markup))
    next = if page.next is none { none } else { page.items.last()?.revision }
    History { markups: page.items, next }
  })
}
