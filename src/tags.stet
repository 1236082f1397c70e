// The tags that valves have been given. A valve's id is the tag that it was first inserted under.
// The diagram, the plans and the searches know it by that alone, so a new tag changes none of them.
// Tags become ids as edits and saves come in, and ids become tags as they're shown.
import server/store
import ./diagram { Name }

pub data LaterIndexes { id: store.Index<Text> }

pub LaterIndexes is store.Indexes<Text, Name> {
  fn add_keys(edit self, _tag: Text, id: Name) { @id.add(id) }
}

// A valve that has never been retagged has no row in any of these.
pub type Tags {
  // The valve's id, for each tag but its first.
  pub readonly later: store.Table<Text, Name, store.InMemory, LaterIndexes> = store.Table(),
  pub readonly latest: store.Table<Text, Name> = store.Table(),  // By the valve's id.
  // The revision of each valve's last retag, and of the first that gave each tag in `later`. Retags
  // from before these were kept count as seen by everyone.
  pub readonly retagged_in: store.Table<Text, Int> = store.Table(),
  pub readonly given_in: store.Table<Text, Int> = store.Table(),
}

pub Tags is store.Tables

pub fn Tags.new() -> Tags { Tags {} }

// The valve that a crew goes to, if it's given that tag.
pub spec fn Tags.meant_by(self, tag: Text) -> Text {
  if @later.row(tag) is some(id) { id } else { tag }
}

pub spec fn Tags.ids_of(self, tags: [Text]) -> [Text] {
  claim every id in result { id.size <= Size.max_items() }

  tags.map(tag => @meant_by(tag))
}

// Whether the tags mean all of those valves, and no others.
pub spec fn Tags.are_tags_of(self, tags: [Text], ids: [Text]) -> Bool {
  (every tag in tags { ids.has(@meant_by(tag)) }) and every id in ids {
    any tag in tags { @meant_by(tag) == id }
  }
}

// A tag that no valve has had is the id that a new one would get.
pub fn Tags.id_of(self, tag: Name) -> Name {
  claim result == @meant_by(tag)

  @later.get(tag) else tag
}

pub fn Tags.latest_of(self, id: Str) -> Text {
  claim @meant_by(result) == id

  tag = if @latest.get(id) is some(latest) { Text(latest) } else { Text(id) }
  leads_back = if @later.get(tag) is some(owner) { owner == id } else { tag == id }
  if not leads_back { panic("a valve's tag means another valve") }
  tag
}

pub fn Tags.sorted_latest(self, ids: [Text]) -> List<Text> {
  claim @are_tags_of(result, ids)

  ids.map(id => @latest_of(id)).sorted()
}

// The valve's other tags, sorted.
pub fn Tags.old_of(self, id: Str) -> List<Text> {
  latest = @latest.get(id) else return []
  (@later.all_with_key(it => it.id, id).keys() + [id]).filter(tag => tag != latest).sorted()
}

// Records a retag, but leaves the valve its present tag. No other valve may have had this one.
pub fn Tags.note(edit self, id: Name, tag: Name, revision: Int) {
  if @id_of(tag) != id {
    @later.put(tag, id)
    @given_in.put(tag, revision)
  }

  @retagged_in.put(id, revision)
}

// The same, and makes it the valve's present tag.
pub fn Tags.give(edit self, id: Name, tag: Name, revision: Int) {
  @note(id, tag, revision)
  @latest.put(id, tag)
}
