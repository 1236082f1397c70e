// The tags that valves have been given. A valve's id is the tag that it was first inserted under.
// The diagram, the plans and the searches know it by that alone, so a retag changes none of them.
// Tags become ids as edits and saves come in, and ids become tags as they're shown.
import server/store
import ./diagram { Name }

pub data LaterIndexes { id: store.Index<Text> }

pub LaterIndexes is store.Indexes<Text, Name> {
  fn add_keys(edit self, _tag: Text, id: Name) { @id.add(id) }
}

// A valve that has never been retagged has no row in either table.
pub type Tags {
  // The valve's id, for each tag but its first.
  pub readonly later: store.Table<Text, Name, store.InMemory, LaterIndexes> = store.Table(),
  pub readonly latest: store.Table<Text, Name> = store.Table(),  // By the valve's id.
}

pub Tags is store.Tables

pub fn Tags.new() -> Tags { Tags {} }

// A tag that no valve has had is the id that a new one would get.
pub fn Tags.id_of(self, tag: Name) -> Name { @later.get(tag) else tag }

// The valves that a crew closes, if it's given those tags.
pub spec fn Tags.ids_of(self, tags: [Text]) -> [Text] {
  tags.map(tag => if @later.row(tag) is some(id) { id } else { tag })
}

pub fn Tags.latest_of(self, id: Str) -> Text { Text(@latest.get(id) else return id) }

pub fn Tags.sorted_latest(self, ids: [Text]) -> List<Text> {
  ids.map(id => @latest_of(id)).sorted()
}

// The valve's other tags, sorted.
pub fn Tags.old_of(self, id: Str) -> List<Text> {
  latest = @latest.get(id) else return []
  (@later.all_with_key(it => it.id, id).keys() + [id]).filter(tag => tag != latest).sorted()
}

// No other valve may have had the tag.
pub fn Tags.give(edit self, id: Name, tag: Name) {
  if tag != id { @later.put(tag, id) }
  @latest.put(id, tag)
}
