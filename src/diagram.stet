// The gas field's diagram.
import json { Json }
import server/store

const name_bytes = ascii_set_where(c => c is 'a'..='z' | 'A'..='Z' | '0'..='9' | '-' | '_' | '.')

// What a person calls something, which is usually the tag that it has in the field.
pub type Name = Text
  where 1 <= it.size <= 40 and it.bytes.all(c => name_bytes.has(c)),
    "must be 1 to 40 letters, digits, dots, dashes or underscores"

// A supply is any source of gas other than a well, such as a tie-in that can flow back.
pub type NodeKind = well | supply | junction | equipment
pub NodeKind is Json

pub type Diagram { pub nodes: store.Table<Text, NodeKind> = store.Table() }
pub Diagram is store.Tables
