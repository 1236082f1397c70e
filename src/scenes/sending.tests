// The requests that the scenes send.
import json
import server/scenarios { anonymous, as_user, Reply, TestClient }
import ../edits { Edit }

pub fn log_in(name: Str) -> TestClient {
  as_user(name)
    .with_login(anonymous().post("/login", "name={name}&password={name}+password", :form))
}

// Has the admin add a member, and logs them in.
pub fn hire(name: Str, role: Str) -> TestClient {
  member = json.object().put("name", name).put("password", "{name} password").put("role", role)
  expect log_in("root").post("/members", member.finish()).status() == 201
  log_in(name)
}

pub fn markup(name: Str, base_revision: Int, edits: List<Edit>) -> Text {
  json.object().put("name", name).put("base_revision", base_revision).put("edits", edits).finish()
}

pub fn send(client: TestClient, name: Str, base_revision: Int, edits: List<Edit>) -> Reply {
  client.post("/markups", markup(name, base_revision, edits))
}

pub fn settle(engineer: TestClient, edits: List<Edit>) {
  revision = engineer.get("/diagram").int_at("revision")
  expect engineer.post("/settlements", markup("s{revision}", revision, edits)).status() == 201
}

// Sends two markups, each with its base revision. The test runs once for each order. This returns
// the second receipt.
pub fn send_in_each_order(
  client: TestClient,
  one: (Int, List<Edit>),
  other: (Int, List<Edit>),
) -> Reply {
  (first, second) = each((one, other), (other, one))
  expect send(client, "first", first.0, first.1).status() == 201
  receipt = send(client, "second", second.0, second.1)
  expect receipt.status() == 201
  receipt
}

// The body of a save, for a plan that closes those valves. A field that's none is left out.
pub fn closing(
  valves: Str,
  area: Str = at_sep,
  blocks: Int? = none,
  replaces: Int? = none,
  description: Str? = none,
) -> Text {
  var body = json.object().raw("work_area", area).put("valves", valves.words().map(it => Text(it)))
  if blocks is some(count) { body = body.put("blocks", count) }
  if replaces is some(version) { body = body.put("replaces_version", version) }
  if description is some(text) { body = body.text("description", text) }
  body.finish()
}

pub const at_s = `{"nodes":["S"]}`
pub const at_sep = `{"nodes":["SEP"]}`
pub const at_dig = `{"stretches":[{"pipe":"P1","start":500,"end":600}]}`
