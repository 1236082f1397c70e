// Starts, stops and calls the built server, for the scripts beside this.
import exec
import io
import json { Json }
import settings
import web

// The server's quotas.
pub const most_parts = 20_000  // Each of nodes, pipes, and valves with their old tags.
pub const most_edits = 1_000
pub const most_plans = 1_000
pub const most_valves_in_plan = 1_000
pub const most_in_area = 200

pub fn start() -> exec.Child {
  program = settings.program("PROGRAM") else panic("PROGRAM isn't set")
  options = exec.Start {
    output: :pipe,
    error: :inherit,
    settings: [
      exec.EnvVar { name: "ADMIN_NAME", value: "root" },
      exec.EnvVar { name: "ADMIN_PASSWORD", value: "a long password" },
    ],
    overrides: exec.any_environment(),
  }

  :started(server) = exec.start(program, options) else panic("the server didn't start")
  if Exec.stream(server, :output)?.next() is none { panic("the server didn't start") }
  server
}

// Starts it on the data folder that an earlier release wrote.
pub fn start_on(old_files: [(Str, [u8])]) -> exec.Child {
  io.make_folders("data")
  for (name, contents) in old_files { io.save("data/{name}", contents) }
  start()
}

// Kills it, so the next one only has what was on the disk.
pub fn restart(take server: exec.Child) -> exec.Child {
  _ = exec.stop(server, :kill, 0s)
  start()
}

pub fn stop(take server: exec.Child) {
  if exec.stop(server, :term, 10s) is not :exited(0) { panic("the server didn't stop cleanly") }
}

pub fn node(name: Str, kind: Str) -> Text {
  json.object().put("edit", "add_node").put("name", name).put("kind", kind).finish()
}

pub fn pipe(name: Str, from: Str, to: Str) -> Text {
  ends = json.object().put("edit", "add_pipe").put("name", name).put("from", from).put("to", to)
  ends.put("length", 5_000).finish()
}

pub fn valve(name: Str, pipe_name: Str, at: Int) -> Text {
  json.object()
    .put("edit", "insert_valve")
    .put("name", name)
    .put("pipe", pipe_name)
    .put("at", at)
    .finish()
}

pub fn retag(tag: Str, name: Str) -> Text {
  json.object().put("edit", "retag_valve").put("valve", tag).put("name", name).finish()
}

data Session is Json { token: Text }
pub data Receipt is Json { revision: Int, invalidated_plans: List<Text> }

pub fn log_in() -> web.Client {
  url = settings.url("URL") else panic("URL isn't set")
  var api = web.Client { site: web.site(url) }
  session = api.post_json<Session>("/login", `{"name":"root","password":"a long password"}`)
  api.auth = web.bearer_from_secret(copy session.token, url)
  api
}

// Sends the edits in as few markups as it can, all based on one revision. Returns the last receipt.
pub fn send(api: web.Client, name: Str, base_revision: Int, edits: [Text]) -> Receipt {
  var receipt: Receipt? = none
  for number, batch in edits.chunks(most_edits).list() {
    markup = json.object().put("name", "{name}{number}").put("base_revision", base_revision)
    body = markup.raw_list("edits", batch).finish()
    receipt = timed("markup {name}{number}", () => api.post_json<Receipt>("/markups", body))
  }

  receipt else panic("there were no edits")
}

// Saves as many plans as there can be. Each has that work area, which is JSON, and those valves.
pub fn save_most_plans(api: web.Client, area: Str, valves: [Text], blocks: Int) {
  plan = json.object().raw("work_area", area).texts("valves", valves).put("blocks", blocks).finish()
  save = web.Request { method: "PUT", body: :json(plan) }
  timed("all the plans", () => for n in 0..most_plans { _ = api.request("/plans/{n}", save) })
}

data Named { name: Text }
data Diagram is Json { nodes: List<Named>, pipes: List<Named>, valves: List<Named> }

pub fn check_diagram_is_full(api: web.Client) {
  diagram = timed("the diagram", () => api.get_json<Diagram>("/diagram"))
  if [diagram.nodes.size, diagram.pipes.size, diagram.valves.size] != [most_parts; 3] {
    panic("the diagram isn't full")
  }
}

pub fn timed<T: Owned, E>(what: Str, request: fn() -> T fails E) -> T {
  started = Clock.monotonic()
  reply = request()
  Console.print("{what}: {(Clock.monotonic() - started).ms()} ms")
  reply
}
