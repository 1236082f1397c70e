// Starts the built server on data that was written by the last release without `blocks`.
import json
import web
import ./client { log_in, start_on, stop }

// W1 feeds SEP by P1, through V1 and V2. The plan "far" closes V1, which revision 2 disputes. The
// plan "near" was saved twice, and closes V2.
const old_files = embed "single_block_data/"

// What that release showed, and the new fields.
const expected = [
  ("far", "version", "1"),
  ("far", "blocks", "1"),
  ("far", "invalidated_by", "2"),
  ("far", "review", far_review),
  ("near", "version", "2"),
  ("near", "blocks", "1"),
  ("near", "invalidated_by", "null"),
  ("near", "review", near_review),
]

const far_review =
  `{"revision":2,"status":"invalid","current_area":{"nodes":["SEP"],"stretches":[]},`
    + `"open_path":{"nodes":["W1","SEP"],"pipes":["P1"]},"weak_path":null,"replacement":["V2"],`
    + `"unstoppable_path":null,"undoubled_path":null,"cavities":null,"removed_pipes":[],`
    + `"unusable_valves":[{"name":"V1","fault":"disputed"}]}`

const near_review =
  `{"revision":2,"status":"valid","current_area":{"nodes":["SEP"],"stretches":[]},`
    + `"open_path":null,"weak_path":null,"replacement":null,"unstoppable_path":null,`
    + `"undoubled_path":null,"cavities":null,"removed_pipes":[],"unusable_valves":[]}`

fn main() {
  server = start_on(old_files)
  api = log_in()
  for (plan, field, value) in expected {
    shown = json.parse(api.request("/plans/{plan}", web.Request {}).body).at(field).json()
    if shown != value { panic("a plan has changed") }
  }

  stop(server)
}
