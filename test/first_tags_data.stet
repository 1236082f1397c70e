// Starts the built server on data that was written by the last release without `retag_valve`.
import json { Json }
import web
import ./client { log_in, restart, retag, send, start_on, stop }

// W1 feeds SEP by P1, through V1, V2 and V3, and SALES feeds it by P2, through V5 and V4. The plans
// "two" and "weak" both need two blocks.
const old_files = embed "first_tags_data/"

// What that release showed.
const old_two = `{"name":"two","version":1,"description":"","author":"root",`
  + `"saved_at":"2027-01-07T20:48:57.412Z","work_area":{"nodes":["SEP"],"stretches":[]},`
  + `"valves":["V1","V2","V4","V5"],"blocks":2,"invalidated_by":null,`
  + `"review":{"revision":1,"status":"valid","current_area":{"nodes":["SEP"],"stretches":[]},`
  + `"open_path":null,"weak_path":null,"replacement":null,"unstoppable_path":null,`
  + `"undoubled_path":null,`
  + `"cavities":[{"valves":["V1","V2"],"vents":[]},{"valves":["V4","V5"],"vents":[]}],`
  + `"removed_pipes":[],"unusable_valves":[]}}`

const old_weak = `{"name":"weak","version":1,"description":"","author":"root",`
  + `"saved_at":"2027-01-07T20:48:57.413Z","work_area":{"nodes":["SEP"],"stretches":[]},`
  + `"valves":["V5","V4","V2"],"blocks":2,"invalidated_by":null,`
  + `"review":{"revision":1,"status":"invalid","current_area":{"nodes":["SEP"],"stretches":[]},`
  + `"open_path":null,"weak_path":{"nodes":["W1","SEP"],"pipes":["P1"],"valves":["V2"]},`
  + `"replacement":["V2","V3","V4","V5"],"unstoppable_path":null,"undoubled_path":null,`
  + `"cavities":null,"removed_pipes":[],"unusable_valves":[]}}`

data Valve { name: Text, old_tags: List<Text> }
data Diagram is Json { valves: List<Valve> }

// Each valve's tag and then its old ones, as in "HV-102 V2".
fn tags(api: web.Client) -> List<Text> {
  api.get_json<Diagram>("/diagram").valves.map(it => ([it.name] + it.old_tags).join(" "))
}

fn get(api: web.Client, path: Url) -> Text { api.get_json<json.RawJson>(path).text() }

fn after_retag(plan: Str) -> Text {
  plan
    .replace(`"revision":1`, `"revision":2`)
    .replace(`["V1","V2"]`, `["HV-102","V1"]`)
    .replace("V2", "HV-102")
}

fn main() {
  var server = start_on(old_files)
  api = log_in()
  if tags(api) != ["V1", "V2", "V3", "V4", "V5"] { panic("a valve has changed") }
  if get(api, "/plans/two") != old_two or get(api, "/plans/weak") != old_weak {
    panic("a plan has changed")
  }

  survey = get(api, "/markups/1")
  receipt = send(api, "retag", 0, [retag("V2", "HV-102")])
  if not receipt.invalidated_plans.is_empty() { panic("a plan was invalidated") }

  server = restart(server)
  if tags(api) != ["HV-102 V2", "V1", "V3", "V4", "V5"] { panic("the valve wasn't retagged") }
  if get(api, "/plans/two") != after_retag(old_two)
      or get(api, "/plans/weak") != after_retag(old_weak) {
    panic("a plan has changed by more than the tag")
  }

  if get(api, "/markups/1") != survey or not survey.contains("V2") {
    panic("a receipt has changed")
  }

  stop(server)
}
