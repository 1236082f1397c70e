// Starts the built server on data that was written by the last release whose retags conflicted with
// nothing.
import json { Json }
import web
import ./client { log_in, Receipt, restart, retag, send, start_on, stop, valve }

// V2 was retagged twice and V3 once. V5 was removed in revision 4, and V1 in revision 5. V1 was
// then retagged as HV-101. The plan "one" closes V2 and V4.
const old_files = embed "early_retags_data/"

// What that release showed.
const old_diagram = `{"revision":6,"nodes":[{"name":"SALES","kind":"supply"},`
  + `{"name":"SEP","kind":"equipment"},{"name":"W1","kind":"well"}],"pipes":[`
  + `{"name":"P1","from":"W1","to":"SEP","length":1000.00,"is_disputed":false,"disputes":[]},`
  + `{"name":"P2","from":"SEP","to":"SALES","length":500.00,"is_disputed":false,"disputes":[]}],`
  + `"valves":[{"name":"HV-103","old_tags":["V3"],"pipe":"P1","at":950.00,`
  + `"is_disputed":false,"disputes":[]},`
  + `{"name":"HV-201","old_tags":["HV-102","V2"],"pipe":"P1","at":900.00,`
  + `"is_disputed":false,"disputes":[]},`
  + `{"name":"V4","old_tags":[],"pipe":"P2","at":10.00,"is_disputed":false,"disputes":[]}]}`

data Valve { name: Text, is_disputed: Bool }
data Diagram is Json { valves: List<Valve> }

fn valves(api: web.Client) -> List<Text> {
  shown = api.get_json<Diagram>("/diagram").valves
  shown.map(it => it.name + if it.is_disputed { " disputed" } else { "" })
}

fn main() {
  var server = start_on(old_files)
  api = log_in()
  if api.get_json<json.RawJson>("/diagram").text() != old_diagram {
    panic("the diagram has changed")
  }

  _ = send(api, "retag", 0, [retag("V2", "HV-300")])
  fifth = api.get_json<Receipt>("/markups/5")
  _ = send(api, "found", fifth.revision, [valve("HV-101", "P1", 30)])
  if valves(api) != ["HV-101", "HV-103", "HV-300", "V4"] { panic("an old retag was news") }

  server = restart(server)
  receipt = send(api, "late", 0, [retag("V2", "HV-400"), retag("V5", "V6")])
  if valves(api) != ["HV-101", "HV-103", "HV-300 disputed", "V4", "V6 disputed"]
      or receipt.invalidated_plans != ["one"] {
    panic("a new retag or an old removal wasn't contested")
  }

  stop(server)
}
