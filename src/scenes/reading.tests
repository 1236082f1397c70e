// Short ways to read what the server shows.
import json { Json }
import server/scenarios { TestClient }
import ../diagram { Dispute, Distance }
import ../sample

pub data ShownPipe {
  name: Text,
  from: Text,
  to: Text,
  length: Distance,
  is_disputed: Bool,
  disputes: List<Dispute>,
}

pub data ShownDiagram is Json { pipes: List<ShownPipe> }

// The diagram's pipes, as in "R W1-S2 800.00 disputed".
pub fn shown_pipes(client: TestClient) -> List<Text> {
  json.decode<ShownDiagram>(client.get("/diagram").body).pipes.map(it => {
    "{it.name} {it.from}-{it.to} {it.length}" + if it.is_disputed { " disputed" } else { "" }
  })
}

// The pipes that are disputed, and why, as in "R W1-S2 800.00 challenged".
pub fn disputed_pipes(client: TestClient) -> List<Text> {
  json.decode<ShownDiagram>(client.get("/disputes").body).pipes.map(it => {
    "{it.name} {it.from}-{it.to} {it.length}" + sample.reasons(it.disputes)
  })
}

pub data ShownValve {
  name: Text,
  old_tags: List<Text>,
  pipe: Text,
  at: Distance,
  disputes: List<Dispute>,
}

pub data ShownValves is Json { valves: List<ShownValve> }

// Each valve's tag and then its old ones, as in "HV-102 V2".
pub fn shown_tags(client: TestClient, path: Str = "/diagram") -> List<Text> {
  shown = json.decode<ShownValves>(client.get(path).body)
  shown.valves.map(it => ([it.name] + it.old_tags).join(" "))
}

// The valves that count as open, with any disputes of their own, as in "V2 P1 900.00 challenged".
pub fn disputed_valves(client: TestClient) -> List<Text> {
  json.decode<ShownValves>(client.get("/disputes").body).valves
    .map(it => { "{it.name} {it.pipe} {it.at}" + sample.reasons(it.disputes) })
}

pub data ShownPlan { name: Text }
pub data ShownPlans is Json { plans: List<ShownPlan> }

pub fn valid_plans(client: TestClient) -> List<Text> {
  json.decode<ShownPlans>(client.get("/plans?status=valid").body).plans.map(it => it.name)
}
