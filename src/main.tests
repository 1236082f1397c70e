// These tests run the real server on a simulated network, disk and clock.
import json
import tasks
import server/scenarios { Reply, TestClient, anonymous, as_user }
import ./edits { Edit }
import ./sample { confirm_valve, dispute_valve, first_edits, node, pipe, valve }

fn with_server(scenario: fn()) {
  scenarios.run(main, settings: ["ADMIN_NAME=root", "ADMIN_PASSWORD=root password"], scenario)
}

fn log_in(name: Str) -> TestClient {
  as_user(name)
    .with_login(anonymous().post("/login", "name={name}&password={name}+password", :form))
}

test "the diagram starts empty, and is only for members" with scenarios {
  with_server(() => {
    expect log_in("root").get("/diagram").int_at("nodes.size") == 0
    expect anonymous().get("/diagram").status() == 401
  })
}

// Has the admin add a member, and logs them in.
fn hire(name: Str, role: Str) -> TestClient {
  member = json.object().put("name", name).put("password", "{name} password").put("role", role)
  expect log_in("root").post("/members", member.finish()).status() == 201
  log_in(name)
}

test "only an admin manages members" with scenarios {
  with_server(() => {
    eve = hire("eve", "engineer")
    expect eve.get("/diagram").status() == 200
    expect eve.get("/members").status() == 403
    expect eve.post("/members", `{"name":"x","password":"x password","role":"admin"}`).status()
      == 403
    expect log_in("root").get("/members").text_at("members.1.role") == "engineer"
  })
}

test "a disabled member is shut out until they're enabled" with scenarios {
  with_server(() => {
    (tom, root) = (hire("tom", "technician"), log_in("root"))
    path = "/members/{root.get("/members").text_at("members.1.id")}"
    expect tom.put(path, `{"role":"admin","disabled":false}`).status() == 403
    expect root.put(path, `{"role":"technician","disabled":true}`).status() == 200
    expect tom.get("/diagram").status() == 401
    expect root.put(path, `{"role":"engineer","disabled":false}`).text_at("role") == "engineer"
    expect log_in("tom").get("/diagram").status() == 200
  })
}

test "a member changes the password that they were given" with scenarios {
  with_server(() => {
    tom = hire("tom", "technician")
    change = `{"old_password":"tom password","new_password":"only tom knows"}`
    expect tom.put("/password", change).status() == 200
    expect anonymous().post("/login", `{"name":"tom","password":"tom password"}`).status() == 401
    expect anonymous().post("/login", `{"name":"tom","password":"only tom knows"}`).status() == 200
  })
}

fn markup(name: Str, base_revision: Int, edits: List<Edit>) -> Text {
  json.object().put("name", name).put("base_revision", base_revision).put("edits", edits).finish()
}

fn send(client: TestClient, name: Str, base_revision: Int, edits: List<Edit>) -> Reply {
  client.post("/markups", markup(name, base_revision, edits))
}

test "a markup changes the diagram and joins its history" with scenarios {
  with_server(() => {
    tom = hire("tom", "technician")
    expect send(tom, "survey", 0, first_edits()).status() == 201
    expect send(tom, "spur", 1, [pipe("Q", "S", "J", 12.5)]).int_at("revision") == 2
    expect tom.get("/diagram").json_at("pipes.1.length") == "12.50"
    expect tom.get("/markups/1").text_at("author") == "tom"
    expect tom.get("/markups?after=1").text_at("markups.0.name") == "spur"
    expect tom.get("/markups/3").status() == 404
  })
}

test "a markup with a mistake is refused whole" with scenarios {
  with_server(() => {
    tom = hire("tom", "technician")
    reply = send(tom, "typo", 0, [node("W", :well), pipe("P", "W", "X", 5)])
    expect reply.status() == 422
    expect reply.text_at("error") == "unknown_node" and reply.text_at("field") == "edits[1]"
    expect send(tom, "early", 1, first_edits()).text_at("error") == "unknown_revision"
    expect send(tom, "empty", 0, []).status() == 400
    diagram = tom.get("/diagram")
    expect diagram.int_at("revision") == 0 and diagram.int_at("nodes.size") == 0
  })
}

test "a markup that's sent again is merged once" with scenarios {
  with_server(() => {
    (tom, tia) = (hire("tom", "technician"), hire("tia", "technician"))
    expect send(tom, "survey", 0, first_edits()).status() == 201
    again = send(tom, "survey", 0, first_edits())
    expect again.status() == 200 and again.int_at("revision") == 1
    expect send(tom, "survey", 0, [node("X", :well)]).text_at("error") == "name_reused"
    expect send(tia, "survey", 0, [node("X", :well)]).int_at("revision") == 2
  })
}

fn send_well(client: TestClient, number: Int) -> Reply {
  name = "W{number}"
  send(client, name, 0, [node(name, :well), node("J", :junction), pipe(name, name, "J", 5)])
}

test "whatever fails, an acknowledged markup is kept, and none is merged in part or twice"
    with scenarios {
  with_server(() => {
    tom = hire("tom", "technician")
    replies = simulate(() => tasks.map_index(3, number => send_well(tom, number)))
    saved = tom.get("/diagram")
    expect saved.int_at("pipes.size") == saved.int_at("revision")
    for number, reply in replies {
      if reply.end is :status(201) { expect saved.contains(`"from":"W` + "{number}") }
    }

    _ = tasks.map_index(3, number => send_well(tom, number))
    diagram = tom.get("/diagram")
    expect diagram.int_at("revision") == 3 and diagram.int_at("pipes.size") == 3
  })
}

test "only an engineer who has seen the latest revision settles a dispute" with scenarios {
  with_server(() => {
    (tom, eve) = (hire("tom", "technician"), hire("eve", "engineer"))
    _ = send(tom, "survey", 0, first_edits() + [valve("V", "P", 10)])
    expect send(tom, "stuck", 1, [dispute_valve("V")]).text_at("outcomes.0.effect") == "disputed"
    expect eve.get("/disputes").text_at("valves.0.disputes.0.reason") == "challenged"

    confirm: List<Edit> = [confirm_valve("V")]
    expect send(tom, "fine", 2, confirm).text_at("error") == "needs_engineer"
    expect tom.post("/settlements", markup("fine", 2, confirm)).status() == 403
    expect eve.post("/settlements", markup("fine", 1, confirm)).text_at("error") == "stale_revision"
    expect eve.post("/settlements", markup("fine", 2, confirm)).status() == 201
    expect eve.get("/disputes").int_at("valves.size") == 0
  })
}
