// These tests run the real server on a simulated network, disk and clock.
import json
import server/scenarios { TestClient, anonymous, as_user }

fn with_server(scenario: fn()) {
  scenarios.run(main, settings: ["ADMIN_NAME=root", "ADMIN_PASSWORD=root password"], scenario)
}

fn log_in(name: Str) -> TestClient {
  as_user(name)
    .with_login(anonymous().post("/login", "name={name}&password={name}+password", :form))
}

test "the diagram starts empty, and is only for members" with scenarios {
  with_server(() => {
    expect log_in("root").get("/diagram").int_at("nodes.size") == 0
    expect anonymous().get("/diagram").status() == 401
  })
}

// Has the admin add a member, and logs them in.
fn hire(name: Str, role: Str) -> TestClient {
  member = json.object().put("name", name).put("password", "{name} password").put("role", role)
  expect log_in("root").post("/members", member.finish()).status() == 201
  log_in(name)
}

test "only an admin manages members" with scenarios {
  with_server(() => {
    eve = hire("eve", "engineer")
    expect eve.get("/diagram").status() == 200
    expect eve.get("/members").status() == 403
    expect eve.post("/members", `{"name":"x","password":"x password","role":"admin"}`).status()
      == 403
    expect log_in("root").get("/members").text_at("members.1.role") == "engineer"
  })
}

test "a disabled member is shut out until they're enabled" with scenarios {
  with_server(() => {
    (tom, root) = (hire("tom", "technician"), log_in("root"))
    path = "/members/{root.get("/members").text_at("members.1.id")}"
    expect tom.put(path, `{"role":"admin","disabled":false}`).status() == 403
    expect root.put(path, `{"role":"technician","disabled":true}`).status() == 200
    expect tom.get("/diagram").status() == 401
    expect root.put(path, `{"role":"engineer","disabled":false}`).text_at("role") == "engineer"
    expect log_in("tom").get("/diagram").status() == 200
  })
}

test "a member changes the password that they were given" with scenarios {
  with_server(() => {
    tom = hire("tom", "technician")
    change = `{"old_password":"tom password","new_password":"only tom knows"}`
    expect tom.put("/password", change).status() == 200
    expect anonymous().post("/login", `{"name":"tom","password":"tom password"}`).status() == 401
    expect anonymous().post("/login", `{"name":"tom","password":"only tom knows"}`).status() == 200
  })
}
