// Logging in, and managing members.
import json
import tasks
import server/scenarios { anonymous }
import ../main { with_server }
import ./sending { hire, log_in }

test "the diagram starts empty, and is only for members" with scenarios {
  with_server(() => {
    expect log_in("root").get("/diagram").int_at("nodes.size") == 0
    expect anonymous().get("/diagram").status() == 401
  })
}

test "only an admin manages members" with scenarios {
  with_server(() => {
    eve = hire("eve", "engineer")
    expect eve.get("/diagram").status() == 200
    expect eve.get("/members").status() == 403
    expect eve.post("/members", `{"name":"x","password":"x password","role":"admin"}`).status()
      == 403
    expect log_in("root").get("/members").text_at("members.1.role") == "engineer"
  })
}

test "a disabled member is shut out until they're enabled" with scenarios {
  with_server(() => {
    (tom, root) = (hire("tom", "technician"), log_in("root"))
    path = "/members/{root.get("/members").text_at("members.1.id")}"
    expect tom.put(path, `{"role":"admin","disabled":false}`).status() == 403
    expect root.put(path, `{"role":"technician","disabled":true}`).status() == 200
    expect tom.get("/diagram").status() == 401
    expect root.put(path, `{"role":"engineer","disabled":false}`).text_at("role") == "engineer"
    expect log_in("tom").get("/diagram").status() == 200
  })
}

test "a member can't be made a disabled admin" with scenarios {
  with_server(() => {
    (eve, root) = (hire("eve", "engineer"), log_in("root"))
    members = root.get("/members")
    path = "/members/{members.text_at("members.1.id")}"
    disabled_admin = `{"role":"admin","disabled":true}`
    refusal = root.put(path, disabled_admin)
    expect refusal.status() == 422 and refusal.text_at("error") == "disabled_admin"
    expect root.get("/members").body == members.body
    expect eve.get("/diagram").status() == 200 and log_in("eve").get("/diagram").status() == 200

    expect root.put(path, `{"role":"engineer","disabled":true}`).status() == 200
    expect root.put(path, disabled_admin).text_at("error") == "disabled_admin"
    expect root.put(path, `{"role":"admin","disabled":false}`).status() == 200
    expect log_in("eve").get("/members").status() == 200
    expect root.put(path, disabled_admin).text_at("error") == "outranked"
    expect root.put("/members/nobody", disabled_admin).status() == 404
  })
}

test "no two changes to a member's access leave an admin disabled, even at once" with scenarios {
  with_server(() => {
    (_, root) = (hire("eve", "engineer"), log_in("root"))
    path = "/members/{root.get("/members").text_at("members.1.id")}"
    bodies = [
      json.object().put("role", "admin").put("disabled", each(false, true)).finish(),
      json.object().put("role", each("technician", "admin")).put("disabled", true).finish(),
    ]

    _ = simulate(only: [], () => tasks.map_index(2, i => root.put(path, bodies[i])))
    member = root.get("/members")
    is_admin = member.text_at("members.1.role") == "admin"
    expect not is_admin or member.json_at("members.1.disabled") == "false"
  })
}

test "a member changes the password that they were given" with scenarios {
  with_server(() => {
    tom = hire("tom", "technician")
    change = `{"old_password":"tom password","new_password":"only tom knows"}`
    expect tom.put("/password", change).status() == 200
    expect anonymous().post("/login", `{"name":"tom","password":"tom password"}`).status() == 401
    expect anonymous().post("/login", `{"name":"tom","password":"only tom knows"}`).status() == 200
  })
}
