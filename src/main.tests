// These tests run the real server on a simulated network, disk and clock.
import server/scenarios { TestClient, anonymous, as_user }

fn with_server(scenario: fn()) {
  scenarios.run(main, settings: ["ADMIN_NAME=root", "ADMIN_PASSWORD=root password"], scenario)
}

fn log_in(name: Str) -> TestClient {
  as_user(name)
    .with_login(anonymous().post("/login", "name={name}&password={name}+password", :form))
}

test "the diagram starts empty, and is only for members" with scenarios {
  with_server(() => {
    expect log_in("root").get("/diagram").int_at("nodes.size") == 0
    expect anonymous().get("/diagram").status() == 401
  })
}
