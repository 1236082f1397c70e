// These tests run the real server on a simulated network, disk and clock. They try every route at
// once, and scenes/ has a file for each subject.
import server/access_test { Customer }
import server/request_search
import server/scenarios { anonymous }
import ./edits { Edit }
import ./sample {
  confirm_pipe, confirm_valve, dispute_valve, first_edits, node, pipe, retag, split, valve,
}
import ./scenes/sending { at_s, closing, hire, log_in, markup, send }
import ./scenes/setups { field_with_plan }

pub fn with_server(scenario: fn()) {
  scenarios.run(main, settings: ["ADMIN_NAME=root", "ADMIN_PASSWORD=root password"], scenario)
}

// Settlements that work in turn on the small field with the valve V. They put `name` in the names
// of new pipes, so that two crews can send them.
fn every_kind_of_edit(name: Str) -> List<List<Edit>> {
  (spur, detour, stub, tag) = ("{name}_spur", "{name}_detour", "{name}_stub", "{name}_valve")
  [
    [node("K", :junction)],
    [pipe(stub, "J", "K", 10)],
    [split(stub, 5, "T")],
    [pipe(spur, "S", "K", 10), sample.reroute(spur, detour, "S", "J", 20)],
    [valve(tag, detour, 1), retag(tag, "{tag}2"), dispute_valve(tag), sample.remove_valve(tag)],
    [sample.dispute_pipe(detour), sample.remove_pipe(detour)],
    [confirm_valve("V"), confirm_pipe("P")],
  ]
}

// The access test splits P and then confirms it, which is rightly refused as `not_present`. So it
// notes that one kind of edit never worked, and this test covers each kind instead.
test "every kind of edit is settled for an engineer, and for nobody else" with scenarios {
  with_server(() => {
    (tom, eve) = field_with_plan()
    for number, change in every_kind_of_edit("x").flat_map(edits => copy edits) {
      settlement = markup("s{number}", 1 + number, [change])
      expect anonymous().post("/settlements", settlement).status() == 401
      expect tom.post("/settlements", settlement).status() == 403
      reply = eve.post("/settlements", settlement)
      expect reply.status() == 201 and reply.int_at("revision") == 2 + number
      is_challenge = change is :dispute_pipe(_) | :dispute_valve(_)
      expect reply.text_at("outcomes.0.effect") == if is_challenge { "disputed" } else { "applied" }
    }
  })
}

// The technician and the engineer share everything. The set-up sends each route a request that
// works.
fn set_up_crew(name: Str) -> Customer {
  (engineer, technician) = (hire("{name}_e", "engineer"), hire("{name}_t", "technician"))
  revision = technician.get("/diagram").int_at("revision")
  _ = send(
    technician,
    name,
    revision,
    first_edits() + [valve("V", "P", 10), valve("X", "P", 20), dispute_valve("V")],
  )
  for number, edits in every_kind_of_edit(name) {
    settlement = markup("{name}{number}", revision + 1 + number, edits)
    expect engineer.post("/settlements", settlement).status() == 201
  }

  _ = engineer.put("/plans/{name}", closing("V", at_s))
  revised = closing("V X", at_s, blocks: 2, replaces: 1, description: "x")
  _ = engineer.put("/plans/{name}", revised)
  (_, root) = (hire("{name}_a", "engineer"), log_in("root"))
  members = root.get("/members")
  newest = members.text_at("members.{members.int_at("members.size") - 1}.id")
  expect root.put("/members/{newest}", `{"role":"admin","disabled":false}`).text_at("name")
    == "{name}_a"
  Customer {
    people: [engineer, technician],
    staff: [root],
    staff_only: ["/members/*"],
    refused: [(technician, "POST /settlements"), (technician, "PUT DELETE /plans/*")],
  }
}

test "each route refuses strangers and those without its role" with scenarios {
  set_time_limit(5m)
  access_test.run(with_server, set_up_crew, [:shared("/*")])
}

test "no sequence of requests breaks a rule or panics" (seed: request_search.Seed) with scenarios {
  set_time_limit(5m)
  request_search.run(with_server, seed, set_up_crew)
}
