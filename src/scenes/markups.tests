// Sending markups and settlements, and reading their history.
import tasks
import server/scenarios { Reply, TestClient }
import ../edits { Edit }
import ../main { with_server }
import ../sample { confirm_valve, dispute_valve, first_edits, node, pipe, split, valve }
import ./sending { hire, markup, send }
import ./setups { field_with_three_plans }

test "a markup changes the diagram and joins its history" with scenarios {
  with_server(() => {
    tom = hire("tom", "technician")
    expect send(tom, "survey", 0, first_edits()).status() == 201
    expect send(tom, "spur", 1, [pipe("Q", "S", "J", 12.5)]).int_at("revision") == 2
    expect tom.get("/diagram").json_at("pipes.1.length") == "12.50"
    expect tom.get("/markups/1").text_at("author") == "tom"
    expect tom.get("/markups?after=1").text_at("markups.0.name") == "spur"
    expect tom.get("/markups?limit=1").int_at("next") == 1
    expect tom.get("/markups?limit=2").json_at("next") == "null"
    expect tom.get("/markups/3").status() == 404
  })
}

test "a markup with a mistake is refused whole" with scenarios {
  with_server(() => {
    tom = hire("tom", "technician")
    reply = send(tom, "typo", 0, [node("W", :well), pipe("P", "W", "X", 5)])
    expect reply.status() == 422
    expect reply.text_at("error") == "unknown_node" and reply.text_at("field") == "edits[1]"
    expect send(tom, "early", 1, first_edits()).text_at("error") == "unknown_revision"
    expect send(tom, "empty", 0, []).status() == 400
    diagram = tom.get("/diagram")
    expect diagram.int_at("revision") == 0 and diagram.int_at("nodes.size") == 0
  })
}

test "a markup that's sent again is merged once" with scenarios {
  with_server(() => {
    (tom, tia) = (hire("tom", "technician"), hire("tia", "technician"))
    expect send(tom, "survey", 0, first_edits()).status() == 201
    again = send(tom, "survey", 0, first_edits())
    expect again.status() == 200 and again.int_at("revision") == 1
    expect send(tom, "survey", 0, [node("X", :well)]).text_at("error") == "name_reused"
    expect send(tia, "survey", 0, [node("X", :well)]).int_at("revision") == 2
  })
}

test "a markup that's sent again keeps its first note, and can't become a settlement"
    with scenarios {
  with_server(() => {
    (_, eve) = field_with_three_plans()
    trip = `{"name":"trip","base_revision":1,"note":"first",`
      + `"edits":[{"edit":"add_node","name":"J","kind":"junction"}]}`
    first = eve.post("/markups", trip)
    again = eve.post("/markups", trip.replace("first", "second"))
    expect again.status() == 200 and again.body == first.body and again.text_at("note") == "first"

    settlement = eve.post("/settlements", trip)
    expect settlement.status() == 409 and settlement.text_at("error") == "name_reused"
    expect eve.get("/diagram").int_at("revision") == 2
  })
}

fn send_well(client: TestClient, number: Int) -> Reply {
  name = "W{number}"
  send(client, name, 0, [node(name, :well), node("J", :junction), pipe(name, name, "J", 5)])
}

test "a markup that's sent several times at once is merged once" with scenarios {
  with_server(() => {
    tom = hire("tom", "technician")
    statuses = simulate(only: [], () => tasks.map_index(3, _ => send_well(tom, 0).status()))
    expect statuses.sorted() == [200, 200, 201]
    expect tom.get("/diagram").int_at("revision") == 1
  })
}

test "whatever fails, an acknowledged markup is kept, and none is merged in part or twice"
    with scenarios {
  with_server(() => {
    tom = hire("tom", "technician")
    replies = simulate(() => tasks.map_index(3, number => send_well(tom, number)))
    saved = tom.get("/diagram")
    expect saved.int_at("pipes.size") == saved.int_at("revision")
    for number, reply in replies {
      if reply.end is :status(201) { expect saved.contains(`"from":"W` + "{number}") }
    }

    _ = tasks.map_index(3, number => send_well(tom, number))
    diagram = tom.get("/diagram")
    expect diagram.int_at("revision") == 3 and diagram.int_at("pipes.size") == 3
  })
}

test "only an engineer who has seen the latest revision settles a dispute" with scenarios {
  with_server(() => {
    (tom, eve) = (hire("tom", "technician"), hire("eve", "engineer"))
    _ = send(tom, "survey", 0, first_edits() + [valve("V", "P", 10)])
    expect send(tom, "stuck", 1, [dispute_valve("V")]).text_at("outcomes.0.effect") == "disputed"
    expect eve.get("/disputes").text_at("valves.0.disputes.0.reason") == "challenged"

    confirm: List<Edit> = [confirm_valve("V")]
    expect send(tom, "fine", 2, confirm).text_at("error") == "needs_engineer"
    expect tom.post("/settlements", markup("fine", 2, confirm)).status() == 403
    expect eve.post("/settlements", markup("fine", 1, confirm)).text_at("error") == "stale_revision"
    expect eve.post("/settlements", markup("fine", 2, confirm)).status() == 201
    expect eve.get("/disputes").int_at("valves.size") == 0
  })
}

test "of two offline splits that arrive together, neither's valve lands on the other's piece"
    with scenarios {
  with_server(() => {
    crew = [hire("tom", "technician"), hire("tia", "technician")]
    _ = send(crew[0], "survey", 0, first_edits())
    trips: List<List<Edit>> = [
      [split("P", 100, "T")],
      [split("P", 400, "U"), valve("V", "P~2", 50)],
    ]
    replies = simulate(only: [], () => tasks.map_index(2, i => send(crew[i], "trip", 1, trips[i])))
    expect replies[0].status() == 201 and replies[1].status() == 422
    expect replies[1].text_at("error") == "unseen_piece"
      and replies[1].text_at("field") == "edits[1]"

    resent = send(crew[1], "trip", 1, [split("P", 400, "U"), valve("V", "P", 450)])
    expect resent.text_at("outcomes.1.pipe") == "P~4" and resent.json_at("outcomes.1.at") == "50.00"
  })
}
