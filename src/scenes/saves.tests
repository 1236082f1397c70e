// Saving and deleting plans, and their versions.
import tasks
import server/scenarios
import ../diagram { Distance }
import ../main { with_server }
import ../sample { dispute_valve, split }
import ./sending { at_s, closing, hire, send }
import ./setups { field_with_plan, sales_field, separator_field, usual_valves }

test "only an engineer saves or deletes a plan" with scenarios {
  with_server(() => {
    (tom, eve) = field_with_plan()
    expect tom.put("/plans/mine", closing("V", at_s)).status() == 403
    expect tom.delete("/plans/repair").status() == 403
    expect eve.delete("/plans/repair").status() == 204
    expect eve.delete("/plans/repair").status() == 404 and tom.get("/plans/repair").status() == 404
  })
}

test "a plan has to have a work area, and to name things that the diagram has had" with scenarios {
  with_server(() => {
    (_, eve) = field_with_plan()
    expect eve.put("/plans/x", closing("", `{}`)).status() == 400
    for (body, code) in [
      (closing("", `{"nodes":["X"]}`), "unknown_node"),
      (closing("X", at_s), "unknown_valve"),
      (closing("", `{"stretches":[{"pipe":"X"}]}`), "unknown_pipe"),
      (closing("", `{"stretches":[{"pipe":"P","end":1001}]}`), "off_the_pipe"),
      (closing("", `{"stretches":[{"pipe":"P","start":9,"end":8}]}`), "off_the_pipe"),
    ] {
      expect eve.put("/plans/x", body).text_at("error") == code
    }
  })
}

test "a work area is saved by the pipes that it's on now, which can't be too many" with scenarios {
  with_server(() => {
    (tom, eve) = field_with_plan()
    _ = send(
      tom,
      "tees",
      1,
      List.filled_by(200, n => split("P", Distance.units(50_000 + n), "T{n}")),
    )
    weld = eve.put("/plans/weld", closing("", `{"stretches":[{"pipe":"P","end":9}]}`))
    expect weld.text_at("work_area.stretches.0.pipe") == "P~1"
    whole = closing("", `{"stretches":[{"pipe":"P"}]}`)
    expect eve.put("/plans/all", whole).text_at("error") == "area_too_large"
    _ = send(tom, "gone", 2, [sample.remove_pipe("P~1")])
    expect eve.put("/plans/all", whole).text_at("error") == "not_present"
  })
}

test "a stretch's end may be null, though blocks may not" with scenarios {
  with_server(() => {
    (_, eve) = sales_field()
    whole = `{"stretches":[{"pipe":"P2","end":null}]}`
    expect eve.put("/plans/x", closing("", whole)).status() == 200
  })
}

test "a plan keeps its blocks until a save says otherwise, or it's deleted" with scenarios {
  with_server(() => {
    (_, eve) = sales_field()
    expect eve.get("/plans/one").int_at("blocks") == 1
    for wrong in ["0", "3", "null", "1.5", `"2"`] {
      body =
        closing(usual_valves, blocks: 2, replaces: 1).replace(`"blocks":2`, `"blocks":` + wrong)
      expect eve.put("/plans/two", body).status() == 400
    }

    expect eve.put("/plans/two", closing(usual_valves, replaces: 1)).int_at("blocks") == 2
    scenarios.kill()
    scenarios.start([])
    expect eve.get("/plans/two").int_at("blocks") == 2
    expect eve.put("/plans/two", closing(usual_valves, blocks: 1, replaces: 2)).int_at("blocks")
      == 1
    expect eve.put("/plans/two", closing(usual_valves, blocks: 2, replaces: 3)).int_at("blocks")
      == 2
    expect eve.delete("/plans/two").status() == 204
    expect eve.put("/plans/two", closing(usual_valves)).int_at("blocks") == 1
  })
}

test "a save that leaves out blocks doesn't undo one that races it" with scenarios {
  with_server(() => {
    engineers = [sales_field().1, hire("ed", "engineer")]
    bodies = [closing(usual_valves, blocks: 2, replaces: 1), closing(usual_valves, replaces: 2)]
    _ = simulate(only: [], () => tasks.map_index(2, i => engineers[i].put("/plans/one", bodies[i])))
    expect engineers[0].get("/plans/one").int_at("blocks") == 2
  })
}

test "a retried save isn't shown the status that it first got" with scenarios {
  with_server(() => {
    (tom, eve) = field_with_plan()
    keyed = eve.with_header("idempotency-key", "k")
    expect keyed.put("/plans/paint", closing("V", at_s)).text_at("review.status") == "valid"
    _ = send(tom, "stuck", 1, [dispute_valve("V")])
    retry = keyed.put("/plans/paint", closing("V", at_s))
    expect retry.text_at("review.status") == "invalid" and retry.int_at("version") == 1
    expect retry.json_at("review.unusable_valves") == `[{"name":"V","fault":"disputed"}]`
  })
}

test "when two engineers replace the same version of a plan, only one succeeds" with scenarios {
  with_server(() => {
    engineers = [field_with_plan().1, hire("ed", "engineer")]
    body = closing("", `{"nodes":["J"]}`, replaces: 1)
    statuses = simulate(
      only: [],
      () => tasks.map_index(2, i => engineers[i].put("/plans/repair", body).status()),
    )
    expect statuses.has(200) and statuses.has(409)
  })
}

test "a save of a deleted plan doesn't replace a new one of the same name" with scenarios {
  with_server(() => {
    (_, eve) = separator_field()
    expect eve.put("/plans/sep", closing("V1", replaces: 1)).int_at("version") == 2
    expect eve.delete("/plans/sep").status() == 204
    scenarios.kill()
    scenarios.start([])

    new = eve.put("/plans/sep", closing("V1", replaces: 0, description: "new"))
    for stale in [1, 2] {
      reply = eve.put("/plans/sep", closing("V1", replaces: stale))
      expect reply.status() == 409 and reply.text_at("error") == "stale_version"
    }

    expect new.int_at("version") == 3 and eve.get("/plans/sep").body == new.body
    expect eve.put("/plans/sep", closing("V1", replaces: 3)).int_at("version") == 4
  })
}

// `revise` starts from one of the saves so far, counting back from the last.
type Back = Int where 0 <= it < 4
type PlanStep = create | revise(Back) | delete | restart
type PlanSteps = List<PlanStep> where it.size <= 10

test "a save only ever replaces the plan that its author read" (steps: PlanSteps) with scenarios {
  with_server(() => {
    (_, eve) = separator_field()
    var versions: List<Int> = [1], is_there = true
    for step in steps {
      match step {
        :create | :revise(_) => {
          read: Int? = if step is :revise(back) { max(versions.size - 1 - back, 0) } else { none }
          version = read.map(at => versions[at]) else 0
          reply = eve.put("/plans/sep", closing("V1", replaces: version))
          is_fresh = if is_there { read == versions.size - 1 } else { read is none }
          expect reply.status() == if is_fresh { 200 } else { 409 }
          if is_fresh { versions.push(reply.int_at("version")) }
          is_there = is_there or is_fresh
        }
        :delete => {
          expect eve.delete("/plans/sep").status() == if is_there { 204 } else { 404 }
          is_there = false
        }
        :restart => scenarios.start([])
      }
    }
  })
}

test "a save that races a delete and a new plan never replaces that plan" with scenarios {
  with_server(() => {
    (eve, ed) = (separator_field().1, hire("ed", "engineer"))
    statuses = simulate(only: [], () => tasks.map_index(2, i => {
      if i == 0 {
        return eve.put("/plans/sep", closing("V1", replaces: 1, description: "stale")).status()
      }

      _ = ed.delete("/plans/sep")
      ed.put("/plans/sep", closing("V1", replaces: 0, description: "new")).status()
    }))

    expect statuses[1] == 200 and eve.get("/plans/sep").text_at("description") == "new"
  })
}
