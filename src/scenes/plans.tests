// Writing, revising, discarding and showing plans.
import json
import tasks
import server/scenarios { Reply, TestClient }
import ./calls { create, join, refusal, release, revise, violations }
import ./setup { create_radio_plan, early_camera, poll_for_yes, with_crew }

test "a plan is checked from where the preceding one ends" with scenarios {
  with_crew(crew => {
    first = create(crew.controller, early_camera)
    expect first.status() == 201 and first.int_at("violations.size") == 1
    expect first.text_at("violations.0.rule") == "cold_camera"
    expect first.text_at("violations.0.owner") == "thermal"
    expect first.json_at("affected") == `["power","thermal","guidance","payload"]`

    second = create(crew.controller, early_camera)
    expect second.json_at("start") == first.json_at("end")
    expect second.int_at("start.mission_time") == 1_200 and second.int_at("violations.size") == 0
    expect crew.power.get("/plans/2").body == second.body
  })
}

test "only a controller writes a plan, and only the crew reads one" with scenarios {
  with_crew(crew => {
    expect refusal(create(crew.director, "[]")) == "403 wrong_position"
    expect refusal(create(crew.admin, "[]")) == "403 no_position"
    expect create(crew.controller, "[]").status() == 201
    expect refusal(join("stranger").client.get("/plans/1")) == "403 no_position"
    expect crew.director.get("/plans/2").status() == 404
  })
}

test "commands have to be known, in order and inside the plan" with scenarios {
  with_crew(crew => {
    for commands in [
      `[{"at":0,"action":"self_destruct"}]`,
      `[{"at":-1,"action":"radio_on"}]`,
      `[{"at":1200,"action":"radio_on"}]`,
      `[{"at":5,"action":"radio_on"},{"at":5,"action":"radio_off"}]`,
      `[{"at":5,"action":"radio_on"},{"at":4,"action":"radio_off"}]`,
    ] {
      reply = create(crew.controller, commands)
      expect reply.status() == 400 and reply.text_at("field").starts_with("commands")
    }

    for duration in [0, 2_592_001] {
      expect create(crew.controller, "[]", duration).status() == 400
    }

    expect create(crew.controller, `[{"at":1199,"action":"radio_on"}]`).int_at("number") == 1
  })
}

fn create_titled(by: TestClient, title: Str) -> Reply {
  by.post("/plans", "\{\"title\":{json.quote(title)},\"duration\":60,\"commands\":[]}")
}

test "a new title can't be blank, or have a control character" with scenarios {
  with_crew(crew => {
    for title in ["   ", "\n", "a\u{0}", "two\nlines"] {
      reply = create_titled(crew.controller, title)
      expect reply.status() == 400 and reply.text_at("field") == "title"
    }

    created = create_titled(crew.controller, " Día 1 ")
    expect created.status() == 201 and created.int_at("number") == 1
    expect crew.power.get("/plans/1").text_at("title") == " Día 1 "
  })
}

test "a title's limit is in bytes, DEL is a control character, and Unicode spaces are blank"
    with scenarios {
  with_crew(crew => {
    longest = "é".repeat(100)
    expect create_titled(crew.controller, longest).status() == 201
    expect crew.power.get("/plans/1").text_at("title") == longest
    for title in [longest + "x", "a\u{7f}", "\u{a0}\u{200b}"] {
      reply = create_titled(crew.controller, title)
      expect reply.status() == 400 and reply.text_at("field") == "title"
    }
  })
}

test "at most 100 plans wait for release" with scenarios {
  with_crew(crew => {
    for _ in 0..100 { expect create(crew.controller, "[]").status() == 201 }
    expect refusal(create(crew.controller, "[]")) == "409 too_many_plans"
    poll_for_yes(crew, 1)
    _ = release(crew.director, 1, 1)
    expect create(crew.controller, "[]").status() == 201
  })
}

test "plans are listed in pages, and each can be stepped through" with scenarios {
  with_crew(crew => {
    for _ in 0..3 { _ = create(crew.controller, early_camera) }
    page = crew.power.get("/plans?limit=2")
    expect page.int_at("plans.size") == 2 and page.int_at("plans.0.number") == 3
    rest = crew.power.get("/plans?from={page.text_at("next")}")
    expect rest.int_at("plans.size") == 1 and rest.int_at("plans.0.violations") == 1

    steps = crew.power.get("/plans/1/steps")
    expect steps.int_at("steps.size") == 4 and steps.text_at("steps.2.action") == "camera_on"
    expect steps.int_at("steps.2.craft.camera_millicelsius") == -12_000
    for path in ["/plans", "/plans/1/steps"] { expect crew.admin.get(path).status() == 403 }
  })
}

// The same as `early_camera`, but it waits for the heater.
fn warm_camera() -> Text { early_camera.replace("400", "1000") }

test "a rule's owner may correct a plan, and other specialists may not" with scenarios {
  with_crew(crew => {
    _ = create(crew.controller, early_camera)
    for other in [crew.power, crew.director] {
      expect refusal(revise(other, 1, 1, warm_camera())) == "403 wrong_position"
    }

    corrected = revise(crew.thermal, 1, 1, warm_camera())
    expect corrected.int_at("revision") == 2 and corrected.int_at("violations.size") == 0
    expect corrected.text_at("written.name") == "theo"
    expect refusal(revise(crew.controller, 1, 1, "[]")) == "409 stale_revision"
    expect revise(crew.controller, 1, 2, warm_camera()).body == corrected.body
    expect revise(crew.controller, 2, 1, "[]").status() == 404
  })
}

test "a specialist's correction may change anything, and then the plan is no longer theirs to revise"
    with scenarios {
  with_crew(crew => {
    create_radio_plan(crew)
    corrected = revise(crew.comms, 1, 1, `[{"at":0,"action":"heater_on"}]`, 900)
    expect corrected.status() == 200 and corrected.int_at("revision") == 2
    expect corrected.int_at("duration") == 900 and violations(corrected) == []
    expect corrected.json_at("affected") == `["power","thermal"]`
    expect refusal(revise(crew.comms, 1, 2, "[]", 900)) == "403 wrong_position"
  })
}

test "later plans are checked again when their start changes, and only then" with scenarios {
  with_crew(crew => {
    _ = create(crew.controller, "[]", 9_000)
    for _ in 0..2 { _ = create(crew.controller, "[]", 9_000) }

    // The heater is off again in time for the camera to cool and the battery to fill.
    _ = revise(
      crew.controller,
      1,
      1,
      `[{"at":0,"action":"heater_on"},{"at":60,"action":"heater_off"}]`,
      9_000,
    )
    expect crew.power.get("/plans/2").int_at("revision") == 1

    _ = revise(crew.controller, 1, 2, `[{"at":8999,"action":"heater_on"}]`, 9_000)
    for number in [2, 3] {
      later = crew.power.get("/plans/{number}")
      expect later.int_at("revision") == 2 and later.text_at("cause") == "rechecked"
      expect later.text_at("violations.0.rule") == "hot_camera"
    }
  })
}

test "when two people revise the same revision, only one succeeds" with scenarios {
  with_crew(crew => {
    _ = create(crew.controller, early_camera)
    authors = [crew.controller, crew.thermal]
    statuses = simulate(
      only: [],
      () => tasks.map_index(2, i => revise(authors[i], 1, 1, "[]", 60 + i).status()),
    )
    expect statuses.sorted() == [200, 409]
  })
}

test "when a plan is discarded, the next one takes its place and is checked again" with scenarios {
  with_crew(crew => {
    for _ in 0..2 { _ = create(crew.controller, early_camera) }
    expect refusal(crew.thermal.delete("/plans/1?revision=1")) == "403 wrong_position"
    expect refusal(crew.controller.delete("/plans/1?revision=2")) == "409 stale_revision"
    expect crew.controller.delete("/plans/1?revision=1").status() == 204
    expect crew.controller.get("/plans/1").status() == 404

    moved = crew.controller.get("/plans/2")
    expect moved.int_at("start.mission_time") == 0
      and moved.text_at("violations.0.rule") == "cold_camera"
    expect crew.director.delete("/plans/2?revision=2").status() == 204
    expect create(crew.controller, "[]").int_at("number") == 3
  })
}
