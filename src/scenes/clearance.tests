// Waivers, polls, inboxes and releases.
import tasks
import server/scenarios { stored_rows, wait }
import ../main { with_server }
import ./calls {
  answer, create, log_in, open_poll, refusal, release, revise, violations, waive, waived,
}
import ./setup { create_radio_plan, early_camera, poll_for_yes, seat, with_crew }

test "only a rule's owner waives its violation, or withdraws the waiver" with scenarios {
  with_crew(crew => {
    _ = create(crew.controller, early_camera)
    for other in [crew.controller, crew.director, crew.payload] {
      expect refusal(waive(other, 1, 1, 0)) == "403 wrong_position"
    }

    expect waive(crew.thermal, 1, 1, 0, " ").status() == 400
    for id in [-1, 1] {
      expect refusal(waive(crew.thermal, 1, 1, id)) == "404 no_such_violation"
    }

    expect waive(crew.thermal, 1, 1, 0).text_at("waiver.signed.name") == "theo"
    expect crew.power.get("/plans/1").text_at("violations.0.waiver.reason") == "Within margins."
    expect refusal(waive(crew.thermal, 1, 1, 0)) == "409 already_waived"

    path = "/plans/1/waivers/0?revision=1"
    expect refusal(crew.director.delete(path)) == "403 wrong_position"
    expect crew.thermal.delete(path).status() == 204 and waived(crew.power) == [0]
    expect refusal(crew.thermal.delete(path)) == "409 not_waived"
  })
}

test "a waiver covers one violation in one exact plan" with scenarios {
  with_crew(crew => {
    images = `[{"at":0,"action":"take_image"},{"at":1,"action":"take_image"}]`
    _ = create(crew.controller, "[]")
    for _ in 0..2 { _ = create(crew.controller, images) }
    expect waive(crew.guidance, 2, 1, 0).status() == 200 and waived(crew.power) == [0, 1, 0]

    // The same script is still the same plan, but one that's changed and changed back isn't.
    expect revise(crew.controller, 2, 1, images).status() == 200 and waived(crew.power) == [0, 1, 0]
    _ = revise(crew.controller, 2, 1, "[]")
    expect revise(crew.controller, 2, 2, images).status() == 200 and waived(crew.power) == [0, 0, 0]
    expect refusal(waive(crew.guidance, 2, 1, 0)) == "409 stale_revision"

    // Nor is one that starts from another state, even with the same violations.
    expect waive(crew.guidance, 2, 3, 0).status() == 200
    _ = revise(crew.controller, 1, 1, `[{"at":0,"action":"point_earth"}]`)
    expect waived(crew.power) == [0, 0, 0]
    expect refusal(waive(crew.guidance, 2, 3, 0)) == "409 stale_revision"
  })
}

test "a condition that lasts into the next plan needs a waiver there too" with scenarios {
  with_crew(crew => {
    create_radio_plan(crew)
    second = create(crew.controller, `[{"at":5,"action":"radio_off"}]`, 600)
    expect violations(second) == ["radio_off_earth 0 5"]

    expect waive(crew.comms, 1, 1, 0).status() == 200
    poll_for_yes(crew, 1, from: [:power, :comms])
    expect release(crew.director, 1, 1).status() == 200
    expect refusal(open_poll(crew.director, 2, 1)) == "409 open_violations"
  })
}

test "a discarded plan's reasons don't stay in the store" with scenarios {
  with_crew(crew => {
    _ = create(crew.controller, early_camera)
    _ = waive(crew.thermal, 1, 1, 0)
    expect stored_rows("reasons").size == 1
    expect crew.controller.delete("/plans/1?revision=1").status() == 204
    expect stored_rows("reasons").size == 0
  })
}

test "the director polls the affected positions once every violation is waived" with scenarios {
  with_crew(crew => {
    _ = create(crew.controller, early_camera)
    expect refusal(open_poll(crew.director, 1, 1)) == "409 open_violations"
    _ = waive(crew.thermal, 1, 1, 0)
    expect refusal(answer(crew.power, 1, 1)) == "409 no_poll"
    expect refusal(open_poll(crew.controller, 1, 1)) == "403 wrong_position"
    expect open_poll(crew.director, 1, 1).int_at("positions.size") == 4
    expect refusal(open_poll(crew.director, 1, 1)) == "409 poll_open"

    for other in [crew.director, crew.controller, crew.comms] {
      expect refusal(answer(other, 1, 1)) == "403 not_polled"
    }

    expect crew.power.post("/plans/1/answers", `{"revision":1}`).status() == 400
    expect refusal(answer(crew.power, 1, 2)) == "409 stale_revision"
    for vote in ["yes", "no"] {
      expect answer(crew.power, 1, 1, vote).text_at("positions.0.answer.vote") == vote
    }
  })
}

test "a poll ends when a waiver is withdrawn, or the plan or its start changes" with scenarios {
  with_crew(crew => {
    _ = create(crew.controller, "[]")
    _ = create(crew.controller, early_camera)
    _ = waive(crew.thermal, 2, 1, 0)
    _ = open_poll(crew.director, 2, 1)
    expect answer(crew.power, 2, 1).contains(`"vote"`)

    _ = match each("withdraw", "revise", "recheck") {
      "withdraw" => crew.thermal.delete("/plans/2/waivers/0?revision=1")
      "revise" => revise(crew.controller, 2, 1, early_camera, 1_201)
      else => revise(crew.controller, 1, 1, "[]", 1_201)
    }

    plan = crew.power.get("/plans/2")
    revision = plan.int_at("revision")
    expect not plan.contains(`"poll"`) and refusal(answer(crew.power, 2, revision)) == "409 no_poll"
    _ = waive(crew.thermal, 2, revision, 0)
    reopened = open_poll(crew.director, 2, revision)
    expect reopened.status() == 200 and not reopened.contains(`"vote"`)
  })
}

test "a specialist's inbox has their open violations, and the polls that wait for them"
    with scenarios {
  with_crew(crew => {
    _ = create(crew.controller, "[]")
    _ = create(crew.controller, `[{"at":5,"action":"camera_on"}]`)
    for (owner, id, rule) in [
      (crew.thermal, 0, "cold_camera"),
      (crew.payload, 1, "sun_in_camera"),
    ] {
      inbox = owner.get("/inbox")
      expect inbox.int_at("plans.size") == 1 and inbox.int_at("plans.0.number") == 2
      expect inbox.int_at("plans.0.violations.size") == 1
      expect inbox.int_at("plans.0.violations.0.id") == id
        and inbox.text_at("plans.0.violations.0.rule") == rule
      _ = waive(owner, 2, 1, id)
      expect owner.get("/inbox").int_at("plans.size") == 0
    }

    _ = open_poll(crew.director, 2, 1)
    expect crew.power.get("/inbox").json_at("plans.0.needs_answer") == "true"
    _ = answer(crew.power, 2, 1)
    for done in [crew.power, crew.guidance] { expect done.get("/inbox").int_at("plans.size") == 0 }
    expect crew.admin.get("/inbox").status() == 403
  })
}

test "release needs a yes from every affected position, and silence is a no" with scenarios {
  with_crew(crew => {
    _ = create(crew.controller, early_camera)
    _ = waive(crew.thermal, 1, 1, 0)
    expect refusal(release(crew.director, 1, 1)) == "409 no_poll"
    _ = open_poll(crew.director, 1, 1)
    for specialist in [crew.power, crew.guidance, crew.payload] { _ = answer(specialist, 1, 1) }

    // Neither a waiver nor the passing of time is a yes.
    wait(7 * 24h)
    expect crew.director.get("/plans/1").json_at("poll.holdouts") == `["thermal"]`
    expect refusal(release(crew.director, 1, 1)) == "409 not_ready"
    for vote in ["yes", "no"] { _ = answer(crew.thermal, 1, 1, vote) }
    expect refusal(release(crew.director, 1, 1)) == "409 not_ready"
    expect refusal(crew.director.get("/plans/1/release")) == "409 not_released"

    _ = answer(crew.thermal, 1, 1)
    expect refusal(release(crew.controller, 1, 1)) == "403 wrong_position"
    expect refusal(release(crew.director, 1, 2)) == "409 stale_revision"
    expect release(crew.director, 1, 1).int_at("commands.size") == 4
    expect crew.director.get("/plans/1").text_at("status") == "released"
  })
}

test "plans are released in order, as command lists that never change" with scenarios {
  with_crew(crew => {
    _ = create(crew.controller, "[]", 500)
    _ = create(crew.controller, `[{"at":7,"action":"point_earth"}]`)
    poll_for_yes(crew, 1)
    poll_for_yes(crew, 2, from: [:power, :guidance])
    expect refusal(release(crew.director, 2, 1)) == "409 out_of_order"
    for number in 1..=2 { expect release(crew.director, number, 1).status() == 200 }

    (list, plan) = (crew.payload.get("/plans/2/release"), crew.payload.get("/plans/2"))
    expect list.json_at("commands") == `[{"mission_time":507,"action":"point_earth"}]`
    expect crew.admin.get("/plans/2/release").status() == 403
    for number in 1..=2 {
      for reply in [
        revise(crew.controller, number, 1, "[]", 9),
        crew.director.delete("/plans/{number}?revision=1"),
        answer(crew.power, number, 1, "no"),
        release(crew.director, number, 1),
      ] {
        expect refusal(reply) == "409 released"
      }
    }

    crew.relieve(:power)
    expect crew.payload.get("/plans/2/release").body == list.body
    expect crew.payload.get("/plans/2").body == plan.body
  })
}

// `simulate` runs these many times. With `only: []`, just the order of the server's tasks changes.
test "when a release races with a no or a revision, exactly one of them happens" with scenarios {
  with_crew(crew => {
    _ = create(crew.controller, "[]")
    poll_for_yes(crew, 1)
    is_vote = each(true, false)
    statuses = simulate(only: [], () => tasks.map_index(2, i => {
      if i == 0 { return release(crew.director, 1, 1).status() }
      if is_vote { return answer(crew.power, 1, 1, "no").status() }
      revise(crew.controller, 1, 1, early_camera).status()
    }))

    expect statuses.sorted() == [200, 409]
    expect (crew.director.get("/plans/1/release").status() == 200) == (statuses[0] == 200)
  })
}

// This seats only two people, since a shorter scene is tried in more orders.
test "a waiver that races with a change to the preceding plan never outlasts it" with scenarios {
  with_server(() => {
    admin = log_in("admin")
    (controller, thermal) = (seat(admin, "cora", "controller"), seat(admin, "theo", "thermal"))
    _ = create(controller, "[]")
    _ = create(controller, early_camera)
    _ = simulate(only: [], () => tasks.map_index(2, i => {
      if i == 0 { waive(thermal, 2, 1, 0) } else { revise(controller, 1, 1, "[]", 9) }
    }))

    expect thermal.get("/plans/2").int_at("revision") == 2 and waived(thermal) == [0, 0]
  })
}

// This tries a crash, a power loss, a full disk and a failed sync at each write in turn.
test "whatever fails, a release is kept, and a revision is saved together with its rechecks"
    with scenarios {
  with_crew(crew => {
    for _ in 0..3 { _ = create(crew.controller, "[]") }
    for number in 1..=3 { poll_for_yes(crew, number) }
    send = [
      crew.director.with_header("idempotency-key", "a"),
      crew.controller.with_header("idempotency-key", "b"),
    ]
    (released, revised) =
      simulate(() => (release(send[0], 1, 1), revise(send[1], 2, 1, early_camera)))

    if released.end is :status(200) { expect crew.power.get("/plans/1/release").status() == 200 }
    (second, third) = (crew.power.get("/plans/2"), crew.power.get("/plans/3"))
    if revised.end is :status(200) { expect second.int_at("revision") == 2 }
    expect third.json_at("start") == second.json_at("end")
    expect third.contains(`"vote"`) == (second.int_at("revision") == 1)

    // A client that got no reply tries again.
    expect release(send[0], 1, 1).status() == 200
    expect revise(send[1], 2, 1, early_camera).int_at("revision") == 2
  })
}
