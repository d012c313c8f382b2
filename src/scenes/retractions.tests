// Retracting a report.
import tasks
import server/scenarios { kill, start }
import ../craft { Craft }
import ./calls {
  acknowledge, answer, bodies, create, preview, refusal, release, report, retract, snapshot,
  warnings,
}
import ./setup { basis, poll_for_yes, release_idle, seat, weak_battery, with_crew, with_pass }

test "any controller may retract a report with the wrong time, so that the true one is taken"
    with scenarios {
  with_pass(crew => {
    wrong = report(crew.controller, 4_000, weak_battery)
    expect wrong.json_at("rechecked") == "[2,3]" and not wrong.contains("retraction")
    expect warnings(wrong) == ["1 low_battery power 1 5950 50"]
    expect refusal(report(crew.controller, 1_000, weak_battery)) == "409 too_old"

    retracted = retract(seat(crew.admin, "carl", "controller"), 1, "It was 1000.")
    expect retracted.status() == 200 and retracted.text_at("retraction.reason") == "It was 1000."
    expect retracted.text_at("retraction.signed.name") == "carl"
    expect retracted.json_at("retraction.rechecked") == "[2,3]"
    expect retracted.body.replace(`,"retraction":` + retracted.json_at("retraction"), "")
      == wrong.body
    for number in [2, 3] { expect basis(crew, number) == (3, "rechecked", 720_000) }
    expect warnings(crew.power.get("/inbox")) == []

    right = report(crew.controller, 1_000, weak_battery)
    expect right.int_at("number") == 2 and right.json_at("rechecked") == "[2]"
    expect crew.power.get("/telemetry").json_at("reports") == "[{right.body},{retracted.body}]"
  })
}

test "a retraction has to be a controller's, of the latest report, with a reason" with scenarios {
  with_pass(crew => {
    for _ in 0..2 { _ = report(crew.controller, 1_000, weak_battery) }
    for number in [2, 9] {
      expect refusal(retract(crew.admin, number)) == "403 no_position"
    }

    expect refusal(retract(crew.director, 9)) == "404 not_found"
    for number in [1, 2] {
      expect refusal(retract(crew.director, number)) == "403 wrong_position"
    }

    expect refusal(retract(crew.controller, 1)) == "409 stale_report"
    expect crew.controller.post("/telemetry/2/retraction", `{}`).status() == 400
    for reason in ["", " ", "r".repeat(2_001)] {
      expect retract(crew.controller, 2, reason).status() == 400
    }

    expect retract(crew.controller, 2, "Sent twice.").status() == 200
    expect refusal(retract(crew.controller, 2, "Reworded.")) == "409 already_retracted"
    expect refusal(retract(crew.director, 2)) == "403 wrong_position"
    expect crew.power.get("/telemetry/2").text_at("retraction.reason") == "Sent twice."
  })
}

test "a retraction brings back the earlier report's open warning" with scenarios {
  with_pass(crew => {
    _ = report(crew.controller, 1_000, weak_battery)
    _ = report(crew.controller, 6_000)
    expect warnings(crew.power.get("/inbox")) == []

    expect retract(crew.controller, 2).json_at("retraction.rechecked") == "[2]"
    expect basis(crew, 2) == (4, "rechecked", 663_400) and basis(crew, 3) == (1, "written", 720_000)
    expect crew.power.get("/plans/3").json_at("poll.holdouts") == "[]"
    expect warnings(crew.power.get("/inbox")) == ["1 low_battery power 1 2950 254"]

    poll_for_yes(crew, 2, 4)
    expect refusal(release(crew.director, 2, 4)) == "409 open_warnings"
    expect acknowledge(crew.power, 1, "low_battery").status() == 200
    expect release(crew.director, 2, 4).status() == 200
  })
}

test "the earlier report counts again, with its acknowledgements, until it's retracted in turn"
    with scenarios {
  with_pass(crew => {
    _ = report(crew.controller, 1_000, weak_battery)
    _ = acknowledge(crew.power, 1, "low_battery")
    _ = report(crew.controller, 5_900, Craft { battery_joules: 100_000 })
    expect retract(crew.controller, 2).json_at("retraction.rechecked") == "[2,3]"
    for specialist in [crew.power, crew.thermal, crew.guidance, crew.payload, crew.comms] {
      expect warnings(specialist.get("/inbox")) == []
    }

    expect refusal(acknowledge(crew.power, 2, "low_battery")) == "409 stale_report"
    expect refusal(acknowledge(crew.power, 1, "low_battery")) == "409 already_acknowledged"
    expect refusal(preview(crew.power, 999, weak_battery)) == "409 too_old"
    same = preview(crew.power, 1_000, weak_battery)
    expect same.json_at("rechecked") == "[]"
      and warnings(same) == ["3 low_battery power 1 2950 254"]

    expect retract(crew.controller, 1).json_at("retraction.rechecked") == "[2]"
    expect basis(crew, 2) == (5, "rechecked", 720_000)
    expect preview(crew.power, 999, weak_battery).status() == 200

    everything = ["/plans/1", "/plans/2", "/plans/3", "/telemetry/1", "/telemetry/2", "/inbox"]
    before = bodies(crew.power, everything)
    kill()
    start([])
    expect bodies(crew.power, everything) == before
  })
}

test "a retracted report keeps its warning, which is in no inbox and blocks no release"
    with scenarios {
  with_pass(crew => {
    _ = report(crew.controller, 0, Craft { radio_on: true })
    expect refusal(release(crew.director, 2, 1)) == "409 open_warnings"
    expect retract(crew.controller, 1).json_at("retraction.rechecked") == "[]"

    shown = crew.power.get("/telemetry/1")
    expect warnings(shown) == ["1 radio_off_earth comms 1 0 120"]
      and not shown.contains("acknowledgement")
    expect warnings(crew.comms.get("/inbox")) == []
    expect release(crew.director, 2, 1).status() == 200
  })
}

test "a retraction rechecks a plan that was written after the report" with scenarios {
  with_crew(crew => {
    _ = report(crew.controller, 0, Craft { battery_joules: 500_000 })
    _ = create(crew.controller, "[]", 600)
    retracted = retract(crew.controller, 1)
    expect retracted.json_at("retraction.rechecked") == "[1]"
      and retracted.json_at("rechecked") == "[]"
    expect basis(crew, 1) == (2, "rechecked", 720_000)
  })
}

test "a retraction stands if its signer leaves, and they can't see it by repeating it"
    with scenarios {
  with_pass(crew => {
    _ = report(crew.controller, 1_000, weak_battery)
    controller = crew.controller.with_header("idempotency-key", "a")
    retracted = retract(controller, 1)
    crew.relieve(:controller)
    expect crew.power.get("/telemetry/1").body == retracted.body
    expect refusal(retract(controller, 1)) == "409 already_done"
  })
}

test "a report isn't retracted if a released plan would carry its mistake into the next"
    with scenarios {
  with_pass(crew => {
    if each(true, false) { _ = report(crew.controller, 1_000, weak_battery) }
    wrong = report(crew.controller, 6_000, Craft { battery_joules: 300_000 }).int_at("number")
    release_idle(crew, 2)

    // A plan that's written later would start from the mistake too.
    if each(true, false) {
      expect crew.director.delete("/plans/3?revision=2").status() == 204
    }

    everything = ["/plans/2", "/plans/3", "/telemetry", "/inbox"]
    before = bodies(crew.power, everything)
    expect refusal(retract(crew.controller, wrong)) == "409 released_since"
    expect bodies(crew.power, everything) == before
    expect report(crew.controller, 6_000).json_at("end") == snapshot(6_600)
  })
}

test "a report is retracted if the plans released since end the same without it" with scenarios {
  with_pass(crew => {
    if each(true, false) { _ = report(crew.controller, 1_000, weak_battery) }
    wrong = report(crew.controller, 6_000, Craft { battery_joules: 600_000 }).int_at("number")
    _ = create(crew.controller, "[]", 600)

    // It takes two plans to fill the battery.
    release_idle(crew, 2)
    expect refusal(retract(crew.controller, wrong)) == "409 released_since"
    release_idle(crew, 3)

    plans = ["/plans/2", "/plans/2/release", "/plans/3", "/plans/4"]
    before = bodies(crew.power, plans)
    expect retract(crew.controller, wrong).json_at("retraction.rechecked") == "[]"
    expect bodies(crew.power, plans) == before
  })
}

test "a report isn't retracted if a released plan would then break a rule without a waiver"
    with scenarios {
  with_crew(crew => {
    // The plan ends with a full battery from any of these. Only a waiver for the lowest covers all
    // that it breaks from the first.
    joules = each(720_000, 200_000, 50_000)
    for battery_joules in [100_000, joules] {
      _ = report(crew.controller, 0, Craft { battery_joules })
    }

    _ = create(crew.controller, "[]", 9_000)
    release_idle(crew, 1)

    reply = retract(crew.controller, 2)
    if joules == 50_000 {
      expect reply.status() == 200
    } else {
      expect refusal(reply) == "409 released_since"
    }
  })
}

test "a report isn't retracted if it got a released plan past a specialist's no" with scenarios {
  with_crew(crew => {
    _ = create(
      crew.controller,
      `[{"at":0,"action":"point_earth"},{"at":590,"action":"point_sun"}]`,
      600,
    )
    poll_for_yes(crew, 1, from: [:power, :guidance])
    expect release(crew.director, 1, 1).status() == 200

    is_commanded = each(false, true)
    _ = create(
      crew.controller,
      if is_commanded { `[{"at":0,"action":"point_sun"}]` } else { "[]" },
      600,
    )
    poll_for_yes(crew, 2)
    expect answer(crew.guidance, 2, 1, "no").status() == 200
    _ = report(crew.controller, 600)
    poll_for_yes(crew, 2, 2)
    if is_commanded { _ = answer(crew.guidance, 2, 2) }
    expect release(crew.director, 2, 2).status() == 200

    everything = ["/plans/2", "/plans/2/release", "/telemetry", "/inbox"]
    before = bodies(crew.guidance, everything)
    reply = retract(crew.controller, 1)
    if is_commanded {
      expect reply.status() == 200
    } else {
      expect refusal(reply) == "409 released_since" and bodies(crew.guidance, everything) == before
    }
  })
}

test "a retraction goes back past retracted reports, and past plans released before the mistake"
    with scenarios {
  with_pass(crew => {
    _ = report(crew.controller, 6_000, Craft { battery_joules: 300_000 })
    release_idle(crew, 2)
    for number in [2, 3] {
      _ = report(crew.controller, 6_600)
      expect retract(crew.controller, number).json_at("retraction.rechecked") == "[3]"
    }

    expect basis(crew, 3) == (6, "rechecked", 396_000)
    expect refusal(preview(crew.power, 5_999)) == "409 too_old"
    expect refusal(retract(crew.controller, 1)) == "409 released_since"
  })
}

test "when a retraction races with another, or with a release from its report, just one happens"
    with scenarios {
  with_pass(crew => {
    carl = seat(crew.admin, "carl", "controller")
    for battery_joules in [720_000, 300_000] {
      _ = report(crew.controller, 6_000, Craft { battery_joules })
    }

    poll_for_yes(crew, 2, 2)
    is_release = each(true, false)
    statuses = simulate(only: [], () => tasks.map_index(2, i => {
      if i == 0 { return retract(crew.controller, 2).status() }
      if is_release { release(crew.director, 2, 2).status() } else { retract(carl, 2).status() }
    }))

    expect statuses.sorted() == [200, 409]
    expect not crew.power.get("/telemetry/1").contains("retraction")
  })
}

test "a report that races with a retraction is the one that counts" with scenarios {
  with_pass(crew => {
    _ = report(crew.controller, 0, Craft { radio_on: true })
    _ = simulate(only: [], () => tasks.map_index(2, i => {
      if i == 0 {
        retract(crew.controller, 1)
      } else {
        report(crew.controller, 1_000, weak_battery)
      }
    }))

    expect warnings(crew.power.get("/inbox")) == ["2 low_battery power 1 2950 254"]
    expect basis(crew, 2) == (2, "rechecked", 663_400)
  })
}

test "whatever fails, a retraction is saved once, and together with its rechecks" with scenarios {
  with_pass(crew => {
    _ = report(crew.controller, 1_000, weak_battery)
    controller = crew.controller.with_header("idempotency-key", "a")
    reply = simulate(() => retract(controller, 1))

    is_saved = crew.power.get("/telemetry/1").contains("retraction")
    if reply.end is :status(200) { expect is_saved }
    expect crew.power.get("/plans/2").int_at("revision") == if is_saved { 3 } else { 2 }
    expect warnings(crew.power.get("/inbox")).is_empty() == is_saved
    expect retract(controller, 1).json_at("retraction.rechecked") == "[2]"
  })
}
