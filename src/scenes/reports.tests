// Telemetry reports, their previews, and the warnings that they give.
import json
import tasks
import server/scenarios { kill, start }
import ../craft { Craft }
import ../position { Position }
import ../views { PlanView }
import ./calls {
  acknowledge, bodies, create, preview, refusal, release, report, snapshot, waive, waived, warnings,
}
import ./setup { poll_for_yes, weak_battery, with_crew, with_pass }

test "a report that's as predicted changes no plan" with scenarios {
  with_pass(crew => {
    craft = Craft { ..weak_battery, battery_joules: 607_200 }
    reply = report(crew.controller, 1_000, craft)
    expect reply.status() == 201 and reply.int_at("number") == 1
    expect reply.int_at("mission_time") == 1_000 and reply.json_at("craft") == json.encode(craft)
    expect reply.text_at("signed.name") == "cora" and reply.json_at("end") == snapshot(6_000)
    expect warnings(reply) == [] and reply.json_at("rechecked") == "[]"
    expect crew.payload.get("/telemetry/1").body == reply.body
    expect release(crew.director, 2, 1).status() == 200
  })
}

test "a weak battery is warned of, and rechecks just the plan whose start it changes"
    with scenarios {
  with_pass(crew => {
    untouched = ["/plans/1", "/plans/1/release", "/plans/1/steps", "/plans/3"]
    before = bodies(crew.power, untouched)
    reply = report(crew.controller, 1_000, weak_battery)
    expect reply.json_at("end") == snapshot(6_000, Craft { battery_joules: 663_400 })
    expect reply.json_at("rechecked") == "[2]"
    expect warnings(reply) == ["1 low_battery power 1 2950 254"]

    second = crew.power.get("/plans/2")
    expect second.int_at("revision") == 2 and second.text_at("cause") == "rechecked"
    expect second.json_at("start") == reply.json_at("end") and not second.contains(`"poll"`)
    expect bodies(crew.power, untouched) == before
  })
}

test "only the seconds beyond a waived violation are warned of" with scenarios {
  with_crew(crew => {
    _ = create(crew.controller, `
      [{"at":0,"action":"heater_on"},{"at":1,"action":"point_target"},
       {"at":900,"action":"camera_on"},{"at":1050,"action":"take_image"}]
      `)
    _ = waive(crew.thermal, 1, 1, 0)
    poll_for_yes(crew, 1, from: [:power, :thermal, :guidance, :payload])
    expect release(crew.director, 1, 1).status() == 200

    craft = Craft {
      battery_joules: 667_700,
      camera_millicelsius: -10_000,
      pointing: :target,
      heater_on: true,
    }

    expect warnings(report(crew.controller, 500, craft)) == []
    colder = report(crew.controller, 500, Craft { ..craft, camera_millicelsius: -11_000 })
    expect colder.json_at("end") == snapshot(1_200, Craft {
      ..craft,
      battery_joules: 588_700,
      camera_millicelsius: 3_000,
      camera_on: true,
    })

    expect warnings(colder) == ["2 cold_camera thermal 1 1000 50"]
  })
}

test "before any release, a report says where whichever plan comes first starts" with scenarios {
  with_crew(crew => {
    craft = Craft { battery_joules: 500_000 }
    expect refusal(report(crew.controller, 1)) == "409 too_new"
    expect report(crew.controller, 0, craft).json_at("end") == snapshot(0, craft)
    for joules in [500_000, 596_000] {
      plan = create(crew.controller, "[]", 600)
      expect plan.int_at("start.craft.battery_joules") == joules and plan.int_at("revision") == 1
    }

    expect refusal(report(crew.controller, 1)) == "409 too_new"
    expect crew.controller.delete("/plans/1?revision=1").status() == 204
    moved = crew.power.get("/plans/2")
    expect moved.int_at("revision") == 2 and moved.json_at("start") == snapshot(0, craft)
  })
}

test "a forecast runs across released plans, and changes neither" with scenarios {
  with_pass(crew => {
    _ = report(crew.controller, 1_000, weak_battery)
    expect refusal(release(crew.director, 2, 2)) == "409 no_poll"
    poll_for_yes(crew, 2, 2)
    expect refusal(release(crew.director, 2, 2)) == "409 open_warnings"
    expect acknowledge(crew.power, 1, "low_battery").status() == 200
    expect release(crew.director, 2, 2).status() == 200

    reply = report(crew.controller, 5_900, Craft { battery_joules: 100_000 })
    expect reply.json_at("end") == snapshot(6_600, Craft { battery_joules: 212_000 })
    expect reply.json_at("rechecked") == "[3]"
    expect warnings(reply) == ["2 low_battery power 1 5900 700"]
      and not reply.contains("acknowledgement")

    (second, third) =
      (crew.power.get("/plans/2"), json.decode<PlanView>(crew.power.get("/plans/3").body))
    expect third.revision == 2
      and third.violations.map(it => (it.rule, it.from, it.until)) == [(:low_battery, 0, 25)]
    expect second.int_at("start.craft.battery_joules") == 663_400
      and second.json_at("end") == snapshot(6_600)
    expect refusal(acknowledge(crew.power, 1, "low_battery")) == "409 stale_report"

    everything = ["/plans/1", "/plans/2", "/plans/3", "/telemetry/1", "/telemetry/2"]
    before = bodies(crew.power, everything)
    kill()
    start([])
    expect bodies(crew.power, everything) == before

    expect crew.controller.delete("/plans/3?revision=2").status() == 204
    expect crew.power.get("/telemetry/2").body == reply.body
  })
}

test "a report has to be a controller's, whole, in range and in order" with scenarios {
  with_pass(crew => {
    expect refusal(report(crew.director, 1_000)) == "403 wrong_position"
    for (part, replacement) in [
      (`"battery_joules":720000,`, ""),
      (`"camera_millicelsius":-20000,`, ""),
      (`"pointing":"sun",`, ""),
      (`"slew_seconds_left":0,`, ""),
      (`"heater_on":false,`, ""),
      (`"camera_on":false,`, ""),
      (`,"radio_on":false`, ""),
      ("720000", "720001"),
      ("-20000", "-20001"),
      (`left":0`, `left":121`),
      (`time":0`, `time":-1`),
    ] {
      body = snapshot(0).replace(part, replacement)
      expect crew.controller.post("/telemetry", body).status() == 400
      expect crew.director.post("/telemetry/preview", body).status() == 400
    }

    for time in [6_001, Int.max_value()] {
      expect refusal(report(crew.controller, time)) == "409 too_new"
      expect refusal(preview(crew.director, time)) == "409 too_new"
    }

    expect report(crew.controller, 6_000).int_at("number") == 1
    expect refusal(report(crew.controller, 5_999)) == "409 too_old"
    expect refusal(preview(crew.director, 5_999)) == "409 too_old"
  })
}

test "at most 100 released plans may end after a report" with scenarios {
  with_crew(crew => {
    for number in 1..=101 {
      _ = create(crew.controller, "[]", 10)
      poll_for_yes(crew, number)
      expect release(crew.director, number, 1).status() == 200
    }

    _ = create(crew.controller, "[]", 10)  // One that's waiting doesn't count.
    expect refusal(report(crew.controller, 9)) == "409 too_old"
    expect report(crew.controller, 10).int_at("end.mission_time") == 1_010
  })
}

test "reports are listed in pages, newest first" with scenarios {
  with_crew(crew => {
    expect crew.power.get("/telemetry").json_at("reports") == "[]"
    sent = List.filled_by(3, _ => report(crew.controller, 0).body)
    page = crew.power.get("/telemetry?limit=2")
    expect page.json_at("reports") == "[{sent[2]},{sent[1]}]"
    expect crew.power.get("/telemetry?from={page.text_at("next")}").json_at("reports")
      == "[{sent[0]}]"
    for number in [0, 4] {
      expect refusal(crew.power.get("/telemetry/{number}")) == "404 not_found"
    }
  })
}

test "a preview shows what a report would do, and changes nothing" with scenarios {
  with_pass(crew => {
    everything = ["/plans/1", "/plans/2", "/plans/3", "/telemetry", "/inbox"]
    before = bodies(crew.power, everything)
    previewed = preview(crew.thermal, 1_000, weak_battery)
    expect previewed.status() == 200 and warnings(previewed) == ["1 low_battery power 1 2950 254"]
    expect bodies(crew.power, everything) == before

    reply = report(crew.controller, 1_000, weak_battery)
    for field in ["end", "warnings", "rechecked"] {
      expect previewed.json_at(field) == reply.json_at(field)
    }
  })
}

test "a warning is in its owner's inbox, and blocks a release, until they acknowledge it"
    with scenarios {
  with_pass(crew => {
    reply = report(crew.controller, 0, Craft { radio_on: true })
    expect warnings(reply) == ["1 radio_off_earth comms 1 0 120"]
      and reply.json_at("rechecked") == "[]"
    expect warnings(crew.comms.get("/inbox")) == warnings(reply)
    for position in Position.all.filter(it => it is not :comms) {
      expect warnings(crew.holder(position).get("/inbox")) == []
    }

    expect crew.power.get("/plans/2").json_at("poll.holdouts") == "[]"
    expect refusal(release(crew.director, 2, 1)) == "409 open_warnings"
    expect refusal(release(crew.director, 3, 1)) == "409 out_of_order"
    expect refusal(acknowledge(crew.power, 2, "low_battery")) == "404 not_found"
    expect refusal(acknowledge(crew.power, 1, "low_battery")) == "404 no_such_warning"
    expect refusal(acknowledge(crew.power, 1, "radio_off_earth")) == "403 wrong_position"
    for note in ["", " ", "n".repeat(2_001)] {
      expect acknowledge(crew.comms, 1, "radio_off_earth", note).status() == 400
    }

    given = acknowledge(crew.comms, 1, "radio_off_earth", "Brief.")
    expect given.status() == 200 and given.text_at("acknowledgement.note") == "Brief."
    expect given.text_at("acknowledgement.signed.name") == "cleo"
    expect warnings(crew.comms.get("/inbox")) == []
    expect refusal(acknowledge(crew.comms, 1, "radio_off_earth")) == "409 already_acknowledged"
    expect refusal(acknowledge(crew.power, 1, "radio_off_earth")) == "403 wrong_position"

    crew.relieve(:comms)
    expect crew.power.get("/telemetry/1").json_at("warnings.0") == given.body
    expect release(crew.director, 2, 1).status() == 200
  })
}

test "an acknowledgement is for one warning in one report, and is no waiver" with scenarios {
  with_pass(crew => {
    flat = Craft { battery_joules: 0 }
    _ = report(crew.controller, 5_900, flat)
    expect acknowledge(crew.power, 1, "low_battery").status() == 200
    expect waived(crew.power) == [0, 0, 0]

    page = crew.power.get("/inbox?limit=1")
    for shown in [page, crew.power.get("/inbox?from={page.text_at("next")}")] {
      expect warnings(shown) == ["1 flat_battery power 1 5900 1"]
    }

    _ = report(crew.controller, 5_900, flat)
    expect warnings(crew.power.get("/inbox"))
      == ["2 low_battery power 1 5900 100", "2 flat_battery power 1 5900 1"]
    expect refusal(acknowledge(crew.thermal, 1, "hot_camera")) == "409 stale_report"
  })
}

test "a release that races with a report is either refused or in its forecast" with scenarios {
  with_pass(crew => {
    craft = each(weak_battery, Craft { pointing: :target, radio_on: true })
    replies = simulate(only: [], () => tasks.map_index(2, i => {
      if i == 0 { release(crew.director, 2, 1) } else { report(crew.controller, 1_000, craft) }
    }))

    expect (replies[0].status(), replies[1].int_at("end.mission_time")) is (200, 6_600)
      | (409, 6_000)
  })
}

test "an acknowledgement that races with newer reports never counts for them" with scenarios {
  with_pass(crew => {
    _ = report(crew.controller, 1_000, weak_battery)
    _ = simulate(only: [], () => tasks.map_index(3, i => {
      if i == 0 {
        acknowledge(crew.power, 1, "low_battery")
      } else {
        report(crew.controller, 1_000, weak_battery)
      }
    }))

    expect warnings(crew.power.get("/inbox")) == ["3 low_battery power 1 2950 254"]
  })
}

test "whatever fails, a report is saved once, and together with its rechecks" with scenarios {
  with_pass(crew => {
    controller = crew.controller.with_header("idempotency-key", "a")
    reply = simulate(() => report(controller, 1_000, weak_battery))

    is_saved = crew.power.get("/telemetry/1").status() == 200
    if reply.end is :status(201) { expect is_saved }
    expect crew.power.get("/plans/2").int_at("revision") == if is_saved { 2 } else { 1 }

    again = report(controller, 1_000, weak_battery)
    expect again.int_at("number") == 1 and again.json_at("rechecked") == "[2]"
  })
}
