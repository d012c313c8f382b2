// What someone without a position can do or learn, and a search for requests that break a rule.
import server/access_test { Customer }
import server/request_search
import server/scenarios { anonymous, kill, start, TestClient }
import server/two_worlds
import ../craft { Craft }
import ../position { Position }
import ./calls {
  acknowledge, answer, assign, create, join, log_in, open_poll, preview, refusal, release, report,
  retract, revise, waive,
}
import ./setup { early_camera, seat, weak_battery, with_crew, with_pass }

test "someone who has no position is refused, whether or not there's a report" with scenarios {
  with_crew(crew => {
    if each(true, false) { expect report(crew.controller, 0).status() == 201 }
    for outsider in [crew.admin, join("sam").client] {
      for reply in [
        report(outsider, 0),
        report(outsider, 1),
        preview(outsider, 0),
        preview(outsider, 1),
        outsider.get("/telemetry"),
        outsider.get("/telemetry/1"),
        acknowledge(outsider, 1, "low_battery"),
        retract(outsider, 1),
      ] {
        expect refusal(reply) == "403 no_position"
      }
    }
  })
}

test "someone who has left can't see a plan again by repeating a write" with scenarios {
  with_crew(crew => {
    draft = "\"duration\":1200,\"commands\":{early_camera}"
    writes: List<(TestClient, Text, Text, Text)> = [
      (crew.controller, "POST", "/plans", "\{\"title\":\"Survey\",{draft}}"),
      (crew.thermal, "PUT", "/plans/1", "\{\"revision\":1,{draft}}"),
      (crew.thermal, "POST", "/plans/1/waivers", `{"revision":1,"violation":0,"reason":"Brief."}`),
      (crew.director, "POST", "/plans/1/poll", `{"revision":1}`),
      (crew.power, "POST", "/plans/1/answers", `{"revision":1,"vote":"yes"}`),
    ]

    calls = writes.map(((by, method, path, body)) => {
      by.with_header("idempotency-key", path).new_request(method, path, body)
    })

    for call in calls {
      first = call.send()
      expect first.status() / 100 == 2 and call.send().body == first.body
    }

    for position in [Position.controller, :thermal, :director, :power] { crew.relieve(position) }

    kill()
    start([])
    for call in calls {
      again = call.send()
      expect again.status() == 409 and again.text_at("error") == "already_done"
    }
  })
}

test "someone who has left can't see a report again by repeating a request" with scenarios {
  with_pass(crew => {
    (controller, power, thermal) = (
      crew.controller.with_header("idempotency-key", "a"),
      crew.power.with_header("idempotency-key", "b"),
      crew.thermal.with_header("idempotency-key", "c"),
    )
    expect report(controller, 1_000, weak_battery).status() == 201
    expect acknowledge(power, 1, "low_battery").status() == 200
    expect preview(thermal, 1_000).status() == 200
    for position in [Position.controller, :power, :thermal] { crew.relieve(position) }

    expect refusal(report(controller, 1_000, weak_battery)) == "409 already_done"
    expect refusal(acknowledge(power, 1, "low_battery")) == "409 already_done"
    expect refusal(preview(thermal, 1_000)) == "403 no_position"
  })
}

// The whole crew shares everything, so a "customer" here is a controller with the rest of the crew.
// The set-up takes one plan through every stage, reports on it, and discards another.
fn set_up_customer(name: Str) -> Customer {
  admin = log_in("admin")
  controller = seat(admin, name, "controller")
  (stranger, leaver) = (join("{name}_stranger"), join("{name}_leaver"))
  _ = assign(admin, leaver, "controller")
  _ = admin.delete("/crew/{leaver.id}")

  (director, power, guidance, payload) =
    (log_in("dina"), log_in("pia"), log_in("gus"), log_in("paul"))
  image = `[{"at":0,"action":"take_image"}]`
  number = create(controller, "[]").int_at("number")
  _ = revise(controller, number, 1, image)
  _ = waive(guidance, number, 2, 0)
  _ = guidance.delete("/plans/{number}/waivers/0?revision=2")
  _ = waive(guidance, number, 2, 0)
  _ = waive(payload, number, 2, 1)
  _ = open_poll(director, number, 2)
  for specialist in [power, guidance, payload] {
    expect answer(specialist, number, 2).status() == 200
  }

  // This is rightly refused if the access test has added a plan of its own ahead of this one.
  _ = release(director, number, 2)
  reported = report(controller, 0, Craft { battery_joules: 100_000 })
  _ = acknowledge(power, reported.int_at("number"), "low_battery")
  _ = retract(controller, reported.int_at("number"))
  _ = report(controller, 0)  // This gives the next customer's plan a full battery again.
  _ = controller.delete("/plans/{create(controller, image).int_at("number")}?revision=1")

  Customer {
    people: [controller, director, power, guidance, payload, admin],
    refused: [stranger, leaver].map(it => (it.client, "/* except /join /login /logout /healthz")),
  }
}

// With a position free, the access test would assign it, and then couldn't repeat that request.
fn with_every_seat_taken(scene: fn()) { with_crew(_ => scene()) }

fn with_comms_seat_free(scene: fn()) {
  with_crew(crew => {
    crew.relieve(:comms)
    scene()
  })
}

test "every route refuses someone who has no position" with scenarios {
  set_time_limit(5m)
  access_test.run(with_every_seat_taken, set_up_customer, [:shared("/*")])
}

// This sends thousands of generated requests, and fails if one breaks a rule in state.stet, causes
// a panic or gets a 500.
test "no sequence of requests breaks a rule" (seed: request_search.Seed) with scenarios {
  set_time_limit(5m)
  request_search.run(with_comms_seat_free, seed, set_up_customer)
}

// This plays the scene with and without them, and compares all that the outsiders are sent. It
// leaves out the route by which the admin could take a position, and so stop being an outsider.
test "someone who has no position can't tell that there's a plan or a report" with scenarios {
  set_time_limit(5m)
  two_worlds.run(
    with_comms_seat_free,
    worlds => {
      (admin, controller, stranger, leaver) =
        (log_in("admin"), log_in("cora"), join("sam"), join("lee"))
      _ = assign(admin, leaver, "comms")
      _ = admin.delete("/crew/{leaver.id}")
      outsiders = [stranger.client, leaver.client, admin, anonymous()]
      _ = worlds.secretly(owner: controller, outsiders, () => {
        _ = report(controller, 0, weak_battery)
        create(controller, early_camera)
      })

      for outsider in outsiders {
        _ = revise(outsider, 1, 1, "[]")
        _ = waive(outsider, 1, 1, 0)
        _ = outsider.delete("/plans/1/waivers/0?revision=1")
        _ = open_poll(outsider, 1, 1)
        _ = answer(outsider, 1, 1)
        _ = release(outsider, 1, 1)
        _ = outsider.delete("/plans/1?revision=1")
        _ = report(outsider, 0)
        _ = preview(outsider, 0)
        _ = acknowledge(outsider, 1, "low_battery")
        _ = retract(outsider, 1)
      }
    },
    except: ["PUT /crew/:id"],
  )
}
