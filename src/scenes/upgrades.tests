// This build, started on what an earlier one saved. main.tests has the stand-ins for those.
import json
import server/scenarios { kill, start }
import ../craft { Craft, Snapshot }
import ../findings { Violation }
import ../forecast { model_forecast }
import ../main { Build, with_builds }
import ../position { Position }
import ../script { Commands, Script }
import ../sunnier { Cleared, Reported }
import ../views { PlanView, ReportView }
import ./calls {
  acknowledge, answer, create, join, log_in, open_poll, refusal, release, report, retract, revise,
  waive, warnings,
}
import ./setup { basis, Crew, name_of, poll_for_yes, radio_pass, release_idle, seat_crew }

test "a plan that was cleared before a rule was added isn't released in breach of it"
    with scenarios {
  with_builds(first: :no_cold_rule, () => {
    crew = seat_crew()
    expect crew.controller.post("/early-camera", "").status() == 201
    poll_for_yes(crew, 1, from: [:power, :thermal, :guidance, :payload])

    kill()
    start([Build.current.setting()])
    reply = release(crew.director, 1, 1)
    expect reply.status() == 409 and reply.text_at("error") == "stale_revision"
    expect crew.thermal.get("/inbox").text_at("plans.0.violations.0.rule") == "cold_camera"
  })
}

// Plays the scene on this build, after the one in sunnier.tests has saved these plans.
fn after_upgrade(plans: [Cleared], scene: fn(Crew)) {
  with_builds(first: :sunnier, () => {
    for position in Position.all {
      holder = join(name_of(position)).client
      _ = holder.post("/seat", json.object().put("position", position).finish())
    }

    sender = join("sam").client
    for plan in plans {
      expect sender.post("/cleared", json.encode(plan)).status() == 201
    }

    start([Build.current.setting()])
    scene(Crew(log_in("admin"), position => log_in(name_of(position))))
  })
}

const two_passes = `
  [{"at":0,"action":"point_earth"},{"at":120,"action":"radio_on"},{"at":3120,"action":"radio_off"},
   {"at":3121,"action":"point_sun"},{"at":4241,"action":"point_earth"},
   {"at":4361,"action":"radio_on"},{"at":7000,"action":"radio_off"}]
  `

test "a plan isn't released from an earlier build's prediction, until there's a report"
    with scenarios {
  commands = json.decode<Commands>(two_passes)
  plans = [
    Cleared { duration: 7_320, commands, end_joules: 218_880, is_released: true },
    Cleared { duration: 60, end_joules: 216_480 },
  ]
  after_upgrade(plans, crew => {
    for _ in 0..2 {
      expect refusal(release(crew.director, 2, 1)) == "409 report_needed"
      start([])
    }

    reply = report(crew.controller, 0)
    expect reply.json_at("rechecked") == "[2]"
      and warnings(reply) == ["1 low_battery power 1 6714 606"]
    expect retract(crew.controller, 1).status() == 200
    poll_for_yes(crew, 2, 3)
    expect refusal(release(crew.director, 2, 3)) == "409 not_ready"
    _ = answer(crew.guidance, 2, 3)
    expect refusal(release(crew.director, 2, 3)) == "409 report_needed"

    _ = report(crew.controller, 0)
    expect acknowledge(crew.power, 2, "low_battery").status() == 200
    expect basis(crew, 2) == (4, "rechecked", 168_880)
    expect waive(crew.power, 2, 4, 0).text_at("rule") == "low_battery"
    poll_for_yes(crew, 2, 4, from: [:power, :guidance])
    expect release(crew.director, 2, 4).status() == 200
  })
}

test "an upgrade that moves no plan's start needs no report" with scenarios {
  pass = Cleared { duration: 6_000, commands: json.decode<Commands>(radio_pass), is_released: true }
  after_upgrade([pass, Cleared { duration: 600 }, Cleared { duration: 600 }], crew => {
    expect release(crew.director, 2, 1).status() == 200
  })
}

test "a plan that was saved with a blank title keeps it, and can be revised and released"
    with scenarios {
  after_upgrade([Cleared { title: "   ", duration: 60 }], crew => {
    expect revise(crew.controller, 1, 1, "[]").int_at("revision") == 2
    release_idle(crew, 1)
    expect crew.power.get("/plans/1").text_at("title") == "   "
  })
}

// In this build, an idle minute takes the battery up by two of these steps.
type Steps = Int where 0 <= it <= 6

fn short_by(steps: Steps) -> Int { 720_000 - 4_800 * steps }

// How an earlier build ended an idle minute, and any report on it and that report's forecast.
data OlderMinute { end: Steps, report: (Steps, Steps)? }

fn OlderMinute.cleared(self) -> Cleared {
  Cleared {
    duration: 60,
    end_joules: short_by(@end),
    is_released: true,
    report: @report.map(((steps, end)) => Reported {
      joules: short_by(steps),
      end_joules: short_by(end),
    }),
  }
}

// Lives through every second of the plans before this one, from the latest report.
fn lived_start(crew: Crew, number: Int) -> Snapshot {
  latest = json.decode<List<ReportView>>(crew.power.get("/telemetry").json_at("reports"))
    .first_where(it => it.retraction is none)
    .map(it => Snapshot { mission_time: it.mission_time, craft: it.craft })
  plans = List.filled_by(number - 1, at => {
    plan = json.decode<PlanView>(crew.power.get("/plans/{at + 1}").body)
    (plan.number, Script { duration: plan.duration, commands: plan.commands }, List<Violation>())
  })

  model_forecast(plans, latest else Snapshot {}).end
}

// A report is some thirds of the way through the released plans.
type Thirds = Int where 0 <= it <= 3
type Event = release | report(Thirds, Steps) | retract | restart
type Events = List<Event> where it.size <= 10

test "after any upgrade, a plan is released just if the commands lead to its start" (
  older: [OlderMinute; 3],
  events: Events,
) with scenarios {
  set_time_limit(5m)
  after_upgrade(older.map(it => it.cleared()) + [Cleared { duration: 60 }], crew => {
    var number = 4
    for event in events + [:release] {
      match event {
        :release => {
          plan = crew.power.get("/plans/{number}")
          revision = plan.int_at("revision")
          _ = open_poll(crew.director, number, revision)
          _ = answer(crew.power, number, revision)
          reply = release(crew.director, number, revision)
          if plan.json_at("start") == json.encode(lived_start(crew, number)) {
            expect reply.status() == 200
            number = create(crew.controller, "[]", 60).int_at("number")
          } else {
            expect reply.status() == 409 and reply.text_at("error") == "report_needed"
          }
        }
        :report(thirds, steps) => _ = report(crew.controller, (number - 1) * 20 * thirds, Craft {
          battery_joules: short_by(steps),
        })
        :retract => for report_number in 1..=crew.power.get("/telemetry").int_at("reports.size") {
          _ = retract(crew.controller, report_number)
        }
        :restart => start([])
      }
    }
  })
}
