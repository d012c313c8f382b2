// The requests that scenes send, in the order of README.md's routes, and then ways to read replies.
import json
import server/scenarios { anonymous, as_user, Reply, TestClient }
import ../craft { Craft, Snapshot }
import ../views { PlanView, WarningView }

pub data Person { id: Text, client: TestClient }

pub fn enter(path: Str, name: Str) -> Person {
  reply = anonymous().post(path, "name={name}&password={name}+password", :form)
  Person { id: reply.text_at("id"), client: as_user(name).with_login(reply) }
}

pub fn join(name: Str) -> Person { enter("/join", name) }

pub fn log_in(name: Str) -> TestClient { enter("/login", name).client }

pub fn assign(by: TestClient, person: Person, position: Str) -> Reply {
  by.put("/crew/{person.id}", "\{\"position\":\"{position}\"}")
}

pub fn create(by: TestClient, commands: Str, duration: Int = 1_200) -> Reply {
  by.post("/plans", "\{\"title\":\"Survey\",\"duration\":{duration},\"commands\":{commands}}")
}

pub fn revise(
  by: TestClient,
  number: Int,
  revision: Int,
  commands: Str,
  duration: Int = 1_200,
) -> Reply {
  by.put(
    "/plans/{number}",
    "\{\"revision\":{revision},\"duration\":{duration},\"commands\":{commands}}",
  )
}

pub fn waive(
  by: TestClient,
  number: Int,
  revision: Int,
  violation: Int,
  reason: Str = "Within margins.",
) -> Reply {
  body = json.object().put("revision", revision).put("violation", violation).put("reason", reason)
  by.post("/plans/{number}/waivers", body.finish())
}

pub fn open_poll(by: TestClient, number: Int, revision: Int) -> Reply {
  by.post("/plans/{number}/poll", json.object().put("revision", revision).finish())
}

pub fn answer(by: TestClient, number: Int, revision: Int, vote: Str = "yes") -> Reply {
  by.post(
    "/plans/{number}/answers",
    json.object().put("revision", revision).put("vote", vote).finish(),
  )
}

pub fn release(by: TestClient, number: Int, revision: Int) -> Reply {
  by.post("/plans/{number}/release", json.object().put("revision", revision).finish())
}

pub fn snapshot(mission_time: Int, craft: Craft = Craft {}) -> Text {
  json.encode(Snapshot { mission_time, craft })
}

pub fn report(by: TestClient, mission_time: Int, craft: Craft = Craft {}) -> Reply {
  by.post("/telemetry", snapshot(mission_time, craft))
}

pub fn preview(by: TestClient, mission_time: Int, craft: Craft = Craft {}) -> Reply {
  by.post("/telemetry/preview", snapshot(mission_time, craft))
}

pub fn acknowledge(
  by: TestClient,
  number: Int,
  rule: Str,
  note: Str = "We can live with it.",
) -> Reply {
  by.post(
    "/telemetry/{number}/acknowledgements",
    json.object().put("rule", rule).put("note", note).finish(),
  )
}

pub fn retract(by: TestClient, number: Int, reason: Str = "Mistyped.") -> Reply {
  by.post("/telemetry/{number}/retraction", json.object().put("reason", reason).finish())
}

// A refusal's status and code, as in "409 position_taken".
pub fn refusal(reply: Reply) -> Text { "{reply.status()} {reply.text_at("error")}" }

// Each violation's rule, from and until.
pub fn violations(reply: Reply) -> List<Text> {
  json.decode<PlanView>(reply.body).violations.map(it => "{it.rule} {it.from} {it.until}")
}

// Each warning's report, rule, owner, plan, mission time and seconds.
pub fn warnings(reply: Reply) -> List<Text> {
  json.decode<List<WarningView>>(reply.json_at("warnings")).map(it => {
    "{it.report} {it.rule} {it.owner} {it.plan} {it.mission_time} {it.seconds}"
  })
}

pub fn bodies(by: TestClient, paths: [Str]) -> List<Text> { paths.map(path => by.get(path).body) }

pub fn waived(by: TestClient) -> List<Int> {
  plans = by.get("/plans")
  List.filled_by(plans.int_at("plans.size"), i => plans.int_at("plans.{i}.waived")).reversed()
}
