// A check that the built server still saves what would stop a release, once plans and waivers have
// filled its memory. A simulation has no memory limit, so it can't show this.
import exec
import json
import tasks
import web
import ./driver { Command, enter, seat, send, start }

// The status, and a refusal's code, as in "409 not_ready".
fn outcome(
  client: web.Client,
  method: Literal,
  path: Url,
  body: Str,
  headers: [(Str, Str)] = [],
) -> Text {
  request = web.Request { method, headers, body: :bytes("application/json", copy body.bytes) }
  :response(reply) = client.send(path, request) else panic("the server didn't respond")
  if reply.status != 409 { return "{reply.status}" }
  "409 {json.parse(reply.full_body()).at("error").text()}"
}

fn check(client: web.Client, method: Literal, path: Url, body: Str, expected: Literal) {
  got = outcome(client, method, path, body)
  if got != expected { panic("{method} {path} got {got}, and not {expected}") }
}

fn draft(duration: Int, commands: List<Command>) -> Text {
  json.object().put("title", "Survey").put("duration", duration).put("commands", commands).finish()
}

// Each image breaks two rules: one of guidance's, and then one of payload's.
fn images(count: Int) -> Text {
  draft(count, List.filled_by(count, at => Command { at, action: "take_image" }))
}

// Waives these violations, by plan and id, until five in a row get 507.
fn fill(owners: [web.Client], edit open: Deque<(Int, Int)>) {
  var refused = 0
  while refused < 5 {
    (number, id) = open.pop_front() else panic("memory never filled")
    waiver = json.object().put("revision", 1).put("violation", id).put("reason", "r".repeat(2_000))
    got = outcome(owners[id % 2], "POST", "/plans/{number}/waivers", waiver.finish())
    refused = if got == "507" { refused + 1 } else { 0 }
  }
}

const max_fills = 5
const first_revision = `{"revision":1}`
const yes = `{"revision":1,"vote":"yes"}`
const radio_left_on = `
  {"mission_time":0,"craft":{"battery_joules":720000,"camera_millicelsius":-20000,"pointing":"sun",
   "slew_seconds_left":0,"heater_on":false,"camera_on":false,"radio_on":true}}
  `

table BadNews | status: Str {
  report      | "201"
  retraction  | "200"
  no          | "200"
  withdrawal  | "204"
}

fn main() {
  server = start([exec.EnvVar { name: "STET_MEMORY", value: "64M" }])
  (_, admin) = enter("/login", "admin")
  (controller, director) = (seat(admin, "controller"), seat(admin, "director"))
  (power, guidance, payload, comms) =
    (seat(admin, "power"), seat(admin, "guidance"), seat(admin, "payload"), seat(admin, "comms"))

  // A radio pass is released, and the two idle plans after it have every yes.
  send(controller, "POST", "/plans", draft(6_000, [
    Command { at: 0, action: "point_earth" },
    Command { at: 120, action: "radio_on" },
    Command { at: 3_000, action: "radio_off" },
    Command { at: 3_001, action: "point_sun" },
  ]))
  for _ in 0..2 { send(controller, "POST", "/plans", draft(600, [])) }
  for number in 1..=3 {
    send(director, "POST", "/plans/{number}/poll", first_revision)
    send(power, "POST", "/plans/{number}/answers", yes)
  }

  send(guidance, "POST", "/plans/1/answers", yes)
  send(comms, "POST", "/plans/1/answers", yes)
  send(director, "POST", "/plans/1/release", first_revision)

  var in_small = Deque<(Int, Int)>(), in_large = Deque<(Int, Int)>()
  for number in 4..86 {
    count = if number < 74 { 40 } else { 1_000 }
    send(controller, "POST", "/plans", images(count))
    edit open = if number < 74 { in_small } else { in_large }
    for id in 0..2 * count { open.push_back((number, id)) }
  }

  // Memory includes the store's buffers, which come and go, so room can open between two requests.
  // If a plan gets in that way, the server is filled again.
  owners = [guidance, payload]
  for attempt in 1..=max_fills {
    fill(owners, edit in_large)
    fill(owners, edit in_small)
    got = outcome(controller, "POST", "/plans", images(40))
    if got == "507" { break }
    if got != "201" or attempt == max_fills { panic("after fill {attempt}, a plan got {got}") }
  }

  check(controller, "POST", "/telemetry", radio_left_on, "201")
  inbox = json.parse(comms.get("/inbox?limit=1").full_body())
  if inbox.at("warnings").json()
      != `[{"report":1,"rule":"radio_off_earth","owner":"comms","plan":1,"mission_time":0,"seconds":120}]` {
    panic("comms wasn't warned of the radio")
  }

  check(director, "POST", "/plans/2/release", first_revision, "409 open_warnings")

  no = json.object().put("revision", 1).put("vote", "no").put("note", "n".repeat(2_000)).finish()
  check(power, "POST", "/plans/2/answers", no, "200")
  check(director, "POST", "/plans/2/release", first_revision, "409 not_ready")

  // An idle server gives back the memory that it works in. Small plans' waivers need little of
  // that, so they can take its place, which leaves the server at its fullest.
  for _ in 0..3 {
    _ = tasks.sleep(1500ms)
    fill(owners, edit in_small)
  }

  // Each kind of bad news is sent at its largest, to a server that has just been filled again. An
  // idempotency key has to be saved too, and plan 74 has 2,000 waivers.
  reason = json.object().put("reason", "r".repeat(2_000)).finish()
  var refused = List<Text>()
  for round in 1..=4 {
    for news in BadNews.all {
      if news is :no { _ = outcome(power, "POST", "/plans/3/answers", yes) }
      fill(owners, edit in_large)
      fill(owners, edit in_small)
      key = "{news}-{round}"
      headers: List<(Str, Str)> = if round % 2 == 0 { [("idempotency-key", key)] } else { [] }
      got = match news {
        :report => outcome(controller, "POST", "/telemetry", radio_left_on, headers)
        :retraction =>
          outcome(controller, "POST", "/telemetry/{round + 1}/retraction", reason, headers)
        :no => outcome(power, "POST", "/plans/3/answers", no, headers)
        :withdrawal =>
          outcome(owners[round % 2], "DELETE", "/plans/74/waivers/{round}?revision=1", "", headers)
      }

      if got != news.status { refused.push("{key} got {got}") }
    }
  }

  if not refused.is_empty() { panic("bad news was refused: {refused.join(", ")}") }
  if exec.stop(server, :term, 10s) is not :exited(0) { panic("the server didn't stop cleanly") }
}
