// A check that the built server still saves what would stop a release, once plans and waivers have
// filled its memory. A simulation has no memory limit, so it can't show this.
import exec
import json
import tasks
import web
import ../test/driver {
  Command, Crew, longest_reason, longest_waiver, max_commands, send, violations_per_image,
}

// After three cleared plans come small ones and then large ones, whose waivers fill the memory.
// There are enough of each that their violations outlast every fill.
const small_plans = 70
const images_in_small_plan = 40
const large_plans = 12
const first_small_plan = 4

// The first fill gives this one all 2,000 of its waivers, so it has the largest row to withdraw
// from.
const first_large_plan = first_small_plan + small_plans

const refusals_when_full = 5  // in a row
const max_fills = 5
const rounds_of_bad_news = 4

const first_revision = `{"revision":1}`
const yes = `{"revision":1,"vote":"yes"}`
const radio_left_on = `
  {"mission_time":0,"craft":{"battery_joules":720000,"camera_millicelsius":-20000,"pointing":"sun",
   "slew_seconds_left":0,"heater_on":false,"camera_on":false,"radio_on":true}}
  `

fn main() {
  server = driver.start([exec.EnvVar { name: "STET_MEMORY", value: "64M" }])
  crew = driver.seat_crew()
  set_up_pass(crew)
  var filler = Filler(crew)
  fill_until_a_plan_is_refused(crew, edit filler)
  check_report_stops_release(crew)
  check_no_stops_release(crew)
  top_up_after_pauses(crew, edit filler)
  check_largest_bad_news(crew, edit filler)
  driver.stop(server)
}

// Plan 1 is a radio pass, and is released. Plans 2 and 3 are idle, and have every yes.
fn set_up_pass(crew: Crew) {
  send(crew.controller, "POST", "/plans", draft(6_000, [
    Command { at: 0, action: "point_earth" },
    Command { at: 120, action: "radio_on" },
    Command { at: 3_000, action: "radio_off" },
    Command { at: 3_001, action: "point_sun" },
  ]))
  for _ in 0..2 { send(crew.controller, "POST", "/plans", draft(600, [])) }
  crew.poll_for_yes(1, revision: 1, from: [crew.power, crew.guidance, crew.comms])
  for number in 2..=3 {
    crew.poll_for_yes(number, revision: 1, from: [copy crew.power])
  }

  crew.release(1, revision: 1)
}

// The violations that are still to be waived, by plan and id.
type Open = Deque<(Int, Int)>
type Filler { in_small: Open, in_large: Open }

fn Filler.new(crew: Crew) -> Filler {
  Filler {
    in_small: add_plans(crew, first_small_plan, small_plans, images_in_small_plan),
    in_large: add_plans(crew, first_large_plan, large_plans, max_commands),
  }
}

fn add_plans(crew: Crew, first_number: Int, count: Int, images_in_each: Int) -> Open {
  var open = Deque<(Int, Int)>()
  for number in first_number..first_number + count {
    send(crew.controller, "POST", "/plans", images(images_in_each))
    for id in 0..images_in_each * violations_per_image { open.push_back((number, id)) }
  }

  open
}

fn Filler.fill(edit self, crew: Crew) {
  waive_until_full(crew, edit @in_large)
  waive_until_full(crew, edit @in_small)
}

fn waive_until_full(crew: Crew, edit open: Open) {
  var refused = 0
  while refused < refusals_when_full {
    (number, id) = open.pop_front() else panic("memory never filled")
    waiver = longest_waiver(revision: 1, violation: id)
    got = outcome(crew.owner_of(id), "POST", "/plans/{number}/waivers", waiver)
    refused = if got == "507" { refused + 1 } else { 0 }
  }
}

// Memory includes the store's buffers, which come and go, so room can open between two requests.
// If a plan gets in that way, the server is filled again.
fn fill_until_a_plan_is_refused(crew: Crew, edit filler: Filler) {
  for attempt in 1..=max_fills {
    filler.fill(crew)
    got = outcome(crew.controller, "POST", "/plans", images(images_in_small_plan))
    if got == "507" { return }
    if got != "201" or attempt == max_fills { panic("after fill {attempt}, a plan got {got}") }
  }
}

fn check_report_stops_release(crew: Crew) {
  check(crew.controller, "POST", "/telemetry", radio_left_on, "201")
  inbox = json.parse(crew.comms.get("/inbox?limit=1").full_body())
  if inbox.at("warnings").json()
      != `[{"report":1,"rule":"radio_off_earth","owner":"comms","plan":1,"mission_time":0,"seconds":120}]` {
    panic("comms wasn't warned of the radio")
  }

  check(crew.director, "POST", "/plans/2/release", first_revision, "409 open_warnings")
}

fn check_no_stops_release(crew: Crew) {
  check(crew.power, "POST", "/plans/2/answers", longest_no(), "200")
  check(crew.director, "POST", "/plans/2/release", first_revision, "409 not_ready")
}

// An idle server gives back the memory that it works in. Small plans' waivers need little of that,
// so they can take its place, which leaves the server at its fullest.
fn top_up_after_pauses(crew: Crew, edit filler: Filler) {
  for _ in 0..3 {
    _ = tasks.sleep(1500ms)
    waive_until_full(crew, edit filler.in_small)
  }
}

table BadNews | status: Str {
  report      | "201"
  retraction  | "200"
  no          | "200"
  withdrawal  | "204"
}

// Each kind is sent to a server that has just been filled again. In every other round, an
// idempotency key has to be saved too.
fn check_largest_bad_news(crew: Crew, edit filler: Filler) {
  var refused = List<Text>()
  for round in 1..=rounds_of_bad_news {
    for news in BadNews.all {
      // This takes away the last round's note, so that the no adds one.
      if news is :no { _ = outcome(crew.power, "POST", "/plans/3/answers", yes) }
      filler.fill(crew)
      key = "{news}-{round}"
      headers: List<(Str, Str)> = if round % 2 == 0 { [("idempotency-key", key)] } else { [] }
      got = news.send(crew, round, headers)
      if got != news.status { refused.push("{key} got {got}") }
    }
  }

  if not refused.is_empty() { panic("bad news was refused: {refused.join(", ")}") }
}

fn BadNews.send(self, crew: Crew, round: Int, headers: [(Str, Str)]) -> Text {
  match self {
    :report => outcome(crew.controller, "POST", "/telemetry", radio_left_on, headers)
    :retraction => {
      latest = round + 1  // One report was made before the first round.
      reason = json.object().put("reason", longest_reason()).finish()
      outcome(crew.controller, "POST", "/telemetry/{latest}/retraction", reason, headers)
    }
    :no => outcome(crew.power, "POST", "/plans/3/answers", longest_no(), headers)
    :withdrawal => {
      path: Url = "/plans/{first_large_plan}/waivers/{round}?revision=1"
      outcome(crew.owner_of(round), "DELETE", path, "", headers)
    }
  }
}

fn longest_no() -> Text {
  json.object().put("revision", 1).put("vote", "no").put("note", longest_reason()).finish()
}

fn draft(duration: Int, commands: List<Command>) -> Text {
  json.object().put("title", "Survey").put("duration", duration).put("commands", commands).finish()
}

fn images(count: Int) -> Text {
  draft(count, List.filled_by(count, at => Command { at, action: "take_image" }))
}

// The status, and a refusal's code, as in "409 not_ready".
fn outcome(
  client: web.Client,
  method: Literal,
  path: Url,
  body: Str,
  headers: [(Str, Str)] = [],
) -> Text {
  request = web.Request { method, headers, body: :bytes("application/json", copy body.bytes) }
  :response(reply) = client.send(path, request) else panic("the server didn't respond")
  if reply.status != 409 { return "{reply.status}" }
  "409 {json.parse(reply.full_body()).at("error").text()}"
}

fn check(client: web.Client, method: Literal, path: Url, body: Str, expected: Literal) {
  got = outcome(client, method, path, body)
  if got != expected { panic("{method} {path} got {got}, and not {expected}") }
}
