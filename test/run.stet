// A check of the built server, for what a simulation can't show: real sockets and files, and speed.
// It fills the queue with the largest plans, rechecks them all, and clears one for release.
// Then it sends a report that has to fly 100 released plans, and recheck a full queue, and
// retracts it.
// It's run in an empty folder, with the program's path in PROGRAM and its address in URL.
import exec
import json
import web
import ./driver {
  Command, Crew, longest_reason, longest_waiver, max_commands, send, violations_per_image,
}

const longest_plan = 2_592_000
const max_waiting = 100
const max_flown = 100  // how many released plans may end after a report
const max_violations = max_commands * violations_per_image

fn main() {
  var server = driver.start()
  crew = driver.seat_crew()
  fill_queue(crew)
  shorten_first_plan(crew)
  release_first_plan(crew)
  send(crew.director, "DELETE", "/plans/2?revision=2", "")

  _ = exec.stop(server, :kill, 0s)
  server = driver.start()
  check_all_is_on_disk(crew)

  // Shortening the first plan and discarding the second have each given the rest a new revision.
  for number in reverse 3..=max_waiting {
    send(crew.director, "DELETE", "/plans/{number}?revision=3", "")
  }

  release_more_plans(crew, first_number: max_waiting + 1, count: max_flown - 1)
  fill_queue(crew)
  check_report(crew.director, "/telemetry/preview")
  check_report(crew.controller, "/telemetry")
  check_retraction(crew)
  driver.stop(server)
}

// These are spread over most of the longest plan.
fn most_commands(action: Str) -> List<Command> {
  List.filled_by(max_commands, i => Command { at: i * 2_500, action })
}

fn largest_draft(action: Str) -> Text {
  json.object()
    .put("title", "t".repeat(200))
    .put("duration", longest_plan)
    .put("commands", most_commands(action))
    .finish()
}

fn fill_queue(crew: Crew) {
  draft = largest_draft("take_image")
  for _ in 0..max_waiting { send(crew.controller, "POST", "/plans", draft) }
}

// This moves all the later plans, so every plan is then at revision 2.
fn shorten_first_plan(crew: Crew) {
  shorter = json.object()
    .put("revision", 1)
    .put("duration", longest_plan - 1)
    .put("commands", most_commands("take_image"))
  send(crew.controller, "PUT", "/plans/1", shorter.finish())
  last = json.parse(crew.director.get("/plans/{max_waiting}").full_body())
  if last.at("revision").int() != 2 { panic("the last plan wasn't checked again") }
}

fn release_first_plan(crew: Crew) {
  check_count(crew.payload, "/inbox?limit=1", "plans", 1)
  for id in 0..max_violations {
    send(crew.owner_of(id), "POST", "/plans/1/waivers", longest_waiver(revision: 2, violation: id))
  }

  crew.poll_for_yes(1, revision: 2, from: [crew.power, crew.guidance, crew.payload])
  crew.release(1, revision: 2)
}

fn check_all_is_on_disk(crew: Crew) {
  check_count(crew.director, "/plans?limit=200", "plans", max_waiting - 1)
  check_count(crew.director, "/plans/1", "violations", max_violations)
  check_count(crew.director, "/plans/1/steps", "steps", max_commands)
  check_count(crew.director, "/plans/1/release", "commands", max_commands)
}

// These have as many commands as the first, but need no waivers, and don't affect payload.
fn release_more_plans(crew: Crew, first_number: Int, count: Int) {
  draft = largest_draft("point_sun")
  affected = [crew.power, crew.guidance]
  for number in first_number..first_number + count {
    send(crew.controller, "POST", "/plans", draft)
    crew.poll_for_yes(number, revision: 1, from: affected)
    crew.release(number, revision: 1)
  }
}

// This reports a flat battery and a radio that's on, which no plan switches off.
fn check_report(client: web.Client, path: Url) {
  reply = client.post_json<json.Tree>(path, `
    {"mission_time":0,"craft":{"battery_joules":0,"camera_millicelsius":0,"pointing":"target",
     "slew_seconds_left":0,"heater_on":false,"camera_on":false,"radio_on":true}}
    `)
  if reply.at("rechecked").items().count() != max_waiting {
    panic("a waiting plan wasn't checked again")
  }

  // The first plan has been shortened by a second.
  if reply.at("warnings").item(2).at("seconds").int() != max_flown * longest_plan - 1 {
    panic("the radio's warning doesn't cover every released plan")
  }
}

fn check_retraction(crew: Crew) {
  body = json.object().put("reason", longest_reason()).finish()
  reply = crew.controller.post_json<json.Tree>("/telemetry/1/retraction", body)
  if reply.at("retraction").at("rechecked").items().count() != max_waiting {
    panic("a waiting plan still follows the retracted report")
  }

  for specialist in [crew.power, crew.guidance, crew.payload, crew.comms] {
    check_count(specialist, "/inbox?limit=1", "warnings", 0)
  }
}

fn check_count(client: web.Client, path: Url, field: Str, expected: Int) {
  count = json.parse(client.get(path).full_body()).at(field).items().count()
  if count != expected { panic("there are {count} items, and not {expected}") }
}
