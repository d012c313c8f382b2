// A check of the built server, for what a simulation can't show: real sockets and files, and speed.
// It fills the queue with the largest plans, rechecks them all, and clears one for release.
// Then it sends a report that has to fly 100 released plans, and recheck a full queue, and
// retracts it.
// It's run in an empty folder, with the program's path in PROGRAM and its address in URL.
import exec
import json
import web
import ./driver { Command, enter, seat, send, start }

const longest_plan = 2_592_000

fn check_count(client: web.Client, path: Url, field: Str, expected: Int) {
  count = json.parse(client.get(path).full_body()).at(field).items().count()
  if count != expected { panic("there are {count} items, and not {expected}") }
}

// This reports a flat battery and a radio that's on, which no plan switches off.
fn check_report(client: web.Client, path: Url) {
  reply = client.post_json<json.Tree>(path, `
    {"mission_time":0,"craft":{"battery_joules":0,"camera_millicelsius":0,"pointing":"target",
     "slew_seconds_left":0,"heater_on":false,"camera_on":false,"radio_on":true}}
    `)
  if reply.at("rechecked").items().count() != 100 { panic("a waiting plan wasn't checked again") }

  // The first plan has been shortened by a second.
  if reply.at("warnings").item(2).at("seconds").int() != 100 * longest_plan - 1 {
    panic("the radio's warning doesn't cover every released plan")
  }
}

fn check_retraction(controller: web.Client) {
  body = json.object().put("reason", "r".repeat(2_000)).finish()
  reply = controller.post_json<json.Tree>("/telemetry/1/retraction", body)
  if reply.at("retraction").at("rechecked").items().count() != 100 {
    panic("a waiting plan still follows the retracted report")
  }
}

fn main() {
  var server = start()
  (_, admin) = enter("/login", "admin")
  (controller, director) = (seat(admin, "controller"), seat(admin, "director"))
  (power, guidance, payload) =
    (seat(admin, "power"), seat(admin, "guidance"), seat(admin, "payload"))

  // Each of these commands breaks two rules: one of guidance's, and then one of payload's.
  commands = List.filled_by(1_000, i => Command { at: i * 2_500, action: "take_image" })
  draft = json.object()
    .put("title", "t".repeat(200))
    .put("duration", longest_plan)
    .put("commands", commands)
    .finish()
  for _ in 0..100 { send(controller, "POST", "/plans", draft) }

  shorter =
    json.object().put("revision", 1).put("duration", longest_plan - 1).put("commands", commands)
  send(controller, "PUT", "/plans/1", shorter.finish())
  last = json.parse(director.get("/plans/100").full_body())
  if last.at("revision").int() != 2 { panic("the last plan wasn't checked again") }

  check_count(payload, "/inbox?limit=1", "plans", 1)
  for id in 0..2_000 {
    waiver = json.object().put("revision", 2).put("violation", id).put("reason", "r".repeat(2_000))
    send(if id % 2 == 0 { guidance } else { payload }, "POST", "/plans/1/waivers", waiver.finish())
  }

  send(director, "POST", "/plans/1/poll", `{"revision":2}`)
  specialists = [power, guidance, payload]
  for specialist in specialists {
    send(specialist, "POST", "/plans/1/answers", `{"revision":2,"vote":"yes"}`)
  }

  send(director, "POST", "/plans/1/release", `{"revision":2}`)
  send(director, "DELETE", "/plans/2?revision=2", "")

  // It's all really on the disk.
  _ = exec.stop(server, :kill, 0s)
  server = start()
  check_count(director, "/plans?limit=200", "plans", 99)
  check_count(director, "/plans/1", "violations", 2_000)
  check_count(director, "/plans/1/steps", "steps", 1_000)
  check_count(director, "/plans/1/release", "commands", 1_000)

  // These 99 have as many commands, but need no waivers, and don't affect payload.
  for number in reverse 3..=100 { send(director, "DELETE", "/plans/{number}?revision=3", "") }
  for number in 101..200 {
    send(controller, "POST", "/plans", draft.replace("take_image", "point_sun"))
    send(director, "POST", "/plans/{number}/poll", `{"revision":1}`)
    for specialist in specialists[..2] {
      send(specialist, "POST", "/plans/{number}/answers", `{"revision":1,"vote":"yes"}`)
    }

    send(director, "POST", "/plans/{number}/release", `{"revision":1}`)
  }

  for _ in 0..100 { send(controller, "POST", "/plans", draft) }
  check_report(director, "/telemetry/preview")
  check_report(controller, "/telemetry")
  check_retraction(controller)
  for specialist in specialists { check_count(specialist, "/inbox?limit=1", "warnings", 0) }
  if exec.stop(server, :term, 10s) is not :exited(0) { panic("the server didn't stop cleanly") }
}
