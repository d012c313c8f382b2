// How the scripts start the built server, and call it.
import exec
import json { Json }
import settings
import web

data Login is Json { name: Text, password: Text }
data Session is Json { id: Text, token: Text }
pub data Command is Json { at: Int, action: Text }

const password = "a long password"

// Starts the server, and waits until it says that it's ready.
pub fn start(more_settings: List<exec.EnvVar> = []) -> exec.Child {
  program = settings.program("PROGRAM") else panic("PROGRAM isn't set")
  options = exec.Start {
    output: :pipe,
    overrides: exec.any_environment(),
    settings: [
      exec.EnvVar { name: "ADMIN_NAME", value: "admin" },
      exec.EnvVar { name: "ADMIN_PASSWORD", value: password },
    ] + more_settings,
  }

  :started(server) = exec.start(program, options) else panic("the server didn't start")
  if Exec.stream(server, :output)?.next() is none { panic("the server didn't start") }
  server
}

pub fn stop(take server: exec.Child) {
  if exec.stop(server, :term, 10s) is not :exited(0) { panic("the server didn't stop cleanly") }
}

fn enter(path: Url, name: Str) -> (Text, web.Client) {
  url = settings.url("URL") else panic("URL isn't set")
  var client = web.Client { site: web.site(url) }
  session = client.post_json<Session>(path, json.encode(Login { name, password }))
  client.auth = web.bearer_from_secret(copy session.token, url)
  (session.id, client)
}

// This fails unless the server responds with a 2xx.
pub fn send(client: web.Client, method: Literal, path: Url, body: Str) {
  _ = client.request(path, web.Request {
    method,
    body: :bytes("application/json", copy body.bytes),
  })
}

fn seat(admin: web.Client, position: Str) -> web.Client {
  (id, client) = enter("/join", position)
  send(admin, "PUT", "/crew/{id}", json.object().put("position", position).finish())
  client
}

// No script has a plan that affects thermal.
pub data Crew {
  controller: web.Client,
  director: web.Client,
  power: web.Client,
  guidance: web.Client,
  payload: web.Client,
  comms: web.Client,
}

pub fn seat_crew() -> Crew {
  (_, admin) = enter("/login", "admin")
  Crew {
    controller: seat(admin, "controller"),
    director: seat(admin, "director"),
    power: seat(admin, "power"),
    guidance: seat(admin, "guidance"),
    payload: seat(admin, "payload"),
    comms: seat(admin, "comms"),
  }
}

// With the camera off and facing the Sun, an image breaks a rule of guidance's, and then one of
// payload's.
pub const violations_per_image = 2

// Who owns this violation of a plan that only takes such images.
pub fn Crew.owner_of(self, violation: Int) -> read web.Client {
  if violation % violations_per_image == 0 { @guidance } else { @payload }
}

pub const max_commands = 1_000

pub fn longest_reason() -> Text { "r".repeat(2_000) }

pub fn longest_waiver(revision: Int, violation: Int) -> Text {
  json.object()
    .put("revision", revision)
    .put("violation", violation)
    .put("reason", longest_reason())
    .finish()
}

pub fn Crew.poll_for_yes(self, number: Int, revision: Int, from: [web.Client]) {
  send(@director, "POST", "/plans/{number}/poll", json.object().put("revision", revision).finish())
  yes = json.object().put("revision", revision).put("vote", "yes").finish()
  for specialist in from { send(specialist, "POST", "/plans/{number}/answers", yes) }
}

pub fn Crew.release(self, number: Int, revision: Int) {
  body = json.object().put("revision", revision).finish()
  send(@director, "POST", "/plans/{number}/release", body)
}
