// How the scripts start the built server, and call it.
import exec
import json { Json }
import settings
import web

data Login is Json { name: Text, password: Text }
data Session is Json { id: Text, token: Text }
pub data Command is Json { at: Int, action: Text }

const password = "a long password"

// Starts the server, and waits until it says that it's ready.
pub fn start(more_settings: List<exec.EnvVar> = []) -> exec.Child {
  program = settings.program("PROGRAM") else panic("PROGRAM isn't set")
  options = exec.Start {
    output: :pipe,
    overrides: exec.any_environment(),
    settings: [
      exec.EnvVar { name: "ADMIN_NAME", value: "admin" },
      exec.EnvVar { name: "ADMIN_PASSWORD", value: password },
    ] + more_settings,
  }

  :started(server) = exec.start(program, options) else panic("the server didn't start")
  if Exec.stream(server, :output)?.next() is none { panic("the server didn't start") }
  server
}

pub fn enter(path: Url, name: Str) -> (Text, web.Client) {
  url = settings.url("URL") else panic("URL isn't set")
  var client = web.Client { site: web.site(url) }
  session = client.post_json<Session>(path, json.encode(Login { name, password }))
  client.auth = web.bearer_from_secret(copy session.token, url)
  (session.id, client)
}

// This fails unless the server responds with a 2xx.
pub fn send(client: web.Client, method: Literal, path: Url, body: Str) {
  _ = client.request(path, web.Request {
    method,
    body: :bytes("application/json", copy body.bytes),
  })
}

pub fn seat(admin: web.Client, position: Str) -> web.Client {
  (id, client) = enter("/join", position)
  send(admin, "PUT", "/crew/{id}", json.object().put("position", position).finish())
  client
}
