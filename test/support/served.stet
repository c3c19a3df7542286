// Runs the built server for a script, and signs people in to it. A script is run in an empty
// folder, with the program's path in PROGRAM and its address in URL.
import exec
import json { Json }
import settings
import web

const password = "a long enough password"

pub type Server { process: exec.Child }

pub fn Server.start() -> Server { Server { process: launch() } }

// Whatever it shows afterward was really on the disk.
pub fn Server.kill_and_restart(edit self) {
  _ = exec.stop(@process, :kill, 0s)
  @process = launch()
}

pub fn Server.stop(self) {
  if exec.stop(@process, :term, 10s) is not :exited(0) { panic("the server didn't stop cleanly") }
}

fn launch() -> exec.Child {
  program = settings.program("PROGRAM") else panic("PROGRAM isn't set")
  options = exec.Start {
    output: :pipe,
    env: [
      exec.Variable { name: "ADMIN_NAME", value: "admin" },
      exec.Variable { name: "ADMIN_PASSWORD", value: password },
    ],
    overrides: exec.any_environment(),
  }

  :started(server) = exec.start(program, options) else panic("the server didn't start")
  if Exec.stream(server, :output)?.next() is none { panic("the server didn't start") }
  server
}

data Login is Json { id: Text, token: Text }

// Returns a signed-in client, and the member's id. `path` is /join or /login.
pub fn sign_in(path: Url, name: Str) -> (web.Client, Text) {
  url = settings.url("URL") else panic("URL isn't set")
  var client = web.Client { site: web.site(url) }
  login = client.post_json<Login>(
    path,
    json.object().put("name", name).put("password", password).finish(),
  )
  client.auth = web.bearer_from_secret(copy login.token, url)
  (client, login.id)
}

pub fn put(client: web.Client, path: Url, body: Str) {
  _ = client.request(path, web.Request { method: "PUT", body: :bytes("application/json", body) })
}

pub data Team { country: Text, tracker: web.Client, officer: web.Client, coordinator: web.Client }

fn appointed(admin: web.Client, role: Str, country: Str) -> web.Client {
  (client, id) = sign_in("/join", "{country}-{role}")
  put(admin, "/appointments/{id}", json.object().put("role", role).put("country", country).finish())
  client
}

pub fn team(admin: web.Client, country: Str) -> Team {
  Team {
    country,
    tracker: appointed(admin, "tracker", country),
    officer: appointed(admin, "officer", country),
    coordinator: appointed(admin, "coordinator", country),
  }
}
