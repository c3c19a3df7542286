// These tests restart the real server with other settings for its admin.
import json
import random
import server/members
import server/saved_state
import server/scenarios { Reply, TestClient, anonymous, as_user, kill, run_command, start }
import ../main
import ./helpers { with_server }
import ../state { admin_role, database }

with scenarios

data Login { name: Text, password: Text }

const first = Login { name: "admin", password: "the admin's password" }  // `with_server`'s
const neither = Login { name: "", password: "" }  // An empty setting is one that isn't set.

fn Login.settings(self) -> List<Text> { ["ADMIN_NAME={@name}", "ADMIN_PASSWORD={@password}"] }

fn Login.send(self, path: Str = "/login") -> Reply {
  anonymous().post(path, json.object().put("name", @name).put("password", @password).finish())
}

fn Login.session(self) -> TestClient {
  client = as_user(@name).with_login(@send())
  expect client.get("/appointments").status() == 200
  client
}

// Stops the server, and returns what it says when it refuses to start with this login.
fn Login.refusal(self) -> Text {
  kill()
  ended = run_command("ADMIN_NAME=\"{@name}\" ADMIN_PASSWORD=\"{@password}\"")
  expect ended.exit_code == 2
  ended.stderr
}

test "a start replaces the admin's name and password, and leaves other accounts alone" {
  with_server(() => {
    coordinator = helpers.appointed("kari", "coordinator", "norway")
    (_, id) = helpers.join("tor")
    var current = first, session = first.session()
    for next in [
      Login { name: "admin", password: "a second password" },
      Login { name: "chief", password: "a second password" },
      Login { name: "admin", password: "a third password" },
    ] {
      start(next.settings())
      expect current.send().status() == 401 and session.get("/appointments").status() == 401
      current = next
      session = next.session()
      expect session.put("/appointments/{id}", `{"role":"tracker","country":"norway"}`).status()
        == 200
      expect coordinator.get("/seasons").status() == 200
    }

    start(neither.settings())
    expect current.send().status() == 200 and session.get("/appointments").status() == 200
  })
}

test "a renamed admin keeps their id and their appointment" {
  with_server(() => {
    id = first.send().text_at("id")
    helpers.appoint(id, "tracker", "norway")

    renamed = Login { ..first, name: "chief" }
    start(renamed.settings())
    chief = renamed.session()
    expect chief.get("/appointments").json_at("appointments")
      == `[{"member":"ID","name":"chief","role":"tracker","country":"norway"}]`.replace("ID", id)
    expect chief.get("/seasons").status() == 200
  })
}

test "a start with bad settings for the admin says why, and changes nothing" {
  (name, password, reason) = each(
    ("tor", "a second password", "ordinary account"),
    ("TOR", "a second password", "ordinary account"),
    ("a/b", "a second password", "ADMIN_NAME"),
    ("admin", "abc", "ADMIN_PASSWORD"),
    ("chief", "password", "ADMIN_PASSWORD"),
    ("admin", "", "ADMIN_PASSWORD"),
    ("", "a second password", "ADMIN_NAME"),
  )

  with_server(() => {
    (tracker, session) = (helpers.appointed("tor", "tracker", "norway"), first.session())
    expect Login { name, password }.refusal().contains(reason)

    start(neither.settings())
    expect first.send().status() == 200 and session.get("/appointments").status() == 200
    expect tracker.get("/seasons").status() == 200 and tracker.get("/appointments").status() == 403
    expect Login { name: "tor", password: "tor password" }.send().status() == 200
  })
}

// Earlier versions added an admin for each new name, and kept the ones before.
fn either_version() -> u8 {
  if Env.get("VERSION") != "earlier" { return main.main() }
  add_another_admin() catch _ { return 1 }
  0
}

fn add_another_admin() {
  with saved_state.Store = database.open_in("data") {
    members.add_admin_from_env("ADMIN_NAME", "ADMIN_PASSWORD", database, admin_role)
    database.close()
  }
}

test "whatever admins there were before, only the latest settings give access" (seed: u32) {
  set_time_limit(5m)
  scenarios.run(either_version, autostart: false, () => {
    var rng = random.new(Int(seed)), names: List<Text> = ["admin", "chief", "warden"]
    rng.shuffle(edit names)
    inherited = names[..rng.below(4)].map(name => Login { name, password: "wolf-pack-0" })
    for login in inherited {
      expect run_command("VERSION=earlier {login.settings().join(" ")}").exit_code == 0
    }

    start(neither.settings())
    var sessions = inherited.map(login => (login, login.session()))
    for _ in 0..5 {
      latest = Login { name: names[rng.below(3)], password: "wolf-pack-{rng.below(2)}" }
      kill()
      start(latest.settings())
      if rng.below(3) == 0 { start(neither.settings()) }

      for at, (login, session) in sessions {
        if login != latest { expect login.send().status() == 401 }
        is_replaced = sessions[at..].any(((since, _)) => since != latest)
        if is_replaced { expect session.get("/appointments").status() == 401 }
      }

      sessions.push((latest, latest.session()))
    }

    // Nor can a stranger get an earlier admin's rights by joining under that name.
    for name in names {
      joined = Login { name, password: "a stranger's password" }.send("/join")
      if joined.status() == 409 { continue }
      expect as_user("stranger").with_login(joined).get("/appointments").status() == 403
    }
  })
}
