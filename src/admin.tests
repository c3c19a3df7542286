// These tests restart the real server with other settings for its admin.
import json
import server/scenarios { Reply, TestClient, anonymous, as_user, kill, run_command, start }
import ./main
import ./scenes

with scenarios

data Login { name: Text, password: Text }

const first = Login { name: "admin", password: "the admin's password" }

fn with_server(scene: fn()) { scenarios.run(main.main, settings: first.settings(), scene) }

// An empty setting is one that isn't set.
fn Login.settings(self) -> List<Text> { ["ADMIN_NAME={@name}", "ADMIN_PASSWORD={@password}"] }

fn Login.send(self, path: Str = "/login") -> Reply {
  anonymous().post(path, json.object().put("name", @name).put("password", @password).finish())
}

fn Login.session(self) -> TestClient {
  client = as_user(@name).with_login(@send())
  expect client.get("/appointments").status() == 200
  client
}

// Stops the server, and returns what it says when it refuses to start with this login.
fn Login.refusal(self) -> Text {
  kill()
  ended = run_command("ADMIN_NAME=\"{@name}\" ADMIN_PASSWORD=\"{@password}\"")
  expect ended.exit_code == 2
  ended.stderr
}

test "a start replaces the admin's name and password, and leaves other accounts alone" {
  with_server(() => {
    coordinator = scenes.appointed("kari", "coordinator", "norway")
    (_, id) = scenes.join("tor")
    var current = first, session = first.session()
    for next in [
      Login { name: "admin", password: "a second password" },
      Login { name: "chief", password: "a second password" },
      Login { name: "admin", password: "a third password" },
    ] {
      start(next.settings())
      expect current.send().status() == 401 and session.get("/appointments").status() == 401
      current = next
      session = next.session()
      expect session.put("/appointments/{id}", `{"role":"tracker","country":"norway"}`).status()
        == 200
      expect coordinator.get("/seasons").status() == 200
    }

    start(Login { name: "", password: "" }.settings())
    expect current.send().status() == 200 and session.get("/appointments").status() == 200
  })
}

test "a start with bad settings for the admin says why, and changes nothing" {
  (name, password, reason) = each(
    ("tor", "a second password", "ordinary account"),
    ("TOR", "a second password", "ordinary account"),
    ("a/b", "a second password", "ADMIN_NAME"),
    ("admin", "abc", "ADMIN_PASSWORD"),
    ("chief", "password", "ADMIN_PASSWORD"),
    ("admin", "", "ADMIN_PASSWORD"),
    ("", "a second password", "ADMIN_NAME"),
  )

  with_server(() => {
    (tracker, session) = (scenes.appointed("tor", "tracker", "norway"), first.session())
    expect Login { name, password }.refusal().contains(reason)

    start(Login { name: "", password: "" }.settings())
    expect first.send().status() == 200 and session.get("/appointments").status() == 200
    expect tracker.get("/seasons").status() == 200 and tracker.get("/appointments").status() == 403
    expect Login { name: "tor", password: "tor password" }.send().status() == 200
  })
}
