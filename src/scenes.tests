// Helpers for the tests that run the real server on a simulated network, disk and clock.
import json
import server/scenarios { TestClient, anonymous, as_user }

pub const settings: List<Text> = ["ADMIN_NAME=admin", "ADMIN_PASSWORD=the admin's password"]

pub fn admin() -> TestClient {
  login = `{"name":"admin","password":"the admin's password"}`
  as_user("admin").with_login(anonymous().post("/login", login))
}

// Returns a new member, who has no appointment, and their id.
pub fn join(name: Str) -> (TestClient, Text) {
  reply = anonymous().post("/join", "name={name}&password={name}+password", :form)
  (as_user(name).with_login(reply), reply.text_at("id"))
}

pub fn appoint(member: Str, role: Str, country: Str) {
  appointment = json.object().put("role", role).put("country", country).finish()
  expect admin().put("/appointments/{member}", appointment).status() == 200
}
