// These tests run the real server on a simulated network, disk and clock.
import json
import server/scenarios { anonymous, kill, start }
import ./samples
import ./scenes { admin, appoint, join, open_winter }

with scenarios

fn with_server(scene: fn()) { scenarios.run(main, settings: scenes.settings, scene) }

test "only the admin appoints and dismisses, and an appointment survives a crash" {
  with_server(() => {
    (ann, id) = join("ann")
    wanted = `{"role":"coordinator","country":"norway"}`
    expect ann.put("/appointments/{id}", wanted).status() == 403
    expect anonymous().put("/appointments/{id}", wanted).status() == 401
    expect admin().put("/appointments/nobody", wanted).status() == 404

    appoint(id, "tracker", "sweden")
    kill()
    start([])
    listed = admin().get("/appointments")
    expect listed.text_at("appointments.0.name") == "ann"
    expect listed.text_at("appointments.0.role") == "tracker"
    expect ann.get("/appointments").status() == 403

    expect ann.delete("/appointments/{id}").status() == 403
    expect admin().delete("/appointments/{id}").status() == 204
    expect admin().get("/appointments").int_at("appointments.size") == 0
  })
}

test "a coordinator opens a season, which everyone with an appointment can see" {
  with_server(() => {
    winter = open_winter()
    expect winter.sweden.tracker.get(winter.path).int_at("criteria.link_km") == 10
    expect winter.sweden.tracker.get("/seasons").text_at("seasons.0.name") == "2026/27"
    expect winter.sweden.tracker.get("/seasons/other").status() == 404
    expect join("stranger").0.get(winter.path).status() == 403
    expect winter.sweden.officer.post("/seasons", json.encode(samples.plan())).status() == 403
  })
}

test "a plan that makes no sense is refused" {
  with_server(() => {
    coordinator = scenes.appointed("kari", "coordinator", "norway")
    for (good, bad) in [
      ("2027-03-31", "2026-09-30"),
      (`"link_km":10`, `"link_km":31`),
      (`"link_km":10`, `"link_km":0`),
      (`"link_days":30`, `"link_days":-1`),
      (`"min_wolves":3`, `"min_wolves":1`),
    ] {
      plan = json.encode(samples.plan()).replace(good, bad)
      expect coordinator.post("/seasons", plan).status() == 400
    }
  })
}
