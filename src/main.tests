// These tests run the real server on a simulated network, disk and clock.
import server/scenarios { anonymous, kill, start }
import ./scenes { admin, appoint, join }

with scenarios

fn with_server(scene: fn()) { scenarios.run(main, settings: scenes.settings, scene) }

test "only the admin appoints and dismisses, and an appointment survives a crash" {
  with_server(() => {
    (ann, id) = join("ann")
    wanted = `{"role":"coordinator","country":"norway"}`
    expect ann.put("/appointments/{id}", wanted).status() == 403
    expect anonymous().put("/appointments/{id}", wanted).status() == 401
    expect admin().put("/appointments/nobody", wanted).status() == 404

    appoint(id, "tracker", "sweden")
    kill()
    start([])
    listed = admin().get("/appointments")
    expect listed.text_at("appointments.0.name") == "ann"
    expect listed.text_at("appointments.0.role") == "tracker"
    expect ann.get("/appointments").status() == 403

    expect ann.delete("/appointments/{id}").status() == 403
    expect admin().delete("/appointments/{id}").status() == 204
    expect admin().get("/appointments").int_at("appointments.size") == 0
  })
}
