// Appointing people, and what they lose when they're dismissed.
import server/scenarios { anonymous, kill, start }
import ./helpers { admin, appoint, join, outcome, with_server, with_winter }

with scenarios

test "only the admin appoints and dismisses, and an appointment survives a crash" {
  with_server(() => {
    (ann, id) = join("ann")
    wanted = `{"role":"coordinator","country":"norway"}`
    expect ann.put("/appointments/{id}", wanted).status() == 403
    expect anonymous().put("/appointments/{id}", wanted).status() == 401
    expect admin().put("/appointments/nobody", wanted).status() == 404

    appoint(id, "tracker", "sweden")
    kill()
    start([])
    listed = admin().get("/appointments")
    expect listed.text_at("appointments.0.name") == "ann"
    expect listed.text_at("appointments.0.role") == "tracker"
    expect ann.get("/appointments").status() == 403

    expect ann.delete("/appointments/{id}").status() == 403
    expect admin().delete("/appointments/{id}").status() == 204
    expect admin().get("/appointments").int_at("appointments.size") == 0
  })
}

test "a dismissed officer loses sight of the reports" {
  with_winter(winter => {
    (officer, id) = join("ola")
    appoint(id, "officer", "norway")
    path = "{winter.path}/reports/{winter.file(:norway, 0, :scent_mark)}"
    expect officer.get(path).status() == 200
    expect admin().delete("/appointments/{id}").status() == 204
    expect officer.get(path).status() == 403
  })
}

test "dismissed people's reviews and signatures stand, but they can't read their own reports" {
  with_winter(winter => {
    (south, north) = (winter.pack_at_latitude(60.0), winter.pack_at_latitude(60.2, :sweden))
    id = winter.rule(winter.norway.coordinator, south, "distinct", north).text_at("id")
    expect winter.countersign(winter.sweden.coordinator, id).status() == 200

    listed = admin().get("/appointments")
    for at in 0..listed.int_at("appointments.size") {
      if listed.text_at("appointments.{at}.country") != "sweden" { continue }
      member = listed.text_at("appointments.{at}.member")
      expect admin().delete("/appointments/{member}").status() == 204
    }

    expect admin().get("/appointments").int_at("appointments.size") == 3
    expect winter.standing(id) == "in_force" and winter.total() == 2
    expect outcome(winter.sweden.tracker.get("{winter.path}/reports/{north}"))
      == "403 not_appointed"
  })
}

test "repeating a review doesn't show the report to an officer who has lost sight of it" {
  is_dismissed = each(true, false)
  with_winter(winter => {
    (client, member) = join("ola")
    appoint(member, "officer", "norway")
    officer = client.with_header("idempotency-key", "review")
    id = winter.file(:norway, 0, :scent_mark)
    for _ in 0..2 {
      expect winter.review(officer, id, "verified").contains("654321")
    }

    if is_dismissed {
      expect admin().delete("/appointments/{member}").status() == 204
    } else {
      appoint(member, "officer", "sweden")
    }

    repeated = winter.review(officer, id, "verified")
    expect repeated.status() == 409 and not repeated.contains("654321")
  })
}
