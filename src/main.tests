// These tests run the real server on a simulated network, disk and clock.
import tasks
import server/access_test { Customer }
import server/request_search
import server/scenarios { anonymous, kill, start }
import server/two_worlds
import ./people { Country }
import ./report { Status }
import ./samples { sample, trail }
import ./scenes/helpers {
  Winter, admin, appointed, join, open_winter, report_body, with_server, with_winter,
}

with scenarios

test "closing a season yields its count, each pack's evidence and the unresolved groups" {
  with_winter(winter => {
    (norway, sweden) = (winter.norway, winter.sweden)
    (west, east) = (winter.pack(:norway, 0), winter.pack(:sweden, 20))
    id = winter.rule(norway.coordinator, west, "same", east).text_at("id")
    _ = winter.countersign(sweden.coordinator, id)
    for team in [norway, sweden] { _ = winter.sign(team.coordinator, west) }
    _ = winter.pack(:sweden, 200)
    loner = winter.verified(:norway, 400, sample("G9-26"))
    pending = winter.file(:norway, 600, trail(5))
    winter.close()
    kill()
    start([])

    closed = sweden.tracker.get("{winter.path}/census")
    expect closed.json_at("is_final") == "true" and closed.int_at("pending_reports") == 1
    expect closed.json_at("count") == `{"norway":0,"sweden":1,"border":1,"total":2}`
    expect closed.int_at("packs.0.evidence.size") == 4 and closed.text_at("packs.0.rulings.0") == id
    expect closed.int_at("unresolved.size") == 1 and closed.text_at("unresolved.0.id") == loner
    expect not closed.contains("654321") and not closed.contains("old mill")

    for refused in [
      norway.tracker.post("{winter.path}/reports", report_body(:norway, 0, :scent_mark)),
      winter.review(norway.officer, pending, "verified"),
      winter.sign(sweden.coordinator, west),
      winter.withdraw_from_group(:sweden, west),
      winter.withdraw(:sweden, id),
      sweden.coordinator.delete("{winter.path}/closing"),
    ] {
      expect refused.text_at("error") == "season_closed"
    }

    expect winter.census().body == closed.body
  })
}

test "a season closes only when both countries agree to the same census" {
  with_winter(winter => {
    (norway, sweden) = (winter.norway.coordinator, winter.sweden.coordinator)
    seen = winter.revision()
    expect winter.consent(winter.norway.officer, seen).status() == 403
    expect winter.consent(norway, seen).json_at("is_closed") == "false"

    _ = winter.pack(:sweden, 0)
    expect winter.consent(sweden, seen).text_at("error") == "out_of_date"
    expect winter.consent(sweden, winter.revision()).json_at("is_closed") == "false"

    expect sweden.delete("{winter.path}/closing").status() == 204
    expect winter.consent(norway, winter.revision()).json_at("is_closed") == "false"

    // This is no evidence yet, so Norway's consent stands.
    _ = winter.file(:sweden, 0, :scent_mark)
    expect winter.consent(sweden, winter.revision()).json_at("is_closed") == "true"
  })
}

test "a consent outlasts a pending report and a restart" {
  with_winter(winter => {
    for sign in [trail(4), :scent_mark] { _ = winter.verified_at_latitude(60.0, sign) }
    seen = winter.revision()
    given = winter.consent(winter.norway.coordinator, seen).json_at("closing.norway")
    _ = winter.file(:norway, 0, :scent_mark)
    kill()
    start([])

    expect winter.norway.tracker.get(winter.path).json_at("closing.norway") == given
    expect winter.consent(winter.sweden.coordinator, seen).json_at("is_closed") == "true"
    expect winter.total() == 1 and winter.census().int_at("pending_reports") == 1
  })
}

test "when a rejection races the closing, just one of them succeeds" {
  with_winter(winter => {
    (id, seen) = (winter.pack(:norway, 0), winter.revision())
    _ = winter.consent(winter.norway.coordinator, seen)
    statuses = simulate(only: [], () => tasks.map_index(2, i => {
      if i == 0 {
        return winter.consent(winter.sweden.coordinator, seen).status()
      }

      winter.review(winter.norway.officer, id, "rejected").status()
    }))

    expect (statuses, winter.total()) is ([200, 409], 1) | ([409, 200], 0)
  })
}

// ## Every route at once

// The next five run in two worlds, which differ only in a place and the words that name it. The
// outsiders then try every route, and a test fails if they're sent anything different. Where a
// season is closed, its groups' middles are in the same squares of the map in both worlds.
test "no route tells an outsider where a report was made" {
  set_time_limit(5m)
  is_closed = each(false, true)
  two_worlds.run(with_server, worlds => {
    winter = open_winter()
    (norway, sweden) = (winter.norway, winter.sweden)
    colleague = appointed("colleague", "tracker", "norway")
    _ = winter.pack(:norway, 0)
    _ = worlds.secretly_either(
      owner: norway.tracker,
      outsiders: [colleague, sweden.tracker, sweden.officer, admin(), anonymous()],
      () => winter.trail_by("old mill", :norway, 1, :verified),
      () => winter.trail_by("new bridge", :norway, 7, :verified),
    )

    if is_closed { winter.close() }
  })
}

// In one world the report lies far from the rest. In the other it joins their group, or is its
// neighbor, so the groups and the count differ too.
test "nothing that an officer or a tracker sees of an open season depends on a hidden position" {
  set_time_limit(5m)
  (ours, theirs, km) =
    each((Country.norway, Country.sweden, 5), (Country.sweden, Country.norway, 20))
  two_worlds.run(with_server, worlds => {
    winter = open_winter()
    _ = winter.pack(ours, 0)
    _ = worlds.secretly_either(
      owner: winter.team(theirs).tracker,
      outsiders: [winter.team(ours).officer, winter.team(ours).tracker],
      () => winter.trail_by("old mill", theirs, 300, :verified),
      () => winter.trail_by("new bridge", theirs, km, :verified),
    )

    for status in Status.all { _ = winter.trail_by("made-up place", ours, 2, status) }
  })
}

// Sends the requests that two_worlds can't make up, so that their refusals are compared too.
fn try_signing(winter: Winter, outsider: scenarios.TestClient, id: Str, ruling_id: Str) {
  _ = outsider.put("{winter.path}/groups/{id}/signature", `{"fingerprint":"a guess"}`)
  _ = outsider.delete("{winter.path}/groups/{id}/signature")
  _ = outsider.delete("{winter.path}/rulings/{ruling_id}/signature")
  _ = winter.countersign(outsider, ruling_id)
}

// In one world the report lies between two packs, and would link them if it were verified.
test "no route tells the other country's coordinator where an unverified report was made" {
  set_time_limit(5m)
  (status, is_closed) = (each(Status.pending, Status.rejected), each(false, true))
  two_worlds.run(with_server, worlds => {
    winter = open_winter()
    (west, east) = (winter.verified(:norway, 0, trail(3)), winter.verified(:sweden, 16, trail(3)))
    outsider = winter.sweden.coordinator
    filed = worlds.secretly_either(
      owner: winter.norway.tracker,
      outsiders: [outsider],
      () => winter.trail_by("old mill", :norway, 8, status),
      () => winter.trail_by("new bridge", :norway, 300, status),
    )

    _ = winter.rule(outsider, filed.text_at("id"), "distinct", east)
    ruling_id = winter.rule(outsider, west, "distinct", east).text_at("id")
    for id in [filed.text_at("id"), west] { try_signing(winter, outsider, id, ruling_id) }

    if is_closed { winter.close() }
    worlds.also_get(["{winter.path}/reports?status={status.name}", "{winter.path}/reports?limit=1"])
  })
}

test "no route tells an officer where the other country's part of a border group lies" {
  set_time_limit(5m)
  (ours, theirs) = each((Country.norway, Country.sweden), (Country.sweden, Country.norway))
  two_worlds.run(with_server, worlds => {
    winter = open_winter()
    id = winter.verified(ours, 10, :scent_mark)
    _ = worlds.secretly_either(
      owner: winter.team(theirs).tracker,
      outsiders: [winter.team(ours).officer],
      () => winter.trail_by("old mill", theirs, 9, :verified),
      () => winter.trail_by("new bridge", theirs, 17, :verified),
    )

    for country in Country.all { _ = winter.sign(winter.team(country).coordinator, id) }
    winter.close()
    expect winter.team(ours).officer.get("{winter.path}/census").int_at("count.border") == 1
  })
}

test "no route tells a ruling's reason to anyone but a coordinator" {
  set_time_limit(5m)
  is_closed = each(false, true)
  two_worlds.run(with_server, worlds => {
    winter = open_winter()
    (norway, sweden) = (winter.norway, winter.sweden)
    (west, east) = (winter.verified(:norway, 0, trail(3)), winter.verified(:sweden, 20, trail(3)))
    outsiders = [norway.officer, sweden.officer, norway.tracker]
    made = worlds.secretly_either(
      owner: norway.coordinator,
      outsiders: outsiders,
      () => winter.rule(norway.coordinator, west, "same", east, "one den by the old mill"),
      () => winter.rule(norway.coordinator, west, "same", east, "they crossed the new bridge"),
    )

    expect winter.countersign(sweden.coordinator, made.text_at("id")).status() == 200
    for outsider in outsiders { try_signing(winter, outsider, west, made.text_at("id")) }

    if is_closed { winter.close() }
  })
}

// Takes a season through every kind of request, for the next two tests to copy and vary.
fn set_up_season(name: Str) -> Customer {
  winter = open_winter("{name}-")
  (norway, sweden) = (winter.norway, winter.sweden)
  (west, east) = (winter.pack(:norway, 0), winter.pack(:sweden, 20))
  id = winter.rule(norway.coordinator, west, "same", east).text_at("id")
  _ = winter.countersign(sweden.coordinator, id)
  _ = winter.sign(norway.coordinator, west)
  for (verdict, km) in [("split", -5), ("distinct", -25)] {
    made = winter.rule(norway.coordinator, west, verdict, winter.verified(:norway, km, :scent_mark))
    if verdict == "split" {
      _ = winter.countersign(sweden.coordinator, made.text_at("id"))
    }
  }

  expect winter.consent(norway.coordinator, winter.revision()).status() == 200
  (stranger, _) = join("{name}-stranger")
  Customer {
    people: [
      norway.coordinator,
      sweden.coordinator,
      norway.officer,
      sweden.officer,
      norway.tracker,
      sweden.tracker,
      stranger,
    ],
    staff: [admin()],
    staff_only: ["/appointments/*"],
    refused: [
      (stranger, "/seasons/*"),
      (norway.tracker, "POST PUT DELETE /seasons/* except /seasons/:season_id/reports"),
      (norway.tracker, "GET /seasons/:season_id/groups/*"),
      (norway.officer, "POST PUT DELETE /seasons/* except /seasons/:season_id/reports/*"),
      (norway.officer, "GET /seasons/:season_id/rulings/*"),
      (norway.officer, "GET /seasons/:season_id/pairs"),
      (norway.coordinator, "/seasons/:season_id/reports/:id/review"),
    ],
  }
}

// Everyone works on the same seasons, so this is about roles.
test "each route refuses the roles that it isn't for" {
  set_time_limit(5m)
  access_test.run(with_server, set_up_season, [:shared("/*")])
}

test "no sequence of requests breaks a rule" (seed: request_search.Seed) {
  set_time_limit(5m)
  request_search.run(with_server, seed, set_up_season)
}

// ## Crashes and bad disks

test "whatever fails, a season is either still open or closed with its census" {
  set_time_limit(5m)
  with_winter(winter => {
    _ = winter.pack(:norway, 0)
    seen = winter.revision()
    _ = winter.consent(winter.norway.coordinator, seen)
    reply = simulate(() => winter.consent(winter.sweden.coordinator, seen))

    is_closed = winter.census().json_at("is_final") == "true"
    if reply.end is :status(200) { expect is_closed }
    expect winter.consent(winter.sweden.coordinator, seen).status()
      == if is_closed { 409 } else { 200 }
    expect winter.norway.tracker.get("{winter.path}/census").int_at("count.total") == 1
  })
}
