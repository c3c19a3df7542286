// These tests run the real server on a simulated network, disk and clock.
import tasks
import server/access_test { Customer }
import server/request_search
import server/scenarios { anonymous, kill, start }
import server/two_worlds
import ./pair { Pair }
import ./people { Country }
import ./report { Status }
import ./samples { place, sample, trail }
import ./scenes/helpers {
  Winter, admin, appointed, join, open_winter, pairs_in, report_body, with_server, with_winter,
}

with scenarios

test "a border case is settled only while both countries have signed one ruling" {
  with_winter(winter => {
    (norway, sweden) = (winter.norway.coordinator, winter.sweden.coordinator)
    (west, east) = (winter.pack(:norway, 0), winter.pack(:sweden, 20))

    // They disagree at first.
    id = winter.rule(norway, west, "distinct", east).text_at("id")
    expect winter.rule(sweden, west, "same", east).text_at("standing") == "unsigned"
    expect winter.total() == 0
    expect sweden.get("{winter.path}/rulings?standing=unsigned").int_at("rulings.size") == 2

    expect winter.countersign(sweden, id).status() == 200
    expect winter.census().json_at("count") == `{"norway":1,"sweden":1,"border":0,"total":2}`
    expect sweden.get("{winter.path}/rulings?standing=unsigned").int_at("rulings.size") == 1

    expect winter.withdraw(:norway, id).status() == 204
    expect winter.total() == 0
  })
}

test "one country can't add to a border group by reviving an older ruling" {
  is_withdrawn = each(true, false)
  with_winter(winter => {
    (norway, sweden) = (winter.norway, winter.sweden)
    (inland, west) = (winter.pack(:norway, 0), winter.pack(:norway, 20))
    east = winter.pack(:sweden, 40)
    older = winter.rule(norway.coordinator, inland, "same", west).text_at("id")
    if is_withdrawn {
      expect winter.withdraw(:norway, older).status() == 204
    } else {
      expect winter.review(norway.officer, inland, "rejected").status() == 200
    }

    newer = winter.rule(norway.coordinator, west, "same", east).text_at("id")
    expect winter.countersign(sweden.coordinator, newer).status() == 200

    expect winter.review(norway.officer, inland, "verified").status() == 200
    expect winter.countersign(norway.coordinator, older).status() == 200
    expect winter.standing(older) == "unsigned"
    expect winter.census().int_at("unresolved.size") == 2

    expect winter.countersign(sweden.coordinator, older).status() == 200
    expect winter.standing(older) == "in_force"
    expect winter.census().int_at("unresolved.size") == 1
  })
}

test "one country can't settle a border case by adding to a group that both have ruled on" {
  with_winter(winter => {
    (norway, sweden) = (winter.norway.coordinator, winter.sweden.coordinator)
    (stray, west) = (winter.verified(:norway, 0, :scent_mark), winter.pack(:norway, 15))
    east = winter.pack(:sweden, 28)
    agreed = winter.rule(norway, stray, "distinct", east).text_at("id")
    expect winter.countersign(sweden, agreed).status() == 200

    // Sweden holds that the two packs are one, and Norway that they're two.
    expect winter.rule(sweden, west, "same", east).text_at("standing") == "unsigned"
    merger = winter.rule(norway, west, "same", stray)
    expect winter.total() == 0
    expect merger.text_at("standing") == "unsigned" and merger.text_at("reach") == "border"

    expect winter.countersign(sweden, merger.text_at("id")).status() == 200
    expect winter.census().json_at("count") == `{"norway":1,"sweden":1,"border":0,"total":2}`
  })
}

test "an unverified report doesn't separate two packs" {
  with_winter(winter => {
    team = winter.norway
    (south, north) = (winter.pack(:norway, 0), winter.pack(:norway, 20))
    cited = winter.file(:norway, 21, trail(4))
    expect winter.rule(team.coordinator, south, "distinct", cited).text_at("error")
      == "not_verified"

    _ = winter.review(team.officer, cited, "verified")
    id = winter.rule(team.coordinator, south, "distinct", cited).text_at("id")
    expect winter.total() == 2

    _ = winter.review(team.officer, cited, "rejected")
    expect winter.total() == 0
    expect winter.standing(id) == "lapsed"
    expect winter.countersign(team.coordinator, id).text_at("error") == "not_verified"
    expect winter.rule(team.coordinator, south, "distinct", north).text_at("standing") == "in_force"
  })
}

test "a rejected report doesn't hold a pack together" {
  with_winter(winter => {
    (team, south, north) = (winter.norway, place(60.0, 11.0), place(64.0, 11.0))
    tracks = winter.verified_at(:norway, south, trail(4))
    _ = winter.verified_at(:norway, south, sample("G1"))
    mark = winter.verified_at(:norway, north, :scent_mark)
    link = winter.verified_at(:norway, north, sample("G1"))
    id = winter.rule(team.coordinator, tracks, "same", mark).text_at("id")
    expect winter.total() == 1

    _ = winter.review(team.officer, link, "rejected")
    expect winter.total() == 0
    listed = "{winter.path}/rulings?standing="
    expect team.coordinator.get("{listed}unsupported").text_at("rulings.0.id") == id
    expect team.coordinator.get("{listed}in_force").int_at("rulings.size") == 0
    census = winter.census()
    expect census.int_at("unresolved.size") == 1
      and census.int_at("unresolved.0.evidence.size") == 3
    expect census.json_at("unresolved.0.obstacles") == `["unsupported_ruling"]`
    expect census.text_at("unresolved.0.rulings.0") == id

    _ = winter.review(team.officer, link, "verified")
    expect winter.standing(id) == "in_force" and winter.total() == 1
  })
}

test "two packs that an unsupported ruling holds together count once it's withdrawn" {
  with_winter(winter => {
    (team, signs) = (winter.norway, [trail(4), :scent_mark, sample("G1")])
    south = signs.map(sign => winter.verified_at_latitude(60.0, sign))
    north = signs.map(sign => winter.verified_at_latitude(64.0, sign))
    id = winter.rule(team.coordinator, south[0], "same", north[0]).text_at("id")
    expect winter.total() == 1

    _ = winter.review(team.officer, north[2], "rejected")
    expect winter.total() == 0

    expect winter.withdraw(:norway, id).status() == 204
    expect winter.standing(id) == "unsigned" and winter.total() == 2

    expect winter.countersign(team.coordinator, id).status() == 200
    expect winter.standing(id) == "unsupported" and winter.total() == 0
  })
}

test "a ruling is supported only through parts of its own group" {
  with_winter(winter => {
    coordinator = winter.norway.coordinator
    tracks = winter.verified_at_latitude(60.0, trail(4))
    middle = winter.verified_at_latitude(60.2, sample("G2"))
    mark = winter.verified_at_latitude(60.4, :scent_mark)
    ids = [middle, mark].map(other => winter.rule(coordinator, tracks, "same", other).text_at("id"))
    expect ids.all(id => winter.standing(id) == "in_force") and winter.total() == 1

    expect winter.withdraw(:norway, ids[0]).status() == 204
    expect winter.standing(ids[1]) == "unsupported" and winter.total() == 0
    census = winter.census()
    expect census.text_at("unresolved.0.evidence.1.id") == mark
    expect census.json_at("unresolved.0.obstacles") == `["unsupported_ruling"]`
  })
}

// The trail and the mark are one group, but 50 km apart. The last report is near the mark.
test "a new ruling's reply says whether it's supported" {
  (km, standing) = each((25, "in_force"), (75, "unsupported"))
  with_winter(winter => {
    team = winter.norway
    (tracks, mark) =
      (winter.verified(:norway, 0, trail(4)), winter.verified(:norway, 50, :scent_mark))
    links = [0, 55].map(at => winter.verified(:norway, at, sample("G1")))
    expect winter.rule(team.coordinator, tracks, "same", mark).text_at("standing") == "in_force"
    for link in links { _ = winter.review(team.officer, link, "rejected") }

    made = winter.rule(team.coordinator, tracks, "same", winter.verified(:norway, km, :scent_mark))
    expect made.text_at("standing") == standing and winter.standing(made.text_at("id")) == standing
  })
}

test "a ruling is on two neighbors, by a coordinator of a country that they're in" {
  with_winter(winter => {
    (norway, sweden) = (winter.norway, winter.sweden)
    (a, b, far) = (winter.pack(:norway, 0), winter.pack(:norway, 20), winter.pack(:norway, 100))
    expect winter.rule(norway.coordinator, a, "same", far).text_at("error") == "not_neighbors"
    expect winter.rule(norway.coordinator, a, "distinct", a).text_at("error") == "not_neighbors"
    expect winter.rule(norway.officer, a, "same", b).text_at("error") == "not_coordinator"
    expect winter.rule(sweden.coordinator, a, "same", b).text_at("error") == "other_country"

    id = winter.rule(norway.coordinator, a, "same", b).text_at("id")
    expect winter.countersign(sweden.coordinator, id).text_at("error") == "other_country"
    expect norway.officer.get("{winter.path}/rulings/{id}").status() == 403
    expect winter.total() == 2
  })
}

test "closing a season yields its count, each pack's evidence and the unresolved groups" {
  with_winter(winter => {
    (norway, sweden) = (winter.norway, winter.sweden)
    (west, east) = (winter.pack(:norway, 0), winter.pack(:sweden, 20))
    id = winter.rule(norway.coordinator, west, "same", east).text_at("id")
    _ = winter.countersign(sweden.coordinator, id)
    for team in [norway, sweden] { _ = winter.sign(team.coordinator, west) }
    _ = winter.pack(:sweden, 200)
    loner = winter.verified(:norway, 400, sample("G9-26"))
    pending = winter.file(:norway, 600, trail(5))
    winter.close()
    kill()
    start([])

    closed = sweden.tracker.get("{winter.path}/census")
    expect closed.json_at("is_final") == "true" and closed.int_at("pending_reports") == 1
    expect closed.json_at("count") == `{"norway":0,"sweden":1,"border":1,"total":2}`
    expect closed.int_at("packs.0.evidence.size") == 4 and closed.text_at("packs.0.rulings.0") == id
    expect closed.int_at("unresolved.size") == 1 and closed.text_at("unresolved.0.id") == loner
    expect not closed.contains("654321") and not closed.contains("old mill")

    for refused in [
      norway.tracker.post("{winter.path}/reports", report_body(:norway, 0, :scent_mark)),
      winter.review(norway.officer, pending, "verified"),
      winter.sign(sweden.coordinator, west),
      winter.withdraw_from_group(:sweden, west),
      winter.withdraw(:sweden, id),
      sweden.coordinator.delete("{winter.path}/closing"),
    ] {
      expect refused.text_at("error") == "season_closed"
    }

    expect winter.census().body == closed.body
  })
}

test "a season closes only when both countries agree to the same census" {
  with_winter(winter => {
    (norway, sweden) = (winter.norway.coordinator, winter.sweden.coordinator)
    seen = winter.revision()
    expect winter.consent(winter.norway.officer, seen).status() == 403
    expect winter.consent(norway, seen).json_at("is_closed") == "false"

    _ = winter.pack(:sweden, 0)
    expect winter.consent(sweden, seen).text_at("error") == "out_of_date"
    expect winter.consent(sweden, winter.revision()).json_at("is_closed") == "false"

    expect sweden.delete("{winter.path}/closing").status() == 204
    expect winter.consent(norway, winter.revision()).json_at("is_closed") == "false"

    // This is no evidence yet, so Norway's consent stands.
    _ = winter.file(:sweden, 0, :scent_mark)
    expect winter.consent(sweden, winter.revision()).json_at("is_closed") == "true"
  })
}

test "a consent outlasts a pending report and a restart" {
  with_winter(winter => {
    for sign in [trail(4), :scent_mark] { _ = winter.verified_at_latitude(60.0, sign) }
    seen = winter.revision()
    given = winter.consent(winter.norway.coordinator, seen).json_at("closing.norway")
    _ = winter.file(:norway, 0, :scent_mark)
    kill()
    start([])

    expect winter.norway.tracker.get(winter.path).json_at("closing.norway") == given
    expect winter.consent(winter.sweden.coordinator, seen).json_at("is_closed") == "true"
    expect winter.total() == 1 and winter.census().int_at("pending_reports") == 1
  })
}

test "when a rejection races the closing, just one of them succeeds" {
  with_winter(winter => {
    (id, seen) = (winter.pack(:norway, 0), winter.revision())
    _ = winter.consent(winter.norway.coordinator, seen)
    statuses = simulate(only: [], () => tasks.map_index(2, i => {
      if i == 0 {
        return winter.consent(winter.sweden.coordinator, seen).status()
      }

      winter.review(winter.norway.officer, id, "rejected").status()
    }))

    expect (statuses, winter.total()) is ([200, 409], 1) | ([409, 200], 0)
  })
}

// ## The work list

test "a pair is listed until a ruling on it has all its signatures" {
  with_winter(winter => {
    (norway, none_left) =
      (winter.norway.coordinator, `{"pairs":[],"next":null,"waiting_splits":[]}`)
    pack =
      [trail(4), :scent_mark, sample("G1")].map(sign => winter.verified_at_latitude(60.0, sign))
    _ = winter.verified_at_latitude(60.2, sample("G2"))
    expect winter.pairs().body == none_left

    (far, mark) = (
      winter.verified_at_latitude(62.0, sample("G1")),
      winter.verified_at_latitude(59.8, :scent_mark, :sweden),
    )
    expect winter.total() == 0
    first = winter.pairs("?limit=1")
    expect pairs_in(first) == [
      Pair {
        first_group: pack[0],
        second_group: far,
        reach: :norway,
        km: 223,
        shared_wolves: ["G1"],
        rulings: [],
      },
    ]

    expect winter.rule(norway, pack[0], "distinct", far).status() == 201
    second = winter.pairs("?limit=1&from={first.text_at("next")}")
    across = Pair {
      first_group: pack[0],
      second_group: mark,
      reach: :border,
      km: 22,
      shared_wolves: [],
      rulings: [],
    }

    expect pairs_in(second) == [across] and second.json_at("next") == "null"

    id = winter.rule(norway, mark, "distinct", pack[1]).text_at("id")
    expect pairs_in(winter.pairs()) == [Pair { ..across, rulings: [id] }]
    expect winter.countersign(winter.sweden.coordinator, id).status() == 200
    expect winter.pairs().body == none_left and winter.total() == 1
  })
}

test "each pair is on one page, whichever are ruled on in between" {
  (limit, ruled_per_page) = each((1, 0), (1, 1), (2, 1), (4, 4))
  with_winter(winter => {
    ids = [0, 100, 200, 300].map(km => winter.pack(:norway, km))
    for km in [0, 100, 200, 300] { _ = winter.verified(:norway, km, sample("G1")) }

    var listed = List<Pair>(), cursor = "not-a-cursor"
    loop {
      page = winter.pairs("?limit={limit}&from={cursor}")
      listed.append(pairs_in(page))
      for Pair { first_group, second_group, .. } in pairs_in(page).first_items(ruled_per_page) {
        made = winter.rule(winter.norway.coordinator, first_group, "distinct", second_group)
        expect made.status() == 201
      }

      if page.json_at("next") == "null" { break }
      expect pairs_in(page).size == limit
      cursor = page.text_at("next")
    }

    expect listed.map(pair => (pair.first_group, pair.second_group))
      == ids.flat_map(first => ids.filter(it => first < it).map(second => (first, second)))
  })
}

test "the pairs are for coordinators, and only while the season is open" {
  is_closed = each(false, true)
  with_winter(winter => {
    if is_closed { winter.close() }
    for outsider in [winter.norway.officer, winter.norway.tracker] {
      refused = outsider.get("{winter.path}/pairs")
      expect refused.status() == 403 and refused.text_at("error") == "not_coordinator"
    }

    expect winter.pairs().status() == if is_closed { 409 } else { 200 }
    if is_closed { expect winter.pairs().text_at("error") == "season_closed" }
    expect winter.sweden.coordinator.get("/seasons/other/pairs").status() == 404
  })
}

// ## Every route at once

// The next five run in two worlds, which differ only in a place and the words that name it. The
// outsiders then try every route, and a test fails if they're sent anything different. Where a
// season is closed, its groups' middles are in the same squares of the map in both worlds.
test "no route tells an outsider where a report was made" {
  set_time_limit(5m)
  is_closed = each(false, true)
  two_worlds.run(with_server, worlds => {
    winter = open_winter()
    (norway, sweden) = (winter.norway, winter.sweden)
    colleague = appointed("colleague", "tracker", "norway")
    _ = winter.pack(:norway, 0)
    _ = worlds.secretly_either(
      owner: norway.tracker,
      outsiders: [colleague, sweden.tracker, sweden.officer, admin(), anonymous()],
      () => winter.trail_by("old mill", :norway, 1, :verified),
      () => winter.trail_by("new bridge", :norway, 7, :verified),
    )

    if is_closed { winter.close() }
  })
}

// In one world the report lies far from the rest. In the other it joins their group, or is its
// neighbor, so the groups and the count differ too.
test "nothing that an officer or a tracker sees of an open season depends on a hidden position" {
  set_time_limit(5m)
  (ours, theirs, km) =
    each((Country.norway, Country.sweden, 5), (Country.sweden, Country.norway, 20))
  two_worlds.run(with_server, worlds => {
    winter = open_winter()
    _ = winter.pack(ours, 0)
    _ = worlds.secretly_either(
      owner: winter.team(theirs).tracker,
      outsiders: [winter.team(ours).officer, winter.team(ours).tracker],
      () => winter.trail_by("old mill", theirs, 300, :verified),
      () => winter.trail_by("new bridge", theirs, km, :verified),
    )

    for status in Status.all { _ = winter.trail_by("made-up place", ours, 2, status) }
  })
}

// Sends the requests that two_worlds can't make up, so that their refusals are compared too.
fn try_signing(winter: Winter, outsider: scenarios.TestClient, id: Str, ruling_id: Str) {
  _ = outsider.put("{winter.path}/groups/{id}/signature", `{"fingerprint":"a guess"}`)
  _ = outsider.delete("{winter.path}/groups/{id}/signature")
  _ = outsider.delete("{winter.path}/rulings/{ruling_id}/signature")
  _ = winter.countersign(outsider, ruling_id)
}

// In one world the report lies between two packs, and would link them if it were verified.
test "no route tells the other country's coordinator where an unverified report was made" {
  set_time_limit(5m)
  (status, is_closed) = (each(Status.pending, Status.rejected), each(false, true))
  two_worlds.run(with_server, worlds => {
    winter = open_winter()
    (west, east) = (winter.verified(:norway, 0, trail(3)), winter.verified(:sweden, 16, trail(3)))
    outsider = winter.sweden.coordinator
    filed = worlds.secretly_either(
      owner: winter.norway.tracker,
      outsiders: [outsider],
      () => winter.trail_by("old mill", :norway, 8, status),
      () => winter.trail_by("new bridge", :norway, 300, status),
    )

    _ = winter.rule(outsider, filed.text_at("id"), "distinct", east)
    ruling_id = winter.rule(outsider, west, "distinct", east).text_at("id")
    for id in [filed.text_at("id"), west] { try_signing(winter, outsider, id, ruling_id) }

    if is_closed { winter.close() }
    worlds.also_get(["{winter.path}/reports?status={status.name}", "{winter.path}/reports?limit=1"])
  })
}

test "no route tells an officer where the other country's part of a border group lies" {
  set_time_limit(5m)
  (ours, theirs) = each((Country.norway, Country.sweden), (Country.sweden, Country.norway))
  two_worlds.run(with_server, worlds => {
    winter = open_winter()
    id = winter.verified(ours, 10, :scent_mark)
    _ = worlds.secretly_either(
      owner: winter.team(theirs).tracker,
      outsiders: [winter.team(ours).officer],
      () => winter.trail_by("old mill", theirs, 9, :verified),
      () => winter.trail_by("new bridge", theirs, 17, :verified),
    )

    for country in Country.all { _ = winter.sign(winter.team(country).coordinator, id) }
    winter.close()
    expect winter.team(ours).officer.get("{winter.path}/census").int_at("count.border") == 1
  })
}

test "no route tells a ruling's reason to anyone but a coordinator" {
  set_time_limit(5m)
  is_closed = each(false, true)
  two_worlds.run(with_server, worlds => {
    winter = open_winter()
    (norway, sweden) = (winter.norway, winter.sweden)
    (west, east) = (winter.verified(:norway, 0, trail(3)), winter.verified(:sweden, 20, trail(3)))
    outsiders = [norway.officer, sweden.officer, norway.tracker]
    made = worlds.secretly_either(
      owner: norway.coordinator,
      outsiders: outsiders,
      () => winter.rule(norway.coordinator, west, "same", east, "one den by the old mill"),
      () => winter.rule(norway.coordinator, west, "same", east, "they crossed the new bridge"),
    )

    expect winter.countersign(sweden.coordinator, made.text_at("id")).status() == 200
    for outsider in outsiders { try_signing(winter, outsider, west, made.text_at("id")) }

    if is_closed { winter.close() }
  })
}

// Takes a season through every kind of request, for the next two tests to copy and vary.
fn set_up_season(name: Str) -> Customer {
  winter = open_winter("{name}-")
  (norway, sweden) = (winter.norway, winter.sweden)
  (west, east) = (winter.pack(:norway, 0), winter.pack(:sweden, 20))
  id = winter.rule(norway.coordinator, west, "same", east).text_at("id")
  _ = winter.countersign(sweden.coordinator, id)
  _ = winter.sign(norway.coordinator, west)
  for (verdict, km) in [("split", -5), ("distinct", -25)] {
    made = winter.rule(norway.coordinator, west, verdict, winter.verified(:norway, km, :scent_mark))
    if verdict == "split" {
      _ = winter.countersign(sweden.coordinator, made.text_at("id"))
    }
  }

  expect winter.consent(norway.coordinator, winter.revision()).status() == 200
  (stranger, _) = join("{name}-stranger")
  Customer {
    people: [
      norway.coordinator,
      sweden.coordinator,
      norway.officer,
      sweden.officer,
      norway.tracker,
      sweden.tracker,
      stranger,
    ],
    staff: [admin()],
    staff_only: ["/appointments/*"],
    refused: [
      (stranger, "/seasons/*"),
      (norway.tracker, "POST PUT DELETE /seasons/* except /seasons/:season_id/reports"),
      (norway.tracker, "GET /seasons/:season_id/groups/*"),
      (norway.officer, "POST PUT DELETE /seasons/* except /seasons/:season_id/reports/*"),
      (norway.officer, "GET /seasons/:season_id/rulings/*"),
      (norway.officer, "GET /seasons/:season_id/pairs"),
      (norway.coordinator, "/seasons/:season_id/reports/:id/review"),
    ],
  }
}

// Everyone works on the same seasons, so this is about roles.
test "each route refuses the roles that it isn't for" {
  set_time_limit(5m)
  access_test.run(with_server, set_up_season, [:shared("/*")])
}

test "no sequence of requests breaks a rule" (seed: request_search.Seed) {
  set_time_limit(5m)
  request_search.run(with_server, seed, set_up_season)
}

// ## Crashes and bad disks

test "whatever fails, a season is either still open or closed with its census" {
  set_time_limit(5m)
  with_winter(winter => {
    _ = winter.pack(:norway, 0)
    seen = winter.revision()
    _ = winter.consent(winter.norway.coordinator, seen)
    reply = simulate(() => winter.consent(winter.sweden.coordinator, seen))

    is_closed = winter.census().json_at("is_final") == "true"
    if reply.end is :status(200) { expect is_closed }
    expect winter.consent(winter.sweden.coordinator, seen).status()
      == if is_closed { 409 } else { 200 }
    expect winter.norway.tracker.get("{winter.path}/census").int_at("count.total") == 1
  })
}
