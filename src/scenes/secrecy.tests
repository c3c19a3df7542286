// Each of these tests runs in two worlds, which differ only in a place and the words that name it.
// The outsiders then try every route, and the test fails if they're sent anything different. Where
// a season is closed, its groups' middles are in the same squares of the map in both worlds.
import server/scenarios { anonymous }
import server/two_worlds
import ../location { Position }
import ../people { Country }
import ../report { Status }
import ../samples { place, sample, trail }
import ./helpers { Winter, admin, appointed, open_winter, with_server }

with scenarios

test "no route tells an outsider where a report was made" {
  set_time_limit(5m)
  is_closed = each(false, true)
  two_worlds.run(with_server, worlds => {
    winter = open_winter()
    (norway, sweden) = (winter.norway, winter.sweden)
    colleague = appointed("colleague", "tracker", "norway")
    _ = winter.pack(:norway, 0)
    _ = worlds.secretly_either(
      owner: norway.tracker,
      outsiders: [colleague, sweden.tracker, sweden.officer, admin(), anonymous()],
      () => winter.trail_by("old mill", :norway, 1, :verified),
      () => winter.trail_by("new bridge", :norway, 7, :verified),
    )

    if is_closed { winter.close() }
  })
}

// In one world the report lies far from the rest. In the other it joins their group, or is its
// neighbor, so the groups and the count differ too.
test "nothing that an officer or a tracker sees of an open season depends on a hidden position" {
  set_time_limit(5m)
  (ours, theirs, km) =
    each((Country.norway, Country.sweden, 5), (Country.sweden, Country.norway, 20))
  two_worlds.run(with_server, worlds => {
    winter = open_winter()
    _ = winter.pack(ours, 0)
    _ = worlds.secretly_either(
      owner: winter.team(theirs).tracker,
      outsiders: [winter.team(ours).officer, winter.team(ours).tracker],
      () => winter.trail_by("old mill", theirs, 300, :verified),
      () => winter.trail_by("new bridge", theirs, km, :verified),
    )

    for status in Status.all { _ = winter.trail_by("made-up place", ours, 2, status) }
  })
}

// Sends the requests that two_worlds can't make up, so that their refusals are compared too.
fn try_signing(winter: Winter, outsider: scenarios.TestClient, id: Str, ruling_id: Str) {
  _ = outsider.put("{winter.path}/groups/{id}/signature", `{"fingerprint":"a guess"}`)
  _ = outsider.delete("{winter.path}/groups/{id}/signature")
  _ = outsider.delete("{winter.path}/rulings/{ruling_id}/signature")
  _ = winter.countersign(outsider, ruling_id)
}

// In one world the report lies between two packs, and would link them if it were verified.
test "no route tells the other country's coordinator where an unverified report was made" {
  set_time_limit(5m)
  (status, is_closed) = (each(Status.pending, Status.rejected), each(false, true))
  two_worlds.run(with_server, worlds => {
    winter = open_winter()
    (west, east) = (winter.verified(:norway, 0, trail(3)), winter.verified(:sweden, 16, trail(3)))
    outsider = winter.sweden.coordinator
    filed = worlds.secretly_either(
      owner: winter.norway.tracker,
      outsiders: [outsider],
      () => winter.trail_by("old mill", :norway, 8, status),
      () => winter.trail_by("new bridge", :norway, 300, status),
    )

    _ = winter.rule(outsider, filed.text_at("id"), "distinct", east)
    ruling_id = winter.rule(outsider, west, "distinct", east).text_at("id")
    for id in [filed.text_at("id"), west] { try_signing(winter, outsider, id, ruling_id) }

    if is_closed { winter.close() }
    worlds.also_get(["{winter.path}/reports?status={status.name}", "{winter.path}/reports?limit=1"])
  })
}

test "no route tells an officer where the other country's part of a border group lies" {
  set_time_limit(5m)
  (ours, theirs) = each((Country.norway, Country.sweden), (Country.sweden, Country.norway))
  two_worlds.run(with_server, worlds => {
    winter = open_winter()
    id = winter.verified(ours, 10, :scent_mark)
    _ = worlds.secretly_either(
      owner: winter.team(theirs).tracker,
      outsiders: [winter.team(ours).officer],
      () => winter.trail_by("old mill", theirs, 9, :verified),
      () => winter.trail_by("new bridge", theirs, 17, :verified),
    )

    for country in Country.all { _ = winter.sign(winter.team(country).coordinator, id) }
    winter.close()
    expect winter.team(ours).officer.get("{winter.path}/census").int_at("count.border") == 1
  })
}

test "no route tells a ruling's reason to anyone but a coordinator" {
  set_time_limit(5m)
  is_closed = each(false, true)
  two_worlds.run(with_server, worlds => {
    winter = open_winter()
    (norway, sweden) = (winter.norway, winter.sweden)
    (west, east) = (winter.verified(:norway, 0, trail(3)), winter.verified(:sweden, 20, trail(3)))
    outsiders = [norway.officer, sweden.officer, norway.tracker]
    made = worlds.secretly_either(
      owner: norway.coordinator,
      outsiders: outsiders,
      () => winter.rule(norway.coordinator, west, "same", east, "one den by the old mill"),
      () => winter.rule(norway.coordinator, west, "same", east, "they crossed the new bridge"),
    )

    expect winter.countersign(sweden.coordinator, made.text_at("id")).status() == 200
    for outsider in outsiders { try_signing(winter, outsider, west, made.text_at("id")) }

    if is_closed { winter.close() }
  })
}

// In each world the hidden report is at another corner of a square. It's alone, or else with one
// that the Swedes know, from which the exact middle would give it away.
test "a closed map tells nothing of where in its square a group lies" {
  set_time_limit(5m)
  is_alone = each(true, false)
  two_worlds.run(with_server, worlds => {
    winter = open_winter()
    if not is_alone {
      _ = winter.verified_at(:sweden, place(60.06, 11.1), sample("G1"))
    }

    _ = worlds.secretly_either(
      owner: winter.norway.tracker,
      outsiders: [winter.sweden.tracker, winter.sweden.officer],
      () => add_sample(winter, place(60.001, 11.001)),
      () => add_sample(winter, place(60.124, 11.199)),
    )

    winter.close()
    expect winter.map(winter.sweden.tracker).int_at("features.size") == 1
  })
}

fn add_sample(winter: Winter, found: Position) -> scenarios.Reply {
  winter.review(winter.norway.officer, winter.file_at(:norway, found, sample("G1")), "verified")
}
