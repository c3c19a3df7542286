// Ruling two neighbors the same or distinct. splits.tests and shared_wolves.tests have more.
import server/scenarios
import ../samples { place, sample, trail }
import ../work_list { Pair }
import ./helpers { outcome, pairs_in, with_winter }

with scenarios

test "a ruling is on two neighbors, by a coordinator of a country that they're in" {
  with_winter(winter => {
    (norway, sweden) = (winter.norway, winter.sweden)
    (a, b, far) = (winter.pack(:norway, 0), winter.pack(:norway, 20), winter.pack(:norway, 100))
    expect winter.rule(norway.coordinator, a, "same", far).text_at("error") == "not_neighbors"
    expect winter.rule(norway.coordinator, a, "distinct", a).text_at("error") == "not_neighbors"
    expect winter.rule(norway.officer, a, "same", b).text_at("error") == "not_coordinator"
    expect winter.rule(sweden.coordinator, a, "same", b).text_at("error") == "other_country"

    id = winter.rule(norway.coordinator, a, "same", b).text_at("id")
    expect winter.countersign(sweden.coordinator, id).text_at("error") == "other_country"
    expect norway.officer.get("{winter.path}/rulings/{id}").status() == 403
    expect winter.total() == 2
  })
}

test "an unverified report doesn't separate two packs" {
  with_winter(winter => {
    team = winter.norway
    (south, north) = (winter.pack(:norway, 0), winter.pack(:norway, 20))
    cited = winter.file(:norway, 21, trail(4))
    expect winter.rule(team.coordinator, south, "distinct", cited).text_at("error")
      == "not_verified"

    _ = winter.review(team.officer, cited, "verified")
    id = winter.rule(team.coordinator, south, "distinct", cited).text_at("id")
    expect winter.total() == 2

    _ = winter.review(team.officer, cited, "rejected")
    expect winter.total() == 0
    expect winter.standing(id) == "lapsed"
    expect winter.countersign(team.coordinator, id).text_at("error") == "not_verified"
    expect winter.rule(team.coordinator, south, "distinct", north).text_at("standing") == "in_force"
  })
}

test "a ruling that was sent twice has to be withdrawn twice" {
  with_winter(winter => {
    (south, north) = (winter.pack_at_latitude(60.0), winter.pack_at_latitude(60.2))
    ids = List.filled_by(2, _ => {
      winter.rule(winter.norway.coordinator, south, "distinct", north).text_at("id")
    })

    expect ids[0] != ids[1]
    expect winter.withdraw(:norway, ids[0]).status() == 204 and winter.total() == 2
    expect winter.withdraw(:norway, ids[1]).status() == 204 and winter.total() == 0
    expect pairs_in(winter.pairs()) == [
      Pair {
        first_group: south,
        second_group: north,
        reach: :norway,
        km: 22,
        shared_wolves: [],
        rulings: ids,
      },
    ]
  })
}

test "repeating an idempotency key gets the first reply, even once the ruling would be refused" {
  with_winter(winter => {
    coordinator = winter.norway.coordinator.with_header("idempotency-key", "merger")
    (south, north) = (winter.pack_at_latitude(60.0), winter.pack_at_latitude(60.2))
    made = winter.rule(coordinator, south, "same", north)
    expect outcome(made) == "201 in_force norway"
    expect outcome(winter.rule(winter.norway.coordinator, south, "same", north))
      == "409 not_neighbors"
    expect winter.rule(coordinator, south, "same", north).body == made.body
  })
}

// ## Border cases

test "a border case is settled only while both countries have signed one ruling" {
  with_winter(winter => {
    (norway, sweden) = (winter.norway.coordinator, winter.sweden.coordinator)
    (west, east) = (winter.pack(:norway, 0), winter.pack(:sweden, 20))

    // They disagree at first.
    id = winter.rule(norway, west, "distinct", east).text_at("id")
    expect winter.rule(sweden, west, "same", east).text_at("standing") == "unsigned"
    expect winter.total() == 0
    expect sweden.get("{winter.path}/rulings?standing=unsigned").int_at("rulings.size") == 2

    expect winter.countersign(sweden, id).status() == 200
    expect winter.census().json_at("count") == `{"norway":1,"sweden":1,"border":0,"total":2}`
    expect sweden.get("{winter.path}/rulings?standing=unsigned").int_at("rulings.size") == 1

    expect winter.withdraw(:norway, id).status() == 204
    expect winter.total() == 0
  })
}

test "one country can't add to a border group by reviving an older ruling" {
  is_withdrawn = each(true, false)
  with_winter(winter => {
    (norway, sweden) = (winter.norway, winter.sweden)
    (inland, west) = (winter.pack(:norway, 0), winter.pack(:norway, 20))
    east = winter.pack(:sweden, 40)
    older = winter.rule(norway.coordinator, inland, "same", west).text_at("id")
    if is_withdrawn {
      expect winter.withdraw(:norway, older).status() == 204
    } else {
      expect winter.review(norway.officer, inland, "rejected").status() == 200
    }

    newer = winter.rule(norway.coordinator, west, "same", east).text_at("id")
    expect winter.countersign(sweden.coordinator, newer).status() == 200

    expect winter.review(norway.officer, inland, "verified").status() == 200
    expect winter.countersign(norway.coordinator, older).status() == 200
    expect winter.standing(older) == "unsigned"
    expect winter.census().int_at("unresolved.size") == 2

    expect winter.countersign(sweden.coordinator, older).status() == 200
    expect winter.standing(older) == "in_force"
    expect winter.census().int_at("unresolved.size") == 1
  })
}

test "one country can't settle a border case by adding to a group that both have ruled on" {
  with_winter(winter => {
    (norway, sweden) = (winter.norway.coordinator, winter.sweden.coordinator)
    (stray, west) = (winter.verified(:norway, 0, :scent_mark), winter.pack(:norway, 15))
    east = winter.pack(:sweden, 28)
    agreed = winter.rule(norway, stray, "distinct", east).text_at("id")
    expect winter.countersign(sweden, agreed).status() == 200

    // Sweden holds that the two packs are one, and Norway that they're two.
    expect winter.rule(sweden, west, "same", east).text_at("standing") == "unsigned"
    merger = winter.rule(norway, west, "same", stray)
    expect winter.total() == 0
    expect merger.text_at("standing") == "unsigned" and merger.text_at("reach") == "border"

    expect winter.countersign(sweden, merger.text_at("id")).status() == 200
    expect winter.census().json_at("count") == `{"norway":1,"sweden":1,"border":0,"total":2}`
  })
}

// ## Support

test "a rejected report doesn't hold a pack together" {
  with_winter(winter => {
    (team, south, north) = (winter.norway, place(60.0, 11.0), place(64.0, 11.0))
    tracks = winter.verified_at(:norway, south, trail(4))
    _ = winter.verified_at(:norway, south, sample("G1"))
    mark = winter.verified_at(:norway, north, :scent_mark)
    link = winter.verified_at(:norway, north, sample("G1"))
    id = winter.rule(team.coordinator, tracks, "same", mark).text_at("id")
    expect winter.total() == 1

    _ = winter.review(team.officer, link, "rejected")
    expect winter.total() == 0
    listed = "{winter.path}/rulings?standing="
    expect team.coordinator.get("{listed}unsupported").text_at("rulings.0.id") == id
    expect team.coordinator.get("{listed}in_force").int_at("rulings.size") == 0
    census = winter.census()
    expect census.int_at("unresolved.size") == 1
      and census.int_at("unresolved.0.evidence.size") == 3
    expect census.json_at("unresolved.0.obstacles") == `["unsupported_ruling"]`
    expect census.text_at("unresolved.0.rulings.0") == id

    _ = winter.review(team.officer, link, "verified")
    expect winter.standing(id) == "in_force" and winter.total() == 1
  })
}

test "two packs that an unsupported ruling holds together count once it's withdrawn" {
  with_winter(winter => {
    (team, signs) = (winter.norway, [trail(4), :scent_mark, sample("G1")])
    south = signs.map(sign => winter.verified_at_latitude(60.0, sign))
    north = signs.map(sign => winter.verified_at_latitude(64.0, sign))
    id = winter.rule(team.coordinator, south[0], "same", north[0]).text_at("id")
    expect winter.total() == 1

    _ = winter.review(team.officer, north[2], "rejected")
    expect winter.total() == 0

    expect winter.withdraw(:norway, id).status() == 204
    expect winter.standing(id) == "unsigned" and winter.total() == 2

    expect winter.countersign(team.coordinator, id).status() == 200
    expect winter.standing(id) == "unsupported" and winter.total() == 0
  })
}

test "a ruling is supported only through parts of its own group" {
  with_winter(winter => {
    coordinator = winter.norway.coordinator
    tracks = winter.verified_at_latitude(60.0, trail(4))
    middle = winter.verified_at_latitude(60.2, sample("G2"))
    mark = winter.verified_at_latitude(60.4, :scent_mark)
    ids = [middle, mark].map(other => winter.rule(coordinator, tracks, "same", other).text_at("id"))
    expect ids.all(id => winter.standing(id) == "in_force") and winter.total() == 1

    expect winter.withdraw(:norway, ids[0]).status() == 204
    expect winter.standing(ids[1]) == "unsupported" and winter.total() == 0
    census = winter.census()
    expect census.text_at("unresolved.0.evidence.1.id") == mark
    expect census.json_at("unresolved.0.obstacles") == `["unsupported_ruling"]`
  })
}

// The trail and the mark are one group, but 50 km apart. The last report is near the mark.
test "a new ruling's reply says whether it's supported" {
  (km, standing) = each((25, "in_force"), (75, "unsupported"))
  with_winter(winter => {
    team = winter.norway
    (tracks, mark) =
      (winter.verified(:norway, 0, trail(4)), winter.verified(:norway, 50, :scent_mark))
    links = [0, 55].map(at => winter.verified(:norway, at, sample("G1")))
    expect winter.rule(team.coordinator, tracks, "same", mark).text_at("standing") == "in_force"
    for link in links { _ = winter.review(team.officer, link, "rejected") }

    made = winter.rule(team.coordinator, tracks, "same", winter.verified(:norway, km, :scent_mark))
    expect made.text_at("standing") == standing and winter.standing(made.text_at("id")) == standing
  })
}
