// These tests split fused packs on the real server.
import json
import tasks
import server/scenarios { Reply, kill, start }
import ../people { Country }
import ../samples { place, sample, trail }
import ./helpers { Winter, outcome, with_winter }

with scenarios

// Two packs, which the trail of a lone wolf links.
data Chain { south: Text, south_mark: Text, link: Text, north: Text, north_mark: Text }

fn with_chain(northern_country: Country, scene: fn(Winter, Chain)) {
  with_winter(winter => {
    scene(winter, Chain {
      south: winter.verified_at_latitude(60.0, trail(4)),
      south_mark: winter.verified_at_latitude(60.0, :scent_mark),
      link: winter.verified_at_latitude(60.07, trail(1)),
      north: winter.verified_at_latitude(60.15, trail(5), northern_country),
      north_mark: winter.verified_at_latitude(60.15, :scent_mark, northern_country),
    })
  })
}

fn split(winter: Winter, first: Str, second: Str) -> Reply {
  winter.rule(winter.norway.coordinator, first, "split", second)
}

// How many reports each pack has.
fn pack_sizes(winter: Winter) -> List<Int> {
  census = winter.census()
  List.filled_by(census.int_at("count.total"), at => census.int_at("packs.{at}.evidence.size"))
}

test "a split makes two packs of one, while it's signed and its reports are verified" {
  with_chain(:norway, (winter, chain) => {
    expect pack_sizes(winter) == [5]
    made = split(winter, chain.south, chain.north)
    id = made.text_at("id")
    expect outcome(made) == "201 in_force norway" and pack_sizes(winter) == [3, 2]
    expect winter.pairs().json_at("pairs") == "[]"
    for (ours, theirs) in [(chain.south, chain.north), (chain.north, chain.south)] {
      page = winter.norway.coordinator.get("{winter.path}/groups/{ours}")
      expect page.json_at("group.rulings") == "[\"{id}\"]"
      expect page.text_at("neighbors.0.id") == theirs
      expect page.json_at("neighbors.0.is_ruled_distinct") == "true"
    }

    _ = winter.review(winter.norway.officer, chain.north, "rejected")
    expect winter.standing(id) == "lapsed" and pack_sizes(winter) == [4]
    expect outcome(split(winter, chain.south, chain.north)) == "409 not_verified"
    _ = winter.review(winter.norway.officer, chain.north, "verified")
    expect winter.total() == 2

    expect winter.withdraw(:norway, id).status() == 204
    expect winter.standing(id) == "unsigned" and pack_sizes(winter) == [5]
  })
}

test "a split mends a contradicted ruling, and a merger contradicts them both" {
  with_chain(:norway, (winter, chain) => {
    (officer, coordinator) = (winter.norway.officer, winter.norway.coordinator)
    _ = winter.review(officer, chain.link, "rejected")
    pending = winter.file_at(:norway, place(60.07, 11.0), trail(1))
    older = winter.rule(coordinator, chain.south, "distinct", chain.north).text_at("id")
    expect winter.total() == 2
    expect outcome(split(winter, chain.south, chain.north)) == "409 cannot_split"

    _ = winter.review(officer, pending, "verified")
    expect winter.standing(older) == "contradicted" and winter.total() == 0
    ids = [older, split(winter, chain.south, chain.north).text_at("id")]
    expect ids.all(id => winter.standing(id) == "in_force") and winter.total() == 2

    merger = winter.rule(coordinator, chain.south_mark, "same", chain.north_mark)
    expect outcome(merger) == "201 in_force norway"
    expect ids.all(id => winter.standing(id) == "contradicted") and winter.total() == 0
    expect outcome(split(winter, chain.south, chain.north)) == "201 contradicted norway"
  })
}

test "a split keeps a wolf's samples together, and covers later reports" {
  with_chain(:norway, (winter, chain) => {
    (near, far) = (
      winter.verified_at_latitude(60.01, sample("G1")),
      winter.verified_at_latitude(60.12, sample("G1")),
    )
    for (first, second) in [
      (near, far),
      (chain.south, chain.south_mark),
      (chain.link, chain.link),
    ] {
      expect outcome(split(winter, first, second)) == "409 cannot_split"
    }

    _ = split(winter, chain.south, chain.north)
    expect pack_sizes(winter) == [5, 2]
    _ = winter.verified_at_latitude(60.1, :scent_mark)
    expect pack_sizes(winter) == [5, 3]
  })
}

test "two splits cut a part in three, and leave the outer two to be ruled on" {
  with_chain(:norway, (winter, chain) => {
    (last, _) = (
      winter.verified_at_latitude(60.23, trail(3)),
      winter.verified_at_latitude(60.23, :scent_mark),
    )
    id = split(winter, chain.south, chain.north).text_at("id")
    _ = split(winter, chain.north, last)
    census = winter.census()
    expect census.int_at("packs.size") == 1 and census.int_at("unresolved.size") == 2
    expect census.text_at("packs.0.id") == chain.north
    expect winter.pairs().json_at("pairs")
      == "[\{\"first_group\":\"{chain.south}\",\"second_group\":\"{last}\","
        + `"reach":"norway","km":18,"shared_wolves":[],"rulings":[]}]`

    _ = winter.rule(winter.norway.coordinator, chain.south, "distinct", last)
    expect winter.total() == 3
    _ = winter.withdraw(:norway, id)
    expect pack_sizes(winter) == [5, 2]
  })
}

test "it takes both countries to split a border pack" {
  with_chain(:sweden, (winter, chain) => {
    whole = `{"norway":0,"sweden":0,"border":1,"total":1}`
    for team in [winter.norway, winter.sweden] { _ = winter.sign(team.coordinator, chain.south) }
    made = split(winter, chain.south, chain.north)
    expect outcome(made) == "201 unsigned border" and winter.census().json_at("count") == whole

    expect winter.countersign(winter.sweden.coordinator, made.text_at("id")).status() == 200
    expect winter.census().json_at("count") == `{"norway":1,"sweden":1,"border":0,"total":2}`

    // Nor can Norway then move the line from its own side.
    expect outcome(split(winter, chain.south, chain.link)) == "201 unsigned border"
    expect pack_sizes(winter) == [3, 2]

    _ = winter.withdraw(:sweden, made.text_at("id"))
    expect winter.census().json_at("count") == whole
  })
}

test "it takes both countries to split a group that both have ruled distinct" {
  with_chain(:norway, (winter, chain) => {
    (norway, sweden) = (winter.norway.coordinator, winter.sweden.coordinator)
    expect outcome(winter.rule(sweden, chain.south, "split", chain.north)) == "403 other_country"

    swedish = [trail(6), :scent_mark].map(sign => winter.verified_at_latitude(60.35, sign, :sweden))
    agreed = winter.rule(norway, chain.north, "distinct", swedish[0])
    _ = winter.countersign(sweden, agreed.text_at("id"))
    expect winter.total() == 2
    made = split(winter, chain.south, chain.north)
    expect outcome(made) == "201 unsigned border" and winter.total() == 2
    _ = winter.countersign(sweden, made.text_at("id"))
    expect winter.total() == 3
  })
}

test "it takes both countries to split a group once it has a neighbor over the border" {
  with_winter(winter => {
    (tracks, _) =
      (winter.verified_at_latitude(60.0, trail(4)), winter.verified_at_latitude(60.0, :scent_mark))
    edge = winter.verified_at_latitude(60.08, trail(1))
    stray = winter.file_at(:sweden, place(60.3, 11.0), :scent_mark)
    made = split(winter, tracks, edge)
    id = made.text_at("id")
    expect outcome(made) == "201 in_force norway" and winter.total() == 1

    _ = winter.review(winter.sweden.officer, stray, "verified")
    expect winter.standing(id) == "unsigned" and winter.reach(id) == "border"
    expect winter.total() == 0 and winter.pairs().int_at("pairs.size") == 1

    expect winter.countersign(winter.sweden.coordinator, id).status() == 200
    expect winter.total() == 1 and winter.pairs().json_at("pairs") == "[]"
  })
}

test "two neighbors don't count just because each country has split off its own edge" {
  with_winter(winter => {
    sides = [(Country.norway, 60.0, 60.08), (Country.sweden, 60.4, 60.32)]
    cited = sides.map(((country, middle, edge)) => {
      _ = winter.verified_at_latitude(middle, :scent_mark, country)
      (
        country,
        winter.verified_at_latitude(middle, trail(4), country),
        winter.verified_at_latitude(edge, trail(1), country),
      )
    })

    for (country, middle, edge) in cited {
      made = winter.rule(winter.team(country).coordinator, middle, "split", edge)
      expect outcome(made) == "201 unsigned border"
    }

    expect winter.total() == 0 and winter.pairs().text_at("pairs.0.reach") == "border"
  })
}

test "a weak group's split is a border case too, even if its neighbor only shares a wolf" {
  with_winter(winter => {
    (first, second) = (
      winter.verified_at_latitude(60.0, sample("G1")),
      winter.verified_at_latitude(60.05, trail(1)),
    )
    sweden = winter.sweden.coordinator
    _ = winter.verified_at_latitude(63.0, sample("G2"), :sweden)
    expect outcome(winter.rule(sweden, first, "split", second)) == "403 other_country"

    _ = winter.verified_at_latitude(63.0, sample("G1"), :sweden)
    expect outcome(winter.rule(sweden, first, "split", second)) == "201 unsigned border"
  })
}

test "no pair is skipped when a ruling between pages puts a split out of force" {
  with_chain(:norway, (winter, chain) => {
    // Norway rules on a Swedish group, and can split alone once that stops being a neighbor.
    _ = winter.verified_at_latitude(60.0, sample("G1"))
    swedish =
      [sample("G1"), :scent_mark].map(sign => winter.verified_at_latitude(63.0, sign, :sweden))
    agreed = winter.rule(winter.norway.coordinator, chain.south, "distinct", swedish[1])
    _ = winter.review(winter.sweden.officer, swedish[0], "rejected")

    packs = [60.35, 59.8].map(latitude => {
      [trail(3), :scent_mark].map(sign => winter.verified_at_latitude(latitude, sign))[0]
    })

    id = split(winter, chain.south, chain.north).text_at("id")
    first = winter.pairs("?limit=1")
    expect first.text_at("pairs.0.second_group") == packs[1]

    _ = winter.countersign(winter.sweden.coordinator, agreed.text_at("id"))
    expect winter.standing(id) == "unsigned"

    // The northern pair now has the southern group's id, and so comes before the first page's.
    second = winter.pairs("?limit=1&from={first.text_at("next")}")
    expect second.int_at("pairs.size") == 1 and second.text_at("pairs.0.second_group") == packs[0]
  })
}

test "a merger that puts a split out of force is shown in its reply as in the next read" {
  with_winter(winter => {
    coordinator = winter.norway.coordinator
    (a, b) =
      (winter.verified_at_latitude(60.0, trail(4)), winter.verified_at_latitude(60.08, trail(4)))
    (x, y) = (
      winter.verified_at_latitude(59.75, :scent_mark),
      winter.verified_at_latitude(60.33, :scent_mark),
    )
    _ = winter.verified_at_latitude(60.55, :scent_mark, :sweden)
    _ = winter.rule(coordinator, b, "same", x)
    _ = split(winter, a, b)
    made = winter.rule(coordinator, x, "same", y)
    expect outcome(made) == "201 in_force norway"
    expect made.body == coordinator.get("{winter.path}/rulings/{made.text_at("id")}").body
  })
}

test "a closed season keeps its split" {
  with_chain(:norway, (winter, chain) => {
    id = split(winter, chain.south, chain.north).text_at("id")
    winter.close()
    kill()
    start([])
    expect winter.total() == 2 and winter.standing(id) == "in_force"
    for refused in [
      winter.withdraw(:norway, id),
      winter.pairs(),
      split(winter, chain.south, chain.north),
    ] {
      expect outcome(refused) == "409 season_closed"
    }
  })
}

test "a closed season refuses a split as not verified, as the other country's, or else as too late" {
  with_winter(winter => {
    (tracks, mark) =
      (winter.verified_at_latitude(60.0, trail(4)), winter.verified_at_latitude(60.0, :scent_mark))
    _ = winter.pack_at_latitude(60.2)
    pending = winter.file_at(:norway, place(60.05, 11.0), :scent_mark)
    expect outcome(split(winter, tracks, mark)) == "409 cannot_split"

    winter.close()
    (norway, sweden) = (winter.norway.coordinator, winter.sweden.coordinator)
    expect outcome(winter.rule(norway, tracks, "split", mark)) == "409 season_closed"
    expect outcome(winter.rule(sweden, tracks, "split", mark)) == "403 other_country"
    for coordinator in [norway, sweden] {
      expect outcome(winter.rule(coordinator, tracks, "split", pending)) == "409 not_verified"
    }
  })
}

test "a split that races a Swedish report doesn't cut the border group that this makes" {
  with_chain(:norway, (winter, chain) => {
    late = winter.file_at(:sweden, place(60.2, 11.0), :scent_mark)
    replies = simulate(only: [], () => tasks.map_index(2, i => {
      if i == 0 { return split(winter, chain.south, chain.north) }
      winter.review(winter.sweden.officer, late, "verified")
    }))

    expect outcome(replies[0]) is "201 in_force norway" | "201 unsigned border"
    expect winter.standing(replies[0].text_at("id")) == "unsigned"
    expect winter.census().int_at("unresolved.0.evidence.size") == 6
  })
}

// ## Splits that are waiting

fn expect_waiting(winter: Winter, ids: List<Text>) {
  for team in [winter.norway, winter.sweden] {
    refused = winter.consent(team.coordinator, winter.revision())
    expect refused.status() == 409 and refused.text_at("error") == "split_waiting"
    expect refused.text_at("message").contains("sign or withdraw")
  }

  expect winter.pairs().json_at("waiting_splits") == json.encode(ids)
}

test "a split that has come to need Sweden holds up the closing until it's signed or withdrawn" {
  is_signed = each(true, false)
  with_chain(:norway, (winter, chain) => {
    id = split(winter, chain.south, chain.north).text_at("id")
    (earlier, earlier_page) = (winter.revision(), winter.pairs())
    stray = winter.verified_at_latitude(60.35, :scent_mark, :sweden)
    agreed = winter.rule(winter.norway.coordinator, stray, "distinct", chain.north)
    _ = winter.countersign(winter.sweden.coordinator, agreed.text_at("id"))
    expect winter.total() == 1 and winter.pairs().json_at("pairs") == "[]"
    expect_waiting(winter, [id])
    expect earlier_page.json_at("waiting_splits") == "[]"
    for team in [winter.norway, winter.sweden] {
      expect outcome(winter.consent(team.coordinator, earlier)) == "409 out_of_date"
    }

    if is_signed {
      _ = winter.countersign(winter.sweden.coordinator, id)
    } else {
      _ = winter.withdraw(:norway, id)
    }

    expect winter.pairs().json_at("waiting_splits") == "[]"
    winter.close()
    expect winter.total() == if is_signed { 2 } else { 1 }
  })
}

test "a split that has lapsed holds up the closing, even once another has taken its place" {
  with_chain(:norway, (winter, chain) => {
    id = split(winter, chain.south, chain.north).text_at("id")
    other = winter.verified_at_latitude(60.16, trail(3))
    _ = winter.review(winter.norway.officer, chain.north, "rejected")
    expect winter.standing(id) == "lapsed" and winter.total() == 1
    expect_waiting(winter, [id])

    _ = split(winter, chain.south, other)
    expect winter.total() == 2
    expect_waiting(winter, [id])

    _ = winter.withdraw(:norway, id)
    winter.close()
    expect winter.total() == 2
  })
}

test "every page of pairs has all the waiting splits, oldest first" {
  with_chain(:norway, (winter, chain) => {
    ids = [chain.north, chain.link].map(other => split(winter, chain.south, other).text_at("id"))
    for latitude in [59.8, 60.35] {
      _ = winter.verified_at_latitude(latitude, :scent_mark, :sweden)
    }

    first = winter.pairs("?limit=1")
    for page in [first, winter.pairs("?limit=1&from={first.text_at("next")}")] {
      expect page.int_at("pairs.size") == 1 and page.json_at("waiting_splits") == json.encode(ids)
    }
  })
}

test "when a split that would wait races the closing, just one of them succeeds" {
  with_chain(:sweden, (winter, chain) => {
    seen = winter.revision()
    _ = winter.consent(winter.norway.coordinator, seen)
    statuses = simulate(only: [], () => tasks.map_index(2, i => {
      if i == 0 { return split(winter, chain.south, chain.north).status() }
      winter.consent(winter.sweden.coordinator, seen).status()
    }))

    expect statuses is [201, 409] | [409, 200]
  })
}
