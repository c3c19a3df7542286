// These tests rule on groups that share wolves, on the real server.
import json
import random
import server/scenarios { kill, start }
import ../census { Entry }
import ../location { Longitude }
import ../people { Country }
import ../report { Sign }
import ../samples { place, sample, trail }
import ../work_list { Pair }
import ./helpers { GroupPage, Winter, pairs_in, with_winter }

with scenarios

fn at_60_north(winter: Winter, country: Country, longitude: Longitude, sign: Sign) -> Text {
  winter.verified_at(country, place(60.0, longitude), sign)
}

test "a ruling on a stray mark doesn't let a border pack count twice" {
  verdict = each("distinct", "same")
  with_winter(winter => {
    (norway, sweden) = (winter.norway.coordinator, winter.sweden.coordinator)
    signs = [sample("G1"), sample("G2"), sample("G3"), :scent_mark]
    west = signs.map(sign => at_60_north(winter, :norway, 11.7, sign))
    east = at_60_north(winter, :sweden, 12.2, :scent_mark)
    older = winter.rule(norway, west[3], "distinct", east).text_at("id")
    _ = winter.countersign(sweden, older)
    for longitude in [12.35, 12.5] { _ = at_60_north(winter, :sweden, longitude, :scent_mark) }
    expect winter.total() == 1 and pairs_in(winter.pairs()) == []

    _ = at_60_north(winter, :sweden, 12.65, signs[0])
    pair = Pair {
      first_group: west[0],
      second_group: east,
      reach: :border,
      km: 28,
      shared_wolves: ["G1"],
      rulings: [],
    }

    expect winter.total() == 0 and winter.standing(older) == "in_force"
    expect pairs_in(winter.pairs()) == [pair]

    for sign in signs[1..3] { _ = at_60_north(winter, :sweden, 12.65, sign) }
    expect winter.total() == 0
    expect pairs_in(winter.pairs()) == [Pair { ..pair, shared_wolves: ["G1", "G2", "G3"] }]

    if verdict == "same" {
      for country in Country.all { expect winter.withdraw(country, older).status() == 204 }
    }

    newer = winter.rule(norway, west[3], verdict, east).text_at("id")
    expect winter.total() == 0
    _ = winter.countersign(sweden, newer)
    if verdict == "same" {
      for coordinator in [norway, sweden] { _ = winter.sign(coordinator, east) }
      expect winter.census().json_at("count") == `{"norway":0,"sweden":0,"border":1,"total":1}`
      return
    }

    expect winter.total() == 2 and pairs_in(winter.pairs()) == []
    kill()
    start([])
    expect winter.total() == 2 and pairs_in(winter.pairs()) == []
  })
}

test "in one country too, a ruling covers just the wolves that were shared when it was made" {
  with_winter(winter => {
    signs = [trail(4), :scent_mark, sample("G1")]
    south = signs.map(sign => winter.verified_at_latitude(60.0, sign))
    north = signs.map(sign => winter.verified_at_latitude(62.0, sign))
    _ = winter.rule(winter.norway.coordinator, south[0], "distinct", north[0])
    expect winter.total() == 2
    _ = winter.verified_at_latitude(62.0, sample("G1"))
    expect winter.total() == 2
    _ = winter.verified_at_latitude(60.0, sample("G2"))
    expect winter.total() == 2

    late = winter.verified_at_latitude(62.0, sample("G2"))
    expect winter.total() == 0
    expect pairs_in(winter.pairs()) == [
      Pair {
        first_group: south[0],
        second_group: north[0],
        reach: :norway,
        km: 223,
        shared_wolves: ["G1", "G2"],
        rulings: [],
      },
    ]

    _ = winter.review(winter.norway.officer, late, "rejected")
    expect winter.total() == 2
  })
}

test "the second country's signature adds no wolf to what a ruling covers" {
  with_winter(winter => {
    (south, north) = (winter.pack_at_latitude(60.0), winter.pack_at_latitude(62.0, :sweden))
    add_to_both(winter, sample("G1"))
    id = winter.rule(winter.norway.coordinator, south, "distinct", north).text_at("id")
    add_to_both(winter, sample("G2"))
    expect winter.countersign(winter.sweden.coordinator, id).status() == 200

    expect winter.standing(id) == "in_force" and winter.total() == 0
    expect pairs_in(winter.pairs()) == [
      Pair {
        first_group: south,
        second_group: north,
        reach: :border,
        km: 223,
        shared_wolves: ["G1", "G2"],
        rulings: [],
      },
    ]
  })
}

fn add_to_both(winter: Winter, sign: Sign) {
  _ = winter.verified_at_latitude(60.0, sign)
  _ = winter.verified_at_latitude(62.0, sign, :sweden)
}

fn Entry.has(self, report_id: Str) -> Bool { @evidence.any(item => item.id == report_id) }

fn shared_samples(ours: Entry, theirs: Entry) -> Set<Text> {
  Set.of(ours.evidence.filter_map(item => {
    :sample(found) = item.sign else return none
    if theirs.evidence.any(it => it.sign == item.sign) { found.wolf } else { none }
  }))
}

// `known` has, for each ruling, the wolves that the census showed its groups to share at the time.
// `close` has a report from each of the only two places that are near each other.
fn check_separations(winter: Winter, close: [Text], known: Map<Text, Set<Text>>) {
  groups = winter.groups()
  for ours in groups {
    page = winter.norway.coordinator.get("{winter.path}/groups/{ours.id}")
    neighbors = json.decode<GroupPage>(page.body).neighbors
    for theirs in groups.filter(it => it != ours) {
      shared = shared_samples(ours, theirs)
      is_separated = known.any((id, wolves) => {
        ours.rulings.has(id) and theirs.rulings.has(id) and wolves.has_all(shared)
      })

      are_neighbors = not shared.is_empty() or [ours, theirs].all(it => close.any(id => it.has(id)))
      expect neighbors.first_where(it => it.id == theirs.id)?.is_ruled_distinct
        == if are_neighbors { is_separated } else { none }
      if not shared.is_empty() and not is_separated { expect ours.obstacles.has(:unruled_neighbor) }
    }
  }
}

// Four packs gain and lose wolves, by new samples and rejections, and by mergers and splits.
test "two groups are separated just by a ruling that knew of each wolf they share" (seed: u32) {
  set_time_limit(5m)
  with_winter(winter => {
    places = [0, 8, 100, 200]
    packs = places.map(km => winter.pack(:norway, km))
    var rng = random.new(Int(seed)), sampled = List<Text>(), known = Map<Text, Set<Text>>()
    for _ in 0..40 {
      match rng.below(8) {
        0 => _ = winter.review(winter.norway.officer, rng.choice(sampled) else continue, "rejected")
        1 => _ = winter.withdraw(:norway, rng.choice(known.keys()) else continue)
        2..=4 => {
          sampled.push(winter.verified(:norway, places[rng.below(4)], sample("G{rng.below(4)}")))
        }
        else => {
          (cited, groups) = ([packs[rng.below(4)], packs[rng.below(4)]], winter.groups())
          sides = cited.map(id => groups.first_where(it => it.has(id)) else panic("it's verified"))
          verdict = ["distinct", "distinct", "distinct", "same", "split"][rng.below(5)]
          made = winter.rule(winter.norway.coordinator, cited[0], verdict, cited[1])
          if made.status() != 201 { continue }
          known[made.text_at("id")] = if verdict == "distinct" {
            shared_samples(sides[0], sides[1])
          } else {
            Set()
          }
        }
      }

      check_separations(winter, packs[..2], known)
    }

    winter.close()
    check_separations(winter, packs[..2], known)
  })
}
