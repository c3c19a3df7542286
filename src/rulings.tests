// These tests rule on groups that share wolves, on the real server.
import server/scenarios { kill, start }
import ./location { Longitude }
import ./main
import ./pair { Pair }
import ./people { Country }
import ./report { Sign }
import ./samples { place, sample, trail }
import ./scenes { Winter, pairs_in }

with scenarios

fn with_winter(scene: fn(Winter)) {
  scenarios.run(main.main, settings: scenes.settings, () => scene(scenes.open_winter()))
}

fn at_60_north(winter: Winter, country: Country, longitude: Longitude, sign: Sign) -> Text {
  winter.verified_at(country, place(60.0, longitude), sign)
}

test "a ruling on a stray mark doesn't let a border pack count twice" {
  verdict = each("distinct", "same")
  with_winter(winter => {
    (norway, sweden) = (winter.norway.coordinator, winter.sweden.coordinator)
    signs = [sample("G1"), sample("G2"), sample("G3"), :scent_mark]
    west = signs.map(sign => at_60_north(winter, :norway, 11.7, sign))
    east = at_60_north(winter, :sweden, 12.2, :scent_mark)
    older = winter.rule(norway, west[3], "distinct", east).text_at("id")
    _ = winter.countersign(sweden, older)
    for longitude in [12.35, 12.5] { _ = at_60_north(winter, :sweden, longitude, :scent_mark) }
    expect winter.total() == 1 and pairs_in(winter.pairs()) == []

    _ = at_60_north(winter, :sweden, 12.65, signs[0])
    pair = Pair {
      first_group: west[0],
      second_group: east,
      reach: :border,
      km: 28,
      shared_wolves: ["G1"],
      rulings: [],
    }

    expect winter.total() == 0 and winter.standing(older) == "in_force"
    expect pairs_in(winter.pairs()) == [pair]

    for sign in signs[1..3] { _ = at_60_north(winter, :sweden, 12.65, sign) }
    expect winter.total() == 0
    expect pairs_in(winter.pairs()) == [Pair { ..pair, shared_wolves: ["G1", "G2", "G3"] }]

    if verdict == "same" {
      for country in Country.all { expect winter.withdraw(country, older).status() == 204 }
    }

    newer = winter.rule(norway, west[3], verdict, east).text_at("id")
    expect winter.total() == 0
    _ = winter.countersign(sweden, newer)
    if verdict == "same" {
      for coordinator in [norway, sweden] { _ = winter.sign(coordinator, east) }
      expect winter.census().json_at("count") == `{"norway":0,"sweden":0,"border":1,"total":1}`
      return
    }

    expect winter.total() == 2 and pairs_in(winter.pairs()) == []
    kill()
    start([])
    expect winter.total() == 2 and pairs_in(winter.pairs()) == []
  })
}

test "in one country too, a ruling covers just the wolves that were shared when it was made" {
  with_winter(winter => {
    signs = [trail(4), :scent_mark, sample("G1")]
    south = signs.map(sign => winter.found_at(60.0, sign))
    north = signs.map(sign => winter.found_at(62.0, sign))
    _ = winter.rule(winter.norway.coordinator, south[0], "distinct", north[0])
    expect winter.total() == 2
    _ = winter.found_at(62.0, sample("G1"))
    expect winter.total() == 2
    _ = winter.found_at(60.0, sample("G2"))
    expect winter.total() == 2

    late = winter.found_at(62.0, sample("G2"))
    expect winter.total() == 0
    expect pairs_in(winter.pairs()) == [
      Pair {
        first_group: south[0],
        second_group: north[0],
        reach: :norway,
        km: 223,
        shared_wolves: ["G1", "G2"],
        rulings: [],
      },
    ]

    _ = winter.review(winter.norway.officer, late, "rejected")
    expect winter.total() == 2
  })
}
