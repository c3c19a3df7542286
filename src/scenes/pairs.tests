// The coordinators' work list.
import server/scenarios
import ../samples { sample, trail }
import ../work_list { Pair }
import ./helpers { pairs_in, with_winter }

with scenarios

test "a pair is listed until a ruling on it has all its signatures" {
  with_winter(winter => {
    (norway, none_left) =
      (winter.norway.coordinator, `{"pairs":[],"next":null,"waiting_splits":[]}`)
    pack =
      [trail(4), :scent_mark, sample("G1")].map(sign => winter.verified_at_latitude(60.0, sign))
    _ = winter.verified_at_latitude(60.2, sample("G2"))
    expect winter.pairs().body == none_left

    (far, mark) = (
      winter.verified_at_latitude(62.0, sample("G1")),
      winter.verified_at_latitude(59.8, :scent_mark, :sweden),
    )
    expect winter.total() == 0
    first = winter.pairs("?limit=1")
    expect pairs_in(first) == [
      Pair {
        first_group: pack[0],
        second_group: far,
        reach: :norway,
        km: 223,
        shared_wolves: ["G1"],
        rulings: [],
      },
    ]

    expect winter.rule(norway, pack[0], "distinct", far).status() == 201
    second = winter.pairs("?limit=1&from={first.text_at("next")}")
    across = Pair {
      first_group: pack[0],
      second_group: mark,
      reach: :border,
      km: 22,
      shared_wolves: [],
      rulings: [],
    }

    expect pairs_in(second) == [across] and second.json_at("next") == "null"

    id = winter.rule(norway, mark, "distinct", pack[1]).text_at("id")
    expect pairs_in(winter.pairs()) == [Pair { ..across, rulings: [id] }]
    expect winter.countersign(winter.sweden.coordinator, id).status() == 200
    expect winter.pairs().body == none_left and winter.total() == 1
  })
}

test "each pair is on one page, whichever are ruled on in between" {
  (limit, ruled_per_page) = each((1, 0), (1, 1), (2, 1), (4, 4))
  with_winter(winter => {
    ids = [0, 100, 200, 300].map(km => winter.pack(:norway, km))
    for km in [0, 100, 200, 300] { _ = winter.verified(:norway, km, sample("G1")) }

    var listed = List<Pair>(), cursor = "not-a-cursor"
    loop {
      page = winter.pairs("?limit={limit}&from={cursor}")
      listed.append(pairs_in(page))
      for Pair { first_group, second_group, .. } in pairs_in(page).first_items(ruled_per_page) {
        made = winter.rule(winter.norway.coordinator, first_group, "distinct", second_group)
        expect made.status() == 201
      }

      if page.json_at("next") == "null" { break }
      expect pairs_in(page).size == limit
      cursor = page.text_at("next")
    }

    expect listed.map(pair => (pair.first_group, pair.second_group))
      == ids.flat_map(first => ids.filter(it => first < it).map(second => (first, second)))
  })
}

test "the pairs are for coordinators, and only while the season is open" {
  is_closed = each(false, true)
  with_winter(winter => {
    if is_closed { winter.close() }
    for outsider in [winter.norway.officer, winter.norway.tracker] {
      refused = outsider.get("{winter.path}/pairs")
      expect refused.status() == 403 and refused.text_at("error") == "not_coordinator"
    }

    expect winter.pairs().status() == if is_closed { 409 } else { 200 }
    if is_closed { expect winter.pairs().text_at("error") == "season_closed" }
    expect winter.sweden.coordinator.get("/seasons/other/pairs").status() == 404
  })
}
