// Which groups count as packs, and who may see them.
import json
import server/scenarios
import ../samples { place, sample, trail }
import ./helpers { open_winter, with_winter }

with scenarios

test "a group is a pack only while its verified reports meet the criteria" {
  with_winter(winter => {
    officer = winter.sweden.officer
    (tracks, mark) = (winter.file(:sweden, 0, trail(3)), winter.file(:sweden, 5, :scent_mark))
    expect winter.total() == 0 and winter.census().int_at("unresolved.size") == 0

    _ = winter.review(officer, tracks, "verified")
    expect winter.census().json_at("unresolved.0.obstacles") == `["too_few_scent_marks"]`

    _ = winter.review(officer, mark, "verified")
    counted = winter.census()
    expect counted.json_at("count") == `{"norway":0,"sweden":1,"border":0,"total":1}`
    expect counted.text_at("packs.0.evidence.1.id") == mark

    _ = winter.review(officer, tracks, "rejected")
    expect winter.total() == 0
    expect winter.census().json_at("unresolved.0.obstacles") == `["too_few_wolves"]`
  })
}

test "neighbors aren't counted before a ruling, since they may be one pack" {
  with_winter(winter => {
    (west, east) = (winter.pack(:norway, 0), winter.pack(:sweden, 20))
    _ = winter.pack(:sweden, 100)
    expect winter.total() == 1
    expect winter.census().json_at("unresolved.1.obstacles") == `["unruled_neighbor"]`
    expect winter.norway.coordinator.get("{winter.path}/groups/{west}").text_at("neighbors.0.id")
      == east
  })
}

test "a stray in a pack's own country doesn't hold it back, but can still be ruled on" {
  with_winter(winter => {
    coordinator = winter.norway.coordinator
    pack =
      [trail(4), :scent_mark, sample("G1")].map(sign => winter.verified_at_latitude(60.0, sign))
    stray = winter.verified_at_latitude(60.2, sample("G2"))
    expect winter.total() == 1
    expect winter.census().json_at("unresolved.0.obstacles")
      == `["too_few_wolves","too_few_scent_marks"]`
    expect coordinator.get("{winter.path}/groups/{pack[0]}").text_at("neighbors.0.id") == stray

    expect winter.rule(coordinator, pack[0], "same", stray).text_at("standing") == "in_force"
    expect winter.census().int_at("packs.0.evidence.size") == 4
  })
}

test "an open season's census is for coordinators, and has only that season's evidence" {
  with_winter(winter => {
    other = open_winter("other-")
    _ = winter.pack(:norway, 0)
    expect winter.sweden.coordinator.get("{winter.path}/census").int_at("count.norway") == 1
    expect winter.norway.tracker.get("{winter.path}/census").status() == 403
    expect other.total() == 0
  })
}

test "a season's census and groups are for coordinators alone until it's closed" {
  with_winter(winter => {
    (norway, sweden) = (winter.norway, winter.sweden)
    id = winter.verified_at(:sweden, place(60.7, 12.65), :scent_mark)
    (census, page) = ("{winter.path}/census", "{winter.path}/groups/{id}")
    outsiders = [norway.officer, sweden.officer, sweden.tracker]
    for outsider in outsiders {
      for path in [census, page, "{winter.path}/groups/nothing"] {
        refused = outsider.get(path)
        expect refused.status() == 403 and refused.text_at("error") == "not_coordinator"
      }
    }

    for team in [norway, sweden] {
      for path in [census, page] { expect team.coordinator.get(path).status() == 200 }
    }

    expect sweden.officer.get("{winter.path}/reports/{id}").status() == 200

    winter.close()
    for outsider in outsiders { expect outsider.get(census).status() == 200 }
    expect norway.officer.get(page).json_at("positions") == `{}`
    refused = sweden.tracker.get(page)
    expect refused.status() == 403 and refused.text_at("error") == "not_reviewer"
  })
}

test "a group shows only the positions that its viewer may read" {
  with_winter(winter => {
    (west, east) = (winter.pack(:norway, 0), winter.pack(:sweden, 5))
    path = "{winter.path}/groups/{east}"
    (in_norway, in_sweden) = (json.encode(samples.position(0)), json.encode(samples.position(5)))
    expect winter.norway.coordinator.get(path).json_at("positions.{east}") == in_sweden

    winter.close()
    for_officer = winter.norway.officer.get(path)
    expect for_officer.json_at("positions.{west}") == in_norway
    expect for_officer.int_at("group.evidence.size") == 4 and not for_officer.contains(in_sweden)
    expect winter.norway.coordinator.get(path).json_at("positions.{east}") == in_sweden
    expect winter.sweden.tracker.get(path).status() == 403
  })
}
