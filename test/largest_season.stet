// Takes the built server through a season with as many verified reports as it allows. They lie in
// two crowds that are just too far apart to link, which is about the slowest kind of season to
// group.
import ./support/season { Criteria, Find, Position, Season, add_many, expect_over_quota, sample }
import ./support/served { Server }

const reports = 20_000

// The even numbers are in Norway's crowd. Most samples are of one wolf, so those are all compared
// too.
fn find(number: Int) -> Find {
  Find {
    sign: sample(if number < 6 { "G{number}" } else { "G" }),
    position: Position { latitude: if number % 2 == 0 { 60.0 } else { 60.091 }, longitude: 12.0 },
    note: "å".repeat(1_000),
  }
}

fn main() {
  var server = Server.start()
  winter = Season.open(Criteria { same_wolf_km: 10 })
  (norway, sweden) = (winter.norway, winter.sweden)
  ids = add_many(reports, number => {
    by = winter.team_for(number)
    winter.verified(by, by.tracker, find(number))
  })

  // The tracker has filed all that one person may, and the season can't take more from anyone.
  for filer in [norway.tracker, norway.coordinator] {
    expect_over_quota(() => winter.verified(norway, filer, find(0)))
  }

  winter.sign(sweden, winter.rule(ids[0], "distinct", ids[1]))
  _ = sweden.coordinator.get("/seasons/{winter.id}/rulings")
  _ = winter.neighbors(sweden.coordinator, ids[0])

  winter.close()
  server.kill_and_restart()
  census = winter.census(sweden.tracker)
  if not census.is_final or census.count.total != 2 { panic("the count is wrong") }
  if census.packs.sum(pack => pack.evidence.size) != reports { panic("evidence is missing") }
  winter.expect_dots(sweden.tracker, 2)
  server.stop()
}
