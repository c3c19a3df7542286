// Closes a season in which each of 20,000 reports is a group of its own, and a neighbor of all the
// rest. That makes the largest minutes, and the largest map.
import ./support/season { Criteria, Find, Season, add_many, lonely_place, sample }
import ./support/served { Server }

const reports = 20_000

fn main() {
  var server = Server.start()
  winter = Season.open(Criteria { link_km: 1, same_wolf_km: 1, neighbor_km: 3_000 })
  ids = add_many(reports, number => {
    by = winter.team_for(number)
    winter.verified(by, by.tracker, Find {
      sign: sample("G{number}"),
      position: lonely_place(number),
    })
  })

  (coordinator, middle) = (winter.norway.coordinator, ids[reports / 2])
  at_closing = winter.neighbors(coordinator, middle)
  if at_closing.size != reports - 1 { panic("a neighbor is missing") }

  winter.close()
  server.kill_and_restart()
  if not winter.census(coordinator).is_final { panic("the season is open") }
  if winter.neighbors(coordinator, middle) != at_closing { panic("the neighbors have changed") }
  winter.expect_dots(coordinator, reports)
  server.stop()
}
