// Rules on two groups that share 10,000 wolves, whose ids are as long as they may be. That makes
// the largest ruling.
import ./support/season { Criteria, Find, Position, Season, add_many, sample }
import ./support/served { Server }

const wolves = 10_000

fn main() {
  var server = Server.start()
  winter = Season.open(Criteria {})

  // Each wolf is sampled in Norway, and then in Sweden.
  ids = add_many(2 * wolves, number => {
    by = winter.team_for(number)
    position = Position {
      latitude: if by.country == "norway" { 60.0 } else { 62.0 },
      longitude: 12.0,
    }

    winter.verified(by, by.tracker, Find { sign: sample((number / 2).zero_pad(32)), position })
  })

  winter.sign(winter.sweden, winter.rule(ids[0], "distinct", ids[1]))
  server.kill_and_restart()
  if winter.census(winter.norway.coordinator).count.total != 2 { panic("the count is wrong") }
  server.stop()
}
