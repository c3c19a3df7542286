// Takes the built server through a season with as many rulings and verified reports as it allows,
// and prints how long each kind of request then takes. Each reason is as long as it may be, and
// each report is a group of its own, which makes the largest census. slow/run runs this.
import /test/support/season {
  Criteria, Find, Season, Trail, add_many, expect_over_quota, lonely_place, sample,
}
import /test/support/served { Server }

const quota = 20_000

// These are samples of one wolf, so each of their 20,100 pairs can be ruled on.
const neighbors = 201

const longest_note = "🐺".repeat(1_000)

fn find(number: Int) -> Find {
  Find {
    sign: if number < neighbors { sample("G1") } else { :snow_trail(Trail { wolves: 3 }) },
    position: lonely_place(number),
    note: longest_note,
  }
}

fn separate(winter: Season, pair: (Text, Text)) -> Text {
  winter.rule(pair.0, "distinct", pair.1, longest_note)
}

fn timed<T, E>(job: Str, work: fn() -> T fails E) -> T {
  began = Clock.monotonic()
  answer = work()
  Console.print("{job}: {(Clock.monotonic() - began).ms()} ms")
  answer
}

fn main() {
  var server = Server.start()
  winter = Season.open(Criteria { link_km: 1, same_wolf_km: 1, neighbor_km: 1 })
  (norway, coordinator) = (winter.norway, winter.norway.coordinator)

  // Each ruling surveys the season, so all but the last are made while it has few reports.
  cited = List.filled_by(neighbors, at => winter.verified(norway, coordinator, find(at)))
  var pairs = List<(Text, Text)>()
  for at, first in cited {
    for second in cited[..at] { pairs.push((first, second)) }
  }

  timed("all the rulings but one", () => {
    for pair in pairs[1..quota] { _ = separate(winter, pair) }
  })

  _ = add_many(quota - neighbors, at => {
    winter.verified(norway, winter.team_for(at).tracker, find(neighbors + at))
  })

  last = timed("the last ruling", () => separate(winter, pairs[0]))
  expect_over_quota(() => separate(winter, pairs[quota]))
  timed("signing a ruling", () => winter.sign(norway, last))
  _ = timed("a page of rulings", () => coordinator.get("/seasons/{winter.id}/rulings?limit=200"))
  _ = timed("an empty page", () => coordinator.get("/seasons/{winter.id}/rulings?standing=lapsed"))
  _ = timed("a group", () => winter.neighbors(coordinator, cited[0]))
  seen = timed("the census", () => winter.census(coordinator))
  timed("Norway's consent", () => winter.consent(norway, seen.revision))
  timed("Sweden's consent", () => winter.consent(winter.sweden, seen.revision))

  server.kill_and_restart()
  census = winter.census(norway.tracker)
  if not census.is_final or census.count.total != quota - neighbors { panic("the count is wrong") }
  if census.unresolved.sum(entry => entry.rulings.size) != 2 * quota {
    panic("a ruling is missing")
  }

  server.stop()
}
