// Counts 100 packs from 20,000 reports, which the criteria have fused into ten rows of ten. A
// split, a ruling, a census, a map and a page of pairs each have to average under a second.
import json { Json }
import random
import ./support/season { Criteria, Find, Position, Season, Sign, add_many, sample }
import ./support/served { Server }

const territories = 100
const reports_each = 200

// A territory is 16 km across, and 20 km from the middle of the next in its row. Returns the id of
// the report at its own middle.
fn add_territory(winter: Season, number: Int) -> Text {
  var rng = random.new(number)
  ids = List.filled_by(reports_each, at => {
    spread = if at == 0 { 0.0 } else { 0.144 }
    position = Position {
      latitude: 59.0 + 0.18 * F64(number % 10) + spread * (rng.float() - 0.5),
      longitude: 6.0 + 2.0 * (F64(number / 10) + spread * (rng.float() - 0.5)),
    }

    sign = if at % 2 == 0 { Sign.scent_mark } else { sample("G{number}-{at % 5}") }
    winter.verified(winter.norway, winter.team_for(number).tracker, Find { sign, position })
  })

  ids[0]
}

fn repeat_timed<E>(job: Str, times: Int, work: fn(Int) fails E) {
  began = Clock.monotonic()
  for at in 0..times { work(at) }
  average = (Clock.monotonic() - began) / times
  if average >= 1s { panic("{job} took {average}") }
}

data Pair { first_group: Text, second_group: Text }
data Page is Json { pairs: List<Pair> }

fn main() {
  server = Server.start()
  winter = Season.open(Criteria { min_scent_marks: 1 })
  coordinator = winter.norway.coordinator
  middles = add_many(territories, number => add_territory(winter, number))
  if winter.census(coordinator).count.total != 10 { panic("the rows aren't fused") }

  // Each is split from the next in its row, and the last from the first.
  repeat_timed("a split", territories, at => {
    _ = winter.rule(middles[at], "split", middles[at - at % 10 + (at + 1) % 10])
  })

  // That leaves those that have one territory between them.
  var pairs = List<Pair>()
  repeat_timed("a page of pairs", 5, _ => {
    pairs = coordinator.get_json<Page>("/seasons/{winter.id}/pairs?limit=200").pairs
  })

  if pairs.size != 80 { panic("there are {pairs.size} pairs") }
  repeat_timed("a ruling", pairs.size, at => {
    _ = winter.rule(pairs[at].first_group, "distinct", pairs[at].second_group)
  })

  repeat_timed("a census", 5, _ => {
    census = winter.census(coordinator)
    if census.count.total != territories { panic("the count is wrong") }
    if census.packs.any(pack => pack.evidence.size != reports_each) {
      panic("a report has strayed")
    }
  })

  repeat_timed("a map", 5, _ => winter.expect_dots(coordinator, territories))
  server.stop()
}
