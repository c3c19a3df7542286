// Counts 100 packs from 20,000 reports, which the criteria have fused into ten rows of ten. A
// split, a ruling, a census, a map and a page of pairs each have to average under a second.
import exec
import json { Json }
import random
import tasks
import web
import ./support/served { Made, PackMap, Team, put, sign_in, start, team }

const territories = 100
const reports_each = 200

const plan = """
  \{"name": "Fused", "first_day": "2025-10-01", "last_day": "2026-03-31",
   "criteria": \{"link_km": 10, "link_days": 30, "same_wolf_km": 50, "neighbor_km": 30,
                "min_wolves": 3, "min_scent_marks": 1}}
  """

// A territory is 16 km across, and 20 km from the middle of the next in its row. Returns the id of
// the report at its own middle.
fn add_territory(norway: Team, filer: web.Client, season: Str, number: Int) -> Text {
  var rng = random.new(number)
  ids = List.filled_by(reports_each, at => {
    spread = if at == 0 { 0.0 } else { 0.144 }
    position = json.object()
      .put("latitude", 59.0 + 0.18 * F64(number % 10) + spread * (rng.float() - 0.5))
      .put("longitude", 6.0 + 2.0 * (F64(number / 10) + spread * (rng.float() - 0.5)))
    sign = if at % 2 == 0 {
      json.object().put("kind", "scent_mark")
    } else {
      json.object().put("kind", "sample").put("wolf", "G{number}-{at % 5}")
    }

    report = json.object()
      .put("country", "norway")
      .put("observed_on", "2026-01-15")
      .object("sign", sign)
      .object("position", position)
      .finish()
    id = filer.post_json<Made>("/seasons/{season}/reports", report).id
    put(norway.officer, "/seasons/{season}/reports/{id}/review", `{"decision":"verified"}`)
    id
  })

  ids[0]
}

fn rule(coordinator: web.Client, season: Str, first: Str, verdict: Str, second: Str) {
  ruling = json.object()
    .put("first_report", first)
    .put("second_report", second)
    .put("verdict", verdict)
    .put("reason", "They have different breeding pairs.")
    .finish()
  _ = coordinator.post_json<Made>("/seasons/{season}/rulings", ruling)
}

fn repeat_timed<E>(job: Str, times: Int, work: fn(Int) fails E) {
  began = Clock.monotonic()
  for at in 0..times { work(at) }
  average = (Clock.monotonic() - began) / times
  if average >= 1s { panic("{job} took {average}") }
}

data Count { total: Int }
data Entry { evidence: List<Made> }
data Census is Json { count: Count, packs: List<Entry> }
data Pair { first_group: Text, second_group: Text }
data Page is Json { pairs: List<Pair> }

fn main() {
  server = start()
  (admin, _) = sign_in("/login", "admin")
  teams = [team(admin, "norway"), team(admin, "sweden")]
  coordinator = teams[0].coordinator
  season = coordinator.post_json<Made>("/seasons", plan).id

  lanes = 20
  middles = tasks
    .map_index(lanes, lane => {
      List.filled_by(territories / lanes, i => {
        add_territory(teams[0], teams[lane % 2].tracker, season, lane * territories / lanes + i)
      })
    })
    .flat_map(ids => ids)

  if coordinator.get_json<Census>("/seasons/{season}/census").count.total != 10 {
    panic("the rows aren't fused")
  }

  // Each is split from the next in its row, and the last from the first.
  repeat_timed("a split", territories, at => {
    rule(coordinator, season, middles[at], "split", middles[at - at % 10 + (at + 1) % 10])
  })

  // That leaves those that have one territory between them.
  var pairs = List<Pair>()
  repeat_timed("a page of pairs", 5, _ => {
    pairs = coordinator.get_json<Page>("/seasons/{season}/pairs?limit=200").pairs
  })

  if pairs.size != 80 { panic("there are {pairs.size} pairs") }
  repeat_timed("a ruling", pairs.size, at => {
    rule(coordinator, season, pairs[at].first_group, "distinct", pairs[at].second_group)
  })

  repeat_timed("a census", 5, _ => {
    census = coordinator.get_json<Census>("/seasons/{season}/census")
    if census.count.total != territories { panic("the count is wrong") }
    if census.packs.any(pack => pack.evidence.size != reports_each) {
      panic("a report has strayed")
    }
  })

  repeat_timed("a map", 5, _ => {
    dots = coordinator.get_json<PackMap>("/seasons/{season}/map").features.size
    if dots != territories { panic("there are {dots} dots") }
  })

  if exec.stop(server, :term, 10s) is not :exited(0) { panic("the server didn't stop cleanly") }
}
