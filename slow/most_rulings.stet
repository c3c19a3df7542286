// Takes the built server through a season with as many rulings and verified reports as it allows,
// and prints how long each kind of request then takes. Each reason is as long as it may be, and
// each report is a group of its own, which makes the largest census. slow/run runs this.
import exec
import json { Json }
import tasks
import web
import /test/support/served { Made, Team, put, sign_in, start, team }

const quota = 20_000

// These are samples of one wolf, so each of their 20,100 pairs can be ruled on.
const neighbors = 201

const plan = """
  \{"name": "Disputed", "first_day": "2025-10-01", "last_day": "2026-03-31",
   "criteria": \{"link_km": 1, "link_days": 30, "same_wolf_km": 1, "neighbor_km": 1,
                "min_wolves": 3, "min_scent_marks": 0}}
  """

const longest_note = "🐺".repeat(1_000)

// Files a report in Norway, over 2 km from any other, and verifies it.
fn add_evidence(norway: Team, filer: web.Client, season: Str, number: Int) -> Text {
  sign = if number < neighbors {
    json.object().put("kind", "sample").put("wolf", "G1")
  } else {
    json.object().put("kind", "snow_trail").put("wolves", 3)
  }

  position = json.object()
    .put("latitude", 58.0 + 0.03 * F64(number / 100))
    .put("longitude", 6.0 + 0.06 * F64(number % 100))
  report = json.object()
    .put("country", "norway")
    .put("observed_on", "2026-01-15")
    .object("sign", sign)
    .object("position", position)
    .put("note", longest_note)
    .finish()
  id = filer.post_json<Made>("/seasons/{season}/reports", report).id
  put(norway.officer, "/seasons/{season}/reports/{id}/review", `{"decision":"verified"}`)
  id
}

fn add_ruling(norway: Team, season: Str, first: Str, second: Str) -> Text {
  ruling = json.object()
    .put("first_report", first)
    .put("second_report", second)
    .put("verdict", "distinct")
    .put("reason", longest_note)
    .finish()
  norway.coordinator.post_json<Made>("/seasons/{season}/rulings", ruling).id
}

// Returns the status that one more ruling is refused with.
fn refusal(norway: Team, season: Str, first: Str, second: Str) -> Text {
  _ = add_ruling(norway, season, first, second) catch failure { return failure.code }
  panic("the quota was passed")
}

fn timed<T, E>(job: Str, work: fn() -> T fails E) -> T {
  began = Clock.monotonic()
  answer = work()
  Console.print("{job}: {(Clock.monotonic() - began).ms()} ms")
  answer
}

data Count { total: Int }
data Entry { rulings: List<Text> }
data Census is Json { is_final: Bool, revision: Int, count: Count, unresolved: List<Entry> }

fn main() {
  var server = start()
  (admin, _) = sign_in("/login", "admin")
  teams = [team(admin, "norway"), team(admin, "sweden")]
  (norway, coordinator) = (teams[0], teams[0].coordinator)
  season = coordinator.post_json<Made>("/seasons", plan).id

  // Each ruling surveys the season, so all but the last are made while it has few reports.
  cited = List.filled_by(neighbors, at => add_evidence(norway, norway.coordinator, season, at))
  var pairs = List<(Text, Text)>()
  for at, first in cited {
    for second in cited[..at] { pairs.push((first, second)) }
  }

  timed("all the rulings but one", () => {
    for (first, second) in pairs[1..quota] { _ = add_ruling(norway, season, first, second) }
  })

  lanes = 20
  _ = tasks.map_index(lanes, lane => {
    for number in neighbors + lane..quota by lanes {
      _ = add_evidence(norway, teams[lane % 2].tracker, season, number)
    }
  })

  last = timed("the last ruling", () => add_ruling(norway, season, pairs[0].0, pairs[0].1))
  if refusal(norway, season, pairs[quota].0, pairs[quota].1) != "409" {
    panic("the quota gave the wrong refusal")
  }

  timed(
    "signing a ruling",
    () => put(coordinator, "/seasons/{season}/rulings/{last}/signature", ""),
  )
  _ = timed("a page of rulings", () => coordinator.get("/seasons/{season}/rulings?limit=200"))
  _ = timed("an empty page", () => coordinator.get("/seasons/{season}/rulings?standing=lapsed"))
  _ = timed("a group", () => coordinator.get("/seasons/{season}/groups/{cited[0]}"))
  seen = timed("the census", () => coordinator.get_json<Census>("/seasons/{season}/census"))
  consent = json.object().put("revision", seen.revision).finish()
  for by in teams {
    timed("a consent", () => put(by.coordinator, "/seasons/{season}/closing", consent))
  }

  // The census is really on the disk.
  _ = exec.stop(server, :kill, 0s)
  server = start()
  census = norway.tracker.get_json<Census>("/seasons/{season}/census")
  if not census.is_final or census.count.total != quota - neighbors { panic("the count is wrong") }
  if census.unresolved.sum(entry => entry.rulings.size) != 2 * quota {
    panic("a ruling is missing")
  }

  if exec.stop(server, :term, 10s) is not :exited(0) { panic("the server didn't stop cleanly") }
}
