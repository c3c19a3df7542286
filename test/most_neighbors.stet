// Closes a season in which each of 20,000 reports is a group of its own, and a neighbor of all the
// rest. That makes the largest minutes, and the largest map.
import exec
import json { Json }
import tasks
import ./support/served { Made, PackMap, Team, put, sign_in, start, team }

const reports = 20_000

const plan = """
  \{"name": "Close-knit", "first_day": "2025-10-01", "last_day": "2026-03-31",
   "criteria": \{"link_km": 1, "link_days": 30, "same_wolf_km": 1, "neighbor_km": 3000,
                "min_wolves": 3, "min_scent_marks": 0}}
  """

// Files a sample over 2 km from any other, and verifies it.
fn add_evidence(by: Team, season: Str, number: Int) -> Text {
  position = json.object()
    .put("latitude", 58.0 + 0.03 * F64(number / 100))
    .put("longitude", 6.0 + 0.06 * F64(number % 100))
  report = json.object()
    .put("country", by.country)
    .put("observed_on", "2026-01-15")
    .object("sign", json.object().put("kind", "sample").put("wolf", "G{number}"))
    .object("position", position)
    .finish()
  id = by.tracker.post_json<Made>("/seasons/{season}/reports", report).id
  put(by.officer, "/seasons/{season}/reports/{id}/review", `{"decision":"verified"}`)
  id
}

data Census is Json { is_final: Bool, revision: Int }
data Page is Json { neighbors: List<Made> }

fn main() {
  var server = start()
  (admin, _) = sign_in("/login", "admin")
  teams = [team(admin, "norway"), team(admin, "sweden")]
  coordinator = teams[0].coordinator
  season = coordinator.post_json<Made>("/seasons", plan).id

  lanes = 20
  ids = tasks.map_index(lanes, lane => {
    List.filled_by(reports / lanes, i => add_evidence(teams[lane % 2], season, i * lanes + lane))
  })

  middle = ids[0][reports / lanes / 2]
  at_closing = coordinator.get_json<Page>("/seasons/{season}/groups/{middle}")
  if at_closing.neighbors.size != reports - 1 { panic("a neighbor is missing") }

  revision = coordinator.get_json<Census>("/seasons/{season}/census").revision
  consent = json.object().put("revision", revision).finish()
  for by in teams { put(by.coordinator, "/seasons/{season}/closing", consent) }

  // The minutes are really on the disk.
  _ = exec.stop(server, :kill, 0s)
  server = start()
  if not coordinator.get_json<Census>("/seasons/{season}/census").is_final {
    panic("the season is open")
  }

  page = coordinator.get_json<Page>("/seasons/{season}/groups/{middle}")
  if page != at_closing { panic("the neighbors have changed") }
  dots = coordinator.get_json<PackMap>("/seasons/{season}/map").features.size
  if dots != reports { panic("there are {dots} dots") }
  if exec.stop(server, :term, 10s) is not :exited(0) { panic("the server didn't stop cleanly") }
}
