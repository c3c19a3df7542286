// Takes the built server through a season with as many verified reports as it allows. They lie in
// two crowds that are just too far apart to link, which is about the slowest kind of season to
// group.
import exec
import json { Json }
import tasks
import web
import ./support/served { Made, PackMap, Team, put, sign_in, start, team }

const reports = 20_000

const plan = """
  \{"name": "Crowded", "first_day": "2025-10-01", "last_day": "2026-03-31",
   "criteria": \{"link_km": 10, "link_days": 30, "same_wolf_km": 10, "neighbor_km": 30,
                "min_wolves": 3, "min_scent_marks": 0}}
  """

// Files a sample and verifies it. Most are of one wolf, so those are all compared too.
fn add_evidence(by: Team, filer: web.Client, season: Str, number: Int) -> Text {
  latitude = if by.country == "norway" { 60.0 } else { 60.091 }
  report = json.object()
    .put("country", by.country)
    .put("observed_on", "2026-01-15")
    .object(
      "sign",
      json.object().put("kind", "sample").put("wolf", if number < 6 { "G{number}" } else { "G" }),
    )
    .object("position", json.object().put("latitude", latitude).put("longitude", 12.0))
    .put("note", "å".repeat(1_000))
    .finish()
  id = filer.post_json<Made>("/seasons/{season}/reports", report).id
  put(by.officer, "/seasons/{season}/reports/{id}/review", `{"decision":"verified"}`)
  id
}

// Returns the status that one more verified report is refused with.
fn refusal(by: Team, filer: web.Client, season: Str) -> Text {
  _ = add_evidence(by, filer, season, 0) catch failure { return failure.code }
  panic("a quota was passed")
}

data Count { total: Int }
data Pack { evidence: List<Made> }
data Census is Json { is_final: Bool, revision: Int, count: Count, packs: List<Pack> }

fn main() {
  var server = start()
  (admin, _) = sign_in("/login", "admin")
  teams = [team(admin, "norway"), team(admin, "sweden")]
  (norway, sweden) = (teams[0], teams[1])
  season = norway.coordinator.post_json<Made>("/seasons", plan).id

  lanes = 20
  firsts = tasks.map_index(lanes, lane => {
    by = teams[lane % 2]
    ids = List.filled_by(
      reports / lanes,
      i => add_evidence(by, by.tracker, season, i * lanes + lane),
    )
    ids[0]
  })

  // The tracker has filed all that one person may, and the season can't take more from anyone.
  for filer in [norway.tracker, norway.coordinator] {
    if refusal(norway, filer, season) != "409" { panic("a quota gave the wrong refusal") }
  }

  ruling = json.object()
    .put("first_report", firsts[0])
    .put("second_report", firsts[1])
    .put("verdict", "distinct")
    .put("reason", "They have different breeding pairs.")
    .finish()
  ruling_id = norway.coordinator.post_json<Made>("/seasons/{season}/rulings", ruling).id
  put(sweden.coordinator, "/seasons/{season}/rulings/{ruling_id}/signature", "")
  _ = sweden.coordinator.get("/seasons/{season}/rulings")
  _ = sweden.coordinator.get("/seasons/{season}/groups/{firsts[0]}")

  revision = norway.coordinator.get_json<Census>("/seasons/{season}/census").revision
  for by in teams {
    put(
      by.coordinator,
      "/seasons/{season}/closing",
      json.object().put("revision", revision).finish(),
    )
  }

  // The census is really on the disk.
  _ = exec.stop(server, :kill, 0s)
  server = start()
  census = sweden.tracker.get_json<Census>("/seasons/{season}/census")
  if not census.is_final or census.count.total != 2 { panic("the count is wrong") }
  if census.packs.sum(pack => pack.evidence.size) != reports { panic("evidence is missing") }
  dots = sweden.tracker.get_json<PackMap>("/seasons/{season}/map").features.size
  if dots != 2 { panic("there are {dots} dots") }
  if exec.stop(server, :term, 10s) is not :exited(0) { panic("the server didn't stop cleanly") }
}
