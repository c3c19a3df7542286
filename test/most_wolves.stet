// Rules on two groups that share 10,000 wolves, whose ids are as long as they may be. That makes
// the largest ruling.
import exec
import json { Json }
import tasks
import ./support/served { Made, Team, put, sign_in, start, team }

const wolves = 10_000

const plan = """
  \{"name": "Well-traveled", "first_day": "2025-10-01", "last_day": "2026-03-31",
   "criteria": \{"link_km": 10, "link_days": 30, "same_wolf_km": 50, "neighbor_km": 30,
                "min_wolves": 3, "min_scent_marks": 0}}
  """

fn add_sample(by: Team, season: Str, wolf: Int) -> Text {
  latitude = if by.country == "norway" { 60.0 } else { 62.0 }
  report = json.object()
    .put("country", by.country)
    .put("observed_on", "2026-01-15")
    .object("sign", json.object().put("kind", "sample").put("wolf", wolf.zero_pad(32)))
    .object("position", json.object().put("latitude", latitude).put("longitude", 12.0))
    .finish()
  id = by.tracker.post_json<Made>("/seasons/{season}/reports", report).id
  put(by.officer, "/seasons/{season}/reports/{id}/review", `{"decision":"verified"}`)
  id
}

data Count { total: Int }
data Census is Json { count: Count }

fn main() {
  var server = start()
  (admin, _) = sign_in("/login", "admin")
  teams = [team(admin, "norway"), team(admin, "sweden")]
  coordinator = teams[0].coordinator
  season = coordinator.post_json<Made>("/seasons", plan).id

  lanes = 20
  ids = tasks.map_index(lanes, lane => {
    List.filled_by(wolves / lanes, i => teams.map(by => add_sample(by, season, i * lanes + lane)))
  })

  ruling = json.object()
    .put("first_report", ids[0][0][0])
    .put("second_report", ids[0][0][1])
    .put("verdict", "distinct")
    .put("reason", "They have different breeding pairs.")
    .finish()
  ruling_id = coordinator.post_json<Made>("/seasons/{season}/rulings", ruling).id
  put(teams[1].coordinator, "/seasons/{season}/rulings/{ruling_id}/signature", "")

  // What it covers is really on the disk.
  _ = exec.stop(server, :kill, 0s)
  server = start()
  if coordinator.get_json<Census>("/seasons/{season}/census").count.total != 2 {
    panic("the count is wrong")
  }

  if exec.stop(server, :term, 10s) is not :exited(0) { panic("the server didn't stop cleanly") }
}
