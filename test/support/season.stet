// A season on the built server, and the steps that scripts take it through.
import error
import json { Json }
import tasks
import web
import ./served { Team, put, sign_in, team }

pub data Criteria {
  link_km: Int = 10,
  link_days: Int = 30,
  same_wolf_km: Int = 50,
  neighbor_km: Int = 30,
  min_wolves: Int = 3,
  min_scent_marks: Int = 0,
}

data Plan is Json { name: Text, first_day: Text, last_day: Text, criteria: Criteria }
pub data Named is Json { id: Text }

pub data Season { id: Text, norway: Team, sweden: Team }

// Appoints both countries' people, and has Norway open a season.
pub fn Season.open(criteria: Criteria) -> Season {
  (admin, _) = sign_in("/login", "admin")
  (norway, sweden) = (team(admin, "norway"), team(admin, "sweden"))
  plan = Plan { name: "2025/26", first_day: "2025-10-01", last_day: "2026-03-31", criteria }
  id = norway.coordinator.post_json<Named>("/seasons", json.encode(plan)).id
  Season { id, norway, sweden }
}

// Norway's for an even number, and Sweden's for an odd one. One tracker may file only half of the
// largest season.
pub fn Season.team_for(self, number: Int) -> read Team {
  if number % 2 == 0 { @norway } else { @sweden }
}

// ## Reports

pub data Trail { wolves: Int }
pub data Sample { wolf: Text }
pub type Sign = snow_trail(Trail) | scent_mark | sample(Sample)
pub Sign is Json { tag = :member("kind") }

pub fn sample(wolf: Str) -> Sign { :sample(Sample { wolf }) }

pub data Position is Json { latitude: F64, longitude: F64 }

// Each number's place is over 2 km from any other's.
pub fn lonely_place(number: Int) -> Position {
  Position { latitude: 58.0 + 0.03 * F64(number / 100), longitude: 6.0 + 0.06 * F64(number % 100) }
}

pub data Find { sign: Sign, position: Position, note: Text = "" }

// Files a report from the team's country, has its officer verify it, and returns its id.
pub fn Season.verified(self, by: Team, filer: web.Client, find: Find) -> Text {
  report = json.object()
    .put("country", by.country)
    .put("observed_on", "2026-01-15")
    .put("sign", find.sign)
    .put("position", find.position)
    .put("note", find.note)
    .finish()
  id = filer.post_json<Named>("/seasons/{@id}/reports", report).id
  put(by.officer, "/seasons/{@id}/reports/{id}/review", `{"decision":"verified"}`)
  id
}

const lanes = 20

// Calls `add` for each number below `count`, several at a time, and returns its ids in that order.
pub fn add_many<E>(count: Size, add: fn(Int) -> Text fails E) -> List<Text> {
  by_lane = tasks.map_index(lanes, lane => {
    var ids = List<Text>()
    for number in lane..count by lanes { ids.push(add(number)) }
    ids
  })

  List.filled_by(count, number => by_lane[number % lanes][number / lanes])
}

// Panics unless the request is refused as one that's over a quota is.
pub fn expect_over_quota(request: fn() -> Text fails error.Error) {
  _ = request() catch failure {
    if failure.code != "409" { panic("a quota gave the wrong refusal") }
    return
  }

  panic("a quota was passed")
}

// ## Rulings and closing

// Has Norway make a ruling, and returns its id.
pub fn Season.rule(
  self,
  first: Str,
  verdict: Str,
  second: Str,
  reason: Str = "They have different breeding pairs.",
) -> Text {
  ruling = json.object()
    .put("first_report", first)
    .put("second_report", second)
    .put("verdict", verdict)
    .put("reason", reason)
    .finish()
  @norway.coordinator.post_json<Named>("/seasons/{@id}/rulings", ruling).id
}

pub fn Season.sign(self, by: Team, ruling_id: Str) {
  put(by.coordinator, "/seasons/{@id}/rulings/{ruling_id}/signature", "")
}

pub fn Season.consent(self, by: Team, revision: Int) {
  put(by.coordinator, "/seasons/{@id}/closing", json.object().put("revision", revision).finish())
}

pub fn Season.close(self) {
  revision = @census(@norway.coordinator).revision
  for by in [@norway, @sweden] { @consent(by, revision) }
}

// ## What it shows

pub data Count { total: Int }
pub data Entry { rulings: List<Text>, evidence: List<Named> }

pub data Census is Json {
  is_final: Bool,
  revision: Int,
  count: Count,
  packs: List<Entry>,
  unresolved: List<Entry>,
}

pub fn Season.census(self, reader: web.Client) -> Census {
  reader.get_json<Census>("/seasons/{@id}/census")
}

data Feature { properties: Named }
data PackMap is Json { features: List<Feature> }

pub fn Season.expect_dots(self, reader: web.Client, count: Int) {
  dots = reader.get_json<PackMap>("/seasons/{@id}/map").features.size
  if dots != count { panic("there are {dots} dots") }
}

data GroupPage is Json { neighbors: List<Named> }

pub fn Season.neighbors(self, reader: web.Client, report_id: Str) -> List<Named> {
  reader.get_json<GroupPage>("/seasons/{@id}/groups/{report_id}").neighbors
}
