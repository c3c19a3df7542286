// Helpers for the tests that run the real server on a simulated network, disk and clock.
import json { Json }
import server/scenarios { Reply, TestClient, anonymous, as_user }
import ../census { Census, Entry, Neighbor }
import ../dot { Dot }
import ../location { Latitude, Position }
import ../main
import ../people { Country }
import ../report { Sign, Status }
import ../samples
import ../work_list { Pair }

pub const settings: List<Text> = ["ADMIN_NAME=admin", "ADMIN_PASSWORD=the admin's password"]

pub fn with_server(scene: fn()) { scenarios.run(main.main, settings: settings, scene) }
pub fn with_winter(scene: fn(Winter)) { with_server(() => scene(open_winter())) }

pub fn admin() -> TestClient {
  login = `{"name":"admin","password":"the admin's password"}`
  as_user("admin").with_login(anonymous().post("/login", login))
}

// Returns a new member, who has no appointment, and their id.
pub fn join(name: Str) -> (TestClient, Text) {
  reply = anonymous().post("/join", "name={name}&password={name}+password", :form)
  (as_user(name).with_login(reply), reply.text_at("id"))
}

pub fn appoint(member: Str, role: Str, country: Str) {
  appointment = json.object().put("role", role).put("country", country).finish()
  expect admin().put("/appointments/{member}", appointment).status() == 200
}

// One country's people.
pub data Team { tracker: TestClient, officer: TestClient, coordinator: TestClient }

pub fn appointed(name: Str, role: Str, country: Str) -> TestClient {
  (client, id) = join(name)
  appoint(id, role, country)
  client
}

fn team(prefix: Str, country: Str) -> Team {
  Team {
    tracker: appointed("{prefix}{country}-tracker", "tracker", country),
    officer: appointed("{prefix}{country}-officer", "officer", country),
    coordinator: appointed("{prefix}{country}-coordinator", "coordinator", country),
  }
}

// A season, and everyone who works on it. `path` is the season's address.
pub data Winter { path: Text, norway: Team, sweden: Team }

// `prefix` goes before each person's name.
pub fn open_winter(prefix: Str = "") -> Winter {
  (norway, sweden) = (team(prefix, "norway"), team(prefix, "sweden"))
  id = norway.coordinator.post("/seasons", json.encode(samples.plan())).text_at("id")
  Winter { path: "/seasons/{id}", norway, sweden }
}

// Appoints people to work on a season that's already there.
pub fn staff(season_id: Str) -> Winter {
  Winter { path: "/seasons/{season_id}", norway: team("", "norway"), sweden: team("", "sweden") }
}

pub fn Winter.team(self, country: Country) -> Team {
  match country {
    :norway => @norway
    :sweden => @sweden
  }
}

pub fn report_body(country: Country, km: Int, sign: Sign) -> Text {
  report_body_at(country, samples.position(km), sign)
}

fn report_body_at(country: Country, position: Position, sign: Sign) -> Text {
  json.object()
    .put("country", country)
    .put("observed_on", samples.day(100))
    .put("sign", sign)
    .put("position", position)
    .put("note", "by the old mill")
    .finish()
}

// Has that country's tracker file a report, and returns its id.
pub fn Winter.file(self, country: Country, km: Int, sign: Sign) -> Text {
  @file_at(country, samples.position(km), sign)
}

pub fn Winter.file_at(self, country: Country, position: Position, sign: Sign) -> Text {
  new = report_body_at(country, position, sign)
  @team(country).tracker.post("{@path}/reports", new).text_at("id")
}

pub fn Winter.review(
  self,
  officer: TestClient,
  id: Str,
  decision: Str,
  note: Str? = none,
) -> Reply {
  var body = json.object().put("decision", decision)
  if note is some(text) { body = body.put("note", text) }
  officer.put("{@path}/reports/{id}/review", body.finish())
}

// These three file a report, have it verified, and return its id. They differ in how its place is
// given, which here is as a distance north of `samples.position(0)`.
pub fn Winter.verified(self, country: Country, km: Int, sign: Sign) -> Text {
  @verified_at(country, samples.position(km), sign)
}

pub fn Winter.verified_at(self, country: Country, position: Position, sign: Sign) -> Text {
  id = @file_at(country, position, sign)
  expect @review(@team(country).officer, id, "verified").status() == 200
  id
}

// Its longitude is 11° E.
pub fn Winter.verified_at_latitude(
  self,
  latitude: Latitude,
  sign: Sign,
  country: Country = :norway,
) -> Text {
  @verified_at(country, samples.place(latitude, 11.0), sign)
}

// Files a trail and has it reviewed, with the landmark in both notes. Returns the last reply.
pub fn Winter.trail_by(self, landmark: Str, country: Country, km: Int, status: Status) -> Reply {
  body = report_body(country, km, samples.trail(4)).replace("old mill", landmark)
  filed = @team(country).tracker.post("{@path}/reports", body)
  reply = if status is :pending {
    filed
  } else {
    @review(@team(country).officer, filed.text_at("id"), status.name, "checked at the {landmark}")
  }

  expect reply.text_at("status") == status.name
  reply
}

// Verifies just enough for a pack at one place, and returns its first report's id.
pub fn Winter.pack(self, country: Country, km: Int) -> Text {
  id = @verified(country, km, samples.trail(3))
  _ = @verified(country, km, :scent_mark)
  id
}

// Verifies a trail of 4 and a scent mark, and returns the trail's id.
pub fn Winter.pack_at_latitude(self, latitude: Latitude, country: Country = :norway) -> Text {
  id = @verified_at_latitude(latitude, samples.trail(4), country)
  _ = @verified_at_latitude(latitude, :scent_mark, country)
  id
}

pub fn Winter.census(self) -> Reply { @norway.coordinator.get("{@path}/census") }
pub fn Winter.total(self) -> Int { @census().int_at("count.total") }

pub fn Winter.groups(self) -> List<Entry> {
  listed = json.try_decode<Census>(@census().body) else panic("that is no census")
  listed.packs + listed.unresolved
}

pub data GroupPage is Json { group: Entry, neighbors: List<Neighbor> }

pub fn Winter.map(self, reader: TestClient) -> Reply { reader.get("{@path}/map") }

pub fn Winter.dots(self) -> List<Dot> {
  json.try_decode<List<Dot>>(@map(@norway.coordinator).json_at("features"))
    else panic("that is no map")
}

pub fn Winter.pairs(self, query: Str = "") -> Reply {
  @norway.coordinator.get("{@path}/pairs{query}")
}

pub fn pairs_in(page: Reply) -> List<Pair> {
  json.try_decode<List<Pair>>(page.json_at("pairs")) else panic("those are no pairs")
}

// Signs for the group that has this report, as it stands now.
pub fn Winter.sign(self, coordinator: TestClient, id: Str) -> Reply {
  entry = @groups().first_where(it => it.evidence.any(item => item.id == id))
    else panic("that report isn't in a group")
  reviewed = json.object().put("fingerprint", entry.fingerprint).finish()
  coordinator.put("{@path}/groups/{id}/signature", reviewed)
}

pub fn Winter.withdraw_from_group(self, country: Country, report_id: Str) -> Reply {
  @team(country).coordinator.delete("{@path}/groups/{report_id}/signature")
}

pub fn Winter.rule(
  self,
  coordinator: TestClient,
  first: Str,
  verdict: Str,
  second: Str,
  reason: Str = "tracked on both shores of the lake",
) -> Reply {
  body = json.object()
    .put("first_report", first)
    .put("second_report", second)
    .put("verdict", verdict)
    .put("reason", reason)
    .finish()
  coordinator.post("{@path}/rulings", body)
}

// A new ruling or a refusal, as in "201 in_force norway" or "409 cannot_split".
pub fn outcome(made: Reply) -> Text {
  if made.status() != 201 { return "{made.status()} {made.text_at("error")}" }
  "201 {made.text_at("standing")} {made.text_at("reach")}"
}

pub fn Winter.countersign(self, coordinator: TestClient, ruling_id: Str) -> Reply {
  coordinator.put("{@path}/rulings/{ruling_id}/signature", "")
}

pub fn Winter.withdraw(self, country: Country, ruling_id: Str) -> Reply {
  @team(country).coordinator.delete("{@path}/rulings/{ruling_id}/signature")
}

pub fn Winter.standing(self, ruling_id: Str) -> Text {
  @norway.coordinator.get("{@path}/rulings/{ruling_id}").text_at("standing")
}

pub fn Winter.reach(self, ruling_id: Str) -> Text {
  @norway.coordinator.get("{@path}/rulings/{ruling_id}").text_at("reach")
}

pub fn Winter.consent(self, coordinator: TestClient, revision: Int) -> Reply {
  coordinator.put("{@path}/closing", json.object().put("revision", revision).finish())
}

pub fn Winter.revision(self) -> Int { @census().int_at("revision") }

pub fn Winter.close(self) {
  for team in [@norway, @sweden] {
    expect @consent(team.coordinator, @revision()).status() == 200
  }
}
