// These tests start the real server on data that another version stored.
import json
import server/rules
import server/saved_state { Tx }
import server/scenarios { run_command, start }
import server/store
import ./census { Census }
import ./location { Hidden }
import ./main
import ./people { Country }
import ./report { Report, Sign }
import ./ruling { Ruling }
import ./samples { place, trail }
import ./scenes { Winter }
import ./season { Season }
import ./state { Key, State }

with scenarios

// The tables that these tests fill, as earlier versions had them. They have no rules, since
// today's would refuse a census that was counted in another way.
data Earlier {
  seasons: store.Table<Text, Season> = store.Table(),
  reports: store.Table<Key, Report> = store.Table(),
  rulings: store.Table<Key, Ruling> = store.Table(),
  censuses: store.Table<Text, Census> = store.Table(),
}

Earlier is store.Tables

Earlier is saved_state.Stored {
  fn rules(_before: Earlier, _after: Earlier, edit _tx: Tx) {}
}

fn save(rows: State) {
  database = saved_state.Database<Earlier>.new()
  with saved_state.Store = database.open_in("data") {
    database.change(rules.no_caller(), (earlier, _) => {
      for (key, row) in rows.seasons.all().to_list() { earlier.seasons.put(key, row) }
      for (key, row) in rows.reports.all().to_list() { earlier.reports.put(key, row) }
      for (key, row) in rows.rulings.all().to_list() { earlier.rulings.put(key, row) }
      for (key, row) in rows.censuses.all().to_list() { earlier.censuses.put(key, row) }
    })

    database.close()
  }
}

fn either_version(rows: State) -> u8 {
  if Env.get("VERSION") != "earlier" { return main.main() }
  save(rows) catch _ { return 1 }
  0
}

fn after_upgrade(rows: State, scene: fn(Winter)) {
  scenarios.run(() => either_version(rows), autostart: false, settings: scenes.settings, () => {
    expect run_command("VERSION=earlier").exit_code == 0
    start([])
    scene(scenes.staff("winter"))
  })
}

// Norway's trail and mark are ruled the same, and both countries rule the mark distinct from a
// Swedish pack.
fn disputed(merger_signers: [Country]) -> State {
  var rows = State {}
  rows.add_season("winter", Season { plan: samples.plan() })
  for (id, country, longitude, sign) in [
    ("1-trail", Country.norway, 12.0, trail(4)),
    ("2-mark", Country.norway, 12.35, Sign.scent_mark),
    ("3-trail", Country.sweden, 12.7, trail(4)),
    ("4-mark", Country.sweden, 12.7, Sign.scent_mark),
  ] {
    var report = samples.reviewed(samples.report(country, 0, sign), :verified)
    report.observation.position = Hidden(place(60.0, longitude))
    rows.save_review("winter", id, report)
  }

  rows.add_ruling("winter", "merger", samples.ruling("1-trail", :same, "2-mark", merger_signers))
  rows.add_ruling(
    "winter",
    "separation",
    samples.ruling("2-mark", :distinct, "3-trail", Country.all),
  )
  rows
}

// That season as ba0c0bc stored it. Norway's signature was enough for the merger then, so its
// census was the one that takes both countries' today.
fn stored_earlier(consenting: [Country]) -> State {
  var rows = disputed([:norway])
  season = Season { ..rows.season("winter"), closing: samples.signatures(consenting) }
  if season.is_closed() {
    rows.censuses.put("winter", disputed(Country.all).census("winter"))
  }

  rows.seasons.put("winter", season)
  rows
}

test "a season that an earlier version closed reads as its stored census has it" {
  after_upgrade(stored_earlier(Country.all), winter => {
    (coordinator, census) = (winter.norway.coordinator, winter.census())
    expect census.json_at("is_final") == "true" and census.int_at("count.total") == 2

    path = "{winter.path}/groups/1-trail"
    page = coordinator.get(path)
    expect page.int_at("group.evidence.size") == 2 and page.json_at("group.obstacles") == "[]"
    expect page.json_at("group") == census.json_at("packs.0")
    expect page.json_at("neighbors") == `[{"id":"3-trail","is_ruled_distinct":true}]`
    expect page.json_at("positions.2-mark") == json.encode(place(60.0, 12.35))
    expect winter.sweden.officer.get(path).json_at("positions") == `{}`

    for id in ["merger", "separation"] { expect winter.standing(id) == "in_force" }
    listed = coordinator.get("{winter.path}/rulings?standing=in_force")
    expect listed.text_at("rulings.0.reach") == "norway"
    expect listed.text_at("rulings.1.reach") == "border"

    // Nor does a refusal say that these aren't neighbors.
    expect winter.rule(coordinator, "1-trail", "same", "3-trail").text_at("error")
      == "season_closed"
  })
}
