// These tests start the real server on data that another version stored.
import json { Json }
import random { Rng }
import server/rules
import server/saved_state { Tx }
import server/scenarios { kill, run_command, start, start_build }
import server/store
import ../census { Census, Count, Neighbor }
import ../dot { Label }
import ../main
import ../minutes { Minutes }
import ../people { Country, Reach }
import ../report { Report }
import ../ruling { Case, Ruling, Standing, Verdict }
import ../samples { is_near, place, position, sample, trail, verified_at }
import ./helpers { GroupPage, Winter, with_winter }
import ../season { Criteria, Plan, Season }
import ../signatures { Signatures }
import ../state { Key, State, close_winter }

with scenarios

// The tables that these tests fill, without the rules that would refuse a census that was counted
// in another way. Their rows are of today's types, so it's only the values that are an earlier
// version's. saved/ has the earlier layouts.
data Unchecked {
  seasons: store.Table<Text, Season> = store.Table(),
  reports: store.Table<Key, Report> = store.Table(),
  rulings: store.Table<Key, Ruling> = store.Table(),
  censuses: store.Table<Text, Census> = store.Table(),
  minutes: store.Table<Text, Minutes> = store.Table(),
}

Unchecked is store.Tables

Unchecked is saved_state.Stored {
  fn rules(_before: Unchecked, _after: Unchecked, edit _tx: Tx) {}
}

fn save(rows: State) {
  database = saved_state.Database<Unchecked>.new()
  with saved_state.Store = database.open_in("data") {
    database.change(rules.no_caller(), (tables, _) => {
      for (key, row) in rows.seasons.all().to_list() { tables.seasons.put(key, row) }
      for (key, row) in rows.reports.all().to_list() { tables.reports.put(key, row) }
      for (key, row) in rows.rulings.all().to_list() { tables.rulings.put(key, row) }
      for (key, row) in rows.censuses.all().to_list() { tables.censuses.put(key, row) }
      for (key, row) in rows.minutes.all().to_list() { tables.minutes.put(key, row) }
    })

    database.close()
  }
}

fn either_version(rows: State) -> u8 {
  if Env.get("VERSION") != "earlier" { return main.main() }
  save(rows) catch _ { return 1 }
  0
}

fn after_upgrade(rows: State, scene: fn(Winter)) {
  scenarios.run(() => either_version(rows), autostart: false, settings: helpers.settings, () => {
    expect run_command("VERSION=earlier").exit_code == 0
    start([])
    scene(helpers.staff("winter"))
  })
}

// The open season "winter", with these reviewed reports under their ids.
fn season_of(reports: List<(Text, Report)>, plan: Plan = samples.plan()) -> State {
  var rows = State {}
  rows.add_season("winter", Season { plan })
  for (id, report) in reports { rows.save_review("winter", id, report) }
  rows
}

// Norway's trail and mark are ruled the same, and both countries rule the mark distinct from a
// Swedish pack.
fn disputed(merger_signers: [Country]) -> State {
  var rows = season_of([
    ("1-trail", verified_at(:norway, place(60.0, 12.0), trail(4))),
    ("2-mark", verified_at(:norway, place(60.0, 12.35), :scent_mark)),
    ("3-trail", verified_at(:sweden, place(60.0, 12.7), trail(4))),
    ("4-mark", verified_at(:sweden, place(60.0, 12.7), :scent_mark)),
  ])

  rows.add_ruling("winter", "merger", samples.ruling("1-trail", :same, "2-mark", merger_signers))
  rows.add_ruling(
    "winter",
    "separation",
    samples.ruling("2-mark", :distinct, "3-trail", Country.all),
  )
  rows
}

// That season as ba0c0bc stored it. Norway's signature was enough for the merger then, so its
// census was the one that takes both countries' today.
fn stored_earlier(consenting: [Country]) -> State {
  var rows = disputed([:norway])
  season = Season { ..rows.season("winter"), closing: samples.signatures(consenting) }
  if season.is_closed() {
    rows.censuses.put("winter", disputed(Country.all).census("winter"))
  }

  rows.seasons.put("winter", season)
  rows
}

test "a season that an earlier version closed reads as its stored census has it" {
  after_upgrade(stored_earlier(Country.all), winter => {
    (coordinator, census) = (winter.norway.coordinator, winter.census())
    expect census.json_at("is_final") == "true" and census.int_at("count.total") == 2

    path = "{winter.path}/groups/1-trail"
    page = coordinator.get(path)
    expect page.int_at("group.evidence.size") == 2 and page.json_at("group.obstacles") == "[]"
    expect page.json_at("group") == census.json_at("packs.0")
    expect page.json_at("neighbors") == `[{"id":"3-trail","is_ruled_distinct":true}]`
    expect page.json_at("positions.2-mark") == json.encode(place(60.0, 12.35))
    expect winter.sweden.officer.get(path).json_at("positions") == `{}`

    for id in ["merger", "separation"] { expect winter.standing(id) == "in_force" }
    listed = coordinator.get("{winter.path}/rulings?standing=in_force")
    expect listed.text_at("rulings.0.reach") == "norway"
    expect listed.text_at("rulings.1.reach") == "border"

    // Nor does a refusal say that these aren't neighbors.
    expect winter.rule(coordinator, "1-trail", "same", "3-trail").text_at("error")
      == "season_closed"
  })
}

// A pack and a stray, as 875edfe stored them. They needed a ruling then.
fn pack_and_stray(is_closed: Bool) -> State {
  var rows = season_of([
    ("0", verified_at(:norway, position(0), trail(4))),
    ("1", verified_at(:norway, position(0), :scent_mark)),
    ("2", verified_at(:norway, position(0), sample("G1"))),
    ("3", verified_at(:norway, position(22), sample("G2"))),
  ])

  if not is_closed { return rows }
  close_winter(edit rows)
  today = rows.closed_census("winter")
  var unresolved = today.packs + today.unresolved
  for edit entry in unresolved { entry.obstacles.push(:unruled_neighbor) }
  count = Count { norway: 0, sweden: 0, border: 0, total: 0 }
  rows.censuses.put("winter", Census { count, packs: [], unresolved })
  rows
}

test "after an upgrade a stray stops holding back a pack, unless the season is closed" {
  is_closed = each(false, true)
  rows = pack_and_stray(is_closed)
  after_upgrade(rows, winter => {
    expect winter.total() == if is_closed { 0 } else { 1 }
    census = rows.censuses.get("winter") else return
    expect json.decode<Census>(winter.census().body) == census
    for at, entry in census.unresolved {
      page = winter.norway.coordinator.get("{winter.path}/groups/{entry.id}")
      neighbor = Neighbor { id: census.unresolved[1 - at].id, is_ruled_distinct: false }
      expect json.decode<GroupPage>(page.body) == GroupPage { group: entry, neighbors: [neighbor] }
    }
  })
}

// Two packs that share G1, and are ruled distinct.
fn packs_with_one_wolf(covered_wolves: Str) -> State {
  (south, north) = (place(60.0, 11.0), place(62.0, 11.0))
  var rows = season_of([
    ("a0", verified_at(:norway, south, trail(4))),
    ("a1", verified_at(:norway, south, :scent_mark)),
    ("a2", verified_at(:norway, south, sample("G1"))),
    ("b0", verified_at(:norway, north, trail(4))),
    ("b1", verified_at(:norway, north, :scent_mark)),
    ("b2", verified_at(:norway, north, sample("G1"))),
  ])

  rows.add_ruling(
    "winter",
    "older",
    samples.ruling("a0", :distinct, "b0", [:norway], covered_wolves),
  )
  rows
}

test "a ruling that an earlier version stored covers no wolf" {
  after_upgrade(packs_with_one_wolf(""), winter => {
    expect winter.total() == 0 and winter.pairs().int_at("pairs.size") == 1
    expect winter.standing("older") == "in_force"
    _ = winter.rule(winter.norway.coordinator, "a0", "distinct", "b0")
    expect winter.total() == 2
  })
}

test "in a season that an earlier version closed, such a ruling still separates its packs" {
  var rows = packs_with_one_wolf("G1")
  close_winter(edit rows)
  rows.rulings.put(("winter", "older"), packs_with_one_wolf("").ruling("winter", "older"))
  after_upgrade(rows, winter => {
    expect winter.total() == 2
    page = winter.norway.coordinator.get("{winter.path}/groups/a0")
    expect page.json_at("group") == winter.census().json_at("packs.0")
    expect page.json_at("neighbors") == `[{"id":"b0","is_ruled_distinct":true}]`
  })
}

// A pack whose edge lies near a Swedish stray, and is split off.
fn pack_with_edge(split_signers: [Country]) -> State {
  var rows = season_of([
    ("1-trail", verified_at(:norway, place(60.0, 11.0), trail(4))),
    ("2-mark", verified_at(:norway, place(60.0, 11.0), :scent_mark)),
    ("3-edge", verified_at(:norway, place(60.08, 11.0), trail(1))),
    ("4-stray", verified_at(:sweden, place(60.3, 11.0), :scent_mark)),
  ])

  rows.add_ruling("winter", "split", samples.ruling("1-trail", :split, "3-edge", split_signers))
  rows
}

// That season as 404de3d closed it. Norway's signature was enough for the split then.
fn closed_with_norways_split() -> State {
  var rows = pack_with_edge(Country.all)
  close_winter(edit rows)
  rows.rulings.put(("winter", "split"), pack_with_edge([:norway]).ruling("winter", "split"))
  _ = rows.minutes.update("winter", minutes => {
    minutes.cases["split"] = Case { standing: :in_force, reach: :norway }
  })

  rows
}

test "after an upgrade a split near the border needs both countries" {
  after_upgrade(pack_with_edge([:norway]), winter => {
    expect winter.standing("split") == "unsigned" and winter.reach("split") == "border"
    expect winter.total() == 0
  })
}

test "a season that was closed on one country's split near the border keeps it" {
  after_upgrade(closed_with_norways_split(), winter => {
    expect winter.standing("split") == "in_force" and winter.reach("split") == "norway"
    expect winter.total() == 1

    // Its map has the groups that were counted then, and not today's two.
    [pack, edge, stray] = winter.dots() else panic("there are three groups")
    expect pack.label == Label { id: "1-trail", reach: :norway, wolves: 4, is_pack: true }
    expect is_near(pack, 60.0, 11.0) and is_near(edge, 60.08, 11.0) and is_near(stray, 60.3, 11.0)
  })
}

test "a season that was closed before there were maps has one" {
  var rows = season_of([
    ("0", verified_at(:norway, place(60.0, 11.0), sample("G1"))),
    ("1", verified_at(:norway, place(60.0, 11.1), trail(4))),
    ("2", verified_at(:norway, place(60.4, 11.0), sample("G1"))),
    ("3", verified_at(:norway, place(60.4, 11.1), :scent_mark)),
  ])

  close_winter(edit rows)
  after_upgrade(rows, winter => {
    expect winter.dots() is [pack]
      and is_near(pack, 60.2, 11.05)
      and pack.label == Label { id: "0", reach: :norway, wolves: 4, is_pack: true }
    for reader in [winter.norway.officer, winter.norway.tracker] {
      expect winter.map(reader).body == winter.map(winter.norway.coordinator).body
    }
  })
}

// Any other version is played by today's, counting by other criteria than the season's.
fn closed_by_another_version(edit rng: Rng) -> State {
  criteria = Criteria {
    ..samples.criteria,
    link_km: 1 + rng.below(20),
    neighbor_km: 20 + rng.below(20),
  }

  reports = List.filled_by(9, number => {
    km = rng.below(120)
    sign = [trail(3), :scent_mark, sample("G{rng.below(4)}")][rng.below(3)]
    report = samples.report(if km < 70 { :norway } else { :sweden }, km, sign)
    ("{number}", samples.reviewed(report, if number == 0 { :rejected } else { :verified }))
  })

  var rows = season_of(reports, Plan { ..samples.plan(), criteria })
  for number in 0..6 {
    (verdict, signers) = (Verdict.all[rng.below(2)], Country.all.filter(_ => rng.below(3) > 0))
    rows.add_ruling(
      "winter",
      "{number}",
      samples.ruling("{rng.below(9)}", verdict, "{rng.below(9)}", signers),
    )
  }

  rows.censuses.put("winter", rows.census("winter"))
  rows.seasons.put("winter", Season {
    plan: samples.plan(),
    closing: samples.signatures(Country.all),
  })

  rows
}

data Listed { id: Text, standing: Standing, reach: Reach?, signatures: Signatures }
data RulingPage is Json { rulings: List<Listed> }

test "nothing shown of a closed season disagrees with its census, however that was counted" (
  seed: u32,
) {
  set_time_limit(5m)
  var rng = random.new(Int(seed))
  after_upgrade(closed_by_another_version(edit rng), winter => {
    coordinator = winter.norway.coordinator
    census = json.decode<Census>(winter.census().body)
    entries = census.packs + census.unresolved
    expect winter.dots().map(it => it.label) == entries.map(it => {
      Label { id: it.id, reach: it.reach, wolves: it.wolves, is_pack: census.packs.has(it) }
    })

    rulings = json.decode<RulingPage>(coordinator.get("{winter.path}/rulings").body).rulings
    for entry in entries {
      for item in entry.evidence {
        page = json.decode<GroupPage>(coordinator.get("{winter.path}/groups/{item.id}").body)
        expect page.group == entry
        for Neighbor { id, is_ruled_distinct } in page.neighbors {
          other = entries.first_where(it => it.id == id) else panic("the census has no such group")
          expect is_ruled_distinct == entry.rulings.any(it => other.rulings.has(it))
          expect is_ruled_distinct or entry.obstacles.has(:unruled_neighbor)
        }
      }

      standings = rulings.filter(it => entry.rulings.has(it.id)).map(it => it.standing)
      expect standings.has(:contradicted) == entry.obstacles.has(:contradicted_ruling)
      if entry.obstacles.is_empty() { expect standings.all(it => it is :in_force) }
    }

    for Listed { id, standing, reach, signatures } in rulings {
      is_listed = entries.any(entry => entry.rulings.has(id))
      is_signed = reach is some(needed)
        and Country.all.all(it => not needed.includes(it) or signatures.of(it) is not none)
      expect is_listed == (standing is not :unsigned | :lapsed) and is_listed == is_signed
    }
  })
}

test "a consent that an earlier version stored neither shows nor counts" {
  earlier = stored_earlier([:norway])
  after_upgrade(earlier, winter => {
    (norway, sweden) = (winter.norway.coordinator, winter.sweden.coordinator)
    expect winter.total() == 1 and norway.get(winter.path).json_at("closing") == `{}`
    expect norway.get("/seasons").json_at("seasons.0.closing") == `{}`

    // Whoever read that revision saw a total of 2.
    expect winter.consent(sweden, earlier.season("winter").revision).text_at("error")
      == "out_of_date"

    revision = winter.revision()
    expect winter.consent(sweden, revision).json_at("is_closed") == "false"
    expect winter.consent(norway, revision).json_at("is_closed") == "true"
    expect winter.total() == 1
  })
}

// Any build may count in its own way, so a country has seen the census only if it has looked since
// the build last changed, by an upgrade or a rollback.
test "a season closes just when both countries have seen its census and consented" (seed: u32) {
  set_time_limit(5m)
  with_winter(winter => {
    var rng = random.new(Int(seed)), build = 0
    var revisions = Map.of(Country.all, country => (country, winter.revision()))
    var have_seen = Set.of(Country.all), have_agreed = Set<Country>()
    for _ in 0..20 {
      country = Country.all[rng.below(2)]
      coordinator = winter.team(country).coordinator
      match rng.below(3) {
        0 => {
          revisions[country] = winter.revision()
          have_seen.add(country)
        }
        1 => {
          _ = winter.consent(coordinator, revisions.get(country) else panic("both are listed"))
          if have_seen.has(country) { have_agreed.add(country) }
        }
        else => {
          is_other_build = replace(edit build, rng.below(2)) != build
          kill()
          start_build(build, [])
          if is_other_build and have_agreed.size < 2 {
            have_seen = Set()
            have_agreed = Set()
          }
        }
      }

      closing = json.decode<Signatures>(coordinator.get(winter.path).json_at("closing"))
      expect Set.of(Country.all.filter(it => closing.of(it) is not none)) == have_agreed
      expect winter.census().json_at("is_final") == "{have_agreed.size == 2}"
    }
  })
}
