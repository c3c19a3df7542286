import random { Rng }
import ./census { Neighbor, Obstacle }
import ./dot { Label }
import ./location { Hidden }
import ./model { Chore, Decree, Find, Outcome, Summary, World }
import ./pair { Pair }
import ./ruling { Case, Standing, Verdict }
import ./samples
import ./season { Criteria, Plan }

// ## The rules
// These tests break each rule in `State.rules` on purpose. The routes never do, so nothing else
// would notice if a rule were weakened or removed.

const filed: Key = ("winter", "filed")

// The season "winter", with one pending report, and someone in each role of each country.
pub fn staffed() -> State {
  var state = State {}
  for country in people.Country.all {
    for role in people.Role.all {
      state.appointments.put("{country.name} {role.name}", Appointment { role, country })
    }
  }

  state.seasons.insert("winter", Season { plan: samples.plan() })
  state.reports.insert(filed, samples.report(:norway, 0, :scent_mark))
  state
}

// Returns whether the rules let `user_id` make this edit.
fn is_allowed(before: State, user_id: Str, make_edit: fn(edit State)) -> Bool {
  var after = copy before, tx = saved_state.fake_tx(user_id, Moment.epoch())
  make_edit(edit after)
  saved_state.run_rules(before, after, edit tx)
  tx.broken_rule is none
}

test "nobody but the admin changes an appointment" {
  promoted = Appointment { role: :coordinator, country: :norway }
  user_id = each("norway tracker", "norway coordinator", "")
  expect not is_allowed(
    staffed(),
    user_id,
    state => state.appointments.put(user_id + "2", promoted),
  )
  expect not is_allowed(staffed(), user_id, state => state.appointments.remove("sweden officer"))
}

test "a coordinator opens a season, and its plan is fixed" {
  season = Season { plan: samples.plan() }
  expect is_allowed(staffed(), "sweden coordinator", state => state.seasons.put("next", season))
  expect not is_allowed(staffed(), "sweden officer", state => state.seasons.put("next", season))
  expect not is_allowed(staffed(), "sweden coordinator", state => state.seasons.remove("winter"))
  expect not is_allowed(staffed(), "sweden coordinator", state => {
    _ = state.seasons.update("winter", winter => { winter.plan.criteria.min_wolves = 2 })
  })
}

test "a report is in its reporter's name, and is never altered" {
  key: Key = ("winter", "new")
  report = samples.report(:norway, 5, :scent_mark)
  expect is_allowed(staffed(), "norway tracker", state => state.reports.put(key, report))
  expect not is_allowed(staffed(), "sweden tracker", state => state.reports.put(key, report))

  user_id = each("norway tracker", "norway officer")
  expect not is_allowed(staffed(), user_id, state => state.reports.put(filed, report))
  expect not is_allowed(staffed(), user_id, state => state.reports.remove(filed))
}

fn may_verify(before: State, user_id: Str, named_officer: Str) -> Bool {
  report = samples.reviewed(before.report("winter", "filed"), :verified, named_officer)
  is_allowed(before, user_id, state => state.save_review("winter", "filed", report))
}

test "a report is reviewed by its country's officer, and not its reporter" {
  expect may_verify(staffed(), "norway officer", "norway officer")
  expect not may_verify(staffed(), "norway officer", "someone else")
  for user_id in ["sweden officer", "norway coordinator", "norway tracker"] {
    expect not may_verify(staffed(), user_id, user_id)
  }

  var promoted = staffed()
  promoted.appointments.put("norway tracker", Appointment { role: :officer, country: :norway })
  expect not may_verify(promoted, "norway tracker", "norway tracker")
}

test "a country's signature is up to its own coordinators" {
  key: Key = ("winter", "fingerprint")
  signed = Signatures { norway: samples.signature("norway coordinator") }
  expect is_allowed(
    staffed(),
    "norway coordinator",
    state => state.save_signatures("winter", "fingerprint", signed),
  )
  for user_id in ["sweden coordinator", "norway officer"] {
    forged = Signatures { norway: samples.signature(user_id) }
    expect not is_allowed(
      staffed(),
      user_id,
      state => state.save_signatures("winter", "fingerprint", forged),
    )
  }

  misnamed = Signatures { norway: samples.signature("someone else") }
  expect not is_allowed(
    staffed(),
    "norway coordinator",
    state => state.save_signatures("winter", "fingerprint", misnamed),
  )

  var before = staffed()
  before.pack_signatures.put(key, signed)
  expect is_allowed(
    before,
    "norway coordinator",
    state => state.save_signatures("winter", "fingerprint", Signatures {}),
  )
  expect not is_allowed(
    before,
    "sweden coordinator",
    state => state.save_signatures("winter", "fingerprint", Signatures {}),
  )
}

test "a coordinator makes a ruling, which is never altered, and signs it for one country" {
  key: Key = ("winter", "ruling")
  (unsigned, signed) =
    (samples.ruling("a", :same, "b", []), samples.ruling("a", :same, "b", [:norway]))
  expect is_allowed(
    staffed(),
    "norway coordinator",
    state => state.save_ruling("winter", "ruling", signed),
  )
  expect not is_allowed(
    staffed(),
    "sweden coordinator",
    state => state.save_ruling("winter", "ruling", signed),
  )
  expect not is_allowed(
    staffed(),
    "norway officer",
    state => state.save_ruling("winter", "ruling", unsigned),
  )

  var before = staffed()
  before.rulings.put(key, signed)
  reversed = samples.ruling("a", :distinct, "b", [:norway])
  expect not is_allowed(
    before,
    "norway coordinator",
    state => state.save_ruling("winter", "ruling", reversed),
  )
  expect not is_allowed(before, "norway coordinator", state => {
    state.revise("winter")
    state.rulings.remove(key)
  })
}

fn State.consent(edit self, country: Country) {
  signature = samples.signature("{country.name} coordinator")
  @consent_to_close("winter", @season("winter").revision, @tally("winter"), country, signature)
}

test "a season closes only as both countries last saw it" {
  expect not is_allowed(staffed(), "sweden coordinator", state => {
    for country in Country.all { state.consent(country) }
  })

  var before = staffed()
  before.consent(:norway)
  expect is_allowed(before, "sweden coordinator", state => state.consent(:sweden))

  // None of these may leave Norway's consent standing.
  verified = samples.reviewed(before.report("winter", "filed"), :verified, "norway officer")
  ruling = samples.ruling("a", :same, "b", [:sweden])
  expect not is_allowed(before, "norway officer", state => state.reports.put(filed, verified))
  expect not is_allowed(before, "sweden coordinator", state => state.rulings.put(filed, ruling))
  expect not is_allowed(
    before,
    "sweden coordinator",
    state => state.pack_signatures.put(filed, ruling.signatures),
  )
  expect not is_allowed(before, "sweden coordinator", state => {
    _ = state.seasons.update("winter", winter => { winter.revision += 1 })
  })
}

test "a new build has to end each consent, and revise each open season" {
  var before = staffed()
  before.hand_over(1)
  before.consent(:norway)
  expect is_allowed(before, "", state => state.hand_over(2))
  expect not is_allowed(before, "", state => { state.build = 2 })

  unrevised = Season { ..before.season("winter"), closing: Signatures {} }
  expect not is_allowed(before, "", state => state.seasons.put("winter", unrevised))
  expect not is_allowed(before, "", state => {
    state.seasons.put("winter", unrevised)
    state.build = 2
  })
}

test "nothing in a closed season changes" {
  var closed = staffed()
  for country in Country.all { closed.consent(country) }
  late = samples.report(:norway, 5, :scent_mark)
  expect not is_allowed(
    closed,
    "norway tracker",
    state => state.reports.put(("winter", "late"), late),
  )
  expect not is_allowed(closed, "norway coordinator", state => state.censuses.remove("winter"))
  expect not is_allowed(closed, "norway coordinator", state => state.minutes.remove("winter"))
  expect not is_allowed(closed, "norway coordinator", state => {
    _ = state.seasons.update("winter", winter => {
      winter.closing = winter.closing.withdrawn(:norway)
    })
  })
}

test "a census and minutes are stored just when their season closes" {
  var before = staffed()
  before.consent(:norway)
  census = before.survey("winter").census()
  expect not is_allowed(before, "sweden coordinator", state => state.censuses.put("winter", census))
  expect not is_allowed(before, "sweden coordinator", state => {
    state.consent(:sweden)
    state.censuses.remove("winter")
  })

  minutes = before.survey("winter").minutes()
  expect not is_allowed(before, "sweden coordinator", state => state.minutes.put("winter", minutes))
  expect not is_allowed(before, "sweden coordinator", state => {
    state.consent(:sweden)
    state.minutes.remove("winter")
  })
}

// ## Surveys

test "a prepared survey isn't used once the season has been revised" {
  var state = staffed()
  prepared = state.prepare("winter")
  state.save_review("winter", "filed", samples.reviewed(state.report("winter", "filed"), :verified))
  expect state.up_to_date(prepared).find("filed") == 0
}

test "a tally isn't stored once the evidence has changed" {
  var state = staffed()
  tally = state.tally("winter")
  state.save_review("winter", "filed", samples.reviewed(state.report("winter", "filed"), :verified))
  expect state.current_tally("winter", tally).census.unresolved.size == 1
}

// ## The census, against a plain model

const all_wolves: List<Text> = ["G0", "G1", "G2", "G3", "G4"]

fn random_signers(edit rng: Rng) -> List<Country> { Country.all.filter(_ => rng.below(4) > 0) }

fn one_of(edit rng: Rng, choices: [Int]) -> Int { choices[rng.below(choices.size)] }

fn random_criteria(edit rng: Rng) -> Criteria {
  distances = [1, 10, 10, 13, 20, 30, 50, 3_000]
  (a, b) = (one_of(edit rng, distances), one_of(edit rng, distances))
  Criteria {
    link_km: min(a, b),
    link_days: one_of(edit rng, [0, 1, 28, 29, 30, 31, 1 << 56]),
    same_wolf_km: one_of(edit rng, distances),
    neighbor_km: max(a, b),
    min_wolves: 2 + rng.below(4),
    min_scent_marks: rng.below(3),
  }
}

// Finds are 8 km apart, on a strip that crosses the border. So no distance is so close to a limit
// that the curve of the earth would matter.
fn random_world(edit rng: Rng, criteria: Criteria) -> World {
  length = 2 + rng.below(20)
  places = List.filled_by(1 + rng.below(5), _ => rng.below(length))  // Finds come in bunches.
  finds = List.filled_by(1 + rng.below(24), _ => {
    north = places[rng.below(places.size)] + rng.below(2)
    Find {
      east: 8 * rng.below(2),
      north: 8 * north,
      day: [0, 1, 1, 30, 30, 31][rng.below(6)],
      country: if 2 * north < length { :norway } else { :sweden },
      sign: match rng.below(3) {
        0 => :scent_mark
        1 => samples.trail(2 + rng.below(3))
        else => samples.sample("G{rng.below(5)}")
      },
      decision: match rng.below(8) {
        0 => none
        1 => :rejected
        else => :verified
      },
    }
  })

  decrees = List.filled_by(rng.below(14), _ => Decree {
    first: rng.below(finds.size),
    second: rng.below(finds.size),
    verdict: Verdict.all[rng.below(3)],
    signers: random_signers(edit rng),
  })

  // Few of those are one country's split of its own part, so here are some that are more often.
  var world = World { criteria, finds, decrees, signers: Map() }
  for _ in 0..rng.below(8) {
    (first, second) = (rng.below(finds.size), rng.below(finds.size))
    if world.can_split(first, second) {
      world.decrees.push(Decree { first, second, verdict: :split, signers: [finds[first].country] })
    }
  }

  for edit decree in world.decrees {
    if decree.verdict is not :distinct { continue }
    decree.covered = all_wolves.filter(_ => rng.below(3) > 0)
  }

  // Both countries have also signed for each group with one find more, and with one fewer.
  for group in world.groups() {
    world.signers[group + [finds.size]] = Country.all
    world.signers[group[..group.size - 1]] = Country.all
    world.signers[group] = random_signers(edit rng)
  }

  world
}

fn World.without_splits(self) -> World {
  World { ..self, decrees: @decrees.filter(it => it.verdict is not :split) }
}

// The same world, once its waiting splits have been withdrawn.
fn World.ready_to_close(self) -> World {
  var ready = self
  for at in @waiting_splits() { ready.decrees[at].signers = [] }
  ready
}

fn stored(world: World) -> State {
  var state = State {}
  state.seasons.insert("winter", Season {
    plan: Plan { ..samples.plan(), criteria: world.criteria },
  })

  for at, find in world.finds {
    var report = samples.report(find.country, find.north, find.sign, find.day)
    report.observation.position = Hidden(find.position())
    if find.decision is some(decision) { report = samples.reviewed(report, decision) }
    state.reports.insert(("winter", at.zero_pad(2)), report)
  }

  for at, Decree { first, second, verdict, signers, covered } in world.decrees {
    ruling =
      samples.ruling(first.zero_pad(2), verdict, second.zero_pad(2), signers, covered.join(" "))
    state.add_ruling("winter", at.zero_pad(2), ruling)
  }

  for finds, signers in world.signers {
    fingerprint = fingerprint_of(finds.map(at => at.zero_pad(2)))
    state.save_signatures("winter", fingerprint, samples.signatures(signers))
  }

  state
}

fn number(id: Str) -> Int { id.to_int() else panic("ids are numbers") }

fn summary(survey: Survey, entry: Entry) -> Summary {
  at = survey.find(entry.id) else panic("a group is named after a report")
  expect entry.id == entry.evidence[0].id and survey.entry(at) == entry
  Summary {
    finds: entry.evidence.map(item => number(item.id)),
    reach: entry.reach,
    wolves: entry.wolves,
    scent_marks: entry.scent_marks,
    obstacles: entry.obstacles,
    signers: Country.all.filter(country => entry.signatures.of(country) is not none),
    decrees: entry.rulings.map(id => number(id)),
    neighbors: survey.neighbors(at)
      .map(other => (number(survey.group(other).id()), survey.are_distinct(at, other)))
      .sorted(),
  }
}

// The model's land is flat, so the distance is checked here.
fn chore(survey: Survey, pair: Pair) -> Chore {
  Pair { first_group, second_group, reach, km, shared_wolves, rulings } = pair
  (some(first), some(second)) = (survey.find(first_group), survey.find(second_group))
    else panic("a group is named after a report")
  distances = survey.group(first).evidence.flat_map(a => {
    survey.group(second).evidence.map(b => location.km_between([a.point], [b.point]))
  })

  expect distances.min() == km
  groups = (number(first_group), number(second_group))
  Chore { groups, reach, shared_wolves, decrees: rulings.map(id => number(id)) }
}

fn real_outcome(world: World) -> Outcome {
  state = stored(world)
  (survey, census) = (state.survey("winter"), state.census("winter"))
  for item in (census.packs + census.unresolved).flat_map(entry => entry.evidence) {
    Find { country, day, sign, .. } = world.finds[number(item.id)]
    expect item == Exhibit { id: item.id, country, observed_on: samples.day(day), sign }
  }

  Outcome {
    count: census.count,
    packs: census.packs.map(entry => summary(survey, entry)),
    unresolved: census.unresolved.map(entry => summary(survey, entry)),
    cases: List.filled_by(world.decrees.size, at => {
      survey.case(at.zero_pad(2)) else panic("each ruling has a case")
    }),
    chores: survey.pairs(("", ""), Int.max_value()).map(pair => chore(survey, pair)),
    waiting_splits: survey.waiting_splits.map(id => number(id)),
  }
}

test "the census agrees with a plain model" {
  set_time_limit(5m)
  varies_criteria = each(false, true)
  var rng = random.new(1), border_packs = 0, separated_packs = 0, cut_worlds = 0
  var obstacles = Set<Obstacle>(), standings = Set<Standing>()
  for _ in 0..10_000 {
    criteria = if varies_criteria { random_criteria(edit rng) } else { samples.criteria }
    world = random_world(edit rng, criteria)
    found = real_outcome(world)
    expect found == world.outcome()

    border_packs += found.count.border
    if found.packs is [first, second, ..] and first.decrees.any(at => second.decrees.has(at)) {
      separated_packs += 1
    }

    if world.groups() != world.without_splits().groups() { cut_worlds += 1 }
    obstacles.extend(found.unresolved.flat_map(group => group.obstacles))
    standings.extend(found.cases.map(case => case.standing))
  }

  // The worlds really do reach the cases that matter most.
  expect border_packs >= 50 and separated_packs >= 50 and cut_worlds >= 1_000
  expect obstacles.size == Obstacle.all.size and standings.size == Standing.all.size
}

// Each find's group and neighbors, and each decree's case.
fn pages(state: State, world: World) -> (List<(Entry, List<Neighbor>)?>, List<Case?>) {
  overview = state.overview("winter")
  groups = List.filled_by(world.finds.size, find => {
    overview.find(find.zero_pad(2)).map(at => (overview.entry(at), overview.neighbors(at)))
  })

  (groups, List.filled_by(world.decrees.size, at => overview.case(at.zero_pad(2))))
}

// Makes the stored census that of a version in which every two neighbors needed a ruling.
fn State.count_strays_as_before(edit self) {
  (overview, census) = (@overview("winter"), @closed_census("winter"))
  var entries = census.packs + census.unresolved
  for edit entry in entries {
    at = overview.find(entry.id) else panic("a group is named after a report")
    if overview.neighbors(at).any(it => not it.is_ruled_distinct) {
      entry.obstacles.push_unique(:unruled_neighbor)
    }
  }

  @censuses.put("winter", Census {
    ..census,
    packs: entries.filter(entry => entry.obstacles.is_empty()),
    unresolved: entries.filter(entry => not entry.obstacles.is_empty()),
  })
}

test "a closed season reads for good as it did just before it closed" {
  set_time_limit(5m)
  var rng = random.new(5)
  for _ in 0..5_000 {
    criteria = random_criteria(edit rng)
    world = random_world(edit rng, criteria).ready_to_close()
    var state = stored(world)
    at_closing = pages(state, world)
    for country in Country.all { state.consent(country) }
    expect pages(state, world) == at_closing

    // Today's version plays a later one, by going by other criteria and overlooking signatures.
    var later = copy state
    other_criteria = random_criteria(edit rng)
    _ = later.seasons.update("winter", winter => { winter.plan.criteria = other_criteria })
    for key in later.rulings.all().keys() {
      _ = later.rulings.update(key, ruling => { ruling.signatures = Signatures {} })
    }

    expect pages(later, world) == at_closing

    // Earlier versions kept no minutes, and had no splits or unsupported rulings. Their rulings
    // separated groups whichever wolves those shared.
    var older_world = world.without_splits()
    for edit decree in older_world.decrees { decree.covered = all_wolves }
    var earlier = stored(older_world)
    for country in Country.all { earlier.consent(country) }
    earlier.count_strays_as_before()
    as_counted = pages(earlier, world)
    if as_counted.1.any(case => case?.standing == :unsupported) { continue }
    earlier.minutes.remove("winter")
    expect pages(earlier, world) == as_counted
  }
}

test "each pack hangs together by its own verified reports" {
  set_time_limit(5m)
  var rng = random.new(3)
  for _ in 0..5_000 {
    criteria = random_criteria(edit rng)
    world = random_world(edit rng, criteria)
    for pack in stored(world).census("winter").packs {
      finds = pack.evidence.map(item => number(item.id))
      expect finds.all(at => world.finds[at].decision == :verified) and world.hangs_together(finds)
    }
  }
}

test "a new ruling comes to what was foreseen" {
  set_time_limit(5m)
  var rng = random.new(4), standings = Set<Standing>()
  for _ in 0..5_000 {
    // These distances leave room for many parts and stretches in one country.
    world = random_world(edit rng, Criteria {
      ..samples.criteria,
      link_km: 1,
      neighbor_km: 10,
      same_wolf_km: 1,
    })

    var state = stored(world)
    survey = state.survey("winter")
    a = rng.below(world.finds.size).zero_pad(2)
    first = survey.find(a) else continue
    second = rng.choice(survey.neighbors(first).keys()) else continue
    b = rng.choice(survey.group(second).evidence)?.id else panic("a group has evidence")

    (verdict, maker) = (Verdict.all[rng.below(2)], Country.all[rng.below(2)])
    foreseen = survey.foresee(a, verdict, b, maker)
    expect foreseen.reach == survey.reach(first, verdict, second)
    state.add_ruling("winter", "new", samples.ruling(a, verdict, b, [maker]))
    expect state.survey("winter").case("new") == foreseen
    standings.add(foreseen.standing)
  }

  expect standings == Set.of([Standing.in_force, :unsigned, :unsupported])
}

// For each verified find in Norway and each in Sweden, whether they're held to be from the same
// wolves or from distinct ones, if that's settled.
fn border_verdicts(world: World) -> List<(Int, Int, Verdict)> {
  survey = stored(world).survey("winter")
  var verdicts = List<(Int, Int, Verdict)>()
  for a, west in world.finds {
    for b, east in world.finds {
      if west.country is not :norway or east.country is not :sweden { continue }
      ours = survey.find(a.zero_pad(2)) else continue
      theirs = survey.find(b.zero_pad(2)) else continue
      if ours == theirs { verdicts.push((a, b, :same)) }
      if survey.are_distinct(ours, theirs) { verdicts.push((a, b, :distinct)) }
    }
  }

  verdicts
}

test "what's settled across the border doesn't depend on any ruling of one country alone" {
  set_time_limit(5m)
  var rng = random.new(2)
  for _ in 0..5_000 {
    world = random_world(edit rng, samples.criteria)
    agreed = World { ..world, decrees: world.decrees.filter(it => it.signers == Country.all) }
    expect border_verdicts(world) == border_verdicts(agreed)
  }
}

// ## Splits

test "a new split is refused as in the model, or comes to what was foreseen" {
  set_time_limit(5m)
  var rng = random.new(6), standings = Set<Standing>()
  for _ in 0..5_000 {
    world = random_world(edit rng, samples.criteria)
    var state = stored(world)
    survey = state.survey("winter")
    (first, second) = (rng.below(world.finds.size), rng.below(world.finds.size))
    (a, b) = (first.zero_pad(2), second.zero_pad(2))
    expect survey.uncut.can_split(a, b) == world.can_split(first, second)
    if not world.can_split(first, second) { continue }

    split = samples.ruling(a, :split, b, [world.finds[first].country])
    foreseen = survey.foresee(a, :split, b, world.finds[first].country)
    expect foreseen.reach == survey.uncut.split_reach(a, b)
    state.add_ruling("winter", "new", split)
    expect state.survey("winter").case("new") == foreseen
    standings.add(foreseen.standing)
  }

  expect standings == Set.of([Standing.in_force, :unsigned, :contradicted])
}

test "no split parts two linked samples of one wolf" {
  set_time_limit(5m)
  var rng = random.new(7)
  for _ in 0..5_000 {
    criteria = random_criteria(edit rng)
    state = stored(random_world(edit rng, criteria))
    (survey, sampled) =
      (state.survey("winter"), state.evidence("winter").filter(it => it.sign is :sample(_)))
    for a in sampled {
      for b in sampled.filter(it => it.sign == a.sign) {
        days = (a.observed_on.day_number() - b.observed_on.day_number()).abs()
        if a.point.is_within(criteria.same_wolf_km, b.point)
            or (a.point.is_within(criteria.link_km, b.point) and days <= criteria.link_days) {
          expect survey.find(a.id) == survey.find(b.id)
        }
      }
    }
  }
}

// The finds of each group that's in both countries, or that both have ruled distinct from another.
fn shared_concerns(world: World) -> List<List<Int>> {
  census = stored(world).census("winter")
  entries = (census.packs + census.unresolved).filter(entry => {
    decrees = entry.rulings.map(id => world.decrees[number(id)])
    entry.reach is :border
      or decrees.any(it => it.verdict is not :same and it.signers == Country.all)
  })

  entries.map(entry => entry.evidence.map(item => number(item.id))).sorted()
}

test "no split by one country alone changes a border group, or one that both have ruled distinct" {
  set_time_limit(5m)
  var rng = random.new(8), cuts_beside_one = 0
  for _ in 0..15_000 {
    world = random_world(edit rng, samples.criteria)
    concerns = shared_concerns(world)
    for at, decree in world.decrees {
      if decree.verdict is not :split or decree.signers.size != 1 { continue }
      var without = copy world
      _ = without.decrees.remove(at)
      expect shared_concerns(without) == concerns
      if not concerns.is_empty() and without.groups() != world.groups() { cuts_beside_one += 1 }
    }
  }

  expect cuts_beside_one >= 50
}

// The fingerprints of each two groups that await both countries' ruling.
fn open_border_cases(world: World) -> List<List<Text>> {
  survey = stored(world).survey("winter")
  survey.pairs(("", ""), Int.max_value()).filter(pair => pair.reach is :border).map(pair => {
    [pair.first_group, pair.second_group].map(id => {
      survey.group(survey.find(id) else panic("a group is named after a report")).fingerprint()
    })
  })
}

test "no splits by one country alone get rid of a border case, even if each makes its own" {
  set_time_limit(5m)
  var rng = random.new(10), cases_seen = 0
  for _ in 0..10_000 {
    world = random_world(edit rng, samples.criteria)
    decrees = world.decrees.filter(it => it.verdict is not :split or it.signers == Country.all)
    (with_theirs, without) =
      (open_border_cases(world), open_border_cases(World { ..world, decrees }))
    expect with_theirs == without
    cases_seen += without.size
  }

  expect cases_seen >= 1_000
}

// The list of pairs relies on this to skip none.
test "a `distinct` ruling changes the groups only if it suspends an earlier ruling" {
  set_time_limit(5m)
  var rng = random.new(9), regrouped = 0
  for _ in 0..25_000 {
    var state = stored(random_world(edit rng, samples.criteria))
    before = state.survey("winter")
    pairs = before.pairs(("", ""), Int.max_value())
    pair = rng.choice(pairs) else continue
    ruling =
      samples.ruling(pair.first_group, :distinct, pair.second_group, random_signers(edit rng))
    state.add_ruling("winter", "new", ruling)
    after = state.survey("winter")
    if after.division.groups == before.division.groups { continue }
    regrouped += 1
    count = before.ruling_count()
    expect after.suspended_rulings(count) != before.suspended_rulings(count)
  }

  expect regrouped >= 50
}

// ## The map

test "the map has a dot near the middle of each of the model's groups, and closing moves none" {
  set_time_limit(5m)
  var rng = random.new(11)
  for _ in 0..5_000 {
    criteria = random_criteria(edit rng)
    world = random_world(edit rng, criteria).ready_to_close()
    var state = stored(world)
    (dots, outcome) = (state.dots("winter"), world.outcome())
    groups = outcome.packs + outcome.unresolved
    expect dots.size == groups.size
    for at, Summary { finds, reach, wolves, obstacles, .. } in groups {
      (id, middle) = (finds[0].zero_pad(2), world.middle(finds))
      expect dots[at].label == Label { id, reach, wolves, is_pack: obstacles.is_empty() }
      expect samples.is_near(dots[at], middle.latitude, middle.longitude)
    }

    for country in Country.all { state.consent(country) }
    expect state.dots("winter") == dots

    // Nor does taking away every report that isn't verified.
    for at, find in world.finds {
      if find.decision != :verified { state.reports.remove(("winter", at.zero_pad(2))) }
    }

    expect state.dots("winter") == dots
  }
}
