// What splits may and may not do to a random season.
import random
import ../people { Country }
import ../ruling { Standing }
import ../samples
import ../work_list
import ./drawing { number, random_criteria, random_world, stored, survey_of }
import ./model { World }

test "a new split is refused as in the model, or comes to what was foreseen" {
  set_time_limit(5m)
  var rng = random.new(6), standings = Set<Standing>()
  for _ in 0..5_000 {
    world = random_world(edit rng, samples.criteria)
    var state = stored(world)
    overview = state.overview("winter")
    (first, second) = (rng.below(world.finds.size), rng.below(world.finds.size))
    (a, b) = (first.zero_pad(2), second.zero_pad(2))
    proposal = samples.proposal(a, :split, b)
    reach = some(proposal.checked_reach(overview)) catch _ { none }
    expect (reach is not none) == world.can_split(first, second)
    if reach is none { continue }

    split = samples.ruling(a, :split, b, [world.finds[first].country])
    foreseen = proposal.draft(overview.open_survey(), world.finds[first].country).case
    expect foreseen.reach == reach
    state.add_ruling("winter", "new", split)
    expect survey_of(state).case("new") == foreseen
    standings.add(foreseen.standing)
  }

  expect standings == Set.of([Standing.in_force, :unsigned, :contradicted])
}

test "no split parts two linked samples of one wolf" {
  set_time_limit(5m)
  var rng = random.new(7)
  for _ in 0..5_000 {
    criteria = random_criteria(edit rng)
    survey = survey_of(stored(random_world(edit rng, criteria)))
    sampled = survey.grouping.division.groups
      .flat_map(it => it.evidence)
      .filter(it => it.sign is :sample(_))
    for a in sampled {
      for b in sampled.filter(it => it.sign == a.sign) {
        days = (a.observed_on.day_number() - b.observed_on.day_number()).abs()
        if a.point.is_within(criteria.same_wolf_km, b.point)
            or (a.point.is_within(criteria.link_km, b.point) and days <= criteria.link_days) {
          expect survey.find(a.id) == survey.find(b.id)
        }
      }
    }
  }
}

// The finds of each group that's in both countries, or that both have ruled distinct from another.
fn shared_concerns(world: World) -> List<List<Int>> {
  census = stored(world).census("winter")
  entries = (census.packs + census.unresolved).filter(entry => {
    decrees = entry.rulings.map(id => world.decrees[number(id)])
    entry.reach is :border
      or decrees.any(it => it.verdict is not :same and it.signers == Country.all)
  })

  entries.map(entry => entry.evidence.map(item => number(item.id))).sorted()
}

test "no split by one country alone changes a border group, or one that both have ruled distinct" {
  set_time_limit(5m)
  var rng = random.new(8), cuts_beside_one = 0
  for _ in 0..15_000 {
    world = random_world(edit rng, samples.criteria)
    concerns = shared_concerns(world)
    for at, decree in world.decrees {
      if decree.verdict is not :split or decree.signers.size != 1 { continue }
      var without = copy world
      _ = without.decrees.remove(at)
      expect shared_concerns(without) == concerns
      if not concerns.is_empty() and without.groups() != world.groups() { cuts_beside_one += 1 }
    }
  }

  expect cuts_beside_one >= 50
}

// The fingerprints of each two groups that await both countries' ruling.
fn open_border_cases(world: World) -> List<List<Text>> {
  survey = survey_of(stored(world))
  work_list.pairs(survey, ("", ""), Int.max_value())
    .filter(pair => pair.reach is :border)
    .map(pair => {
      [pair.first_group, pair.second_group].map(id => {
        survey.group(survey.find(id) else panic("a group is named after a report")).fingerprint()
      })
    })
}

test "no splits by one country alone get rid of a border case, even if each makes its own" {
  set_time_limit(5m)
  var rng = random.new(10), cases_seen = 0
  for _ in 0..10_000 {
    world = random_world(edit rng, samples.criteria)
    decrees = world.decrees.filter(it => it.verdict is not :split or it.signers == Country.all)
    (with_theirs, without) =
      (open_border_cases(world), open_border_cases(World { ..world, decrees }))
    expect with_theirs == without
    cases_seen += without.size
  }

  expect cases_seen >= 1_000
}
