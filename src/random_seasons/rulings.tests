// What rulings may and may not do to a random season.
import random
import ../people { Country }
import ../ruling { Standing, Verdict }
import ../samples
import ../season { Criteria }
import ../work_list
import ./drawing { number, random_criteria, random_signers, random_world, stored, survey_of }
import ./model { World }

test "each pack hangs together by its own verified reports" {
  set_time_limit(5m)
  var rng = random.new(3)
  for _ in 0..5_000 {
    criteria = random_criteria(edit rng)
    world = random_world(edit rng, criteria)
    for pack in stored(world).census("winter").packs {
      finds = pack.evidence.map(item => number(item.id))
      expect finds.all(at => world.finds[at].decision == :verified) and world.hangs_together(finds)
    }
  }
}

test "a new ruling comes to what was foreseen" {
  set_time_limit(5m)
  var rng = random.new(4), standings = Set<Standing>()
  for _ in 0..5_000 {
    // These distances leave room for many parts and stretches in one country.
    world = random_world(edit rng, Criteria {
      ..samples.criteria,
      link_km: 1,
      neighbor_km: 10,
      same_wolf_km: 1,
    })

    var state = stored(world)
    survey = survey_of(state)
    a = rng.below(world.finds.size).zero_pad(2)
    first = survey.find(a) else continue
    second = rng.choice(survey.neighbors(first).keys()) else continue
    b = rng.choice(survey.group(second).evidence)?.id else panic("a group has evidence")

    (verdict, maker) = (Verdict.all[rng.below(2)], Country.all[rng.below(2)])
    proposal = samples.proposal(a, verdict, b)
    foreseen = proposal.draft(survey, maker).case
    expect foreseen.reach == proposal.checked_reach(:open(survey))
    state.add_ruling("winter", "new", samples.ruling(a, verdict, b, [maker]))
    expect survey_of(state).case("new") == foreseen
    standings.add(foreseen.standing)
  }

  expect standings == Set.of([Standing.in_force, :unsigned, :unsupported])
}

// For each verified find in Norway and each in Sweden, whether they're held to be from the same
// wolves or from distinct ones, if that's settled.
fn border_verdicts(world: World) -> List<(Int, Int, Verdict)> {
  survey = survey_of(stored(world))
  var verdicts = List<(Int, Int, Verdict)>()
  for a, west in world.finds {
    for b, east in world.finds {
      if west.country is not :norway or east.country is not :sweden { continue }
      ours = survey.find(a.zero_pad(2)) else continue
      theirs = survey.find(b.zero_pad(2)) else continue
      if ours == theirs { verdicts.push((a, b, :same)) }
      if survey.are_distinct(ours, theirs) { verdicts.push((a, b, :distinct)) }
    }
  }

  verdicts
}

test "what's settled across the border doesn't depend on any ruling of one country alone" {
  set_time_limit(5m)
  var rng = random.new(2)
  for _ in 0..5_000 {
    world = random_world(edit rng, samples.criteria)
    agreed = World { ..world, decrees: world.decrees.filter(it => it.signers == Country.all) }
    expect border_verdicts(world) == border_verdicts(agreed)
  }
}

// The list of pairs relies on this to skip none.
test "a `distinct` ruling changes the groups only if it suspends an earlier ruling" {
  set_time_limit(5m)
  var rng = random.new(9), regrouped = 0
  for _ in 0..25_000 {
    var state = stored(random_world(edit rng, samples.criteria))
    before = survey_of(state)
    pairs = work_list.pairs(before, ("", ""), Int.max_value())
    pair = rng.choice(pairs) else continue
    ruling =
      samples.ruling(pair.first_group, :distinct, pair.second_group, random_signers(edit rng))
    state.add_ruling("winter", "new", ruling)
    after = survey_of(state)
    if after.grouping.division.groups == before.grouping.division.groups { continue }
    regrouped += 1
    count = before.docket.ids.size
    expect work_list.suspended_rulings(after, count) != work_list.suspended_rulings(before, count)
  }

  expect regrouped >= 50
}
