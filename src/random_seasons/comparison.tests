// Compares all that a random season shows with the plain model.
import random
import ../census { Entry, Exhibit, Obstacle }
import ../dot { Label }
import ../location
import ../people { Country }
import ../ruling { Standing }
import ../samples
import ../state { close_winter }
import ../survey { Survey }
import ../work_list { Pair }
import ./drawing {
  number, random_criteria, random_world, ready_to_close, stored, survey_of, without_splits,
}
import ./model { Chore, Find, Outcome, Summary, World }

fn summary(survey: Survey, entry: Entry) -> Summary {
  at = survey.find(entry.id) else panic("a group is named after a report")
  expect entry.id == entry.evidence[0].id and survey.entry(at) == entry
  Summary {
    finds: entry.evidence.map(item => number(item.id)),
    reach: entry.reach,
    wolves: entry.wolves,
    scent_marks: entry.scent_marks,
    obstacles: entry.obstacles,
    signers: Country.all.filter(country => entry.signatures.of(country) is not none),
    decrees: entry.rulings.map(id => number(id)),
    neighbors: survey.neighbors(at)
      .map(other => (number(survey.group(other).id()), survey.are_distinct(at, other)))
      .sorted(),
  }
}

// The model's land is flat, so the distance is checked here.
fn chore(survey: Survey, pair: Pair) -> Chore {
  Pair { first_group, second_group, reach, km, shared_wolves, rulings } = pair
  (some(first), some(second)) = (survey.find(first_group), survey.find(second_group))
    else panic("a group is named after a report")
  distances = survey.group(first).evidence.flat_map(a => {
    survey.group(second).evidence.map(b => location.km_between([a.point], [b.point]))
  })

  expect distances.min() == km
  groups = (number(first_group), number(second_group))
  Chore { groups, reach, shared_wolves, decrees: rulings.map(id => number(id)) }
}

fn real_outcome(world: World) -> Outcome {
  state = stored(world)
  (survey, census) = (survey_of(state), state.census("winter"))
  for item in (census.packs + census.unresolved).flat_map(entry => entry.evidence) {
    Find { country, day, sign, .. } = world.finds[number(item.id)]
    expect item == Exhibit { id: item.id, country, observed_on: samples.day(day), sign }
  }

  Outcome {
    count: census.count,
    packs: census.packs.map(entry => summary(survey, entry)),
    unresolved: census.unresolved.map(entry => summary(survey, entry)),
    cases: List.filled_by(world.decrees.size, at => {
      survey.case(at.zero_pad(2)) else panic("each ruling has a case")
    }),
    chores: work_list.pairs(survey, ("", ""), Int.max_value()).map(pair => chore(survey, pair)),
    waiting_splits: survey.docket.waiting_splits.map(id => number(id)),
  }
}

test "the census agrees with a plain model" {
  set_time_limit(5m)
  varies_criteria = each(false, true)
  var rng = random.new(1), border_packs = 0, separated_packs = 0, cut_worlds = 0
  var obstacles = Set<Obstacle>(), standings = Set<Standing>()
  for _ in 0..10_000 {
    criteria = if varies_criteria { random_criteria(edit rng) } else { samples.criteria }
    world = random_world(edit rng, criteria)
    found = real_outcome(world)
    expect found == world.outcome()

    border_packs += found.count.border
    if found.packs is [first, second, ..] and first.decrees.any(at => second.decrees.has(at)) {
      separated_packs += 1
    }

    if world.groups() != without_splits(world).groups() { cut_worlds += 1 }
    obstacles.extend(found.unresolved.flat_map(group => group.obstacles))
    standings.extend(found.cases.map(case => case.standing))
  }

  // The worlds really do reach the cases that matter most.
  expect border_packs >= 50 and separated_packs >= 50 and cut_worlds >= 1_000
  expect obstacles.size == Obstacle.all.size and standings.size == Standing.all.size
}

test "the map has a dot near the middle of each of the model's groups, and closing moves none" {
  set_time_limit(5m)
  var rng = random.new(11)
  for _ in 0..5_000 {
    criteria = random_criteria(edit rng)
    world = ready_to_close(random_world(edit rng, criteria))
    var state = stored(world)
    (dots, outcome) = (state.dots("winter"), world.outcome())
    groups = outcome.packs + outcome.unresolved
    expect dots.size == groups.size
    for at, Summary { finds, reach, wolves, obstacles, .. } in groups {
      (id, middle) = (finds[0].zero_pad(2), world.middle(finds))
      expect dots[at].label == Label { id, reach, wolves, is_pack: obstacles.is_empty() }
      expect samples.is_near(dots[at], middle.latitude, middle.longitude)
    }

    close_winter(edit state)
    expect state.dots("winter") == dots

    // Nor does taking away every report that isn't verified.
    for at, find in world.finds {
      if find.decision != :verified { state.reports.remove(("winter", at.zero_pad(2))) }
    }

    expect state.dots("winter") == dots
  }
}
