// Draws random seasons for the tests in this folder, and stores them as the service would.
import random { Rng }
import ../group { fingerprint_of }
import ../location { Hidden }
import ../people { Country }
import ../ruling { Verdict }
import ../samples
import ../season { Criteria, Plan, Season }
import ../state { State }
import ../survey { Survey }
import ./model { Decree, Find, World }

pub const all_wolves: List<Text> = ["G0", "G1", "G2", "G3", "G4"]

pub fn random_signers(edit rng: Rng) -> List<Country> { Country.all.filter(_ => rng.below(4) > 0) }

fn one_of(edit rng: Rng, choices: [Int]) -> Int { choices[rng.below(choices.size)] }

pub fn random_criteria(edit rng: Rng) -> Criteria {
  distances = [1, 10, 10, 13, 20, 30, 50, 3_000]
  (a, b) = (one_of(edit rng, distances), one_of(edit rng, distances))
  Criteria {
    link_km: min(a, b),
    link_days: one_of(edit rng, [0, 1, 28, 29, 30, 31, 1 << 56]),
    same_wolf_km: one_of(edit rng, distances),
    neighbor_km: max(a, b),
    min_wolves: 2 + rng.below(4),
    min_scent_marks: rng.below(3),
  }
}

// Finds are 8 km apart, on a strip that crosses the border. So no distance is so close to a limit
// that the curve of the earth would matter.
pub fn random_world(edit rng: Rng, criteria: Criteria) -> World {
  length = 2 + rng.below(20)
  places = List.filled_by(1 + rng.below(5), _ => rng.below(length))  // Finds come in bunches.
  finds = List.filled_by(1 + rng.below(24), _ => {
    north = places[rng.below(places.size)] + rng.below(2)
    Find {
      east: 8 * rng.below(2),
      north: 8 * north,
      day: [0, 1, 1, 30, 30, 31][rng.below(6)],
      country: if 2 * north < length { :norway } else { :sweden },
      sign: match rng.below(3) {
        0 => :scent_mark
        1 => samples.trail(2 + rng.below(3))
        else => samples.sample("G{rng.below(5)}")
      },
      decision: match rng.below(8) {
        0 => none
        1 => :rejected
        else => :verified
      },
    }
  })

  decrees = List.filled_by(rng.below(14), _ => Decree {
    first: rng.below(finds.size),
    second: rng.below(finds.size),
    verdict: Verdict.all[rng.below(3)],
    signers: random_signers(edit rng),
  })

  // Few of those are one country's split of its own part, so here are some that are more often.
  var world = World { criteria, finds, decrees, signers: Map() }
  for _ in 0..rng.below(8) {
    (first, second) = (rng.below(finds.size), rng.below(finds.size))
    if world.can_split(first, second) {
      world.decrees.push(Decree { first, second, verdict: :split, signers: [finds[first].country] })
    }
  }

  for edit decree in world.decrees {
    if decree.verdict is not :distinct { continue }
    decree.covered = all_wolves.filter(_ => rng.below(3) > 0)
  }

  // Both countries have also signed for each group with one find more, and with one fewer.
  for group in world.groups() {
    world.signers[group + [finds.size]] = Country.all
    world.signers[group[..group.size - 1]] = Country.all
    world.signers[group] = random_signers(edit rng)
  }

  world
}

pub fn without_splits(world: World) -> World {
  World { ..world, decrees: world.decrees.filter(it => it.verdict is not :split) }
}

// The same world, once its waiting splits have been withdrawn.
pub fn ready_to_close(world: World) -> World {
  var ready = world
  for at in world.waiting_splits() { ready.decrees[at].signers = [] }
  ready
}

// The world as the season "winter". Each find's and each decree's id is its position.
pub fn stored(world: World) -> State {
  var state = State {}
  state.seasons.insert("winter", Season {
    plan: Plan { ..samples.plan(), criteria: world.criteria },
  })

  for at, find in world.finds {
    var report = samples.report(find.country, find.north, find.sign, find.day)
    report.observation.position = Hidden(find.position())
    if find.decision is some(decision) { report = samples.reviewed(report, decision) }
    state.reports.insert(("winter", at.zero_pad(2)), report)
  }

  for at, Decree { first, second, verdict, signers, covered } in world.decrees {
    ruling =
      samples.ruling(first.zero_pad(2), verdict, second.zero_pad(2), signers, covered.join(" "))
    state.add_ruling("winter", at.zero_pad(2), ruling)
  }

  for finds, signers in world.signers {
    fingerprint = fingerprint_of(finds.map(at => at.zero_pad(2)))
    state.save_signatures("winter", fingerprint, samples.signatures(signers))
  }

  state
}

pub fn number(id: Str) -> Int { id.to_int() else panic("ids are numbers") }

pub fn survey_of(state: State) -> Survey { state.overview("winter").open_survey() }
