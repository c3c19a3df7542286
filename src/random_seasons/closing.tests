// What a random season shows once it's closed.
import random
import ../census { Census, Entry, Neighbor }
import ../ruling { Case }
import ../signatures { Signatures }
import ../state { State, close_winter }
import ./drawing {
  all_wolves, random_criteria, random_world, ready_to_close, stored, without_splits,
}
import ./model { World }

// Each find's group and neighbors, and each decree's case.
fn pages(state: State, world: World) -> (List<(Entry, List<Neighbor>)?>, List<Case?>) {
  overview = state.overview("winter")
  groups = List.filled_by(world.finds.size, find => {
    overview.find(find.zero_pad(2)).map(at => (overview.entry(at), overview.neighbors(at)))
  })

  (groups, List.filled_by(world.decrees.size, at => overview.case(at.zero_pad(2))))
}

// Makes the stored census that of a version in which every two neighbors needed a ruling.
fn count_strays_as_before(edit state: State) {
  (overview, census) = (state.overview("winter"), state.closed_census("winter"))
  var entries = census.packs + census.unresolved
  for edit entry in entries {
    at = overview.find(entry.id) else panic("a group is named after a report")
    if overview.neighbors(at).any(it => not it.is_ruled_distinct) {
      entry.obstacles.push_unique(:unruled_neighbor)
    }
  }

  state.censuses.put("winter", Census {
    ..census,
    packs: entries.filter(entry => entry.obstacles.is_empty()),
    unresolved: entries.filter(entry => not entry.obstacles.is_empty()),
  })
}

test "a closed season reads for good as it did just before it closed" {
  set_time_limit(5m)
  var rng = random.new(5)
  for _ in 0..5_000 {
    criteria = random_criteria(edit rng)
    world = ready_to_close(random_world(edit rng, criteria))
    var state = stored(world)
    at_closing = pages(state, world)
    close_winter(edit state)
    expect pages(state, world) == at_closing

    // Today's version plays a later one, by going by other criteria and overlooking signatures.
    var later = copy state
    other_criteria = random_criteria(edit rng)
    _ = later.seasons.update("winter", winter => { winter.plan.criteria = other_criteria })
    for key in later.rulings.all().keys() {
      _ = later.rulings.update(key, ruling => { ruling.signatures = Signatures {} })
    }

    expect pages(later, world) == at_closing

    // Earlier versions kept no minutes, and had no splits or unsupported rulings. Their rulings
    // separated groups whichever wolves those shared.
    var older_world = without_splits(world)
    for edit decree in older_world.decrees { decree.covered = all_wolves }
    var earlier = stored(older_world)
    close_winter(edit earlier)
    count_strays_as_before(edit earlier)
    as_counted = pages(earlier, world)
    if as_counted.1.any(case => case?.standing == :unsupported) { continue }
    earlier.minutes.remove("winter")
    expect pages(earlier, world) == as_counted
  }
}
