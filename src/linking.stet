// Gathers evidence into clusters, by the season's criteria for distance, timing and shared animals.
part proofs/linking

import ./evidence { Evidence }
import ./location { Cell }
import ./season { Criteria }

// The clusters, each as its evidence.
pub fn parts(evidence: [Evidence], criteria: Criteria) -> List<List<Evidence>> {
  claim is_permutation(result.flat_map(part => part), evidence)

  positions = clusters(evidence, criteria)
  found = positions.map(cluster => cluster.map(at => evidence[at]))
  proof picks_each_once(evidence, positions, found)
  found
}

// Returns the clusters, each as its positions in `evidence`. Two reports are in the same one if a
// chain of links joins them.
pub fn clusters(evidence: [Evidence], criteria: Criteria) -> List<List<Int>> {
  // Each report is in exactly one cluster.
  claim is_permutation(result.flat_map(cluster => cluster), range_list(0, evidence.size))

  // These are read for every pair that's compared, so they're packed tightly to stay in the cache.
  points = evidence.map(item => item.point)
  days = evidence.map(item => Int(item.observed_on.day_number()))
  periods = days.map(day => day.floor_div(criteria.link_days + 1))

  // Each report waits in these until a cluster takes it. So it's only compared with reports that
  // are roughly in reach, and a crowded place empties quickly.
  var by_place = Map<(Cell, Int), List<Int>>(), by_wolf = Map<Text, List<Int>>()
  for at, item in evidence {
    by_place.get_or_insert((item.point.cell(criteria.link_km), periods[at]), []).push(at)
    if item.wolf() is some(wolf) { by_wolf.get_or_insert(wolf, []).push(at) }
  }

  var found = List<List<Int>>(), search = Search { is_taken: List.filled(evidence.size, false) }
  for first in 0..evidence.size {
    invariant search.is_taken.size == evidence.size and search.to_visit.is_empty()
    invariant every at in 0..first { search.is_taken[at] }
    invariant every at: Int { found.flat_map(it => it).count_of(at) == search.visits(at) }

    if search.is_taken[first] { continue }
    search.add(first)
    var cluster = List<Int>()
    while search.to_visit.pop() is some(at) {
      invariant search.is_taken.size == evidence.size
      invariant every other in 0..=first { search.is_taken[other] }
      invariant every other: Int {
        found.flat_map(it => it).count_of(other) + cluster.count_of(other) == search.visits(other)
      }

      cluster.push(at)
      point = points[at]
      for cell in point.cell(criteria.link_km).surroundings() {
        for period in periods[at] - 1..=periods[at] + 1 {
          edit waiting = by_place.get((cell, period)) else continue
          search.add_linked(edit waiting, other => {
            (days[at] - days[other]).abs() <= criteria.link_days
              and point.is_within(criteria.link_km, points[other])
          })
        }
      }

      wolf = evidence[at].wolf() else continue
      edit samples = by_wolf.get(wolf) else panic("every sample was listed")
      search.add_linked(
        edit samples,
        other => point.is_within(criteria.same_wolf_km, points[other]),
      )
    }

    found.push(cluster)
  }

  prove every at: Int {
    range_list(0, evidence.size).count_of(at) == search.visits(at)
  } by {
    range_has_each_once(evidence.size, at)
  }

  found
}

proof fn range_has_each_once(size: Int, at: Int) {
  claim range_list(0, size).count_of(at) == if 0 <= at < size { 1 } else { 0 }
}

type Search { is_taken: List<Bool>, to_visit: List<Int> = [] }

// How often a report has been visited: once if it's taken and no longer waiting its turn.
spec fn Search.visits(self, at: Int) -> Int {
  (if 0 <= at < @is_taken.size and @is_taken[at] { 1 } else { 0 }) - @to_visit.count_of(at)
}

fn Search.add(edit self, at: Int) {
  @is_taken[at] = true
  @to_visit.push(at)
}

// Adds those of `waiting` that are linked, and leaves in it only the reports that are still free.
fn Search.add_linked(edit self, edit waiting: List<Int>, is_linked: fn(Int) -> Bool) {
  claim @is_taken.size == old @is_taken.size
  claim every at, was_taken in old @is_taken {
    if was_taken { @is_taken[at] }
  }

  claim every at: Int { @visits(at) == (old self).visits(at) }

  waiting.retain(at => {
    if not @is_taken[at] and is_linked(at) { @add(at) }
    not @is_taken[at]
  })
}
