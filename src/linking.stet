// Gathers evidence into clusters, by the season's criteria for distance, timing and shared animals.
import ./evidence { Evidence }
import ./location { Cell }
import ./season { Criteria }

// Returns the clusters, each as its positions in `evidence`. Two reports are in the same one if a
// chain of links joins them.
pub fn clusters(evidence: [Evidence], criteria: Criteria) -> List<List<Int>> {
  days = evidence.map(item => Int(item.observed_on.day_number()))
  periods = days.map(day => day.floor_div(criteria.link_days + 1))

  // Each report waits in these until a cluster takes it. So it's only compared with reports that
  // are roughly in reach, and a crowded place empties quickly.
  var by_place = Map<(Cell, Int), List<Int>>(), by_wolf = Map<Text, List<Int>>()
  for at, item in evidence {
    by_place.get_or_insert((item.point.cell(criteria.link_km), periods[at]), []).push(at)
    if item.wolf() is some(wolf) { by_wolf.get_or_insert(wolf, []).push(at) }
  }

  var found = List<List<Int>>(), search = Search { is_taken: List.filled(evidence.size, false) }
  for first in 0..evidence.size {
    if search.is_taken[first] { continue }
    search.add(first)
    var cluster = List<Int>()
    while search.to_visit.pop() is some(at) {
      cluster.push(at)
      point = evidence[at].point
      for cell in point.cell(criteria.link_km).surroundings() {
        for period in periods[at] - 1..=periods[at] + 1 {
          edit waiting = by_place.get((cell, period)) else continue
          search.add_linked(edit waiting, other => {
            (days[at] - days[other]).abs() <= criteria.link_days
              and point.is_within(criteria.link_km, evidence[other].point)
          })
        }
      }

      wolf = evidence[at].wolf() else continue
      edit samples = by_wolf.get(wolf) else panic("every sample was listed")
      search.add_linked(
        edit samples,
        other => point.is_within(criteria.same_wolf_km, evidence[other].point),
      )
    }

    found.push(cluster)
  }

  found
}

type Search { is_taken: List<Bool>, to_visit: List<Int> = [] }

fn Search.add(edit self, at: Int) {
  @is_taken[at] = true
  @to_visit.push(at)
}

// Adds those of `waiting` that are linked, and leaves in it only the reports that are still free.
fn Search.add_linked(edit self, edit waiting: List<Int>, is_linked: fn(Int) -> Bool) {
  waiting.retain(at => {
    if not @is_taken[at] and is_linked(at) { @add(at) }
    not @is_taken[at]
  })
}
