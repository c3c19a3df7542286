// Whether a group's own reports bear out the `same` rulings that hold it together.
import ./evidence { Evidence }
import ./linking
import ./location { any_distance }
import ./season { Criteria }

// Two reports of a group are in one stretch if a chain of its neighboring parts connects them. Only
// the groups that have several stretches are listed.
pub type Support { stretch_by_report: Map<Text, Int> }

pub fn Support.new() -> Support { Support { stretch_by_report: Map() } }

// Reports that the criteria link are always close enough to be neighbors, or are of one wolf. So a
// chain of neighboring parts is just a chain of reports under these wider criteria.
fn as_neighbors(criteria: Criteria) -> Criteria {
  Criteria {
    ..criteria,
    link_km: criteria.neighbor_km,
    link_days: any_time,
    same_wolf_km: any_distance,
  }
}

// No two dates are this many days apart, since their years go from 0 to 9999.
const any_time = 10_000 * 366

pub fn Support.add_group(edit self, evidence: [Evidence], criteria: Criteria) {
  stretches = linking.clusters(evidence, as_neighbors(criteria))
  if stretches.size == 1 { return }
  for number, stretch in stretches {
    for at in stretch { @stretch_by_report[evidence[at].id] = number }
  }
}

// The two reports have to be in one group.
pub fn Support.connects(self, first_id: Str, second_id: Str) -> Bool {
  @stretch_by_report.get(first_id) == @stretch_by_report.get(second_id)
}
