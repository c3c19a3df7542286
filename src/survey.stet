// A season's groups as they stand. A survey isn't stored, but worked out whenever it's needed, so a
// report that's no longer verified leaves no trace in it.
import ./census { Candidate, Census }
import ./evidence { Evidence }
import ./group { Group }
import ./linking
import ./season { Criteria }

pub type Survey { criteria: Criteria, groups: List<Group> }

// `evidence` is in the order that it was filed.
pub fn Survey.new(criteria: Criteria, evidence: [Evidence]) -> Survey {
  clusters = linking.clusters(evidence, criteria)
  groups = clusters.map(cluster => Group { evidence: cluster.sorted().map(at => evidence[at]) })
  Survey { criteria, groups }
}

pub fn Survey.census(self) -> Census {
  Census.of(@groups.map(group => Candidate { group }), @criteria)
}
