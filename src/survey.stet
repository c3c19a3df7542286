// A season's groups as they stand. A survey isn't stored, but worked out whenever it's needed, so a
// report that's no longer verified leaves no trace in it.
import ./census { Candidate, Census, Entry }
import ./evidence { Evidence }
import ./group { Group }
import ./linking
import ./neighborhood { Neighborhood }
import ./season { Criteria }
import ./signatures { Signatures }

pub type Survey {
  criteria: Criteria,
  pub readonly groups: List<Group>,
  group_by_report: Map<Text, Int>,
  neighborhood: Neighborhood,
  pack_signatures: Map<Text, Signatures>,
}

// `evidence` is in the order that it was filed, and `pack_signatures` is by fingerprint.
pub fn Survey.new(
  criteria: Criteria,
  evidence: [Evidence],
  take pack_signatures: Map<Text, Signatures>,
) -> Survey {
  clusters = linking.clusters(evidence, criteria)
  groups = clusters.map(cluster => Group { evidence: cluster.sorted().map(at => evidence[at]) })
  var group_by_report = Map<Text, Int>()
  for at, group in groups {
    for item in group.evidence { group_by_report[item.id] = at }
  }

  neighborhood = Neighborhood(groups, criteria.neighbor_km)
  Survey { criteria, groups, group_by_report, neighborhood, pack_signatures }
}

// The position in `groups` of the one that has this report. It's none unless the report is
// verified.
pub fn Survey.find(self, report_id: Str) -> Int? { @group_by_report.get(report_id) }

pub fn Survey.neighbors(self, at: Int) -> Set<Int> { @neighborhood.of(at) }

fn Survey.candidate(self, at: Int) -> Candidate {
  group = @groups[at]
  Candidate {
    group,
    has_unruled_neighbor: not @neighborhood.of(at, limit: 1).is_empty(),
    signatures: @pack_signatures.get(group.fingerprint()) else Signatures {},
  }
}

pub fn Survey.entry(self, at: Int) -> Entry { @candidate(at).entry(@criteria) }

pub fn Survey.census(self) -> Census {
  Census.of(List.filled_by(@groups.size, at => @candidate(at)), @criteria)
}
