// A season's groups as they stand. A survey isn't stored, but worked out whenever it's needed, so a
// report that's no longer verified leaves no trace in it.
part proofs/survey

import ./census { Candidate, Census, Entry, Exhibit }
import ./division { Division }
import ./evidence { Evidence }
import ./group { Group }
import ./linking
import ./neighborhood { Neighborhood }
import ./ruling { Case, Ruling }
import ./season { Criteria }
import ./signatures { Signatures }

// All that a survey goes by. Reports and rulings are in the order of their ids, which is the order
// that they were made in.
pub data Dossier {
  criteria: Criteria,
  evidence: List<Evidence>,
  rulings: List<(Text, Ruling)>,
  pack_signatures: List<(Text, Signatures)>,  // by fingerprint
}

// What a ruling comes to, once all the merging is done.
fn case_of(made: Ruling, division: Division) -> Case {
  (first, second) = division.sides(made) else return ruling.lapsed
  case = made.case(division.reach(first, second))
  if case.standing is :in_force and made.finding.verdict is :distinct and first == second {
    Case { ..case, standing: :contradicted }
  } else {
    case
  }
}

// What the signed rulings say about one group.
data Ruled { ids: List<Text> = [], distinct_from: Set<Int> = Set(), is_contradicted: Bool = false }

pub type Survey {
  criteria: Criteria,
  pub readonly division: Division,
  neighborhood: Neighborhood,
  ruled: List<Ruled>,      // by group
  cases: Map<Text, Case>,  // by ruling
  pack_signatures: Map<Text, Signatures>,
}

// The groups that the criteria form, before any ruling.
fn linked(evidence: [Evidence], criteria: Criteria) -> Division {
  claim is_permutation(result.evidence(), evidence)

  clusters = linking.clusters(evidence, criteria)
  parts = clusters.map(cluster => cluster.map(at => evidence[at]))
  proof picks_each_once(evidence, clusters, parts)
  Division(parts)
}

pub fn Survey.new(dossier: Dossier) -> Survey {
  claim is_permutation(result.division.evidence(), dossier.evidence)

  Dossier { criteria, evidence, rulings, pack_signatures } = dossier
  division = linked(evidence, criteria).merged(rulings)

  var cases = Map<Text, Case>(), ruled = List.filled(division.groups.size, Ruled {})
  for (id, made) in rulings {
    case = case_of(made, division)
    cases[id] = case
    (first, second) = division.sides(made) else continue
    match (case.standing, made.finding.verdict) {
      (:in_force, :same) => {}
      (:in_force, :distinct) => {
        ruled[first].distinct_from.add(second)
        ruled[second].distinct_from.add(first)
      }
      (:contradicted, _) => ruled[first].is_contradicted = true
      (:unsigned | :lapsed, _) => continue
    }

    ruled[first].ids.push(id)
    if second != first { ruled[second].ids.push(id) }
  }

  neighborhood = Neighborhood(division.groups, criteria.neighbor_km)
  Survey {
    criteria,
    division,
    neighborhood,
    ruled,
    cases,
    pack_signatures: Map.of_pairs(pack_signatures),
  }
}

// The position of the group that has this report. It's none unless the report is verified.
pub fn Survey.find(self, report_id: Str) -> Int? { @division.find(report_id) }

pub fn Survey.group(self, at: Int) -> read Group { @division.groups[at] }
pub fn Survey.neighbors(self, at: Int) -> Set<Int> { @neighborhood.of(at) }
pub fn Survey.are_distinct(self, a: Int, b: Int) -> Bool { @ruled[a].distinct_from.has(b) }
pub fn Survey.case(self, ruling_id: Str) -> Case? { @cases.get(ruling_id) }

fn Survey.candidate(self, at: Int) -> Candidate {
  claim result.group == @division.groups[at]

  (group, ruled) = (@group(at), @ruled[at])

  // Among one more neighbor than there are rulings, one is bound to have none.
  neighbors = @neighborhood.of(at, limit: ruled.distinct_from.size + 1)
  Candidate {
    group,
    rulings: ruled.ids,
    has_unruled_neighbor: not ruled.distinct_from.has_all(neighbors),
    has_contradicted_ruling: ruled.is_contradicted,
    signatures: @pack_signatures.get(group.fingerprint()) else Signatures {},
  }
}

pub fn Survey.entry(self, at: Int) -> Entry { @candidate(at).entry(@criteria) }

pub fn Survey.census(self) -> Census {
  claim is_permutation(result.exhibits(), @division.evidence().map(item => Exhibit.of(item)))

  candidates = List.filled_by(@division.groups.size, at => @candidate(at))
  proof exhibits_in_order(candidates, @division.groups)
  Census.of(candidates, @criteria)
}

pub fn Dossier.census(self) -> Census {
  claim is_permutation(result.exhibits(), @evidence.map(item => Exhibit.of(item)))

  survey = Survey(self)
  proof permutation_map(survey.division.evidence(), @evidence, item => Exhibit.of(item))
  survey.census()
}
