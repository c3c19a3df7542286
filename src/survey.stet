// A season's groups as they stand. A survey isn't stored, but worked out whenever it's needed, so a
// report that's no longer verified leaves no trace in it.
import graph { UnionFind }
import ./census { Candidate, Census, Entry }
import ./evidence { Evidence }
import ./group { Group }
import ./linking
import ./neighborhood { Neighborhood }
import ./people { Reach }
import ./ruling { Case, Ruling }
import ./season { Criteria }
import ./signatures { Signatures }

// All that a survey goes by. Reports and rulings are in the order of their ids, which is the order
// that they were made in.
pub data Dossier {
  criteria: Criteria,
  evidence: List<Evidence>,
  rulings: List<(Text, Ruling)>,
  pack_signatures: Map<Text, Signatures>,  // by fingerprint
}

// The evidence, divided into groups. A group is known by its position in these lists.
type Division { groups: List<Group>, reaches: List<Reach>, group_by_report: Map<Text, Int> }

fn Division.new(take parts: List<List<Evidence>>) -> Division {
  var groups = List<Group>(), group_by_report = Map<Text, Int>()
  for at, part in parts {
    for item in part { group_by_report[item.id] = at }
    groups.push(Group { evidence: part.sorted_by(item => item.id[..]) })
  }

  Division { reaches: groups.map(group => group.reach()), groups, group_by_report }
}

// The two groups that a ruling is about, or none if it has lapsed.
fn Division.sides(self, ruling: Ruling) -> (Int, Int)? {
  first = try @group_by_report.get(ruling.finding.first_report)
  second = try @group_by_report.get(ruling.finding.second_report)
  (first, second)
}

// Joins the groups that are ruled to be the same, and notes each of those rulings in `cases`. They
// apply oldest first, so adding to a group that an earlier one took over the border is a border
// case.
fn Division.merged(self, rulings: [(Text, Ruling)], edit cases: Map<Text, Case>) -> Division {
  var sets = UnionFind(), reaches = copy @reaches  // Only a root's reach is kept up.
  for (id, ruling) in rulings {
    if ruling.finding.verdict is not :same { continue }
    (first, second) = @sides(ruling) else continue
    reach = reaches[sets.find(first)].joined(reaches[sets.find(second)])
    case = ruling.case(reach)
    cases[id] = case
    if case.standing is :in_force {
      _ = sets.union(first, second)
      reaches[sets.find(first)] = reach
    }
  }

  var parts = Map<Int, List<Evidence>>()
  for at, group in @groups {
    parts.get_or_insert(sets.find(at), []).extend(group.evidence)
  }

  Division(parts.values())
}

// What a ruling that two groups are distinct comes to.
fn Division.separation(self, ruling: Ruling, first: Int, second: Int) -> Case {
  case = ruling.case(@reaches[first].joined(@reaches[second]))
  if case.standing is :in_force and first == second {
    Case { ..case, standing: :contradicted }
  } else {
    case
  }
}

// What the signed rulings say about one group.
data Ruled { ids: List<Text> = [], distinct_from: Set<Int> = Set(), is_contradicted: Bool = false }

pub type Survey {
  criteria: Criteria,
  division: Division,
  neighborhood: Neighborhood,
  ruled: List<Ruled>,      // by group
  cases: Map<Text, Case>,  // by ruling
  pack_signatures: Map<Text, Signatures>,
}

pub fn Survey.new(take dossier: Dossier) -> Survey {
  Dossier { criteria, evidence, rulings, pack_signatures } = take dossier
  clusters = linking.clusters(evidence, criteria).map(cluster => cluster.map(at => evidence[at]))
  var cases = Map.of(rulings, ((id, _)) => (id, ruling.lapsed))
  division = Division(clusters).merged(rulings, edit cases)

  var ruled = List.filled(division.groups.size, Ruled {})
  for (id, made) in rulings {
    (first, second) = division.sides(made) else continue
    if made.finding.verdict is :distinct { cases[id] = division.separation(made, first, second) }
    match (cases.get(id)?.standing, made.finding.verdict) {
      (some(:in_force), :same) => {}
      (some(:in_force), :distinct) => {
        ruled[first].distinct_from.add(second)
        ruled[second].distinct_from.add(first)
      }
      (some(:contradicted), _) => ruled[first].is_contradicted = true
      (some(:unsigned | :lapsed) | none, _) => continue
    }

    ruled[first].ids.push(id)
    if second != first { ruled[second].ids.push(id) }
  }

  neighborhood = Neighborhood(division.groups, criteria.neighbor_km)
  Survey { criteria, division, neighborhood, ruled, cases, pack_signatures }
}

// The position of the group that has this report. It's none unless the report is verified.
pub fn Survey.find(self, report_id: Str) -> Int? { @division.group_by_report.get(report_id) }

pub fn Survey.group(self, at: Int) -> read Group { @division.groups[at] }
pub fn Survey.neighbors(self, at: Int) -> Set<Int> { @neighborhood.of(at) }
pub fn Survey.are_distinct(self, a: Int, b: Int) -> Bool { @ruled[a].distinct_from.has(b) }
pub fn Survey.case(self, ruling_id: Str) -> Case? { @cases.get(ruling_id) }

fn Survey.candidate(self, at: Int) -> Candidate {
  (group, ruled) = (@group(at), @ruled[at])

  // Among one more neighbor than there are rulings, one is bound to have none.
  neighbors = @neighborhood.of(at, limit: ruled.distinct_from.size + 1)
  Candidate {
    group,
    rulings: ruled.ids,
    has_unruled_neighbor: not ruled.distinct_from.has_all(neighbors),
    has_contradicted_ruling: ruled.is_contradicted,
    signatures: @pack_signatures.get(group.fingerprint()) else Signatures {},
  }
}

pub fn Survey.entry(self, at: Int) -> Entry { @candidate(at).entry(@criteria) }

pub fn Survey.census(self) -> Census {
  Census.of(List.filled_by(@division.groups.size, at => @candidate(at)), @criteria)
}
