// A season's evidence, divided into groups, and how `same` rulings merge those groups.
import graph { UnionFind }
import ./evidence { Evidence }
import ./group { Group }
import ./people { Reach }
import ./ruling { Ruling }

// A group is known by its position in these lists.
pub type Division {
  pub readonly groups: List<Group>,
  reaches: List<Reach>,
  group_by_report: Map<Text, Int>,
}

pub spec fn Division.evidence(self) -> List<Evidence> { @groups.flat_map(group => group.evidence) }

pub fn Division.new(parts: [List<Evidence>]) -> Division {
  claim is_permutation(result.evidence(), parts.flat_map(part => part))

  var groups = List<Group>(), group_by_report = Map<Text, Int>()
  for at, part in parts {
    invariant is_permutation(
      groups.flat_map(group => group.evidence),
      parts[..at].flat_map(it => it),
    )

    for item in part { group_by_report[item.id] = at }
    groups.push(Group { evidence: part.sorted_by(item => item.id[..]) })
  }

  Division { reaches: groups.map(group => group.reach()), groups, group_by_report }
}

// The position of the group that has this report.
pub fn Division.find(self, report_id: Str) -> Int? { @group_by_report.get(report_id) }

// The two groups that a ruling is about, or none if it has lapsed.
pub fn Division.sides(self, ruling: Ruling) -> (Int, Int)? {
  (try @find(ruling.finding.first_report), try @find(ruling.finding.second_report))
}

// The countries that a case between these two groups concerns.
pub fn Division.reach(self, first: Int, second: Int) -> Reach {
  @reaches[first].joined(@reaches[second])
}

// Makes one group of each pair.
fn Division.joined(take self, pairs: [(Int, Int)]) -> Division {
  claim is_permutation(result.evidence(), (old self).evidence())

  if pairs.is_empty() { return self }
  var sets = UnionFind()
  for (first, second) in pairs { _ = sets.union(first, second) }

  var parts = Map<Int, List<Evidence>>()
  for at, group in @groups {
    invariant every item: Evidence {
      parts.values().sum(part => part.count_of(item))
        == @groups[..at].flat_map(it => it.evidence).count_of(item)
    }

    parts.get_or_insert(sets.find(at), []).extend(group.evidence)
  }

  prove every item: Evidence {
    parts.values().flat_map(part => part).count_of(item) == @evidence().count_of(item)
  } by {
    counts_add_up(parts.values(), item)
  }

  Division(parts.values())
}

proof fn counts_add_up(parts: [List<Evidence>], item: Evidence) {
  claim parts.flat_map(part => part).count_of(item) == parts.sum(part => part.count_of(item))
}

// Joins the groups that are ruled to be the same. The rulings that both countries have signed go
// first, since only they can take a group over the border. So the rest are judged by the reach
// that their groups end up with, and the order in which rulings were made doesn't matter.
pub fn Division.merged(take self, rulings: [(Text, Ruling)]) -> Division {
  claim is_permutation(result.evidence(), (old self).evidence())

  by_both = rulings.filter_map(((_, ruling)) => {
    if ruling.finding.verdict is :same and ruling.is_signed_for(:border) {
      @sides(ruling)
    } else {
      none
    }
  })

  shared = @joined(by_both)
  by_one = rulings.filter_map(((_, ruling)) => {
    if ruling.finding.verdict is not :same { return none }
    (first, second) = try shared.sides(ruling)
    if first != second and ruling.is_signed_for(shared.reach(first, second)) {
      (first, second)
    } else {
      none
    }
  })

  shared.joined(by_one)
}
