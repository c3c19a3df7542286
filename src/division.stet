// A season's evidence, divided into groups, and how `same` rulings merge those groups.
part proofs/division

import graph { UnionFind }
import ./evidence { Evidence }
import ./group { Group }
import ./jurisdiction { Jurisdiction, is_set_apart }
import ./people { Country, Reach }
import ./ruling { Holding }

// A group is known by its position in these lists.
pub type Division {
  pub readonly groups: List<Group>,
  reaches: List<Reach>,
  group_by_report: Map<Text, Int>,
}
  claim @evidence().all_distinct(item => item.id)
  claim @reaches == @groups.map(group => group.reach())
  claim indexes(@group_by_report, @groups)

spec fn indexes(group_by_report: Map<Text, Int>, groups: [Group]) -> Bool {
  (every id, at in group_by_report {
    0 <= at < groups.size and groups[at].evidence.any(item => item.id == id)
  })
    and every at, group in groups {
      every item in group.evidence { group_by_report.get(item.id) == at }
    }
}

pub spec fn Division.evidence(self) -> List<Evidence> { @groups.flat_map(group => group.evidence) }

pub spec fn Division.are_together(self, first_id: Str, second_id: Str) -> Bool {
  @find(first_id) is not none and @find(first_id) == @find(second_id)
}

// Whether this report's group has evidence from the country.
spec fn Division.is_in(self, id: Str, country: Country) -> Bool {
  @find(id) is some(at) and @groups[at].evidence.any(item => item.country == country)
}

// Whether a ruling cites two verified reports, and each country that their groups are in signed it.
pub spec fn Division.upholds(self, ruling: Holding) -> Bool {
  (first, second) = (ruling.first_report, ruling.second_report)
  @find(first) is not none and @find(second) is not none and every country: Country {
    if @is_in(first, country) or @is_in(second, country) { ruling.signers.has(country) }
  }
}

pub spec fn Division.is_set_apart(self, at: Int, rulings: [Holding]) -> Bool {
  is_set_apart(at, @group_by_report, rulings)
}

pub spec fn Division.has_jurisdiction(self, given: Jurisdiction, rulings: [Holding]) -> Bool {
  given.reaches == @reaches
    and every at: Int { given.set_apart.has(at) == @is_set_apart(at, rulings) }
}

// Whether this is a `same` ruling that has all the signatures that it needs. To add to a group
// that's set apart takes both, since their ruling on it would then cover what was added.
pub spec fn Division.upholds_merger(self, ruling: Holding, rulings: [Holding]) -> Bool {
  ruling.verdict is :same
    and @upholds(ruling)
    and @sides(ruling) is some((first, second))
    and (ruling.is_signed_by_both()
      or not (@is_set_apart(first, rulings) or @is_set_apart(second, rulings)))
}

// Whether no group has reports both in `ids` and outside it.
pub spec fn Division.keeps_apart(self, ids: Set<Text>) -> Bool {
  every a: Text {
    every b: Text {
      if @are_together(a, b) { ids.has(a) == ids.has(b) }
    }
  }
}

spec fn Division.keeps_together(self, earlier: Division) -> Bool {
  every a: Text {
    every b: Text {
      if earlier.are_together(a, b) { @are_together(a, b) }
    }
  }
}

spec fn crosses(ruling: Holding, ids: Set<Text>) -> Bool {
  ids.has(ruling.first_report) != ids.has(ruling.second_report)
}

pub fn Division.new(parts: [List<Evidence>]) -> Division {
  proved require parts.flat_map(part => part).all_distinct(item => item.id)
  claim every at, part in parts {
    every item in part { result.find(item.id) == at }
  }

  claim is_permutation(result.evidence(), parts.flat_map(part => part))

  proof parts_share_no_id(parts)
  var groups = List<Group>(), group_by_report = Map<Text, Int>()
  for at, part in parts {
    invariant is_permutation(
      groups.flat_map(group => group.evidence),
      parts[..at].flat_map(it => it),
    )

    invariant groups.size == at and indexes(group_by_report, groups)
    invariant every done, group in groups { is_permutation(group.evidence, parts[done]) }
    invariant every done in 0..at {
      every item in parts[done] { group_by_report.get(item.id) == done }
    }

    add_part(edit group_by_report, part, at)
    groups.push(Group { evidence: part.sorted_by(item => item.id[..]) })
  }

  proof permutation_distinct(
    groups.flat_map(it => it.evidence),
    parts.flat_map(it => it),
    item => item.id,
  )
  Division { reaches: groups.map(group => group.reach()), groups, group_by_report }
}

fn add_part(edit group_by_report: Map<Text, Int>, part: [Evidence], at: Int) {
  claim every id: Text {
    group_by_report.get(id)
      == if part.any(item => item.id == id) { at } else { (old group_by_report).get(id) }
  }

  for item in part { group_by_report[item.id] = at }
}

// The position of the group that has this report.
pub fn Division.find(self, report_id: Str) -> Int? { @group_by_report.get(report_id) }

pub fn Division.sides(self, ruling: Holding) -> (Int, Int)? { ruling.sides(@group_by_report) }

pub fn Division.jurisdiction(self, rulings: [Holding]) -> Jurisdiction {
  claim @has_jurisdiction(result, rulings)

  Jurisdiction(@reaches, @group_by_report, rulings)
}

// Makes one group of all those that have the same label.
fn Division.regrouped(self, labels: [Size]) -> Division {
  require labels.size == @groups.size
  claim result.regroups(self, labels)

  var parts = Map<Int, List<Evidence>>()
  for at, group in @groups {
    invariant every item: Evidence {
      parts.values().sum(part => part.count_of(item))
        == @groups[..at].flat_map(it => it.evidence).count_of(item)
    }

    invariant every label, part in parts {
      every item in part { @label_of(item.id, labels) == label }
    }

    parts.get_or_insert(labels[at], []).extend(group.evidence)
  }

  prove every item: Evidence {
    parts.values().flat_map(part => part).count_of(item) == @evidence().count_of(item)
  } by {
    counts_add_up(parts.values(), item)
  }

  proof permutation_distinct(parts.values().flat_map(part => part), @evidence(), item => item.id)
  regrouped = Division(parts.values())
  proof follows_labels(self, labels, parts, regrouped)
  regrouped
}

// Makes one group of each pair.
fn Division.joined(take self, pairs: [(Int, Int)]) -> Division {
  claim result.joins(old self, pairs)

  if pairs.is_empty() { return self }
  var sets = UnionFind()
  for done, (first, second) in pairs {
    invariant every at: Int { sets.smallest_in_set(at) == root(pairs[..done], at) }

    _ = sets.union(first, second)
  }

  @regrouped(sets.labels(@groups.size))
}

// The two groups that a ruling makes one, if they're still apart and it's signed for them.
fn Division.merger(
  self,
  ruling: Holding,
  needs_both: Bool,
  jurisdiction: Jurisdiction,
) -> (Int, Int)? {
  if ruling.verdict is not :same { return none }
  (first, second) = try @sides(ruling)
  reach = if needs_both { Reach.border } else { jurisdiction.reach(first, :same, second) }
  if first != second and ruling.is_signed_for(reach) { (first, second) } else { none }
}

fn Division.with_mergers(take self, rulings: [Holding], needs_both: Bool) -> Division {
  claim result.applies(old self, rulings, needs_both)

  jurisdiction = @jurisdiction(rulings)
  pairs = rulings.filter_map(ruling => @merger(ruling, needs_both, jurisdiction))
  prove every ruling in rulings {
    @merger(ruling, needs_both, jurisdiction)
      == if @is_merged_by(ruling, needs_both, rulings) { @sides(ruling) } else { none }
  }

  spec earlier = self
  later = @joined(pairs)
  proof applies_by_pairs(earlier, later, rulings, needs_both, pairs)
  later
}

// Joins the groups that are ruled to be the same. The rulings that both countries have signed go
// first, since only they can take a group over the border, or add to one that's set apart. So the
// rest are judged by what their groups end up as, and the order of the rulings doesn't matter.
pub fn Division.merged(take self, rulings: [Holding]) -> Division {
  claim is_permutation(result.evidence(), (old self).evidence())

  // No group is split.
  claim result.keeps_together(old self)

  // A ruling that's signed by every country concerned does merge its groups.
  claim every ruling in rulings {
    if result.upholds_merger(ruling, rulings) {
      result.are_together(ruling.first_report, ruling.second_report)
    }
  }

  // Nothing else does. Any set of groups stays apart from the rest, unless such a ruling cites a
  // report on each side.
  claim every ids: Set<Text> {
    if (old self).keeps_apart(ids) and not result.keeps_apart(ids) {
      any ruling in rulings {
        result.upholds_merger(ruling, rulings) and crosses(ruling, ids)
      }
    }
  }

  spec linked = self
  by_both = @with_mergers(rulings, needs_both: true)
  spec halfway = by_both
  merged = by_both.with_mergers(rulings, needs_both: false)
  proof upholds_the_same(linked, halfway, merged, rulings)
  merged
}
