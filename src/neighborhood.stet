// Finds the groups that might be one pack: those that come close, at any time, or share a wolf.
part proofs/neighborhood

import bitset { BitSet }
import ./evidence { Evidence }
import ./group { Group }
import ./location { Cell, Kilometers, Point }
import ./profile { Profile }
import ./season { Criteria }

// A group is known by its position in the list that this was made from. Groups are filed by their
// profiles, so that a search for those that need a ruling doesn't wade through thousands of strays.
pub type Neighborhood {
  km: Kilometers,
  ranges: List<Range> = [],
  profiles: List<Profile> = [],                                 // each that some group has
  points: Map<(Profile, Cell), Map<Int, List<Point>>> = Map(),  // and then by group
  groups_by_wolf: Map<(Profile, Text), List<Int>> = Map(),
}

// Where one group's evidence is, and from which wolves.
data Range { profile: Profile, cells: Set<Cell>, wolves: Set<Text> }

// Which of a group's neighbors a search is for. One is `over_border` if the two have reports from
// both countries between them.
pub type Scope = every_neighbor | needing_ruling | over_border

fn Scope.includes(self, ours: Profile, theirs: Profile, share_wolf: Bool) -> Bool {
  match self {
    :every_neighbor => true
    :needing_ruling => ours.needs_ruling(theirs, share_wolf)
    :over_border => ours.reach.joined(theirs.reach) is :border
  }
}

spec fn come_close(ours: Group, theirs: Group, km: Kilometers) -> Bool {
  any a in ours.evidence {
    any b in theirs.evidence { a.point.is_within(km, b.point) }
  }
}

spec fn share_a_wolf(ours: Group, theirs: Group) -> Bool {
  any a in ours.evidence {
    any b in theirs.evidence { a.sign is :sample(_) and a.sign == b.sign }
  }
}

spec fn span_border(ours: Group, theirs: Group) -> Bool {
  (ours.is_in(:norway) or theirs.is_in(:norway)) and (ours.is_in(:sweden) or theirs.is_in(:sweden))
}

// Whether two groups are neighbors that need a ruling.
pub spec fn need_ruling(ours: Group, theirs: Group, criteria: Criteria) -> Bool {
  are_both_weak = ours.is_weak(criteria) and theirs.is_weak(criteria)
  is_either_weak = ours.is_weak(criteria) or theirs.is_weak(criteria)
  not are_both_weak
    and (share_a_wolf(ours, theirs)
      or (come_close(ours, theirs, criteria.neighbor_km)
        and (span_border(ours, theirs) or not is_either_weak)))
}

// Whether two groups are neighbors, and have reports from both countries between them.
spec fn meet_over_border(ours: Group, theirs: Group, criteria: Criteria) -> Bool {
  span_border(ours, theirs)
    and (share_a_wolf(ours, theirs) or come_close(ours, theirs, criteria.neighbor_km))
}

pub spec fn has_border_neighbor(groups: [Group], at: Int, criteria: Criteria) -> Bool {
  groups.get(at) is some(ours)
    and any other, theirs in groups { other != at and meet_over_border(ours, theirs, criteria) }
}

pub fn Neighborhood.new(groups: [Group], criteria: Criteria) -> Neighborhood {
  claim result.lists_all(groups, criteria) and result.lists_only(groups)
  claim result.has_wolves_of(groups)

  var near = Neighborhood { km: criteria.neighbor_km }
  for done, group in groups {
    invariant near.lists_only(groups[..done])

    near.add(group, Profile.of(group, criteria))
  }

  near
}

fn Neighborhood.add(edit self, group: Group, profile: Profile) {
  claim @extends(old self) and @lists(old @ranges.size, group)
  claim @ranges[old @ranges.size].profile == profile
  claim every wolf in @ranges[old @ranges.size].wolves { group.has_sample(wolf) }
  claim adds_only_wolves(old @groups_by_wolf, @groups_by_wolf, old @ranges.size, group, profile)
  claim adds_only_points(old @points, @points, old @ranges.size, group, profile)

  at = @ranges.size
  var range = Range { profile, cells: Set(), wolves: group.identified_wolves() }
  for wolf in range.wolves {
    invariant keeps_wolves(old @groups_by_wolf, @groups_by_wolf)
    invariant adds_only_wolves(old @groups_by_wolf, @groups_by_wolf, at, group, profile)
    invariant every it in range.wolves {
      _rest.has(it) or has_wolf(@groups_by_wolf, (profile, it), at)
    }

    @groups_by_wolf.get_or_insert((profile, wolf), []).push(at)
  }

  for done, item in group.evidence {
    invariant keeps_points(old @points, @points)
    invariant adds_only_points(old @points, @points, at, group, profile)
    invariant every it in group.evidence[..done] {
      range.cells.has(it.point.cell(@km))
        and has_point(@points, (profile, it.point.cell(@km)), at, it.point)
    }

    cell = item.point.cell(@km)
    range.cells.add(cell)
    @points.get_or_insert((profile, cell), Map()).get_or_insert(at, []).push(item.point)
  }

  @ranges.push(range)
  @profiles.push_unique(profile)
}

// Returns a group's neighbors, or any `limit` of them if it has more. A crowded season has too many
// pairs to list them for every group in each census.
pub fn Neighborhood.of(
  self,
  group: Int,
  scope: Scope = :every_neighbor,
  limit: Int = Int.max_value(),
) -> Set<Int> {
  require limit >= 1
  claim if result.size != limit {
    every other: Int {
      if other != group and @meets(group, other, scope) { result.has(other) }
    }
  }

  claim every other in result { other != group and @meets(group, other, scope) }

  var found = Set<Int>()
  for done, profile in @profiles {
    invariant every it in @profiles[..done] { @has_found_among(found, group, it, scope) }

    @search_among(edit found, group, profile, scope, limit)
    if found.size == limit { return found }
  }

  found
}

pub fn Neighborhood.shared_wolves(self, first: Int, second: Int) -> Set<Text> {
  claim every wolf: Text {
    result.has(wolf) == (@has_wolf(first, wolf) and @has_wolf(second, wolf))
  }

  @ranges[first].wolves.intersection(@ranges[second].wolves)
}

pub fn Neighborhood.faces_border(self, group: Int) -> Bool {
  claim result == any other: Int { other != group and @meets(group, other, :over_border) }

  not @of(group, :over_border, limit: 1).is_empty()
}

fn Neighborhood.search_among(
  self,
  edit found: Set<Int>,
  group: Int,
  profile: Profile,
  scope: Scope,
  limit: Int,
) {
  claim found.has_all(old found)
  claim found.size == limit or @has_found_among(found, group, profile, scope)
  claim every it in found {
    (old found).has(it) or (it != group and @meets_among(group, it, profile, scope))
  }

  range = @ranges[group]
  if not scope.includes(range.profile, profile, share_wolf: true) { return }
  for wolf in range.wolves {
    invariant found.has_all(old found)
    invariant every it in range.wolves {
      _rest.has(it) or @has_found_by_wolf(found, group, (profile, it))
    }

    @search_by_wolf(edit found, group, (profile, wolf), limit)
    if found.size == limit { return }
  }

  if not scope.includes(range.profile, profile, share_wolf: false) { return }
  spec by_wolves = found
  for cell in range.cells {
    invariant found.has_all(by_wolves)
    invariant every it in range.cells {
      _rest.has(it) or @has_found_around(found, group, profile, it)
    }

    @search_around(edit found, group, profile, cell, limit)
    if found.size == limit { return }
  }
}

fn Neighborhood.search_by_wolf(
  self,
  edit found: Set<Int>,
  group: Int,
  key: (Profile, Text),
  limit: Int,
) {
  claim found.has_all(old found)
  claim found.size == limit or @has_found_by_wolf(found, group, key)
  claim every it in found {
    (old found).has(it) or (it != group and has_wolf(@groups_by_wolf, key, it))
  }

  sharing = @groups_by_wolf.get(key) else return
  for done, other in sharing {
    invariant every it in sharing[..done] { it == group or found.has(it) }

    if other != group { found.add(other) }
    if found.size == limit { return }
  }
}

fn Neighborhood.points_in(self, group: Int, cell: Cell) -> [Point] {
  @points.get((@ranges[group].profile, cell))?.get(group)
    else panic("the group has evidence in each of its cells")
}

fn Neighborhood.search_around(
  self,
  edit found: Set<Int>,
  group: Int,
  profile: Profile,
  cell: Cell,
  limit: Int,
) {
  claim found.has_all(old found)
  claim found.size == limit or @has_found_around(found, group, profile, cell)
  claim every it in found {
    (old found).has(it) or (it != group and @meets_around(group, cell, it, profile))
  }

  ours = @points_in(group, cell)
  surroundings = cell.surroundings()
  for done, nearby in surroundings {
    invariant found.has_all(old found)
    invariant every it in surroundings[..done] { @has_found_in(found, group, cell, (profile, it)) }

    by_group = @points.get((profile, nearby)) else continue
    spec earlier = found
    for other, theirs in by_group {
      invariant found.has_all(earlier)
      invariant every it, _ in by_group {
        _rest.has(it)
          or it == group
          or found.has(it)
          or not @comes_close(group, cell, it, (profile, nearby))
      }

      if other == group or found.has(other) { continue }
      if ours.any(a => theirs.any(b => a.is_within(@km, b))) { found.add(other) }
      if found.size == limit { return }
    }
  }
}

// A group's neighbors whose positions are in `start..end`. This is for listing every pair, which
// would take `of` many seconds in a crowded season.
pub fn Neighborhood.between(self, group: Int, scope: Scope, start: Int, end: Int) -> BitSet {
  range = @ranges[group]
  var found = BitSet()
  for profile in @profiles {
    if not scope.includes(range.profile, profile, share_wolf: true) { continue }
    for wolf in range.wolves {
      sharing = @groups_by_wolf.get((profile, wolf)) else continue
      for other in sharing {
        if other >= end { break }  // The groups were added in order.
        if other >= start { found.add(other) }
      }
    }

    if not scope.includes(range.profile, profile, share_wolf: false) { continue }
    for cell in range.cells {
      ours = @points_in(group, cell)
      for nearby in cell.surroundings() {
        by_group = @points.get((profile, nearby)) else continue
        for other, theirs in by_group {
          if other >= end { break }
          if other < start or found.has(other) { continue }
          if ours.any(a => theirs.any(b => a.is_within(@km, b))) { found.add(other) }
        }
      }
    }
  }

  found
}
