// Finds the groups that might be one pack: those that come close, at any time, or share a wolf.
part proofs/neighborhood

import bitset { BitSet }
import ./evidence { Evidence }
import ./group { Group }
import ./location { Cell, Kilometers, Point }

// A group is known by its position in the list that this was made from.
pub type Neighborhood {
  km: Kilometers,
  ranges: List<Range>,
  points: Map<Cell, Map<Int, List<Point>>>,  // by cell, and then by group
  groups_by_wolf: Map<Text, List<Int>>,
}

// Where one group's evidence is, and from which wolves.
data Range { cells: Set<Cell>, wolves: Set<Text> }

pub spec fn are_neighbors(ours: Group, theirs: Group, km: Kilometers) -> Bool {
  any a in ours.evidence {
    any b in theirs.evidence {
      a.point.is_within(km, b.point) or (a.sign is :sample(_) and a.sign == b.sign)
    }
  }
}

pub fn Neighborhood.new(groups: [Group], km: Kilometers) -> Neighborhood {
  claim result.covers(groups, km)

  var near = Neighborhood { km, ranges: [], points: Map(), groups_by_wolf: Map() }
  for group in groups { near.add(group) }

  near
}

fn Neighborhood.add(edit self, group: Group) {
  claim @extends(old self) and @lists(old @ranges.size, group)

  at = @ranges.size
  var range = Range { cells: Set(), wolves: group.identified_wolves() }
  for wolf in range.wolves {
    invariant keeps_wolves(old @groups_by_wolf, @groups_by_wolf)
    invariant every it in range.wolves { _rest.has(it) or has_wolf(@groups_by_wolf, it, at) }

    @groups_by_wolf.get_or_insert(wolf, []).push(at)
  }

  for done, item in group.evidence {
    invariant keeps_points(old @points, @points)
    invariant every it in group.evidence[..done] {
      range.cells.has(it.point.cell(@km)) and has_point(@points, it.point.cell(@km), at, it.point)
    }

    cell = item.point.cell(@km)
    range.cells.add(cell)
    @points.get_or_insert(cell, Map()).get_or_insert(at, []).push(item.point)
  }

  @ranges.push(range)
}

// Returns a group's neighbors, or any `limit` of them if it has more. A crowded season has too many
// pairs to list them for every group in each census.
pub fn Neighborhood.of(self, group: Int, limit: Int = Int.max_value()) -> Set<Int> {
  require limit >= 1
  claim if result.size != limit {
    every other: Int {
      if other != group and @meets(group, other) { result.has(other) }
    }
  }

  range = @ranges[group]
  var found = Set<Int>()
  for wolf in range.wolves {
    invariant every it in range.wolves { _rest.has(it) or @has_found_by_wolf(found, group, it) }

    @search_by_wolf(edit found, group, wolf, limit)
    if found.size == limit { return found }
  }

  spec by_wolves = found
  for cell in range.cells {
    invariant found.has_all(by_wolves)
    invariant every it in range.cells { _rest.has(it) or @has_found_around(found, group, it) }

    @search_around(edit found, group, cell, limit)
    if found.size == limit { return found }
  }

  found
}

fn Neighborhood.search_by_wolf(self, edit found: Set<Int>, group: Int, wolf: Str, limit: Int) {
  claim found.has_all(old found)
  claim found.size == limit or @has_found_by_wolf(found, group, wolf)

  sharing = @groups_by_wolf.get(wolf) else panic("every wolf was listed")
  for done, other in sharing {
    invariant every it in sharing[..done] { it == group or found.has(it) }

    if other != group { found.add(other) }
    if found.size == limit { return }
  }
}

fn Neighborhood.search_around(self, edit found: Set<Int>, group: Int, cell: Cell, limit: Int) {
  claim found.has_all(old found)
  claim found.size == limit or @has_found_around(found, group, cell)

  ours = @points.get(cell)?.get(group) else panic("the group has evidence in each of its cells")
  surroundings = cell.surroundings()
  for done, nearby in surroundings {
    invariant found.has_all(old found)
    invariant every it in surroundings[..done] { @has_found_in(found, group, cell, it) }

    by_group = @points.get(nearby) else continue
    spec earlier = found
    for other, theirs in by_group {
      invariant found.has_all(earlier)
      invariant every it, _ in by_group {
        _rest.has(it) or it == group or found.has(it) or not @comes_close(group, cell, it, nearby)
      }

      if other == group or found.has(other) { continue }
      if ours.any(a => theirs.any(b => a.is_within(@km, b))) { found.add(other) }
      if found.size == limit { return }
    }
  }
}

// The neighbors that come before this group. This is for listing every pair, which would take `of`
// many seconds in a crowded season.
pub fn Neighborhood.earlier_than(self, group: Int) -> BitSet {
  range = @ranges[group]
  var found = BitSet()
  for wolf in range.wolves {
    sharing = @groups_by_wolf.get(wolf) else panic("every wolf was listed")
    for other in sharing {
      if other >= group { break }  // The groups were added in order.
      found.add(other)
    }
  }

  for cell in range.cells {
    ours = @points.get(cell)?.get(group) else panic("the group has evidence in each of its cells")
    for nearby in cell.surroundings() {
      by_group = @points.get(nearby) else continue
      for other, theirs in by_group {
        if other >= group { break }
        if found.has(other) { continue }
        if ours.any(a => theirs.any(b => a.is_within(@km, b))) { found.add(other) }
      }
    }
  }

  found
}
