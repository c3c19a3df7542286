// Finds the groups that might be one pack: those that come close, at any time, or share a wolf.
import ./group { Group }
import ./location { Cell, Kilometers, Point }

// A group is known by its position in the list that this was made from.
pub type Neighborhood {
  km: Kilometers,
  ranges: List<Range>,
  points: Map<Cell, Map<Int, List<Point>>>,  // by cell, and then by group
  groups_by_wolf: Map<Text, List<Int>>,
}

// Where one group's evidence is, and from which wolves.
data Range { cells: Set<Cell>, wolves: Set<Text> }

pub fn Neighborhood.new(groups: [Group], km: Kilometers) -> Neighborhood {
  var near = Neighborhood { km, ranges: [], points: Map(), groups_by_wolf: Map() }
  for at, group in groups {
    var range = Range { cells: Set(), wolves: group.identified_wolves() }
    for wolf in range.wolves { near.groups_by_wolf.get_or_insert(wolf, []).push(at) }
    for item in group.evidence {
      cell = item.point.cell(km)
      range.cells.add(cell)
      near.points.get_or_insert(cell, Map()).get_or_insert(at, []).push(item.point)
    }

    near.ranges.push(range)
  }

  near
}

// Returns a group's neighbors, or any `limit` of them if it has more. A crowded season has too many
// pairs to list them for every group.
pub fn Neighborhood.of(self, group: Int, limit: Int = Int.max_value()) -> Set<Int> {
  require limit >= 1

  var found = Set<Int>()
  for wolf in @ranges[group].wolves {
    for other in @groups_by_wolf.get(wolf) else panic("every wolf was listed") {
      if other != group { found.add(other) }
      if found.size == limit { return found }
    }
  }

  for cell in @ranges[group].cells {
    ours = @points.get(cell)?.get(group) else panic("the group has evidence in each of its cells")
    for nearby in cell.surroundings() {
      by_group = @points.get(nearby) else continue
      for other, theirs in by_group {
        if other == group or found.has(other) { continue }
        if ours.any(a => theirs.any(b => a.is_within(@km, b))) { found.add(other) }
        if found.size == limit { return found }
      }
    }
  }

  found
}
