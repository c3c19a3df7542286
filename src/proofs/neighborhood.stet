// Terms and lemmas for the claims in neighborhood.stet.
part of neighborhood

spec fn has_wolf(groups_by_wolf: Map<Text, List<Int>>, wolf: Str, group: Int) -> Bool {
  groups_by_wolf.get(wolf) is some(listed) and listed.any(it => it == group)
}

spec fn has_point(
  points: Map<Cell, Map<Int, List<Point>>>,
  cell: Cell,
  group: Int,
  point: Point,
) -> Bool {
  points.get(cell) is some(by_group) and by_group.get(group) is some(listed) and listed.has(point)
}

spec fn keeps_wolves(earlier: Map<Text, List<Int>>, later: Map<Text, List<Int>>) -> Bool {
  every wolf: Text {
    every group: Int {
      if has_wolf(earlier, wolf, group) { has_wolf(later, wolf, group) }
    }
  }
}

spec fn keeps_points(
  earlier: Map<Cell, Map<Int, List<Point>>>,
  later: Map<Cell, Map<Int, List<Point>>>,
) -> Bool {
  every cell: Cell {
    every group: Int {
      every point: Point {
        if has_point(earlier, cell, group, point) { has_point(later, cell, group, point) }
      }
    }
  }
}

spec fn Neighborhood.extends(self, earlier: Neighborhood) -> Bool {
  @km == earlier.km
    and @ranges.size == earlier.ranges.size + 1
    and identical(@ranges[..earlier.ranges.size], earlier.ranges)
    and keeps_wolves(earlier.groups_by_wolf, @groups_by_wolf)
    and keeps_points(earlier.points, @points)
}

spec fn Neighborhood.lists(self, at: Int, group: Group) -> Bool {
  0 <= at < @ranges.size and every item in group.evidence {
    @ranges[at].cells.has(item.point.cell(@km))
      and has_point(@points, item.point.cell(@km), at, item.point)
      and if item.sign is :sample(sample) {
        @ranges[at].wolves.has(sample.wolf) and has_wolf(@groups_by_wolf, sample.wolf, at)
      }
  }
}

// Whether it was made from these groups.
pub spec fn Neighborhood.covers(self, groups: [Group], km: Kilometers) -> Bool {
  @km == km and @ranges.size == groups.size and every at, group in groups { @lists(at, group) }
}

spec fn Neighborhood.comes_close(self, group: Int, cell: Cell, other: Int, nearby: Cell) -> Bool {
  @points.get(cell)?.get(group) is some(ours)
    and @points.get(nearby)?.get(other) is some(theirs)
    and ours.any(a => theirs.any(b => a.is_within(@km, b)))
}

// `are_neighbors`, in terms of the cells and the wolves that are listed.
pub spec fn Neighborhood.meets(self, group: Int, other: Int) -> Bool {
  @ranges.get(group) is some(range)
    and ((any wolf in range.wolves { has_wolf(@groups_by_wolf, wolf, other) })
      or any cell in range.cells {
        any nearby: Cell {
          cell.touches(nearby) and @comes_close(group, cell, other, nearby)
        }
      })
}

spec fn Neighborhood.has_found_by_wolf(self, found: Set<Int>, group: Int, wolf: Str) -> Bool {
  every other: Int {
    if other != group and has_wolf(@groups_by_wolf, wolf, other) { found.has(other) }
  }
}

spec fn Neighborhood.has_found_in(
  self,
  found: Set<Int>,
  group: Int,
  cell: Cell,
  nearby: Cell,
) -> Bool {
  every other: Int {
    if other != group and @comes_close(group, cell, other, nearby) { found.has(other) }
  }
}

spec fn Neighborhood.has_found_around(self, found: Set<Int>, group: Int, cell: Cell) -> Bool {
  every nearby: Cell {
    if cell.touches(nearby) { @has_found_in(found, group, cell, nearby) }
  }
}

pub proof fn neighbors_meet(
  near: Neighborhood,
  groups: [Group],
  km: Kilometers,
  group: Int,
  other: Int,
) {
  require near.covers(groups, km), 0 <= group < groups.size, 0 <= other < groups.size
  claim if are_neighbors(groups[group], groups[other], km) { near.meets(group, other) }

  prove every a in groups[group].evidence {
    every b in groups[other].evidence {
      if a.point.is_within(km, b.point) { near.meets(group, other) }
    }
  } by {
    location.near_points_have_touching_cells(a.point, b.point, km)
    prove near.comes_close(group, a.point.cell(km), other, b.point.cell(km))
  }
}
