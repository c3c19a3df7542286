// Terms and lemmas for the claims in neighborhood.stet.
part of neighborhood

spec fn has_wolf(
  groups_by_wolf: Map<(Profile, Text), List<Int>>,
  key: (Profile, Text),
  group: Int,
) -> Bool {
  groups_by_wolf.get(key) is some(listed) and listed.any(it => it == group)
}

spec fn has_point(
  points: Map<(Profile, Cell), Map<Int, List<Point>>>,
  key: (Profile, Cell),
  group: Int,
  point: Point,
) -> Bool {
  points.get(key) is some(by_group) and by_group.get(group) is some(listed) and listed.has(point)
}

spec fn keeps_wolves(
  earlier: Map<(Profile, Text), List<Int>>,
  later: Map<(Profile, Text), List<Int>>,
) -> Bool {
  every key: (Profile, Text) {
    every group: Int {
      if has_wolf(earlier, key, group) { has_wolf(later, key, group) }
    }
  }
}

spec fn keeps_points(
  earlier: Map<(Profile, Cell), Map<Int, List<Point>>>,
  later: Map<(Profile, Cell), Map<Int, List<Point>>>,
) -> Bool {
  every key: (Profile, Cell) {
    every group: Int {
      every point: Point {
        if has_point(earlier, key, group, point) { has_point(later, key, group, point) }
      }
    }
  }
}

spec fn adds_only_wolves(
  earlier: Map<(Profile, Text), List<Int>>,
  later: Map<(Profile, Text), List<Int>>,
  at: Int,
  group: Group,
  profile: Profile,
) -> Bool {
  every key: (Profile, Text) {
    every other: Int {
      if has_wolf(later, key, other) and not has_wolf(earlier, key, other) {
        other == at and key.0 == profile and group.has_sample(key.1)
      }
    }
  }
}

spec fn adds_only_points(
  earlier: Map<(Profile, Cell), Map<Int, List<Point>>>,
  later: Map<(Profile, Cell), Map<Int, List<Point>>>,
  at: Int,
  group: Group,
  profile: Profile,
) -> Bool {
  every key: (Profile, Cell) {
    every other: Int {
      every point: Point {
        if has_point(later, key, other, point) and not has_point(earlier, key, other, point) {
          other == at and key.0 == profile and group.evidence.any(item => item.point == point)
        }
      }
    }
  }
}

spec fn Neighborhood.extends(self, earlier: Neighborhood) -> Bool {
  @km == earlier.km
    and @ranges.size == earlier.ranges.size + 1
    and identical(@ranges[..earlier.ranges.size], earlier.ranges)
    and (every profile in earlier.profiles { @profiles.has(profile) })
    and keeps_wolves(earlier.groups_by_wolf, @groups_by_wolf)
    and keeps_points(earlier.points, @points)
}

spec fn Neighborhood.lists(self, at: Int, group: Group) -> Bool {
  0 <= at < @ranges.size and @profiles.has(@ranges[at].profile) and every item in group.evidence {
    @ranges[at].cells.has(item.point.cell(@km))
      and has_point(@points, (@ranges[at].profile, item.point.cell(@km)), at, item.point)
      and if item.sign is :sample(sample) {
        @ranges[at].wolves.has(sample.wolf)
          and has_wolf(@groups_by_wolf, (@ranges[at].profile, sample.wolf), at)
      }
  }
}

// Whether it lists each of these groups, with all its wolves and points.
pub spec fn Neighborhood.lists_all(self, groups: [Group], criteria: Criteria) -> Bool {
  @km == criteria.neighbor_km and @ranges.size == groups.size and every at, group in groups {
    @lists(at, group) and @ranges[at].profile.describes(group, criteria)
  }
}

// Whether each wolf and point that it lists for a group is really that group's.
pub spec fn Neighborhood.lists_only(self, groups: [Group]) -> Bool {
  @ranges.size == groups.size
    and (every at, range in @ranges {
      every wolf in range.wolves { groups[at].has_sample(wolf) }
    })
    and (every key: (Profile, Text) {
      every at: Int {
        if has_wolf(@groups_by_wolf, key, at) {
          0 <= at < groups.size and @ranges[at].profile == key.0 and groups[at].has_sample(key.1)
        }
      }
    })
    and every key: (Profile, Cell) {
      every at: Int {
        every point: Point {
          if has_point(@points, key, at, point) {
            0 <= at < groups.size
              and @ranges[at].profile == key.0
              and groups[at].evidence.any(item => item.point == point)
          }
        }
      }
    }
}

pub spec fn Neighborhood.has_wolf(self, group: Int, wolf: Str) -> Bool {
  @ranges.get(group) is some(range) and range.wolves.has(wolf)
}

pub spec fn Neighborhood.has_wolves_of(self, groups: [Group]) -> Bool {
  every at, group in groups {
    every wolf: Text { @has_wolf(at, wolf) == group.has_sample(wolf) }
  }
}

spec fn Neighborhood.comes_close(
  self,
  group: Int,
  cell: Cell,
  other: Int,
  nearby: (Profile, Cell),
) -> Bool {
  @ranges.get(group) is some(range)
    and @points.get((range.profile, cell))?.get(group) is some(ours)
    and @points.get(nearby)?.get(other) is some(theirs)
    and ours.any(a => theirs.any(b => a.is_within(@km, b)))
}

// Whether `other` is a neighbor that's in scope, by the cells and the wolves that are listed.
pub spec fn Neighborhood.meets(self, group: Int, other: Int, scope: Scope) -> Bool {
  any profile in @profiles { @meets_among(group, other, profile, scope) }
}

spec fn Neighborhood.meets_among(
  self,
  group: Int,
  other: Int,
  profile: Profile,
  scope: Scope,
) -> Bool {
  range = @ranges.get(group) else return false
  (scope.includes(range.profile, profile, share_wolf: true)
      and any wolf in range.wolves { has_wolf(@groups_by_wolf, (profile, wolf), other) })
    or (scope.includes(range.profile, profile, share_wolf: false)
      and any cell in range.cells { @meets_around(group, cell, other, profile) })
}

spec fn Neighborhood.meets_around(
  self,
  group: Int,
  cell: Cell,
  other: Int,
  profile: Profile,
) -> Bool {
  any nearby: Cell {
    cell.touches(nearby) and @comes_close(group, cell, other, (profile, nearby))
  }
}

spec fn Neighborhood.has_found_among(
  self,
  found: Set<Int>,
  group: Int,
  profile: Profile,
  scope: Scope,
) -> Bool {
  every other: Int {
    if other != group and @meets_among(group, other, profile, scope) { found.has(other) }
  }
}

spec fn Neighborhood.has_found_by_wolf(
  self,
  found: Set<Int>,
  group: Int,
  key: (Profile, Text),
) -> Bool {
  every other: Int {
    if other != group and has_wolf(@groups_by_wolf, key, other) { found.has(other) }
  }
}

spec fn Neighborhood.has_found_in(
  self,
  found: Set<Int>,
  group: Int,
  cell: Cell,
  nearby: (Profile, Cell),
) -> Bool {
  every other: Int {
    if other != group and @comes_close(group, cell, other, nearby) { found.has(other) }
  }
}

spec fn Neighborhood.has_found_around(
  self,
  found: Set<Int>,
  group: Int,
  profile: Profile,
  cell: Cell,
) -> Bool {
  every nearby: Cell {
    if cell.touches(nearby) { @has_found_in(found, group, cell, (profile, nearby)) }
  }
}

pub proof fn neighbors_meet(
  near: Neighborhood,
  groups: [Group],
  criteria: Criteria,
  group: Int,
  other: Int,
) {
  require near.lists_all(groups, criteria), 0 <= group < groups.size, 0 <= other < groups.size
  claim if need_ruling(groups[group], groups[other], criteria) {
    near.meets(group, other, :needing_ruling)
  }

  claim if meet_over_border(groups[group], groups[other], criteria) {
    near.meets(group, other, :over_border)
  }

  (km, ours, theirs) = (near.km, near.ranges[group].profile, near.ranges[other].profile)
  prove every a in groups[group].evidence {
    every b in groups[other].evidence {
      every scope: Scope {
        if a.point.is_within(km, b.point) and scope.includes(ours, theirs, share_wolf: false) {
          near.meets_among(group, other, theirs, scope)
        }
      }
    }
  } by {
    location.near_points_have_touching_cells(a.point, b.point, km)
    prove near.comes_close(group, a.point.cell(km), other, (theirs, b.point.cell(km)))
  }
}

proof fn border_meeting_is_real(
  near: Neighborhood,
  groups: [Group],
  criteria: Criteria,
  group: Int,
  other: Int,
) {
  require near.lists_all(groups, criteria), near.lists_only(groups)
  claim if near.meets(group, other, :over_border) {
    0 <= group < groups.size
      and 0 <= other < groups.size
      and meet_over_border(groups[group], groups[other], criteria)
  }
}

pub proof fn finds_border_neighbors(
  near: Neighborhood,
  groups: [Group],
  criteria: Criteria,
  group: Int,
) {
  require near.lists_all(groups, criteria), near.lists_only(groups)
  claim has_border_neighbor(groups, group, criteria)
    == any other: Int { other != group and near.meets(group, other, :over_border) }

  prove every other: Int {
    near.meets(group, other, :over_border)
      == (0 <= group < groups.size
        and 0 <= other < groups.size
        and meet_over_border(groups[group], groups[other], criteria))
  } by {
    border_meeting_is_real(near, groups, criteria, group, other)
    if 0 <= group < groups.size and 0 <= other < groups.size {
      neighbors_meet(near, groups, criteria, group, other)
    }
  }
}
