// Which neighbors need a ruling. Most strays don't, or a crowded winter could never be counted.
import ./group { Group }
import ./people { Country, Reach }
import ./season { Criteria }

// All that matters about each of the two groups.
pub data Profile { is_weak: Bool, reach: Reach }

pub spec fn Profile.describes(self, group: Group, criteria: Criteria) -> Bool {
  @is_weak == group.is_weak(criteria)
    and every country: Country { @reach.includes(country) == group.is_in(country) }
}

pub fn Profile.of(group: Group, criteria: Criteria) -> Profile {
  claim result.describes(group, criteria)

  is_weak = group.wolves() < criteria.min_wolves or group.scent_marks() < criteria.min_scent_marks
  Profile { is_weak, reach: group.reach() }
}

pub fn Profile.needs_ruling(self, neighbor: Profile, share_wolf: Bool) -> Bool {
  match (@is_weak, neighbor.is_weak) {
    (true, true) => false
    (false, false) => true
    else => share_wolf or @reach.joined(neighbor.reach) is :border
  }
}
