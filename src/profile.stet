// Which neighbors need a ruling. Most strays don't, or a crowded winter could never be counted.
import ./group { Group }
import ./people { Reach }
import ./season { Criteria }

// All that matters about each of the two groups.
pub data Profile { is_weak: Bool, reach: Reach }

pub fn Profile.of(group: Group, criteria: Criteria) -> Profile {
  Profile { is_weak: group.is_weak(criteria), reach: group.reach() }
}

pub fn Profile.needs_ruling(self, neighbor: Profile, share_wolf: Bool) -> Bool {
  match (@is_weak, neighbor.is_weak) {
    (true, true) => false
    (false, false) => true
    else => share_wolf or @reach.joined(neighbor.reach) is :border
  }
}
