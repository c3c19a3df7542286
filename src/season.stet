// A season, and the criteria by which its reports become packs.
import error
import json { Json }
import time { Date }
import ./location { Kilometers }
import ./people { Country }
import ./signatures { Signatures }

pub type Name = Text where not it.is_blank() and it.char_count() <= 100, "takes 1 to 100 characters"

pub data Criteria is Json {
  // Two reports are in one group if they're at most this far apart, in both distance and time.
  link_km: Kilometers,
  link_days: Size,

  // So are two samples of one wolf that are at most this far apart, whenever they were found.
  same_wolf_km: Kilometers,

  // Two groups that come this close, or that share a wolf, are neighbors. profile.stet says which
  // neighbors need a coordinator's ruling.
  neighbor_km: Kilometers,

  // A group needs at least this much to be a pack.
  min_wolves: PackSize,
  min_scent_marks: Size,
} where link_km <= neighbor_km, "neighbor_km can't be less than link_km"

pub type PackSize = Int where it >= 2, "a pack has at least 2 wolves"

// What's fixed when a season opens.
pub data Plan is Json { name: Name, first_day: Date, last_day: Date, criteria: Criteria }
  where first_day <= last_day, "last_day can't be before first_day"

// `revision` goes up with each review, ruling or signature that may alter the census. `closing` is
// the countries' consent to close the season at this revision.
pub data Season { plan: Plan, revision: Size = 0, closing: Signatures = Signatures {} }

// Nobody has seen the new revision, so any consent to close the season ends here.
pub fn Season.revised(self, at_least: Size) -> Season {
  Season { ..self, revision: max(@revision + 1, at_least), closing: Signatures {} }
}

pub fn Season.is_closed(self) -> Bool {
  // The routes and the rules on the stored data both call this, so only this claim would notice a
  // slip.
  claim result == every country: Country { @closing.of(country) is not none }

  @closing.norway is not none and @closing.sweden is not none
}

pub fn closed_error() -> error.Error {
  error.conflict("That season is closed.", code: "season_closed")
}
