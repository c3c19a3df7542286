// What a tracker found, and what a field officer made of it.
import json { Json }
import time { Date }
import ./location { Hidden, Note, Position }
import ./people { Country }

// The laboratory's name for one wolf, such as G17-26. There's only one way to write each, or a wolf
// could be counted as two.
pub type WolfId = Text
  where 1 <= it.size <= 32 and it.bytes.all(c => c is 'A'..='Z' | '0'..='9' | '-'),
    "takes 1 to 32 capital letters, digits and hyphens"

pub type WolfCount = Int where it >= 1

pub data Trail { wolves: WolfCount }  // how many traveled together
pub data Sample { wolf: WolfId }

pub type Sign = snow_trail(Trail) | scent_mark | sample(Sample)
pub Sign is Json { tag = :member("kind") }

pub data Observation {
  reporter: Text,
  country: Country,
  observed_on: Date,
  sign: Sign,
  position: Hidden<Position>,
  note: Hidden<Note>,
}

pub type Decision = verified | rejected
pub Decision is Json

pub data Review { decision: Decision, officer: Text, at: Moment, note: Hidden<Note> }

pub data Report { observation: Observation, review: Review? = none }

pub type Status = pending | verified | rejected
pub Status is Json

pub fn Report.status(self) -> Status {
  match @review?.decision {
    none => :pending
    some(:verified) => :verified
    some(:rejected) => :rejected
  }
}
