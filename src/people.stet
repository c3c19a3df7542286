// The two countries, and the jobs that people do for them.
import json { Json }

pub type Country = norway | sweden
pub Country is Json

pub type Role = tracker | officer | coordinator
pub Role is Json

// The admin gives a member one of these. Without it, an account can do nothing.
pub data Appointment is Json { role: Role, country: Country }

// The countries that a group or a case concerns. A border case concerns both.
pub type Reach = norway | sweden | border
pub Reach is Json

pub table Reach.includes(self, country: Country) -> Bool {
  :border | _       => true
  :norway | :norway => true
  :sweden | :sweden => true
  _       | _       => false
}

pub fn Reach.joined(self, other: Reach) -> Reach {
  claim every country: Country {
    result.includes(country) == (@includes(country) or other.includes(country))
  }

  if self == other { self } else { :border }
}
