// The two countries, and the jobs that people do for them.
import json { Json }

pub type Country = norway | sweden
pub Country is Json

pub type Role = tracker | officer | coordinator
pub Role is Json

// The admin gives a member one of these. Without it, an account can do nothing.
pub data Appointment is Json { role: Role, country: Country }
