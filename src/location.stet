// Where something was found, and the wrapper that keeps that from the wrong readers.
import json { Json }
import server/store

// Degrees of WGS 84, in a box around Norway and Sweden, so a swapped pair is refused.
pub type Latitude = F64 where 55.0 <= it <= 72.0, "has to be from 55 to 72"
pub type Longitude = F64 where 4.0 <= it <= 32.0, "has to be from 4 to 32"
pub data Position is Json { latitude: Latitude, longitude: Longitude }

// What people write may name a place, so it's always stored as Hidden too.
pub type Note = Text where it.char_count() <= 1_000, "takes up to 1,000 characters"

// A value that can be stored, but not printed or sent. Only access.stet may disclose one, by the
// claim in main.stet.
pub type Hidden<T> { value: T }
pub Hidden<T: store.Row> is store.Row

pub fn Hidden.new<T>(take value: T) -> Hidden<T> { Hidden { value } }
pub fn Hidden.disclose<T>(self) -> read T { @value }
