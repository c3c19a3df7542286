// Where something was found, and the wrapper that keeps that from the wrong readers.
import json { Json }
import server/store

// Degrees of WGS 84, in a box around Norway and Sweden, so a swapped pair is refused.
pub type Latitude = F64 where 55.0 <= it <= 72.0, "has to be from 55 to 72"
pub type Longitude = F64 where 4.0 <= it <= 32.0, "has to be from 4 to 32"
pub data Position is Json { latitude: Latitude, longitude: Longitude }

// What people write may name a place, so it's always stored as Hidden too.
pub type Note = Text where it.char_count() <= 1_000, "takes up to 1,000 characters"

// A value that can be stored, but not printed or sent. Only access.stet may disclose one, by the
// claim in main.stet.
pub type Hidden<T> { value: T }
pub Hidden<T: store.Row> is store.Row

pub fn Hidden.new<T>(take value: T) -> Hidden<T> { Hidden { value } }
pub fn Hidden.disclose<T>(self) -> read T { @value }

// ## Rough places

// The map's grid. A square is 14 km high and at most 13 km wide, so all of it is within 10 km of
// its center. Never change these: the two grids' squares would overlap in smaller ones.
const rows_per_degree = 8.0
const columns_per_degree = 5.0

// The center of the square that has the mean of these positions. The mean itself is never given
// out, since it's a lone report's exact position, and tells whoever made one of two the other's.
pub fn rough_middle(positions: [Hidden<Position>]) -> Position {
  require not positions.is_empty()

  latitude = positions.sum(it => it.value.latitude) / F64(positions.size)
  longitude = positions.sum(it => it.value.longitude) / F64(positions.size)
  Position {
    latitude: center_of_strip(latitude, rows_per_degree, far_edge: 72.0),
    longitude: center_of_strip(longitude, columns_per_degree, far_edge: 32.0),
  }
}

// The box's far edge goes with the last row or column. One of its own would give it away exactly.
fn center_of_strip(degrees: F64, strips_per_degree: F64, far_edge: F64) -> F64 {
  strip = min((degrees * strips_per_degree).floor(), far_edge * strips_per_degree - 1.0)
  (strip + 0.5) / strips_per_degree
}

// ## Distances

// No two places in Norway and Sweden are this many kilometers apart.
pub const any_distance = 3_000

pub type Kilometers = Int where 1 <= it <= any_distance

type Meters = Int where -6_400_000 <= it <= 6_400_000

// A position that can be measured from, but not read. It's in meters from the earth's center.
pub type Point { x: Meters, y: Meters, z: Meters }

// The shape of the earth in WGS 84.
const equator_radius = 6_378_137.0
const eccentricity_squared = 0.006_694_379_990_14

fn whole_meters(length: F64) -> Meters {
  length.round().to_int(-6_400_000, 6_400_000) else panic("that's larger than the earth")
}

// In meters.
fn from_center(position: Position) -> (F64, F64, F64) {
  latitude = position.latitude.to_radians()
  longitude = position.longitude.to_radians()
  radius = equator_radius / (1.0 - eccentricity_squared * latitude.sin().powi(2)).sqrt()
  (
    radius * latitude.cos() * longitude.cos(),
    radius * latitude.cos() * longitude.sin(),
    radius * (1.0 - eccentricity_squared) * latitude.sin(),
  )
}

pub fn Point.at(position: Hidden<Position>) -> Point {
  (x, y, z) = from_center(position.value)
  Point { x: whole_meters(x), y: whole_meters(y), z: whole_meters(z) }
}

// This goes by the straight line, which at 100 km is a meter shorter than the way over the ground.
fn Point.squared_meters_to(self, other: Point) -> Int {
  (x, y, z) = (@x - other.x, @y - other.y, @z - other.z)
  x * x + y * y + z * z
}

pub fn Point.is_within(self, km: Kilometers, other: Point) -> Bool {
  limit = km * 1_000
  @squared_meters_to(other) <= limit * limit
}

// The distance between the nearest two points, one from each list, to the nearest kilometer.
pub fn km_between(ours: [Point], theirs: [Point]) -> Int {
  require not ours.is_empty(), not theirs.is_empty()

  var least = Int.max_value()
  for a in ours {
    for b in theirs { least = min(least, a.squared_meters_to(b)) }
  }

  (least.isqrt() + 500) / 1_000
}

// Like a Point, but in nanometers, for telling which of two places is nearer. With whole meters a
// tie would be settled by how they happened to be rounded.
pub type Pin { x: Int, y: Int, z: Int }

fn nanometers(meters: F64) -> Int {
  (meters * 1e9).round().to_int() else panic("that's larger than the earth")
}

pub fn Pin.at(position: Hidden<Position>) -> Pin {
  (x, y, z) = from_center(position.value)
  Pin { x: nanometers(x), y: nanometers(y), z: nanometers(z) }
}

pub fn Pin.millimeters_to(self, other: Pin) -> Int {
  (x, y, z) = (F64(@x - other.x), F64(@y - other.y), F64(@z - other.z))
  ((x * x + y * y + z * z).sqrt() * 1e-6).floor().to_int()
    else panic("that's larger than the earth")
}

// A square of a grid that's laid over the globe, as seen from above the pole. Two points that are
// within its width of each other are in the same cell, or in two that touch.
pub type Cell { column: Int, row: Int }

pub fn Point.cell(self, width: Kilometers) -> Cell {
  Cell { column: @x.floor_div(width * 1_000), row: @y.floor_div(width * 1_000) }
}

const steps: [(Int, Int); 9] = [
  (0, 0),
  (0, 1),
  (0, -1),
  (1, 0),
  (-1, 0),
  (1, 1),
  (1, -1),
  (-1, 1),
  (-1, -1),
]

pub spec fn Cell.touches(self, other: Cell) -> Bool {
  -1 <= @column - other.column <= 1 and -1 <= @row - other.row <= 1
}

// This cell and the eight that touch it, nearest first.
pub fn Cell.surroundings(self) -> List<Cell> {
  claim every other: Cell { result.has(other) == @touches(other) }

  steps.map(((across, down)) => Cell { column: @column + across, row: @row + down })
}

pub proof fn near_points_have_touching_cells(a: Point, b: Point, km: Kilometers) {
  claim if a.is_within(km, b) { a.cell(km).touches(b.cell(km)) }

  if a.is_within(km, b) {
    differ_by_one_at_most(a.x, b.x, km * 1_000)
    differ_by_one_at_most(a.y, b.y, km * 1_000)
  }
}

proof fn differ_by_one_at_most(a: Int, b: Int, width: Int) {
  require width > 0, (a - b) * (a - b) <= width * width
  claim -1 <= a.floor_div(width) - b.floor_div(width) <= 1

  prove -width <= a - b <= width
}
