fn point(latitude: Latitude, longitude: Longitude) -> Point {
  Point.at(Hidden(Position { latitude, longitude }))
}

// Returns whether the distance rounds up to `km`.
fn is_apart(a: Point, b: Point, km: Kilometers) -> Bool {
  a.is_within(km, b) and not a.is_within(km - 1, b)
}

// The tables for WGS 84 give 111.4 km and 55.8 km for a degree at 60° N, and 38.2 km for a degree
// of longitude at 70° N.
expect is_apart(point(59.5, 12.0), point(60.5, 12.0), 112)
expect is_apart(point(60.0, 12.0), point(60.0, 13.0), 56)
expect is_apart(point(70.0, 25.0), point(70.0, 26.0), 39)

// The nearest two of these are 0.16° apart, which is 17.8 km, and then 0.2°, which is 22.3 km.
expect km_between([point(60.0, 11.0), point(60.07, 11.0)], [point(60.23, 11.0)]) == 18
expect km_between([point(60.0, 11.0)], [point(59.8, 11.0), point(62.0, 11.0)]) == 22

// The corners of the box are in range of the largest distance.
expect point(55.0, 4.0).is_within(3_000, point(72.0, 32.0))

test "points within a cell's width are in cells that touch" (
  a: Position,
  b: Position,
  km: Kilometers,
) {
  (first, second) = (Point.at(Hidden(a)), Point.at(Hidden(b)))
  if first.is_within(km, second) { expect first.cell(km).surroundings().has(second.cell(km)) }
}

test "pins and points measure alike, to within 2 m" (a: Position, b: Position) {
  meters = F64(Point.at(Hidden(a)).squared_meters_to(Point.at(Hidden(b)))).sqrt()
  expect (F64(Pin.at(Hidden(a)).millimeters_to(Pin.at(Hidden(b)))) / 1_000.0 - meters).abs() < 2.0
}

// ## Rough places

fn dot_for(places: [(Latitude, Longitude)]) -> (F64, F64) {
  dot = rough_middle(places.map(((latitude, longitude)) => Hidden(Position {
    latitude,
    longitude,
  })))

  (dot.latitude, dot.longitude)
}

expect dot_for([(60.0, 11.0)]) == (60.0625, 11.1)
expect dot_for([(60.124, 11.199)]) == (60.0625, 11.1)
expect dot_for([(60.0, 11.0), (60.0, 11.0), (60.9, 11.9)]) == (60.3125, 11.3)

// These places are about 1.5 km apart, and take in each square's corners and the box's edges.
test "a lone report's dot is within 10 km, and is the same all over its square" {
  var places_by_dot = Map<Text, Int>()
  for row in 55 * 80..=72 * 80 {
    for column in 4 * 40..=32 * 40 {
      found = Position { latitude: F64(row) / 80.0, longitude: F64(column) / 40.0 }
      dot = rough_middle([Hidden(found)])
      expect Point.at(Hidden(dot)).is_within(10, Point.at(Hidden(found)))
      places_by_dot.increment("{dot}")
    }
  }

  expect places_by_dot.values().min() == 10 * 8
}

test "a dot shows no more of a group than it would of one report at its middle" (
  first: Position,
  others: List<Position>,
) {
  all = [first] + others
  middle = Position {
    latitude: all.sum(it => it.latitude) / F64(all.size),
    longitude: all.sum(it => it.longitude) / F64(all.size),
  }

  dot = rough_middle(all.map(it => Hidden(it)))
  expect dot == rough_middle([Hidden(middle)])
  expect Point.at(Hidden(dot)).is_within(10, Point.at(Hidden(middle)))
}
