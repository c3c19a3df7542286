fn point(latitude: Latitude, longitude: Longitude) -> Point {
  Point.at(Hidden(Position { latitude, longitude }))
}

// Returns whether the distance rounds up to `km`.
fn is_apart(a: Point, b: Point, km: Kilometers) -> Bool {
  a.is_within(km, b) and not a.is_within(km - 1, b)
}

// The tables for WGS 84 give 111.4 km and 55.8 km for a degree at 60° N, and 38.2 km for a degree
// of longitude at 70° N.
expect is_apart(point(59.5, 12.0), point(60.5, 12.0), 112)
expect is_apart(point(60.0, 12.0), point(60.0, 13.0), 56)
expect is_apart(point(70.0, 25.0), point(70.0, 26.0), 39)

// The nearest two of these are 0.16° apart, which is 17.8 km, and then 0.2°, which is 22.3 km.
expect km_between([point(60.0, 11.0), point(60.07, 11.0)], [point(60.23, 11.0)]) == 18
expect km_between([point(60.0, 11.0)], [point(59.8, 11.0), point(62.0, 11.0)]) == 22

// The corners of the box are in range of the largest distance.
expect point(55.0, 4.0).is_within(3_000, point(72.0, 32.0))

test "points within a cell's width are in cells that touch" (
  a: Position,
  b: Position,
  km: Kilometers,
) {
  (first, second) = (Point.at(Hidden(a)), Point.at(Hidden(b)))
  if first.is_within(km, second) { expect first.cell(km).surroundings().has(second.cell(km)) }
}

test "pins and points measure alike, to within 2 m" (a: Position, b: Position) {
  meters = F64(Point.at(Hidden(a)).squared_meters_to(Point.at(Hidden(b)))).sqrt()
  expect (F64(Pin.at(Hidden(a)).millimeters_to(Pin.at(Hidden(b)))) / 1_000.0 - meters).abs() < 2.0
}
