import ./helpers { Cuts, at, measure_between, spacing_error }

fn taken_at(places: [Point], spacing: Length) -> Taken {
  var taken = Taken(spacing)
  for place in places { taken.add(place) }
  taken
}

test "exactly the spacing counts as near, in each direction" {
  (polar, hydrogen) = each((1, 0), (0, 1), (-1, 1), (-1, 0), (0, -1), (1, -1))
  start = each(20..=30)
  place = at(teas.Figure(start), teas.Figure(start))
  moved = at(teas.Figure(start + 5 * polar), teas.Figure(start + 5 * hydrogen))
  expect taken_at([place], 5).is_near(moved)
  expect not taken_at([place], 4.99).is_near(moved)
}

test "with a spacing of 0, only the very same place is near" {
  taken = taken_at([at(20, 20)], 0)
  expect taken.is_near(at(20, 20))
  expect not taken.is_near(Point { dispersion: 599_999, polar: 200_001, hydrogen: 200_000 })
}

test "with a spacing of 100, everywhere is near" {
  expect taken_at([at(0, 0)], 100).is_near(each(at(100, 0), at(0, 100), at(50, 50)))
}

test "a point is near just when a ruler finds a place within the spacing" (
  places: List<Cuts>,
  from: Cuts,
  spacing: Length,
) {
  points = places.map(place => place.point())
  expect taken_at(points, spacing).is_near(from.point())
    == points.any(point => measure_between(point, from.point()) <= F64(spacing) + spacing_error)
}
