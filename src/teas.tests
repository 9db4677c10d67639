import ./helpers { Cuts, at, float_error, length_of, measure_to_segment, on_paper, rounds_down_to }

test "each side of the triangle is 100 long, and its height is 86.60" {
  corners = [at(0, 0), at(100, 0), at(0, 100)]
  index = each(0..3)
  (a, b, c) = (corners[index], corners[(index + 1) % 3], corners[(index + 2) % 3])
  expect Edge { start: a, end: a }.distance_to(b).rounded_down() == 100
  expect Edge { start: a, end: b }.distance_to(c).rounded_down() == 86.60
}

test "the nearest point may be at either end of an edge, or between them" {
  edge = Edge { start: at(20, 20), end: at(60, 20) }
  expect edge.distance_to(at(10, 20)).rounded_down() == 10
  expect edge.distance_to(at(65, 20)).rounded_down() == 5
  expect edge.distance_to(at(40, 30)).rounded_down() == 8.66
  expect edge.distance_to(at(40, 20)).numerator == 0
}

test "equal distances don't exceed each other" {
  // This edge is at right angles to the triangle's base, and the point is beside its middle.
  distance = Edge { start: at(0, 50), end: at(40, 30) }.distance_to(at(20, 43))
  expect not distance.exceeds(Distance.of(3)) and not Distance.of(3).exceeds(distance)
  expect distance.exceeds(Distance.of(2.99)) and Distance.of(3.01).exceeds(distance)
}

test "distances match a ruler on paper" (from: Cuts, start: Cuts, end: Cuts) {
  edge = Edge { start: start.point(), end: end.point() }
  distance = edge.distance_to(from.point())
  measured = measure_to_segment(on_paper(from.point()), on_paper(edge.start), on_paper(edge.end))
  expect (length_of(distance) - measured).abs() < float_error
  expect rounds_down_to(measured, F64(distance.rounded_down()))
}
