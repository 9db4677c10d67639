// Why Edge.distance_to is right. The ruler's square is a parabola in the place along the edge, and
// each case shows that it exceeds the answer by something that can't be negative.
part of teas

spec fn parabola(to_start: Int, along: Int, length: Int, place: Fraction) -> Int {
  4 * (
    place.whole * place.whole * to_start - place.part * place.whole * along
      + place.part * place.part * length
  )
}

proof fn ruler_is_parabola(point: Point, edge: Edge, place: Fraction) {
  claim ruler(point, edge, place) == parabola(
    squared_distance(edge.start, point),
    doubled_dot(edge.start, edge.end, point),
    squared_distance(edge.start, edge.end),
    place,
  )
}

proof fn lowest_at_end(to_start: Int, along: Int, length: Int, place: Fraction) {
  require along >= 2 * length, length >= 0
  claim parabola(to_start, along, length, place)
    >= 4 * place.whole * place.whole * (to_start - along + length)

  // The two sides differ by four times this product.
  mul_nonnegative(
    place.whole - place.part,
    place.whole * along - (place.whole + place.part) * length,
  )
}

proof fn completed_square(to_start: Int, along: Int, length: Int, place: Fraction) {
  spec offset = place.whole * along - 2 * place.part * length
  claim parabola(to_start, along, length, place) * 4 * length
      - 4 * place.whole * place.whole * (4 * to_start * length - along * along)
    == 4 * offset * offset
  claim offset * offset >= 0
}

proof fn start_is_nearest(point: Point, edge: Edge, distance: Distance) {
  spec to_start = squared_distance(edge.start, point)
  spec along = doubled_dot(edge.start, edge.end, point)
  spec length = squared_distance(edge.start, edge.end)

  require along <= 0, distance.numerator == to_start, distance.denominator == 1

  claim is_nearest(point, edge, distance)

  prove length >= 0
  prove every place: Fraction { excess(point, edge, place, distance) >= 0 } by {
    ruler_is_parabola(point, edge, place)
  }

  prove excess(point, edge, Fraction { part: 0, whole: 1 }, distance) == 0
}

proof fn end_is_nearest(point: Point, edge: Edge, distance: Distance) {
  spec to_start = squared_distance(edge.start, point)
  spec along = doubled_dot(edge.start, edge.end, point)
  spec length = squared_distance(edge.start, edge.end)

  require along >= 2 * length
  require distance.numerator == squared_distance(edge.end, point), distance.denominator == 1

  claim is_nearest(point, edge, distance)

  prove length >= 0
  prove every place: Fraction { excess(point, edge, place, distance) >= 0 } by {
    ruler_is_parabola(point, edge, place)
    lowest_at_end(to_start, along, length, place)
  }

  prove excess(point, edge, Fraction { part: 1, whole: 1 }, distance) == 0
}

proof fn foot_is_nearest(point: Point, edge: Edge, distance: Distance) {
  spec to_start = squared_distance(edge.start, point)
  spec along = doubled_dot(edge.start, edge.end, point)
  spec length = squared_distance(edge.start, edge.end)

  require 0 < along < 2 * length
  require distance.numerator == 3 * edge.turn(point) * edge.turn(point)
  require distance.denominator == 4 * length

  claim is_nearest(point, edge, distance)

  prove distance.numerator == 4 * to_start * length - along * along
  prove every place: Fraction { excess(point, edge, place, distance) >= 0 } by {
    ruler_is_parabola(point, edge, place)
    completed_square(to_start, along, length, place)
  }

  spec foot = Fraction { part: along, whole: 2 * length }
  prove excess(point, edge, foot, distance) == 0 by { ruler_is_parabola(point, edge, foot) }
}

proof fn foot_fits(point: Point, edge: Edge) {
  spec length = squared_distance(edge.start, edge.end)
  spec turn = edge.turn(point)

  claim 0 <= turn * turn <= 4 * side * side * side * side
  claim length <= 3 * side * side

  square_within(turn, 2 * side * side)
}

proof fn square_within(value: Int, bound: Int) {
  require -bound <= value <= bound
  claim 0 <= value * value <= bound * bound
}

// If a / b >= c / d and c / d >= e / f, then a / b >= e / f, and strictly if the second step is.
pub proof fn fractions_chain(a: Int, b: Int, c: Int, d: Int, e: Int, f: Int) {
  require b > 0, d > 0, f > 0, a * d >= c * b, c * f >= e * d
  claim a * f >= e * b
  claim if c * f > e * d { a * f > e * b }
}

pub proof fn shorter_is_no_nearer(point: Point, edge: Edge, far: Distance, near: Distance) {
  require is_no_nearer(point, edge, far), not near.exceeds(far)
  claim is_no_nearer(point, edge, near)

  prove every place: Fraction { excess(point, edge, place, near) >= 0 } by {
    fractions_chain(
      ruler(point, edge, place),
      4 * place.whole * place.whole,
      far.numerator,
      far.denominator,
      near.numerator,
      near.denominator,
    )
  }
}
