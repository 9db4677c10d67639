// Places and distances on the Teas triangle. They're exact, so rounding never decides which side
// of a margin a mixture is on.
part proofs/teas

// A figure as the user writes it.
pub type Figure = Decimal(2)
pub type Share = Figure where 0 <= it <= 100

// A length on the triangle, whose sides are 100 long.
pub type Length = Figure where 0 <= it <= 100, "has to be from 0 to 100"

pub data Shares { dispersion: Share, polar: Share, hydrogen: Share }
  where dispersion + polar + hydrogen == 100

// A tick is a ten-thousandth of a share, so a whole percentage of any Share is a whole number of
// ticks.
pub const ticks_per_hundredth = 100
pub const side = 1_000_000
pub type Ticks = Int where 0 <= it <= side

// A number of ticks, as a share.
type Exact = Decimal(4)

pub data Point { dispersion: Ticks, polar: Ticks, hydrogen: Ticks }
  where dispersion + polar + hydrogen == side

pub fn Shares.point(self) -> Point {
  claim result.dispersion == 100 * @dispersion.units
  claim result.polar == 100 * @polar.units and result.hydrogen == 100 * @hydrogen.units

  Point {
    dispersion: @dispersion.units * ticks_per_hundredth,
    polar: @polar.units * ticks_per_hundredth,
    hydrogen: @hydrogen.units * ticks_per_hundredth,
  }
}

// A half is rounded up.
pub fn nearest_figure(ticks: Ticks) -> Figure {
  claim -50 <= ticks - 100 * result.units < 50

  Figure.units((ticks + ticks_per_hundredth / 2) / ticks_per_hundredth)
}

// As in an input file: "36 18 46".
pub Point is Shown {
  fn text(self) -> Text {
    [@dispersion, @polar, @hydrogen]
      .map(ticks => Exact.units(ticks).text().without_trailing_zeros())
      .join(" ")
  }
}

// A distance in ticks, whose square is numerator / denominator. The ranges let two of them be
// compared in an i128.
pub data Distance { numerator: Numerator, denominator: Denominator }
pub type Numerator = i128 where 0 <= it <= 12_000_000_000_000_000_000_000_000
pub type Denominator = Int where 1 <= it <= 12_000_000_000_000

pub fn Distance.of(length: Length) -> Distance {
  ticks = length.units * ticks_per_hundredth
  Distance { numerator: ticks * ticks, denominator: 1 }
}

pub spec fn is_farther(a: Distance, b: Distance) -> Bool {
  a.numerator * b.denominator > b.numerator * a.denominator
}

pub fn Distance.exceeds(self, other: Distance) -> Bool {
  claim result == is_farther(self, other)

  @numerator * other.denominator > other.numerator * @denominator
}

pub fn Distance.rounded_down(self) -> Figure {
  spec ticks = result.units * 100
  claim ticks >= 0 and ticks * ticks * @denominator <= @numerator
  claim @numerator < (ticks + 100) * (ticks + 100) * @denominator

  Figure.units(Int(@numerator / @denominator).isqrt() / ticks_per_hundredth)
}

// Twice the dot product of the steps from `origin` to `a` and to `b`. The triangle's axes meet at
// 60 degrees, which is where the mixed terms come from.
fn doubled_dot(origin: Point, a: Point, b: Point) -> Int {
  a_polar = a.polar - origin.polar
  a_hydrogen = a.hydrogen - origin.hydrogen
  b_polar = b.polar - origin.polar
  b_hydrogen = b.hydrogen - origin.hydrogen
  2 * a_polar * b_polar + a_polar * b_hydrogen + a_hydrogen * b_polar + 2 * a_hydrogen * b_hydrogen
}

fn squared_distance(a: Point, b: Point) -> Int {
  polar = b.polar - a.polar
  hydrogen = b.hydrogen - a.hydrogen
  polar * polar + polar * hydrogen + hydrogen * hydrogen
}

pub data Edge { start: Point, end: Point }

// Positive if the point is to the left of the edge's line, negative if it's to the right, and 0 if
// it's on it. Its size is in proportion to the area of the triangle that they make.
pub fn Edge.turn(self, point: Point) -> Int {
  (@end.polar - @start.polar) * (point.hydrogen - @start.hydrogen)
    - (@end.hydrogen - @start.hydrogen) * (point.polar - @start.polar)
}

// A place along an edge, `part / whole` of the way from its start to its end.
pub data Fraction { part: Int, whole: Int } where 0 <= part <= whole, whole >= 1

// On paper, a point is at x = dispersion + polar / 2 and y = polar * sqrt(3) / 2. This is the
// square of what a ruler measures from `point` to a place along the edge, times (2 * whole)^2 so
// that it's a whole number.
pub spec fn ruler(point: Point, edge: Edge, place: Fraction) -> Int {
  dispersion = place.whole * (point.dispersion - edge.start.dispersion)
    - place.part * (edge.end.dispersion - edge.start.dispersion)
  polar = place.whole * (point.polar - edge.start.polar)
    - place.part * (edge.end.polar - edge.start.polar)
  (2 * dispersion + polar) * (2 * dispersion + polar) + 3 * polar * polar
}

pub spec fn ruler_between(a: Point, b: Point) -> Int {
  ruler(a, Edge { start: b, end: b }, Fraction { part: 0, whole: 1 })
}

// A ruler measures no more than `length` between the two.
pub spec fn are_within(a: Point, b: Point, length: Length) -> Bool {
  ticks = length.units * 100
  ruler_between(a, b) <= 4 * ticks * ticks
}

pub fn Point.is_within(self, length: Length, other: Point) -> Bool {
  claim result == are_within(self, other, length)

  ticks = length.units * ticks_per_hundredth
  squared_distance(self, other) <= ticks * ticks
}

// Positive if the ruler measures more than `distance`, and 0 if it measures just that.
pub spec fn excess(point: Point, edge: Edge, place: Fraction, distance: Distance) -> Int {
  ruler(point, edge, place) * distance.denominator
    - 4 * place.whole * place.whole * distance.numerator
}

pub spec fn is_no_nearer(point: Point, edge: Edge, distance: Distance) -> Bool {
  every place: Fraction { excess(point, edge, place, distance) >= 0 }
}

pub spec fn is_nearest(point: Point, edge: Edge, distance: Distance) -> Bool {
  is_no_nearer(point, edge, distance)
    and any place: Fraction { excess(point, edge, place, distance) == 0 }
}

// The distance to the nearest point of the edge, which may be between its ends.
pub fn Edge.distance_to(self, point: Point) -> Distance {
  claim is_nearest(point, self, result)

  along = doubled_dot(@start, @end, point)
  squared_length = squared_distance(@start, @end)
  if along <= 0 {
    to_start = Distance { numerator: squared_distance(@start, point), denominator: 1 }
    proof start_is_nearest(point, self, to_start)
    return to_start
  }

  if along >= 2 * squared_length {
    to_end = Distance { numerator: squared_distance(@end, point), denominator: 1 }
    proof end_is_nearest(point, self, to_end)
    return to_end
  }

  turn = i128(@turn(point))
  proof foot_fits(point, self)
  to_line = Distance { numerator: 3 * turn * turn, denominator: 4 * squared_length }
  proof foot_is_nearest(point, self, to_line)
  to_line
}
