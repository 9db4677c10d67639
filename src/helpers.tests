// Short ways to write test data, and a floating-point model of the triangle that shares no code
// with the program.
import ./teas { Figure, Point, Share, Shares }

// The dispersion share is whatever is left.
pub fn shares(polar: Share, hydrogen: Share) -> Shares {
  Shares { dispersion: 100 - polar - hydrogen, polar, hydrogen }
}

pub fn at(polar: Share, hydrogen: Share) -> Point { shares(polar, hydrogen).point() }

// Generated values rarely total 100, so tests draw two cuts of the range instead.
pub data Cuts { first: Share, second: Share }

pub fn Cuts.shares(self) -> Shares {
  low = min(@first, @second)
  shares(low, max(@first, @second) - low)
}

pub fn Cuts.point(self) -> Point { @shares().point() }

// A place on a sheet of paper, on which the triangle's sides are 100 long.
pub data Spot { x: F64, y: F64 }

pub fn on_paper(point: Point) -> Spot {
  dispersion = F64(point.dispersion) / 10_000.0
  polar = F64(point.polar) / 10_000.0
  Spot { x: dispersion + polar / 2.0, y: polar * F64(3).sqrt() / 2.0 }
}

// Narrows in on the segment's nearest point, a third at a time.
pub fn measure_to_segment(from: Spot, start: Spot, end: Spot) -> F64 {
  var low = 0.0, high = 1.0
  for _ in 0..70 {
    third = (high - low) / 3.0
    if measure(from, start, end, low + third) < measure(from, start, end, high - third) {
      high -= third
    } else {
      low += third
    }
  }

  measure(from, start, end, low)
}

fn measure(from: Spot, start: Spot, end: Spot, fraction: F64) -> F64 {
  x = start.x + (end.x - start.x) * fraction - from.x
  y = start.y + (end.y - start.y) * fraction - from.y
  (x * x + y * y).sqrt()
}

pub fn length_of(distance: teas.Distance) -> F64 {
  (F64(distance.numerator) / F64(distance.denominator)).sqrt() / 10_000.0
}
