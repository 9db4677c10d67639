// Short ways to write test data, and a floating-point model of the triangle that shares no code
// with the program.
import ./blends { Blend, Part, Solvent }
import ./region { Region }
import ./teas { Figure, Length, Point, Share, Shares }

// The dispersion share is whatever is left.
pub fn shares(polar: Share, hydrogen: Share) -> Shares {
  Shares { dispersion: 100 - polar - hydrogen, polar, hydrogen }
}

pub fn at(polar: Share, hydrogen: Share) -> Point { shares(polar, hydrogen).point() }

// Generated values rarely total 100, so tests draw two cuts of the range instead.
pub data Cuts { first: Share, second: Share }

pub fn Cuts.shares(self) -> Shares {
  low = min(@first, @second)
  shares(low, max(@first, @second) - low)
}

pub fn Cuts.point(self) -> Point { @shares().point() }

// A place on a sheet of paper, on which the triangle's sides are 100 long.
pub data Spot { x: F64, y: F64 }

pub fn on_paper(point: Point) -> Spot {
  dispersion = F64(point.dispersion) / 10_000.0
  polar = F64(point.polar) / 10_000.0
  Spot { x: dispersion + polar / 2.0, y: polar * F64(3).sqrt() / 2.0 }
}

// Whether a character of the drawing is the one for this point. The triangle's base is on line 30,
// and runs from column 5 to column 75.
pub fn is_drawn_at(point: Point, line: Int, column: Int) -> Bool {
  max_lines_off = 0.501  // Half a line, and a little because the height below is rounded.
  max_columns_off = 1.1  // Half a column, and up to 0.6 more to stay inside a sloping side.
  spot = on_paper(point)
  (F64(column - 5) - spot.x * 0.7).abs() <= max_columns_off
    and (F64(30 - line) - spot.y / 86.6025 * 30.0).abs() <= max_lines_off
}

// How far off the model may be in a distance to an edge, or a place on paper. Most of that is for
// `measure_to_segment`, whose search stops within 5e-11.
pub const float_error = 0.000_000_001

// The same for `measure_between`. It has to be finer, since two points can be as little as 5e-11
// more than a spacing apart.
pub const spacing_error = 0.000_000_000_001

// Figures are shown to two decimal places.
pub const hundredth = 0.01

pub fn rounds_down_to(measured: F64, shown: F64) -> Bool {
  -float_error < measured - shown < hundredth + float_error
}

pub fn measure_between(a: Point, b: Point) -> F64 {
  (from, to) = (on_paper(a), on_paper(b))
  (to.x - from.x).hypot(to.y - from.y)
}

// Narrows in on the segment's nearest point, a third at a time.
pub fn measure_to_segment(from: Spot, start: Spot, end: Spot) -> F64 {
  var low = 0.0, high = 1.0
  for _ in 0..70 {
    third = (high - low) / 3.0
    if measure(from, start, end, low + third) < measure(from, start, end, high - third) {
      high -= third
    } else {
      low += third
    }
  }

  measure(from, start, end, low)
}

fn measure(from: Spot, start: Spot, end: Spot, fraction: F64) -> F64 {
  x = start.x + (end.x - start.x) * fraction - from.x
  y = start.y + (end.y - start.y) * fraction - from.y
  (x * x + y * y).sqrt()
}

pub fn length_of(distance: teas.Distance) -> F64 {
  (F64(distance.numerator) / F64(distance.denominator)).sqrt() / 10_000.0
}

pub fn outline(corners: [(Share, Share)]) -> Region {
  Region.new(corners.map(((polar, hydrogen)) => at(polar, hydrogen)))
}

// Points on a coarse grid, so that generated ones often line up or coincide.
pub type Tenths = Int where 0 <= it <= 10
pub data Coarse { first: Tenths, second: Tenths }

pub fn Coarse.shares(self) -> Shares {
  Cuts { first: Figure(@first * 10), second: Figure(@second * 10) }.shares()
}

pub fn Coarse.point(self) -> Point { @shares().point() }

// Makes a region by adding each corner that doesn't tangle the outline.
pub fn untangled(corners: [Point]) -> Region {
  var region = outline([(20, 20), (50, 20), (20, 50)])
  for corner in corners {
    for position in 0..region.corners.size {
      var tried = copy region.corners
      tried.insert(position, corner)
      region = Region.new(tried) catch _ { continue }
      break
    }
  }

  region
}

pub fn measure_to_outline(point: Point, corners: [Point]) -> F64 {
  var nearest = F64.infinity()
  for index, corner in corners {
    next = corners[(index + 1) % corners.size]
    nearest = min(nearest, measure_to_segment(on_paper(point), on_paper(corner), on_paper(next)))
  }

  nearest
}

// Seen from inside, a walk round the outline makes a full turn.
pub fn is_enclosed(point: Point, corners: [Point]) -> Bool {
  if measure_to_outline(point, corners) < float_error { return true }
  from = on_paper(point)
  var angle = 0.0
  for index, corner in corners {
    a = on_paper(corner)
    b = on_paper(corners[(index + 1) % corners.size])
    cross = (a.x - from.x) * (b.y - from.y) - (a.y - from.y) * (b.x - from.x)
    dot = (a.x - from.x) * (b.x - from.x) + (a.y - from.y) * (b.y - from.y)
    angle += cross.atan2(dot)
  }

  angle.abs() > 3.0  // It's near either 0 or 2 pi.
}

// Every way to share 100% among the solvents in steps, as one percentage for each solvent.
pub fn all_recipes(solvent_count: Int, step: Int, max_ingredients: Int) -> List<List<Int>> {
  var recipes: List<List<Int>> = [[]]
  for _ in 0..solvent_count {
    var longer = List<List<Int>>()
    for recipe in recipes {
      for percent in 0..=100 - recipe.sum() by step { longer.push(recipe + [percent]) }
    }

    recipes = longer
  }

  recipes.filter(recipe => recipe.sum() == 100 and recipe.count(n => n > 0) <= max_ingredients)
}

pub fn recipe_of(blend: Blend, solvent_count: Size) -> List<Int> {
  var recipe = List.filled(solvent_count, 0)
  for part in blend.parts { recipe[part.solvent] += part.percent }
  recipe
}

pub fn blend_of(recipe: [Int]) -> Blend {
  var parts = List<Part>()
  for solvent, percent in recipe {
    if percent > 0 { parts.push(Part { solvent, percent }) }
  }

  Blend { parts }
}

pub fn average(recipe: [Int], solvents: [Solvent]) -> Point {
  var polar = 0, hydrogen = 0
  for index, percent in recipe {
    polar += solvents[index].shares.point().polar * percent / 100
    hydrogen += solvents[index].shares.point().hydrogen * percent / 100
  }

  Point { dispersion: 1_000_000 - polar - hydrogen, polar, hydrogen }
}

pub type SmallLimit = Int where 1 <= it <= 40

// A larger margin would often leave nothing to list, and a larger spacing only a row or two.
pub type SmallMargin = Length where it <= 12
pub type SmallSpacing = Length where it <= 12

// Distances between blends of Coarse solvents are often whole, so these are often met exactly.
pub type WholeMargin = Int where 0 <= it <= 12
pub type WholeSpacing = Int where 0 <= it <= 12
