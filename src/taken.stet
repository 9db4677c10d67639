// The places on the triangle that new mixtures have to keep away from.
import ./teas { Length, Point, are_within }

// Millions of blends may be compared with a long list, so the places are filed in a grid.
pub type Taken { pub readonly spacing: Length, cells: Map<Cell, List<Point>> }
  claim every cell, places in @cells {
    every place in places { cell_of(place, @spacing) == cell }
  }

data Cell { polar: Int, hydrogen: Int }

fn cell_of(point: Point, spacing: Length) -> Cell {
  width = 2 * spacing.units * teas.ticks_per_hundredth + 1
  Cell { polar: point.polar / width, hydrogen: point.hydrogen / width }
}

pub spec fn Taken.has(self, place: Point) -> Bool {
  @cells.get(cell_of(place, @spacing)) is some(places) and places.has(place)
}

pub fn Taken.new(spacing: Length) -> Taken {
  claim result.spacing == spacing
  claim every place: Point { not result.has(place) }

  Taken { spacing, cells: Map() }
}

pub fn Taken.add(edit self, added: Point) {
  claim @spacing == old @spacing
  claim every place: Point { @has(place) == ((old self).has(place) or place == added) }

  _ = @cells.get_or_insert(cell_of(added, @spacing), []).push_unique(added)
}

pub fn Taken.is_near(self, point: Point) -> Bool {
  claim result == any place: Point { @has(place) and are_within(point, place, @spacing) }

  home = cell_of(point, @spacing)
  prove every place: Point {
    if are_within(point, place, @spacing) { adjoin(home, cell_of(place, @spacing)) }
  } by {
    near_places_adjoin(point, place, @spacing)
  }

  // The point's own cell is the likeliest to have a place that's near.
  for polar in [home.polar, home.polar - 1, home.polar + 1] {
    for hydrogen in [home.hydrogen, home.hydrogen - 1, home.hydrogen + 1] {
      places = @cells.get(Cell { polar, hydrogen }) else continue
      if places.any(place => point.is_within(@spacing, place)) { return true }
    }
  }

  false
}

spec fn adjoin(a: Cell, b: Cell) -> Bool {
  -1 <= a.polar - b.polar <= 1 and -1 <= a.hydrogen - b.hydrogen <= 1
}

// No share changes by more than twice the distance moved, which is less than a cell's width.
proof fn near_places_adjoin(a: Point, b: Point, spacing: Length) {
  require are_within(a, b, spacing)
  claim adjoin(cell_of(a, spacing), cell_of(b, spacing))

  spec reach = 200 * spacing.units
  spec polar = a.polar - b.polar
  spec hydrogen = a.hydrogen - b.hydrogen

  // The ruler's square is a sum of two squares, whichever side is taken as the base.
  prove teas.ruler_between(a, b)
    == (2 * hydrogen + polar) * (2 * hydrogen + polar) + 3 * polar * polar

  // This second form is the one that bounds the hydrogen share.
  prove teas.ruler_between(a, b)
    == (2 * polar + hydrogen) * (2 * polar + hydrogen) + 3 * hydrogen * hydrogen
  quotients_adjoin(a.polar, b.polar, 2 * hydrogen + polar, reach)
  quotients_adjoin(a.hydrogen, b.hydrogen, 2 * polar + hydrogen, reach)
}

proof fn quotients_adjoin(a: Int, b: Int, across: Int, reach: Int) {
  require a >= 0, b >= 0, reach >= 0, across * across + 3 * (a - b) * (a - b) <= reach * reach
  claim -1 <= a / (reach + 1) - b / (reach + 1) <= 1

  prove -reach <= a - b <= reach
}
