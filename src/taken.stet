// The places on the triangle that new mixtures have to keep away from.
import ./teas { Length, Point, are_within }

// Millions of blends may be compared with a long list, so the places are filed in a grid.
pub type Taken { pub readonly spacing: Length, cells: Map<Cell, List<Point>> }
  claim every cell, places in @cells {
    every place in places { cell_of(place, @spacing) == cell }
  }

data Cell { polar: Int, hydrogen: Int }

// No share changes by as much as twice the distance moved, so places that are within the spacing
// are in the same cell or in adjoining ones.
fn cell_of(point: Point, spacing: Length) -> Cell {
  width = 2 * spacing.units * teas.ticks_per_hundredth + 1
  Cell { polar: point.polar / width, hydrogen: point.hydrogen / width }
}

pub spec fn Taken.has(self, place: Point) -> Bool {
  @cells.get(cell_of(place, @spacing)) is some(places) and places.has(place)
}

pub fn Taken.new(spacing: Length) -> Taken {
  claim result.spacing == spacing
  claim every place: Point { not result.has(place) }

  Taken { spacing, cells: Map() }
}

pub fn Taken.add(edit self, added: Point) {
  claim @spacing == old @spacing
  claim every place: Point { @has(place) == ((old self).has(place) or place == added) }

  @cells.get_or_insert(cell_of(added, @spacing), []).push(added)
}

pub fn Taken.is_near(self, point: Point) -> Bool {
  claim result == any place: Point { @has(place) and are_within(point, place, @spacing) }

  home = cell_of(point, @spacing)
  for polar in home.polar - 1..home.polar + 2 {
    for hydrogen in home.hydrogen - 1..home.hydrogen + 2 {
      places = @cells.get(Cell { polar, hydrogen }) else continue
      if places.any(place => point.is_within(@spacing, place)) { return true }
    }
  }

  false
}
