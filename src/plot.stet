// Draws the triangle in characters: polar at the top, hydrogen bonding at the bottom left and
// dispersion at the bottom right.
import ./region { Region }
import ./study { Study }
import ./teas { Length, Point, side }

// A character is about twice as tall as it's wide, so these look equilateral, and fit in 80
// columns with their labels. Both divide by 10, so that the labels fall on whole cells.
const height = 30
const width = 70
const rows_per_label = height / 10
const columns_per_label = width / 10
const left_gutter = 5

// Row 0 is the base.
data Cell { row: Int, column: Int }

pub table Shade | symbol: Char | meaning: Str {
  varnish       | '.'          | "varnish, clear of paint"
  margin        | ':'          | "varnish, in the margin"
  both          | '#'          | "varnish and paint"
  paint         | 'x'          | "paint"
}

table shade_of(in_varnish: Bool, in_paint: Bool, is_near_paint: Bool) -> Shade? {
  true  | true  | _     => :both
  true  | false | true  => :margin
  true  | false | false => :varnish
  false | true  | _     => :paint
  false | false | _     => none
}

pub type Plot { shades: Map<Cell, Shade>, marks: Map<Cell, Char> }

// A cell counts as part of a region if the outline passes through it, so that a thin region can't
// vanish between the cells' centers. Likewise, it's in the margin if any of it is.
pub fn Plot.new(study: Study, margin: Length) -> Plot {
  varnish_outline = outline_cells(study.varnish)
  paint_outline = outline_cells(study.paint)
  var shades = Map<Cell, Shade>()
  for row in 0..=height {
    for column in first_column(row)..=last_column(row) {
      cell = Cell { row, column }
      center = center_of(cell)
      shade = shade_of(
        varnish_outline.has(cell) or study.varnish.contains(center),
        paint_outline.has(cell) or study.paint.contains(center),
        bounds_of(cell).gap_to(study.paint) <= F64(margin),
      )
      if shade is some(found) { shades[cell] = found }
    }
  }

  Plot { shades, marks: Map() }
}

// Marks the point's cell unless it has a mark already.
pub fn Plot.mark(edit self, point: Point, symbol: Char) {
  _ = @marks.get_or_insert(cell_of(point), symbol)
}

// What's drawn in the point's cell.
pub fn Plot.shown_at(self, point: Point) -> Char { @symbol_at(cell_of(point)) }

pub fn Plot.draw(self) -> Text {
  var drawing = ""
  for row in reverse 0..=height {
    polar = row * 100 / height
    is_labeled = row % rows_per_label == 0
    left = if is_labeled { "{100 - polar} /" } else { "/" }
    title = if row == height / 2 + 1 { "hydrogen bonding    " } else { "" }
    drawing.add((title + left).pad_start(left_gutter + first_column(row)))
    for column in first_column(row)..=last_column(row) {
      drawing.push_char(@symbol_at(Cell { row, column }))
    }

    drawing.add(if is_labeled { "\\ {polar}" } else { "\\" })
    drawing.add(if row == height / 2 + 1 { "    polar\n" } else { "\n" })
  }

  drawing + base_axis()
}

fn Plot.symbol_at(self, cell: Cell) -> Char {
  @marks.get(cell) else @shades.get(cell)?.symbol else ' '
}

fn base_axis() -> Text {
  gutter = " ".repeat(left_gutter)
  line = ("+" + "-".repeat(columns_per_label - 1)).repeat(10) + "+"
  var labels = "0"
  for share in 10..=100 by 10 { labels.add("{share}".pad_start(columns_per_label)) }
  title = "dispersion".pad_start(width / 2 + 5)
  "{gutter}{line}\n{gutter}{labels}\n{gutter}{title}\n"
}

fn first_column(row: Int) -> Int { nearest(row * width, 2 * height) }
fn last_column(row: Int) -> Int { width - first_column(row) }

fn nearest(numerator: Int, denominator: Int) -> Int {
  (2 * numerator + denominator) / (2 * denominator)
}

// Twice a point's distance from the triangle's left corner, as measured along the base.
fn doubled_across(point: Point) -> Int { 2 * point.dispersion + point.polar }

fn cell_of(point: Point) -> Cell {
  cell_at(nearest(point.polar * height, side), nearest(doubled_across(point) * width, 2 * side))
}

// Rounding the row can leave a point beside the triangle's sloping side, so it's moved back in.
fn cell_at(row: Int, column: Int) -> Cell {
  Cell { row, column: column.clamp(first_column(row), last_column(row)) }
}

// For a cell at the end of a row, whose center may be outside the triangle, this is on the side.
fn center_of(cell: Cell) -> Point {
  polar = cell.row * side / height
  dispersion = (cell.column * side / width - polar / 2).clamp(0, side - polar)
  Point { dispersion, polar, hydrogen: side - polar - dispersion }
}

fn outline_cells(region: Region) -> Set<Cell> {
  var cells = Set<Cell>()
  for index in 0..region.corners.size {
    edge = region.edge(index)
    (low, high) = if edge.start.polar <= edge.end.polar {
      (edge.start, edge.end)
    } else {
      (edge.end, edge.start)
    }

    for row in cell_of(low).row..=cell_of(high).row {
      (enters, leaves) = columns_in_row(low, high, row)
      for column in min(enters, leaves)..=max(enters, leaves) {
        _ = cells.add(cell_at(row, column))
      }
    }
  }

  cells
}

// The columns at which an edge enters a row and leaves it, on its way up from `low` to `high`.
fn columns_in_row(low: Point, high: Point, row: Int) -> (Int, Int) {
  if low.polar == high.polar { return (cell_of(low).column, cell_of(high).column) }
  (column_at_border(low, high, 2 * row - 1), column_at_border(low, high, 2 * row + 1))
}

// Where a rising edge is at `half_rows` above the base, or its nearer end if it doesn't get there.
fn column_at_border(low: Point, high: Point, half_rows: Int) -> Int {
  rise = 2 * height * (high.polar - low.polar)
  climbed = (half_rows * side - 2 * height * low.polar).clamp(0, rise)
  across = doubled_across(low) * (rise - climbed) + doubled_across(high) * climbed
  nearest(across * width, 2 * side * rise)
}

// A place on paper, where the triangle's sides are 100 long. A cell's corners fall between ticks,
// and may be beyond the triangle, so they can't be Points.
data Place { x: F64, y: F64 }

fn place_of(point: Point) -> Place {
  Place {
    x: F64(doubled_across(point)) * 50.0 / F64(side),
    y: F64(point.polar) * paper_height / F64(side),
  }
}

const paper_height = 50.0 * F64(3).sqrt()

fn Place.distance_to(self, other: Place) -> F64 { (other.x - @x).hypot(other.y - @y) }

fn Place.distance_to_edge(self, start: Place, end: Place) -> F64 {
  (dx, dy) = (end.x - start.x, end.y - start.y)
  along = (((@x - start.x) * dx + (@y - start.y) * dy) / (dx * dx + dy * dy)).clamp(0.0, 1.0)
  @distance_to(Place { x: start.x + along * dx, y: start.y + along * dy })
}

data Bounds { left: F64, right: F64, bottom: F64, top: F64 }

// A point on a border belongs to the cell above it or to its right. Moving the borders back by this
// much of a cell, which is far less than a tick, keeps rounding from deciding that.
const nudge = 0.000_000_1

// A cell at the end of a row also stands for what's beyond it, which is less than a column wide.
fn bounds_of(cell: Cell) -> Bounds {
  to_left = if cell.column == first_column(cell.row) { 1.5 } else { 0.5 }
  to_right = if cell.column == last_column(cell.row) { 1.5 } else { 0.5 }
  (column, row) = (F64(cell.column) - nudge, F64(cell.row) - nudge)
  Bounds {
    left: (column - to_left) * 100.0 / F64(width),
    right: (column + to_right) * 100.0 / F64(width),
    bottom: (row - 0.5) * paper_height / F64(height),
    top: (row + 0.5) * paper_height / F64(height),
  }
}

// The distance to an outline that doesn't pass through. It ends at a corner of one or the other.
fn Bounds.gap_to(self, region: Region) -> F64 {
  var gap = F64.infinity()
  for index in 0..region.corners.size {
    edge = region.edge(index)
    (start, end) = (place_of(edge.start), place_of(edge.end))
    facing = Place { x: start.x.clamp(@left, @right), y: start.y.clamp(@bottom, @top) }
    gap = min(gap, facing.distance_to(start))
    for (x, y) in [(@left, @bottom), (@left, @top), (@right, @bottom), (@right, @top)] {
      gap = min(gap, Place { x, y }.distance_to_edge(start, end))
    }
  }

  gap
}
