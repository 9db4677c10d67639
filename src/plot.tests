import ./helpers { Cuts, Spot, at, float_error, is_drawn_at, on_paper, outline, untangled }
import ./judging { judge }

fn plot_with_paint(paint: Region, margin: Length) -> Plot {
  Plot(Study { solvents: [], varnish: outline([(0, 0), (50, 0), (0, 50)]), paint }, margin)
}

fn sample() -> Plot { plot_with_paint(outline([(30, 10), (80, 10), (30, 60)]), 10) }

test "each attraction has its corner" {
  var plot = sample()
  plot.mark(at(0, 0), 'D')
  plot.mark(at(100, 0), 'P')
  plot.mark(at(0, 100), 'H')
  lines = copy plot.draw().lines().map(line => Text(line))
  expect lines[0].trim() == "0 /P\\ 100"
  expect lines[height].starts_with("100 /H") and lines[height].ends_with("D\\ 0")
  expect lines.all(line => line.size <= 80)
}

// An empty triangle, with a star at one point.
fn starred(point: Point) -> Text {
  var plot = Plot { shades: Map(), marks: Map() }
  plot.mark(point, '*')
  plot.draw()
}

test "each number on a sloping side is the share of the point beside it" {
  share = each(0..=10) * 10
  expect starred(at(teas.Figure(share), 0)).contains("*\\ {share}\n")
  on_the_left = starred(at(teas.Figure(100 - share), teas.Figure(share)))
  expect on_the_left.lines().any(line => line.trim_start().starts_with("{share} /*"))
}

test "each number on the base is the share of the point above its tick" {
  share = each(0..=10) * 10
  drawing = starred(at(0, teas.Figure(100 - share)))
  [.., base, ticks, numbers, _] = drawing.lines() else panic("the drawing is too short")
  column = base.find('*') else panic("the star isn't on the base")
  expect ticks[column] == '+' and ticks.count("+") == 11
  expect numbers[..column + 1].ends_with(" {share}")
}

test "the sides have no other numbers, and each is named for its attraction" {
  drawing = starred(at(30, 30))
  lines = drawing.lines()
  expect drawing.words().filter(word => word.to_int() is not none).size == 33
  expect lines[14].words().list() == ["hydrogen", "bonding", "/", "\\", "polar"]
  expect lines[33].trim() == "dispersion"
}

test "the regions, their overlap and the margin are shaded" {
  plot = sample()
  points = [at(10, 10), at(23, 20), at(33, 12), at(50, 30), at(10, 80)]
  expect points.map(point => plot.symbol_at(cell_of(point))) == ['.', ':', '#', 'x', ' ']
}

// No point of the strip is more than 4.34 from the paint, but some of its cells' centers are.
test "varnish that's all within the margin is never drawn as clear of the paint" {
  varnish = outline([(21.6, 28.4), (21.6, 48.4), (22, 48), (22, 28)])
  paint = outline([(17, 13), (17, 73), (0, 90), (0, 30)])
  drawing = Plot(Study { solvents: [], varnish, paint }, 5).draw()
  expect drawing.has(':') and not drawing.has('.')
}

// Its lowest edge runs along the border between two rows.
test "a margin of 0 shades nothing" {
  expect not plot_with_paint(outline([(15, 10), (60, 10), (15, 55)]), 0).draw().has(':')
}

test "a region that's smaller than a cell still shows" {
  speck = outline([(61.5, 20), (61.6, 20), (61.5, 20.1)])
  expect plot_with_paint(speck, 0).draw().count("x") == 1
  paint = outline([(0, 0), (10, 0), (0, 10)])
  expect Plot(Study { solvents: [], varnish: speck, paint }, 0).draw().count(".") == 1
}

test "the first mark in a cell stays, and stands for the later ones" {
  var plot = sample()
  plot.mark(at(20, 20), 'A')
  plot.mark(at(20.1, 20), 'B')
  expect plot.shown_at(at(20, 20)) == 'A' and plot.shown_at(at(20.1, 20)) == 'A'
  expect plot.draw().contains("A") and not plot.draw().contains("B")
}

test "every point is drawn, within a cell of where it is on paper" (cuts: Cuts) {
  drawing = starred(cuts.point())
  lines = drawing.lines()
  line = lines.find_where(each => each.has('*')) else panic("the mark is missing")
  column = lines[line].find('*') else panic("it was just found")
  expect is_drawn_at(cuts.point(), line, column)
}

// Whether the segment enters the cell's rectangle on paper, when that's grown on each side by
// `slack`. A cell at the end of a row also stands for whatever is beyond it.
fn enters_cell(start: Spot, end: Spot, cell: Cell, slack: F64) -> Bool {
  row_height = 50.0 * F64(3).sqrt() / 30.0
  bottom = (F64(cell.row) - 0.5) * row_height - slack
  top = (F64(cell.row) + 0.5) * row_height + slack
  is_first = cell.column == first_column(cell.row)
  is_last = cell.column == last_column(cell.row)
  left = if is_first { -1.0 } else { (F64(cell.column) - 0.5) / 0.7 - slack }
  right = if is_last { 101.0 } else { (F64(cell.column) + 0.5) / 0.7 + slack }
  sides = [(left, bottom), (left, top), (right, bottom), (right, top)].map(
    ((x, y)) => (end.x - start.x) * (y - start.y) - (end.y - start.y) * (x - start.x)
  )
  max(start.x, end.x) >= left
    and min(start.x, end.x) <= right
    and max(start.y, end.y) >= bottom
    and min(start.y, end.y) <= top
    and sides.any(turn => turn >= 0.0)
    and sides.any(turn => turn <= 0.0)
}

// Where the outline only touches a cell's border, either answer will do.
fn check_outline_cells(region: Region) {
  cells = outline_cells(region)
  spots = region.corners.map(corner => on_paper(corner))
  edges = List.filled_by(spots.size, n => (spots[n], spots[(n + 1) % spots.size]))
  for row in 0..=height {
    for column in first_column(row)..=last_column(row) {
      cell = Cell { row, column }
      slack = if cells.has(cell) { float_error } else { -float_error }
      expect cells.has(cell) == edges.any(((start, end)) => enters_cell(start, end, cell, slack))
    }
  }
}

test "a cell is shaded even if the outline only cuts its corner" {
  region = outline([(5, 5), (61, 12), (23, 70)])
  expect plot_with_paint(region, 0).symbol_at(Cell { row: 4, column: 60 }) == '#'
  check_outline_cells(region)
}

test "an outline shades the cells that it passes through, and no others" (corners: [Cuts; 3]) {
  check_outline_cells(untangled(corners.map(corner => corner.point())))
}

// This may be many cells wide, and still leaves some of the triangle clear.
type ShadedMargin = Length where it <= 20

type Offset = teas.Share where it < 2

// From a cell's center to its corners. One at the end of a row also stands for a column beyond it,
// and its center may have been moved onto the triangle's side.
const cell_reach = 1.62
const end_cell_reach = 3.2

// The varnish is the whole triangle, so each cell says only how it stands to the paint.
fn check_margin_cells(paint: Region, margin: Length, offset: Offset) {
  study = Study { solvents: [], varnish: outline([(0, 0), (100, 0), (0, 100)]), paint }
  plot = Plot(study, margin)

  // The points are 2 apart, and each line of them has both its ends on the triangle's sides.
  for line in 0..50 {
    polar = teas.Figure(2 * line) + offset
    for step in 0..=51 - line {
      point = at(polar, (teas.Figure(2 * step - 2) + offset).clamp(0, 100 - polar))
      if plot.symbol_at(cell_of(point)) == '.' {
        expect judge(study, point, margin) is :qualifies(_)
      }
    }
  }

  for cell, shade in plot.shades {
    if shade is not :margin { continue }
    is_end = cell.column == first_column(cell.row) or cell.column == last_column(cell.row)
    clearance = helpers.length_of(paint.distance_to_outline(center_of(cell)))
    expect clearance <= F64(margin) + if is_end { end_cell_reach } else { cell_reach }
  }
}

test "a cell is drawn as clear only if all of it is, and as margin only if it's near" (
  corners: [Cuts; 3],
  margin: ShadedMargin,
  offset: Offset,
) {
  check_margin_cells(untangled(corners.map(corner => corner.point())), margin, offset)
}
