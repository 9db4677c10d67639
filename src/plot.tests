import ./helpers { Cuts, at, on_paper, outline }

fn plot_with_paint(paint: Region, margin: Length) -> Plot {
  Plot(Study { solvents: [], varnish: outline([(0, 0), (50, 0), (0, 50)]), paint }, margin)
}

fn sample() -> Plot { plot_with_paint(outline([(30, 10), (80, 10), (30, 60)]), 10) }

test "each attraction has its corner" {
  var plot = sample()
  _ = plot.mark(at(0, 0), 'D')
  _ = plot.mark(at(100, 0), 'P')
  _ = plot.mark(at(0, 100), 'H')
  lines = copy plot.draw().lines().map(line => Text(line))
  expect lines[0].trim() == "0 /P\\ 100"
  expect lines[height].starts_with("100 /H") and lines[height].ends_with("D\\ 0")
  expect lines.all(line => line.size <= 80)
}

test "the regions, their overlap and the margin are shaded" {
  plot = sample()
  points = [at(10, 10), at(23, 20), at(33, 12), at(50, 30), at(10, 80)]
  expect points.map(point => plot.symbol_at(cell_of(point))) == ['.', ':', '#', 'x', ' ']
}

test "a region that's smaller than a cell still shows" {
  speck = outline([(61.5, 20), (61.6, 20), (61.5, 20.1)])
  expect plot_with_paint(speck, 0).draw().count("x") == 1
}

test "the first mark in a cell stays, and stands for the later ones" {
  var plot = sample()
  expect plot.mark(at(20, 20), 'A') == 'A'
  expect plot.mark(at(20.1, 20), 'B') == 'A'
  expect plot.draw().contains("A") and not plot.draw().contains("B")
}

test "every point is drawn, within a cell of where it is on paper" (cuts: Cuts) {
  var plot = Plot { shades: Map(), marks: Map() }
  _ = plot.mark(cuts.point(), '*')
  drawing = plot.draw()
  lines = drawing.lines()
  line = lines.find_where(each => each.has('*')) else panic("the mark is missing")
  column = lines[line].find('*') else panic("it was just found")
  spot = on_paper(cuts.point())
  expect (F64(column - 5) - spot.x * 0.7).abs() <= 1.1
  expect (F64(30 - line) - spot.y / 86.6025 * 30.0).abs() <= 0.501
}
