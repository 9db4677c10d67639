import ./helpers { Cuts, at, is_drawn_at, outline, shares }
import ./printed { Table, read_rows }
import ./teas { Figure, Shares }

// The report on neat solvents with these figures. The varnish is nearly the whole triangle, and the
// paint is at its hydrogen bonding corner. `patched` are the positions of the solvents that have
// had a patch.
fn render_neat(figures: [Shares], top: ladder.Limit, patched: [Int] = []) -> Text {
  study = Study {
    solvents: List.filled_by(figures.size, n => Solvent { name: "No. {n}", shares: figures[n] }),
    varnish: outline([(0, 0), (95, 0), (0, 95)]),
    paint: outline([(0, 90), (10, 90), (0, 100)]),
    patches: patched.map(solvent => Blend { parts: [blends.Part { solvent, percent: 100 }] }),
  }

  plan = Plan { step: 100, max_ingredients: 1 }
  render(study, 0, plan, ladder.search(study, 0, plan, top))
}

// Each mark in the tables is drawn within a cell of where its row's shares are on paper.
fn check_marks_are_drawn(report: Str) {
  lines = report.lines()
  for row in read_rows(report, :solvents) + read_rows(report, :candidates) {
    mark = row.cell("Mark")[0]
    point = at(read_share(row.cell("Polar")), read_share(row.cell("Hydr.")))
    var is_drawn = false
    for line in 0..=30 {
      for column, symbol in lines[line].bytes {
        if symbol == mark and is_drawn_at(point, line, column) { is_drawn = true }
      }
    }

    expect is_drawn
  }
}

fn read_share(word: Str) -> Figure { Figure.read(word) else panic("{word} isn't a figure") }

fn marks_in(report: Str, wanted: Table) -> Text {
  read_rows(report, wanted).map(row => row.cell("Mark")).join("")
}

// Each is in a cell of its own, and has less clearance than the one before it.
fn in_a_row(count: Size) -> List<Shares> { List.filled_by(count, n => shares(0, Figure(3 * n))) }

test "ranks after 9 are marked with a star" {
  report = render_neat(in_a_row(12), 11)
  expect marks_in(report, :candidates) == "123456789**"
  expect marks_in(report, :solvents) == "123456789**L"
  check_marks_are_drawn(report)
}

test "solvents are lettered without X, and those after 25 are marked with an at sign" {
  report = render_neat(in_a_row(27), 1)
  expect marks_in(report, :solvents) == "1BCDEFGHIJKLMNOPQRSTUVWYZ@@"
  check_marks_are_drawn(report)
}

test "a cell shows its best candidate, or else its first solvent" {
  report = render_neat([shares(0, 0.1), shares(0, 0), shares(0, 50), shares(0, 50.1)], 2)
  expect marks_in(report, :candidates) == "11"
  expect marks_in(report, :solvents) == "11CC"
}

test "patches are lettered like solvents, but in lower case" {
  letters = "abcdefghijklmnopqrstuvwyz@@"
  report = render_neat(in_a_row(28), 1, List.filled_by(27, n => n + 1))
  expect marks_in(report, :candidates) == "1"
  expect marks_in(report, :patches) == letters
  expect marks_in(report, :solvents) == "1{letters}"
  expect report.lines()[30].replace(".", "").contains("@@zywvutsrqponmlkjihgfedcba1")
}

test "a candidate hides a patch, and the first patch hides later ones and solvents" {
  figures = [shares(0, 0.1), shares(0, 0), shares(0, 50), shares(0, 50.1), shares(0, 70)]
  report = render_neat(figures, 1, [1, 3, 2, 3])
  expect marks_in(report, :candidates) == "1"
  expect marks_in(report, :patches) == "1bbb"
  expect marks_in(report, :solvents) == "11bbE"
}

test "every mark in the tables is on the plot, where its shares put it" (figures: [Cuts; 12]) {
  report = render_neat(figures.map(each => each.shares()), 10)
  expect read_rows(report, :solvents).size == 12
  check_marks_are_drawn(report)
}

test "the key names each shade" {
  expect render_neat(in_a_row(1), 1)
    .lines()
    .has(". varnish, clear of paint   : varnish, in the margin   # varnish and paint   x paint")
}
