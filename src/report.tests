import ./helpers { Cuts, at, on_paper, outline, shares }
import ./teas { Figure, Shares }

// The varnish is nearly the whole triangle, and the paint is at its hydrogen bonding corner.
// `patched` are the positions of the solvents that have been tried neat.
fn report_of(figures: [Shares], top: ladder.Limit, patched: [Int] = []) -> Text {
  study = Study {
    solvents: List.filled_by(figures.size, n => Solvent { name: "No. {n}", shares: figures[n] }),
    varnish: outline([(0, 0), (95, 0), (0, 95)]),
    paint: outline([(0, 90), (10, 90), (0, 100)]),
    patches: patched.map(solvent => Blend { parts: [blends.Part { solvent, percent: 100 }] }),
  }

  plan = Plan { step: 100, max_ingredients: 1 }
  render(study, 0, plan, ladder.search(study, 0, plan, top))
}

// The words of each row of the table whose heading ends this way.
pub fn table_rows(report: Str, heading: Str) -> List<List<Text>> {
  (_, some(rest)) = report.cut_text("{heading}\n") else return []
  (rows, _) = rest.cut_text("\n\n")
  rows.lines().map(row => row.words().map(word => Text(word)))
}

// Each mark in the tables is drawn within a cell of where its row's shares are on paper.
fn check_marks_are_drawn(report: Str) {
  lines = report.lines()
  listed = table_rows(report, "Solvent").map(row => (row[0][0], row[2][..], row[3][..]))
  ranked = table_rows(report, "By volume").map(row => (row[1][0], row[4][..], row[5][..]))
  for (mark, polar, hydrogen) in listed + ranked {
    spot = on_paper(at(read_share(polar), read_share(hydrogen)))
    var is_drawn = false
    for line in 0..=30 {
      for column, symbol in lines[line].bytes {
        is_near = (F64(column - 5) - spot.x * 0.7).abs() <= 1.1
          and (F64(30 - line) - spot.y / 86.6025 * 30.0).abs() <= 0.501
        if symbol == mark and is_near { is_drawn = true }
      }
    }

    expect is_drawn
  }
}

fn read_share(word: Str) -> Figure { Figure.read(word) else panic("{word} isn't a figure") }

// Each is in a cell of its own, and has less clearance than the one before it.
fn in_a_row(count: Size) -> List<Shares> { List.filled_by(count, n => shares(0, Figure(3 * n))) }

test "ranks after 9 are marked with a star" {
  report = report_of(in_a_row(12), 11)
  expect table_rows(report, "By volume").map(row => row[1][..]).join("") == "123456789**"
  expect table_rows(report, "Solvent").map(row => row[0][..]).join("") == "123456789**L"
  check_marks_are_drawn(report)
}

test "solvents are lettered without X, and those after 25 are marked with an at sign" {
  report = report_of(in_a_row(27), 1)
  expect table_rows(report, "Solvent").map(row => row[0][..]).join("")
    == "1BCDEFGHIJKLMNOPQRSTUVWYZ@@"
  check_marks_are_drawn(report)
}

test "a cell shows its best candidate, or else its first solvent" {
  report = report_of([shares(0, 0.1), shares(0, 0), shares(0, 50), shares(0, 50.1)], 2)
  expect table_rows(report, "By volume").map(row => row[1][..]).join("") == "11"
  expect table_rows(report, "Solvent").map(row => row[0][..]).join("") == "11CC"
}

// The marks of the candidates, the patches and the solvents.
fn marks_in(report: Str) -> List<Text> {
  (before, some(list)) = report.cut_text("Tried ") else panic("every report has a summary")
  [
    table_rows(list, "By volume").map(row => row[1][..]).join(""),
    table_rows(before, "By volume").map(row => row[0][..]).join(""),
    table_rows(before, "Solvent").map(row => row[0][..]).join(""),
  ]
}

test "patches are lettered like solvents, but in lower case" {
  letters = "abcdefghijklmnopqrstuvwyz@@"
  report = report_of(in_a_row(28), 1, List.filled_by(27, n => n + 1))
  expect marks_in(report) == ["1", letters, "1{letters}"]
  expect report.lines()[30].replace(".", "").contains("@@zywvutsrqponmlkjihgfedcba1")
}

test "a candidate hides a patch, and the first patch hides later ones and solvents" {
  figures = [shares(0, 0.1), shares(0, 0), shares(0, 50), shares(0, 50.1), shares(0, 70)]
  expect marks_in(report_of(figures, 1, [1, 3, 2, 3])) == ["1", "1bbb", "11bbE"]
}

test "every mark in the tables is on the plot, where its shares put it" (figures: [Cuts; 12]) {
  report = report_of(figures.map(each => each.shares()), 10)
  expect table_rows(report, "Solvent").size == 12
  check_marks_are_drawn(report)
}

test "the key names each shade" {
  expect report_of(in_a_row(1), 1)
    .lines()
    .has(". varnish, clear of paint   : varnish, in the margin   # varnish and paint   x paint")
}
