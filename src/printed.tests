// Reads a printed report back, as a person would. It shares no code with what writes the report,
// or with the program's own reader of recipes.
import ./blends { Solvent }
import ./teas { Point }

pub table Table | headings: Str {
  solvents      | "Mark  Disp.  Polar  Hydr.  Solvent"
  patches       | "Mark  Clearance  Disp.  Polar  Hydr.  Verdict  By volume"
  candidates    | "Rank  Mark  Clearance  Disp.  Polar  Hydr.  By volume"
}

// A row's cells, by their columns' headings.
pub type Row { cells: Map<Text, Text> }

// There are no rows if the report doesn't have this table.
pub fn read_rows(report: Str, wanted: Table) -> List<Row> {
  headings = wanted.headings.split_text("  ")
  lines = report.lines()
  top = lines.find_where(line => split_cells(line, headings.size) == headings) else return []
  var rows = List<Row>()
  for line in lines[top + 1..] {
    if line.is_empty() { break }
    texts = split_cells(line, headings.size)
    var cells = Map<Text, Text>()
    for column, heading in headings { cells[heading] = texts[column] }
    rows.push(Row { cells })
  }

  rows
}

// Cells are at least two spaces apart. The last runs to the line's end, whatever is in its names.
fn split_cells(line: Str, count: Size) -> List<Str> {
  var cells = List<Str>(), rest = line.trim_start()
  for _ in 1..count {
    (cell, after) = rest.cut_text("  ")
    cells.push(cell)
    rest = (after else "").trim_start()
  }

  cells + [rest]
}

pub fn Row.cell(self, heading: Str) -> Str {
  @cells.get(heading) else panic("the table has no {heading} column")
}

pub fn Row.figure(self, heading: Str) -> F64 { read_figure(@cell(heading)) }

pub fn Row.ingredients(self) -> List<(Int, Text)> { read_ingredients(@cell("By volume")) }

// The row's recipe, as a percentage for each solvent.
pub fn Row.recipe(self, solvents: [Solvent]) -> List<Int> {
  var recipe = List.filled(solvents.size, 0)
  for (percent, name) in @ingredients() {
    index = solvents.find_where(each => each.name == name) else panic("there's no {name}")
    recipe[index] += percent
  }

  recipe
}

// Each percentage and name. To a person, any plus outside quotes begins another ingredient.
pub fn read_ingredients(recipe: Str) -> List<(Int, Text)> {
  var pieces: List<Text> = [""], is_quoted = false
  for char in " {recipe} ".chars {
    if char == '"' { is_quoted = not is_quoted }
    if char == '+' and not is_quoted {
      pieces.push("")
    } else {
      pieces[pieces.size - 1].push_char(char)
    }
  }

  pieces.map(piece => {
    text = piece.strip_prefix(" ")?.strip_suffix(" ") else panic("a plus has a space on each side")
    (digits, some(name)) = text.cut_text("% ") else panic("{text} isn't an ingredient")
    percent = digits.to_int() else panic("{digits} isn't a percentage")
    expect digits == "{percent}"
    (percent, without_quotes(name))
  })
}

fn without_quotes(name: Str) -> Text {
  inner = name.strip_prefix("\"")?.strip_suffix("\"") else return Text(name)
  expect inner.has('+') or inner.has('"')
  inner.replace("\"\"", "\"")
}

// The corners on the report's line for this material, which has to count them.
pub fn read_outline(report: Str, material: Str) -> List<Point> {
  (_, some(rest)) = report.cut_text("\n{material} outline, ") else panic("it's in every report")
  (count, some(listed)) = rest.lines()[0].cut_text(" corners: ") else panic("it has a count")
  corners =
    listed.split_text(") (").map(corner => read_corner(corner.trim_chars("(").trim_chars(")")))
  expect count == "{corners.size}"
  corners
}

fn read_corner(text: Str) -> Point {
  ticks = text.words().map(word => {
    (read_figure(word) * 10_000.0).round().to_int() else panic("{word} isn't a share")
  })

  Point { dispersion: ticks[0], polar: ticks[1], hydrogen: ticks[2] }
}

fn read_figure(word: Str) -> F64 { word.to_float() else panic("{word} isn't a number") }
