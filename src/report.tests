import ./helpers { Cuts, at, on_paper, outline, shares }
import ./input
import ./teas { Figure, Shares }

// The varnish is nearly the whole triangle, and the paint is at its hydrogen bonding corner.
// `patched` are the positions of the solvents that have been tried neat.
fn report_of(figures: [Shares], top: ladder.Limit, patched: [Int] = []) -> Text {
  study = Study {
    solvents: List.filled_by(figures.size, n => Solvent { name: "No. {n}", shares: figures[n] }),
    varnish: outline([(0, 0), (95, 0), (0, 95)]),
    paint: outline([(0, 90), (10, 90), (0, 100)]),
    patches: patched.map(solvent => Blend { parts: [blends.Part { solvent, percent: 100 }] }),
  }

  plan = Plan { step: 100, max_ingredients: 1 }
  render(study, 0, plan, ladder.search(study, 0, plan, top))
}

// The words of each row of the table whose heading ends this way.
fn table_rows(report: Str, heading: Str) -> List<List<Text>> {
  (_, some(rest)) = report.cut_text("{heading}\n") else return []
  (rows, _) = rest.cut_text("\n\n")
  rows.lines().map(row => row.words().map(word => Text(word)))
}

// Each mark in the tables is drawn within a cell of where its row's shares are on paper.
fn check_marks_are_drawn(report: Str) {
  lines = report.lines()
  listed = table_rows(report, "Solvent").map(row => (row[0][0], row[2][..], row[3][..]))
  ranked = table_rows(report, "By volume").map(row => (row[1][0], row[4][..], row[5][..]))
  for (mark, polar, hydrogen) in listed + ranked {
    spot = on_paper(at(read_share(polar), read_share(hydrogen)))
    var is_drawn = false
    for line in 0..=30 {
      for column, symbol in lines[line].bytes {
        is_near = (F64(column - 5) - spot.x * 0.7).abs() <= 1.1
          and (F64(30 - line) - spot.y / 86.6025 * 30.0).abs() <= 0.501
        if symbol == mark and is_near { is_drawn = true }
      }
    }

    expect is_drawn
  }
}

fn read_share(word: Str) -> Figure { Figure.read(word) else panic("{word} isn't a figure") }

// Each is in a cell of its own, and has less clearance than the one before it.
fn in_a_row(count: Size) -> List<Shares> { List.filled_by(count, n => shares(0, Figure(3 * n))) }

test "ranks after 9 are marked with a star" {
  report = report_of(in_a_row(12), 11)
  expect table_rows(report, "By volume").map(row => row[1][..]).join("") == "123456789**"
  expect table_rows(report, "Solvent").map(row => row[0][..]).join("") == "123456789**L"
  check_marks_are_drawn(report)
}

test "solvents are lettered without X, and those after 25 are marked with an at sign" {
  report = report_of(in_a_row(27), 1)
  expect table_rows(report, "Solvent").map(row => row[0][..]).join("")
    == "1BCDEFGHIJKLMNOPQRSTUVWYZ@@"
  check_marks_are_drawn(report)
}

test "a cell shows its best candidate, or else its first solvent" {
  report = report_of([shares(0, 0.1), shares(0, 0), shares(0, 50), shares(0, 50.1)], 2)
  expect table_rows(report, "By volume").map(row => row[1][..]).join("") == "11"
  expect table_rows(report, "Solvent").map(row => row[0][..]).join("") == "11CC"
}

// The marks of the candidates, the patches and the solvents.
fn marks_in(report: Str) -> List<Text> {
  (before, some(list)) = report.cut_text("Tried ") else panic("every report has a summary")
  [
    table_rows(list, "By volume").map(row => row[1][..]).join(""),
    table_rows(before, "By volume").map(row => row[0][..]).join(""),
    table_rows(before, "Solvent").map(row => row[0][..]).join(""),
  ]
}

test "patches are lettered like solvents, but in lower case" {
  letters = "abcdefghijklmnopqrstuvwyz@@"
  report = report_of(in_a_row(28), 1, List.filled_by(27, n => n + 1))
  expect marks_in(report) == ["1", letters, "1{letters}"]
  expect report.lines()[30].replace(".", "").contains("@@zywvutsrqponmlkjihgfedcba1")
}

test "a candidate hides a patch, and the first patch hides later ones and solvents" {
  figures = [shares(0, 0.1), shares(0, 0), shares(0, 50), shares(0, 50.1), shares(0, 70)]
  expect marks_in(report_of(figures, 1, [1, 3, 2, 3])) == ["1", "1bbb", "11bbE"]
}

test "every mark in the tables is on the plot, where its shares put it" (figures: [Cuts; 12]) {
  report = report_of(figures.map(each => each.shares()), 10)
  expect table_rows(report, "Solvent").size == 12
  check_marks_are_drawn(report)
}

test "the key names each shade" {
  expect report_of(in_a_row(1), 1)
    .lines()
    .has(". varnish, clear of paint   : varnish, in the margin   # varnish and paint   x paint")
}

// Pieces of names, most of which are also pieces of a recipe.
table Piece | text: Str {
  word      | "Ethanol"
  space     | " "
  plus      | "+"
  joiner    | " + "
  percent   | "10% "
  quote     | "\""
}

// Reads a recipe as a person would, for whom any plus outside quotes begins another ingredient.
fn read_recipe(text: Str) -> List<(Text, Text)> {
  var ingredients: List<Text> = [""], is_quoted = false
  for char in text.chars {
    if char == '"' { is_quoted = not is_quoted }
    if char == '+' and not is_quoted {
      ingredients.push("")
    } else {
      ingredients[ingredients.size - 1].push_char(char)
    }
  }

  ingredients.map(ingredient => {
    (percent, name) = ingredient.trim().cut_text("% ")
    (Text(percent), unquoted(name else ""))
  })
}

fn unquoted(name: Str) -> Text {
  inner = name.strip_prefix("\"")?.strip_suffix("\"") else return Text(name)
  inner.replace("\"\"", "\"")
}

test "a recipe reads as its own ingredients, whatever they're called" (pieces: [List<Piece>; 3]) {
  names = pieces.map(name => Text(name.map(piece => piece.text).join("").trim()))
  if names.any(name => name.is_empty()) { return }  // The input refuses a solvent with no name.

  solvents = names.map(name => Solvent { name, shares: shares(0, 0) })
  percents = [20, 30, 50]
  blend = Blend { parts: List.filled_by(3, n => blends.Part { solvent: n, percent: percents[n] }) }
  expect read_recipe(recipe(blend, solvents))
    == List.filled_by(3, n => ("{percents[n]}", copy names[n]))
}

test "a printed recipe is read back as the same patch" (pieces: [List<Piece>; 3]) {
  // A letter in the middle keeps the names distinct, and leaves either end to the pieces.
  shelf = List.filled_by(3, n => {
    words = pieces[n].map(piece => Text(piece.text))
    half = words.size / 2
    "{words[..half].join("")}{solvent_symbols[n..n + 1]}{words[half..].join("")} 100 0 0\n"
  })

  corners = "100 0 0\n0 100 0\n0 0 100\n"
  text = "[solvents]\n{shelf.join("")}[varnish]\n{corners}[paint]\n{corners}"
  percents = [20, 30, 50]
  blend = Blend { parts: List.filled_by(3, n => blends.Part { solvent: n, percent: percents[n] }) }
  printed = recipe(blend, input.parse(text).solvents)
  expect input.parse("{text}[patches]\n{printed}").patches == [blend]
}

// Every blend of these solvents qualifies.
fn input_with(names: [Text]) -> Text {
  shelf = names.map(name => "{name} 80 10 10\n").join("")
  "[varnish]\n100 0 0\n50 50 0\n50 0 50\n[paint]\n0 100 0\n20 80 0\n0 80 20\n[solvents]\n{shelf}"
}

// Pastes the whole list back as patches, and returns the report that it came from.
fn check_list_pastes_back(names: [Text], step: blends.Step) -> Text {
  study = input.parse(input_with(names))
  plan = Plan { step, max_ingredients: 3 }
  found = ladder.search(study, 0, plan, 10_000)
  report = render(study, 0, plan, found, 10)
  recipes = table_rows(report, "By volume").map(row => row[6..].join(" "))
  expect recipes.size >= names.size
  expect input.parse("{input_with(names)}[patches]\n{recipes.join("\n")}").patches
    == found.candidates.map(candidate => copy candidate.blend)
  report
}

fn chars_where(is_wanted: fn(Char) -> Bool) -> List<Char> {
  var chars = List<Char>()
  for code in 0..0x110000 {
    if Char.of(u32(code)) is some(char) and is_wanted(char) { chars.push(char) }
  }

  chars
}

test "the list pastes back with any invisible character in a name, and shows no sign of it" {
  unseen = chars_where(char => {
    (char is '\u{0}'..='\u{1f}' | '\u{7f}'..='\u{9f}' or unicode.is_default_ignorable(char))
      and not char.is_space()
  })

  names = unseen.map(char => "{char}N{char}o. {char} {Int(char)}{char}")
  expect not check_list_pastes_back(names, 100).contains("\u{fffd}")
}

test "the list pastes back with any character in a name that a terminal mustn't be sent" {
  unsafe = chars_where(char => char.is_unsafe_to_print() and not char.is_space())
  report = check_list_pastes_back(unsafe.map(char => "N{char}o. {Int(char)}"), 100)
  expect report.char_list().all(char => char == '\n' or not char.is_unsafe_to_print())
}

type Fragment = piece(Piece) | byte(u8) | any_char(Char) | hebrew | override | joiner

fn Fragment.spelled(self) -> Text {
  char: Char = match self {
    :piece(piece) => return piece.text
    :byte(code) => Char(code)
    :any_char(drawn) => drawn
    :hebrew => '\u{5d0}'
    :override => '\u{202e}'
    :joiner => '\u{200d}'
  }

  // These may end the line, and so can't be in a name.
  if char.is_space() or char == '#' { " " } else { "{char}" }
}

test "the list pastes back as the same mixtures, whatever the names" (drawn: [List<Fragment>; 3]) {
  names = List.filled_by(3, n => {
    parts = drawn[n].map(fragment => fragment.spelled())
    half = parts.size / 2
    "{parts[..half].join("")}No.{n}{parts[half..].join("")}"
  })

  _ = check_list_pastes_back(names, 25)
}

// Persian is misspelled without its non-joiners.
test "an invisible character that does no harm is printed as it was written" {
  name: Text = "Ethan{each("\u{ad}", "\u{200b}", "\u{200c}", "\u{200d}", "\u{fe0f}")}ol"
  expect check_list_pastes_back([copy name], 100).count(" {name}\n") == 3
}
