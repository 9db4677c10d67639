import ./helpers { Cuts, at, on_paper, outline, shares }
import ./input
import ./teas { Figure, Shares }

// The varnish is nearly the whole triangle, and the paint is at its hydrogen bonding corner.
// `patched` are the positions of the solvents that have been tried neat.
fn report_of(figures: [Shares], top: ladder.Limit, patched: [Int] = []) -> Text {
  study = Study {
    solvents: List.filled_by(figures.size, n => Solvent { name: "No. {n}", shares: figures[n] }),
    varnish: outline([(0, 0), (95, 0), (0, 95)]),
    paint: outline([(0, 90), (10, 90), (0, 100)]),
    patches: patched.map(solvent => Blend { parts: [blends.Part { solvent, percent: 100 }] }),
  }

  plan = Plan { step: 100, max_ingredients: 1 }
  render(study, 0, plan, ladder.search(study, 0, plan, top))
}

// The words of each row of the table whose heading ends this way.
fn table_rows(report: Str, heading: Str) -> List<List<Text>> {
  (_, some(rest)) = report.cut_text("{heading}\n") else return []
  (rows, _) = rest.cut_text("\n\n")
  rows.lines().map(row => row.words().map(word => Text(word)))
}

// Each mark in the tables is drawn within a cell of where its row's shares are on paper.
fn check_marks_are_drawn(report: Str) {
  lines = report.lines()
  listed = table_rows(report, "Solvent").map(row => (row[0][0], row[2][..], row[3][..]))
  ranked = table_rows(report, "By volume").map(row => (row[1][0], row[4][..], row[5][..]))
  for (mark, polar, hydrogen) in listed + ranked {
    spot = on_paper(at(read_share(polar), read_share(hydrogen)))
    var is_drawn = false
    for line in 0..=30 {
      for column, symbol in lines[line].bytes {
        is_near = (F64(column - 5) - spot.x * 0.7).abs() <= 1.1
          and (F64(30 - line) - spot.y / 86.6025 * 30.0).abs() <= 0.501
        if symbol == mark and is_near { is_drawn = true }
      }
    }

    expect is_drawn
  }
}

fn read_share(word: Str) -> Figure { Figure.read(word) else panic("{word} isn't a figure") }

// Each is in a cell of its own, and has less clearance than the one before it.
fn in_a_row(count: Size) -> List<Shares> { List.filled_by(count, n => shares(0, Figure(3 * n))) }

test "ranks after 9 are marked with a star" {
  report = report_of(in_a_row(12), 11)
  expect table_rows(report, "By volume").map(row => row[1][..]).join("") == "123456789**"
  expect table_rows(report, "Solvent").map(row => row[0][..]).join("") == "123456789**L"
  check_marks_are_drawn(report)
}

test "solvents are lettered without X, and those after 25 are marked with an at sign" {
  report = report_of(in_a_row(27), 1)
  expect table_rows(report, "Solvent").map(row => row[0][..]).join("")
    == "1BCDEFGHIJKLMNOPQRSTUVWYZ@@"
  check_marks_are_drawn(report)
}

test "a cell shows its best candidate, or else its first solvent" {
  report = report_of([shares(0, 0.1), shares(0, 0), shares(0, 50), shares(0, 50.1)], 2)
  expect table_rows(report, "By volume").map(row => row[1][..]).join("") == "11"
  expect table_rows(report, "Solvent").map(row => row[0][..]).join("") == "11CC"
}

// The marks of the candidates, the patches and the solvents.
fn marks_in(report: Str) -> List<Text> {
  (before, some(list)) = report.cut_text("Tried ") else panic("every report has a summary")
  [
    table_rows(list, "By volume").map(row => row[1][..]).join(""),
    table_rows(before, "By volume").map(row => row[0][..]).join(""),
    table_rows(before, "Solvent").map(row => row[0][..]).join(""),
  ]
}

test "patches are lettered like solvents, but in lower case" {
  letters = "abcdefghijklmnopqrstuvwyz@@"
  report = report_of(in_a_row(28), 1, List.filled_by(27, n => n + 1))
  expect marks_in(report) == ["1", letters, "1{letters}"]
  expect report.lines()[30].replace(".", "").contains("@@zywvutsrqponmlkjihgfedcba1")
}

test "a candidate hides a patch, and the first patch hides later ones and solvents" {
  figures = [shares(0, 0.1), shares(0, 0), shares(0, 50), shares(0, 50.1), shares(0, 70)]
  expect marks_in(report_of(figures, 1, [1, 3, 2, 3])) == ["1", "1bbb", "11bbE"]
}

test "every mark in the tables is on the plot, where its shares put it" (figures: [Cuts; 12]) {
  report = report_of(figures.map(each => each.shares()), 10)
  expect table_rows(report, "Solvent").size == 12
  check_marks_are_drawn(report)
}

test "the key names each shade" {
  expect report_of(in_a_row(1), 1)
    .lines()
    .has(". varnish, clear of paint   : varnish, in the margin   # varnish and paint   x paint")
}

// Pieces of names, most of which are also pieces of a recipe.
table Piece | text: Str {
  word      | "Ethanol"
  space     | " "
  plus      | "+"
  joiner    | " + "
  percent   | "10% "
  quote     | "\""
}

// Reads a recipe as a person would, for whom any plus outside quotes begins another ingredient.
fn read_recipe(text: Str) -> List<(Text, Text)> {
  var ingredients: List<Text> = [""], is_quoted = false
  for char in text.chars {
    if char == '"' { is_quoted = not is_quoted }
    if char == '+' and not is_quoted {
      ingredients.push("")
    } else {
      ingredients[ingredients.size - 1].push_char(char)
    }
  }

  ingredients.map(ingredient => {
    (percent, name) = ingredient.trim().cut_text("% ")
    (Text(percent), unquoted(name else ""))
  })
}

fn unquoted(name: Str) -> Text {
  inner = name.strip_prefix("\"")?.strip_suffix("\"") else return Text(name)
  inner.replace("\"\"", "\"")
}

test "a recipe reads as its own ingredients, whatever they're called" (pieces: [List<Piece>; 3]) {
  names = pieces.map(name => Text(name.map(piece => piece.text).join("").trim()))
  if names.any(name => name.is_empty()) { return }  // The input refuses a solvent with no name.

  solvents = names.map(name => Solvent { name, shares: shares(0, 0) })
  percents = [20, 30, 50]
  blend = Blend { parts: List.filled_by(3, n => blends.Part { solvent: n, percent: percents[n] }) }
  expect read_recipe(recipe(blend, solvents))
    == List.filled_by(3, n => ("{percents[n]}", copy names[n]))
}

test "a printed recipe is read back as the same patch" (pieces: [List<Piece>; 3]) {
  // A letter in the middle keeps the names distinct, and leaves either end to the pieces.
  shelf = List.filled_by(3, n => {
    words = pieces[n].map(piece => Text(piece.text))
    half = words.size / 2
    "{words[..half].join("")}{solvent_symbols[n..n + 1]}{words[half..].join("")} 100 0 0\n"
  })

  corners = "100 0 0\n0 100 0\n0 0 100\n"
  text = "[solvents]\n{shelf.join("")}[varnish]\n{corners}[paint]\n{corners}"
  percents = [20, 30, 50]
  blend = Blend { parts: List.filled_by(3, n => blends.Part { solvent: n, percent: percents[n] }) }
  printed = recipe(blend, input.parse(text).solvents)
  expect input.parse("{text}[patches]\n{printed}").patches == [blend]
}

// Every blend of these solvents qualifies.
fn input_with(names: [Text]) -> Text {
  shelf = names.map(name => "{name} 80 10 10\n").join("")
  "[varnish]\n100 0 0\n50 50 0\n50 0 50\n[paint]\n0 100 0\n20 80 0\n0 80 20\n[solvents]\n{shelf}"
}

fn search_and_report(text: Str, step: blends.Step) -> (Ladder, Text) {
  study = input.parse(text)
  plan = Plan { step, max_ingredients: 3 }
  found = ladder.search(study, 0, plan, 10_000)
  report = render(study, 0, plan, found, 10)
  (found, report)
}

// Pastes the whole list back as patches, and returns the report that it came from.
fn check_list_pastes_back(names: [Text], step: blends.Step) -> Text {
  (found, report) = search_and_report(input_with(names), step)
  recipes = table_rows(report, "By volume").map(row => row[6..].join(" "))
  expect recipes.size >= names.size
  expect input.parse("{input_with(names)}[patches]\n{recipes.join("\n")}").patches
    == found.candidates.map(candidate => copy candidate.blend)
  report
}

fn chars_where(is_wanted: fn(Char) -> Bool) -> List<Char> {
  var chars = List<Char>()
  for code in 0..0x110000 {
    if Char.of(u32(code)) is some(char) and is_wanted(char) { chars.push(char) }
  }

  chars
}

test "the list pastes back with any invisible character in a name, and shows no sign of it" {
  unseen = chars_where(char => {
    (char is '\u{0}'..='\u{1f}' | '\u{7f}'..='\u{9f}' or unicode.is_default_ignorable(char))
      and not char.is_space()
  })

  names = unseen.map(char => "{char}N{char}o. {char} {Int(char)}{char}")
  expect not check_list_pastes_back(names, 100).contains("\u{fffd}")
}

test "the list pastes back with any character in a name that a terminal mustn't be sent" {
  unsafe = chars_where(char => char.is_unsafe_to_print() and not char.is_space())
  report = check_list_pastes_back(unsafe.map(char => "N{char}o. {Int(char)}"), 100)
  expect report.char_list().all(char => char == '\n' or not char.is_unsafe_to_print())
}

type Fragment = piece(Piece) | byte(u8) | any_char(Char) | hebrew | override | joiner

fn Fragment.spelled(self) -> Text {
  char: Char = match self {
    :piece(piece) => return piece.text
    :byte(code) => Char(code)
    :any_char(drawn) => drawn
    :hebrew => '\u{5d0}'
    :override => '\u{202e}'
    :joiner => '\u{200d}'
  }

  // These may end the line, and so can't be in a name.
  if char.is_space() or char == '#' { " " } else { "{char}" }
}

test "the list pastes back as the same mixtures, whatever the names" (drawn: [List<Fragment>; 3]) {
  names = List.filled_by(3, n => {
    parts = drawn[n].map(fragment => fragment.spelled())
    half = parts.size / 2
    "{parts[..half].join("")}No.{n}{parts[half..].join("")}"
  })

  _ = check_list_pastes_back(names, 25)
}

// Persian is misspelled without its non-joiners.
test "an invisible character that does no harm is printed as it was written" {
  name: Text = "Ethan{each("\u{ad}", "\u{200b}", "\u{200c}", "\u{200d}", "\u{fe0f}")}ol"
  expect check_list_pastes_back([copy name], 100).count(" {name}\n") == 3
}

type Direction = left_to_right | right_to_left | neither

// Characters, with the direction that Unicode gives each once it's in the report. The last six
// are left out of it.
table Sign        | text: Str   | direction: Direction {
  latin           | "E"         | :left_to_right
  cyrillic        | "\u{42d}"   | :left_to_right
  hebrew          | "\u{5d0}"   | :right_to_left
  arabic          | "\u{643}"   | :right_to_left
  shaped_arabic   | "\u{fedb}"  | :right_to_left
  adlam           | "\u{1e900}" | :right_to_left
  geresh          | "\u{5f3}"   | :right_to_left
  tatweel         | "\u{640}"   | :right_to_left
  arabic_question | "\u{61f}"   | :right_to_left
  nko_digit       | "\u{7c1}"   | :right_to_left
  arabic_digit    | "\u{664}"   | :neither
  persian_digit   | "\u{6f4}"   | :neither
  arabic_comma    | "\u{60c}"   | :neither
  arabic_percent  | "\u{66a}"   | :neither
  vowel_point     | "\u{5b8}"   | :neither
  space           | " "         | :neither
  bracket         | "("         | :neither
  plus            | "+"         | :neither
  ltr_mark        | "\u{200e}"  | :neither
  rtl_mark        | "\u{200f}"  | :neither
  arabic_mark     | "\u{61c}"   | :neither
  embedding       | "\u{202b}"  | :neither
  override        | "\u{202e}"  | :neither
  isolate         | "\u{2067}"  | :neither
}

fn direction_of(char: Char) -> Direction {
  if char is 'a'..='z' | 'A'..='Z' | '\u{200e}' { return :left_to_right }
  expect not char.is_unsafe_to_print()  // An override, say, would overrule all the rest.
  Sign.all.first_where(sign => sign.text == "{char}")?.direction else :neither
}

// By Unicode's rules for display (UAX 9), a line runs the way of its first character that has a
// direction, and a figure goes with the last such character before it. If those are all left to
// right, only what's between two figures can change places.
fn check_figures_stay_put(line: Str) {
  var latest = Direction.neither
  for char in line.chars {
    if char.is_digit() { expect latest != :right_to_left }
    direction = direction_of(char)
    if latest is :neither { expect direction != :right_to_left }
    if direction is not :neither { latest = direction }
  }
}

type Signs = List<Sign> where it.size <= 5

test "each figure is displayed beside its own solvent, whatever the script" (drawn: [Signs; 3]) {
  // The dashes keep the names distinct, and have no direction.
  names = List.filled_by(3, n => {
    signs = drawn[n].map(sign => Text(sign.text))
    half = signs.size / 2
    "{signs[..half].join("")}{"-".repeat(n + 1)}{signs[half..].join("")}"
  })

  report = check_list_pastes_back(names, 25)
  (start, some(list_and_amounts)) = report.cut_text("Candidates") else panic("all qualify")
  of_all_three = table_rows(report, "By volume")[14][6..].join(" ")
  (_, patched) = search_and_report("{input_with(names)}[patches]\n{of_all_three}", 100)
  (_, some(patches)) = patched.cut_text("By volume\n") else panic("there's a patch")
  (patch, _) = patches.cut('\n')
  for line in list_and_amounts.lines() + [patch] { check_figures_stay_put(line) }

  // Only the names that need marks get them.
  marked = drawn.count(signs => signs.any(sign => sign.direction is :right_to_left))
  expect patch.count("\u{200e}") == 2 * marked
  expect not start.contains("\u{200e}")
}

const right_to_left_scripts = """
  Adlm Arab Armi Avst Chrs Cprt Elym Gara Hatr Hebr Hung Khar Lydi Mand Mani Mend Merc Mero Narb
  Nbat Nkoo Orkh Ougr Palm Phli Phlp Phnx Prti Rohg Samr Sarb Sidt Sogd Sogo Syrc Thaa Yezi
  """

test "every letter of a right-to-left script gets marks, and none of another script does" {
  var names = List<Text>(), others = ""
  for letter in chars_where(char => unicode.is_letter(char)) {
    script = unicode.script(letter)
    if right_to_left_scripts.contains(script.label) {
      names.push("{letter}{names.size}")
    } else if script is not :common {
      others.push_char(letter)
    }
  }

  expect names.size > 2000
  expect names.all(name => as_ingredient(name) == "\u{200e}{name}\u{200e}")
  expect not as_ingredient(others).contains("\u{200e}")
}
