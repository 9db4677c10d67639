// How recipes are written and read, that they paste back, and that their figures stay in place.
import unicode
import server/scenarios
import ./blends { Plan }
import ./command { findings, portrait_with, report_of, two_solvents }
import ./helpers { shares }
import ./input { complaint, regions, with_patches }
import ./ladder { Ladder }
import ./main { with_tool }
import ./printed { read_ingredients, read_rows }
import ./report { render }

test "a patch that isn't a recipe is refused" {
  line = each(
    "Toluene",
    "100%",
    "100 Toluene",
    "100 % Toluene",
    "100%Toluene",
    "100% Toluene +",
    "+ 100% Toluene",
    "50% Toluene + + 50% Ethanol",
    "50% Toluene + Ethanol",
    "Toluene 80 7 13",
    "\u{200b}",
  )
  expect complaint(with_patches(line))
    == "line 2: expected a recipe, such as 70% White spirit + 30% Ethanol"
}

test "a patch's percentages are whole, from 1 to 100, and total 100" {
  word = each("0%", "101%", "50.5%", "50.0%", "-50%", "+50%", "5e1%", "%", "99999999999999999999%")
  expect complaint(with_patches("50% Toluene + {word} Ethanol"))
    == "line 2: \"{word}\" isn't a whole percentage from 1% to 100%"
  percent = each(29, 31, 100)
  expect complaint(with_patches("100% Toluene\n70% White spirit + {percent}% Ethanol"))
    == "line 3: the percentages total {70 + percent}, not 100"
}

test "a patch has quotes just where the list would" {
  name = each(
    `"Toluene"`,
    `""`,
    `"`,
    `Toluene+0% Ethanol`,
    `Stock "A"`,
    `"Stock "A" + ethanol"`,
    `"Stock ""A"" + ethanol`,
    `"Stock ""A"" + ethanol" too`,
  )
  expect input.parse(with_patches("100% {name}")) fails :on_line(2, :bad_recipe(:bad_quotes(_)))
  expect complaint(with_patches("100% {name}")).starts_with("line 2: {name} isn't written as")
}

test "a ready-made mixture's name isn't taken for two ingredients" with scenarios {
  with_tool(() => {
    premixed = two_solvents.replace("Harsh", "Ethanol + 10% Water")
    expect findings("--margin 5 --step 25", premixed)
      .ends_with("50% Mild + 50% \"Ethanol + 10% Water\"")
  })
}

// Pieces of names, most of which are also pieces of a recipe.
table Piece | text: Str {
  word      | "Ethanol"
  space     | " "
  plus      | "+"
  joiner    | " + "
  percent   | "10% "
  quote     | "\""
}

test "a recipe reads as its own ingredients, whatever they're called" (pieces: [List<Piece>; 3]) {
  names = pieces.map(name => Text(name.map(piece => piece.text).join("").trim()))
  if names.any(name => name.is_empty()) { return }  // The input refuses a solvent with no name.

  solvents = names.map(name => Solvent { name, shares: shares(0, 0) })
  percents = [20, 30, 50]
  blend = Blend { parts: List.filled_by(3, n => blends.Part { solvent: n, percent: percents[n] }) }
  expect read_ingredients(write(blend, solvents))
    == List.filled_by(3, n => (percents[n], copy names[n]))
}

// Every blend of these solvents qualifies.
fn input_with(names: [Text]) -> Text {
  shelf = names.map(name => "{name} 80 10 10\n").join("")
  "{regions}[solvents]\n{shelf}"
}

// A middle that differs keeps names distinct, and leaves both of their ends to the drawn parts.
fn name_around(middle: Str, parts: [Text]) -> Text {
  half = parts.size / 2
  "{parts[..half].join("")}{middle}{parts[half..].join("")}"
}

fn search_and_report(text: Str, step: blends.Step) -> (Ladder, Text) {
  study = input.parse(text)
  plan = Plan { step, max_ingredients: 3 }
  found = ladder.search(study, 0, plan, 10_000)
  report = render(study, 0, plan, found, 10)
  (found, report)
}

// Pastes the whole list back as patches, and returns the report that it came from.
pub fn check_list_pastes_back(names: [Text], step: blends.Step) -> Text {
  (found, report) = search_and_report(input_with(names), step)
  recipes = read_rows(report, :candidates).map(row => Text(row.cell("By volume")))
  expect recipes.size >= names.size
  expect input.parse("{input_with(names)}[patches]\n{recipes.join("\n")}").patches
    == found.candidates.map(candidate => copy candidate.blend)
  report
}

fn chars_where(is_wanted: fn(Char) -> Bool) -> List<Char> {
  var chars = List<Char>()
  for code in 0..0x110000 {
    if Char.of(u32(code)) is some(char) and is_wanted(char) { chars.push(char) }
  }

  chars
}

test "the list pastes back with any invisible character in a name, and shows no sign of it" {
  unseen = chars_where(char => {
    (char is '\u{0}'..='\u{1f}' | '\u{7f}'..='\u{9f}' or unicode.is_default_ignorable(char))
      and not char.is_space()
  })

  names = unseen.map(char => "{char}N{char}o. {char} {Int(char)}{char}")
  expect not check_list_pastes_back(names, 100).contains("\u{fffd}")
}

test "the list pastes back with any character in a name that a terminal mustn't be sent" {
  unsafe = chars_where(char => char.is_unsafe_to_print() and not char.is_space())
  report = check_list_pastes_back(unsafe.map(char => "N{char}o. {Int(char)}"), 100)
  expect report.char_list().all(char => char == '\n' or not char.is_unsafe_to_print())
}

type Fragment = piece(Piece) | byte(u8) | any_char(Char) | hebrew | override | joiner

fn Fragment.spelled(self) -> Text {
  char: Char = match self {
    :piece(piece) => return piece.text
    :byte(code) => Char(code)
    :any_char(drawn) => drawn
    :hebrew => '\u{5d0}'
    :override => '\u{202e}'
    :joiner => '\u{200d}'
  }

  // These may end the line, and so can't be in a name.
  if char.is_space() or char == '#' { " " } else { "{char}" }
}

// Few fragments are pieces of a recipe, so a second shelf has names that are made only of those.
test "the list pastes back as the same mixtures, whatever the names" (
  fragments: [List<Fragment>; 3],
  pieces: [List<Piece>; 3],
) {
  varied = List.filled_by(3, n => name_around("No.{n}", fragments[n].map(each => each.spelled())))
  _ = check_list_pastes_back(varied, 25)

  like_recipes =
    List.filled_by(3, n => name_around("No.{n}", pieces[n].map(piece => Text(piece.text))))
  _ = check_list_pastes_back(like_recipes, 10)
}

test "a right-to-left name is between left-to-right marks, outside any quotes" with scenarios {
  (spirit, alcohol, ethanol) = ("טרפנטין", "كحول", "אתנול")
  with_tool(() => {
    options = "--margin 5 --top 3 --batch 5"
    input = portrait_with("70% \u{200e}White spirit\u{200e} + 30% \u{200e}Ethanol\u{200e}")
    renamed = input
      .replace("White spirit", spirit)
      .replace("Isopropanol", "{alcohol} \"IPA\"")
      .replace("Ethanol", ethanol)
    (start, some(rest)) = report_of(options, renamed)
        .replace("\u{200e}", "~")
        .cut_text("Patches already made:\n")
      else panic("there's a patch")
    expect start.contains("6.00  {spirit}\n") and start.contains("41.00  {alcohol} \"IPA\"\n")
    expect not start.contains("~")
    expect rest.starts_with("""
      Mark  Clearance  Disp.  Polar  Hydr.  Verdict    By volume
         a      17.49  73.80   8.20  18.00  qualifies  70% ~{spirit}~ + 30% ~{ethanol}~

      """)
    expect rest.ends_with("""
      Rank  Mark  Clearance  Disp.  Polar  Hydr.  By volume
         1     1      20.71  79.20   6.80  14.00  80% ~{spirit}~ + 20% ~{ethanol}~
         2     1      20.58  79.20   7.10  13.70  70% ~{spirit}~ + 10% Toluene + 20% ~"{alcohol} ""IPA""\"~
         3     1      20.48  79.10   7.20  13.70  30% ~{spirit}~ + 60% Toluene + 10% ~"{alcohol} ""IPA""\"~

      To mix 5 ml of each:
      Rank  Measure out
         1  4.0 ml ~{spirit}~ + 1.0 ml ~{ethanol}~
         2  3.5 ml ~{spirit}~ + 0.5 ml Toluene + 1.0 ml ~"{alcohol} ""IPA""\"~
         3  1.5 ml ~{spirit}~ + 3.0 ml Toluene + 0.5 ml ~"{alcohol} ""IPA""\"~

      """)
  })
}

type Direction = left_to_right | right_to_left | neither

// Characters, with the direction that Unicode gives each once it's in the report. The last six
// are left out of it.
table Sign        | text: Str   | direction: Direction {
  latin           | "E"         | :left_to_right
  cyrillic        | "\u{42d}"   | :left_to_right
  hebrew          | "\u{5d0}"   | :right_to_left
  arabic          | "\u{643}"   | :right_to_left
  shaped_arabic   | "\u{fedb}"  | :right_to_left
  adlam           | "\u{1e900}" | :right_to_left
  geresh          | "\u{5f3}"   | :right_to_left
  tatweel         | "\u{640}"   | :right_to_left
  arabic_question | "\u{61f}"   | :right_to_left
  nko_digit       | "\u{7c1}"   | :right_to_left
  arabic_digit    | "\u{664}"   | :neither
  persian_digit   | "\u{6f4}"   | :neither
  arabic_comma    | "\u{60c}"   | :neither
  arabic_percent  | "\u{66a}"   | :neither
  vowel_point     | "\u{5b8}"   | :neither
  space           | " "         | :neither
  bracket         | "("         | :neither
  plus            | "+"         | :neither
  ltr_mark        | "\u{200e}"  | :neither
  rtl_mark        | "\u{200f}"  | :neither
  arabic_mark     | "\u{61c}"   | :neither
  embedding       | "\u{202b}"  | :neither
  override        | "\u{202e}"  | :neither
  isolate         | "\u{2067}"  | :neither
}

fn direction_of(char: Char) -> Direction {
  if char is 'a'..='z' | 'A'..='Z' | '\u{200e}' { return :left_to_right }
  expect not char.is_unsafe_to_print()  // An override, say, would overrule all the rest.
  Sign.all.first_where(sign => sign.text == "{char}")?.direction else :neither
}

// By Unicode's rules for display (UAX 9), a line runs the way of its first character that has a
// direction, and a figure goes with the last such character before it. If those are all left to
// right, only what's between two figures can change places.
fn check_figures_stay_put(line: Str) {
  var latest = Direction.neither
  for char in line.chars {
    if char.is_digit() { expect latest != :right_to_left }
    direction = direction_of(char)
    if latest is :neither { expect direction != :right_to_left }
    if direction is not :neither { latest = direction }
  }
}

type Signs = List<Sign> where it.size <= 5

test "each figure is displayed beside its own solvent, whatever the script" (drawn: [Signs; 3]) {
  // The dashes have no direction.
  names =
    List.filled_by(3, n => name_around("-".repeat(n + 1), drawn[n].map(sign => Text(sign.text))))
  report = check_list_pastes_back(names, 25)
  (start, some(list_and_amounts)) = report.cut_text("Candidates") else panic("all qualify")
  of_all_three = Text(read_rows(report, :candidates)[14].cell("By volume"))
  (_, patched) = search_and_report("{input_with(names)}[patches]\n{of_all_three}", 100)
  (_, some(patches)) = patched.cut_text("By volume\n") else panic("there's a patch")
  (patch, _) = patches.cut('\n')
  for line in list_and_amounts.lines() + [patch] { check_figures_stay_put(line) }

  // Only the names that need marks get them.
  marked = drawn.count(signs => signs.any(sign => sign.direction is :right_to_left))
  expect patch.count("\u{200e}") == 2 * marked
  expect not start.contains("\u{200e}")
}

const right_to_left_scripts = """
  Adlm Arab Armi Avst Chrs Cprt Elym Gara Hatr Hebr Hung Khar Lydi Mand Mani Mend Merc Mero Narb
  Nbat Nkoo Orkh Ougr Palm Phli Phlp Phnx Prti Rohg Samr Sarb Sidt Sogd Sogo Syrc Thaa Yezi
  """

test "every letter of a right-to-left script gets marks, and none of another script does" {
  var names = List<Text>(), others = ""
  for letter in chars_where(char => unicode.is_letter(char)) {
    script = unicode.script(letter)
    if right_to_left_scripts.contains(script.label) {
      names.push("{letter}{names.size}")
    } else if script is not :common {
      others.push_char(letter)
    }
  }

  expect names.size > 2000
  expect names.all(name => written_name(name) == "\u{200e}{name}\u{200e}")
  expect not written_name(others).contains("\u{200e}")
}
