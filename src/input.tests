import ./helpers { Coarse, Cuts, at, shares, untangled }

pub const regions = "[varnish]\n100 0 0\n50 50 0\n50 0 50\n[paint]\n0 100 0\n20 80 0\n0 80 20\n"

pub fn complaint(contents: [u8]) -> Text {
  _ = parse(contents) catch mistake { return mistake.message() }
  "accepted"
}

test "names may have spaces and digits, and layout doesn't matter" {
  study = parse(
    regions
      + "\u{feff} [Solvents]\r\n\n # a note\r\nShellsol  D 40\t97.5 1.25 1.25\r\n[x] 2 0 0 100"
  )
  expect study.solvents == [
    Solvent { name: "Shellsol D 40", shares: shares(1.25, 1.25) },
    Solvent { name: "[x] 2", shares: shares(0, 100) },
  ]
  expect study.varnish.corners == [at(0, 0), at(50, 0), at(0, 50)]
  expect study.paint.corners == [at(100, 0), at(80, 0), at(80, 20)]
}

test "figures in a comment are never taken for a solvent's" {
  expect parse(regions + "[solvents] # mine\nEthanol 36 18 46 # was 35 19 46").solvents
    == [Solvent { name: "Ethanol", shares: shares(18, 46) }]
  expect parse(regions + "[solvents]\nBlend #2 36 18 46") fails :on_line(10, :not_a_solvent)
}

test "a name may have two shares in a row, but not three, whatever they total" {
  name = each("Petroleum ether 40 60", "Mix 1 2 and 3 4", "Naphtha 100 140 60")
  expect parse("{regions}[solvents]\n{name} 98 1 1").solvents
    == [Solvent { name, shares: shares(1, 1) }]

  refused = each("Acetone 47.5 32 21 Ethanol", "Ethanol 35 19 46", "1 2 3")
  expect complaint("[solvents]\nWhite spirit 90 4 6\n{refused} 36 18 46")
    == "line 3: the name has three shares in it; give each solvent its own line"
}

test "a line's own shares are checked before its name" {
  start = "[solvents]\nWhite spirit 90 4 6 Toluene"
  expect complaint("{start} 80 7 12") == "line 2: the shares total 99, not 100"
  expect complaint("{start} 80 7")
    == "line 2: \"Toluene\" isn't a share from 0 to 100 with at most two decimal places"
}

test "a mistake in a line is reported with its number" {
  expect complaint("Ethanol 36 18 46")
    == "line 1: expected [solvents], [varnish], [paint] or [patches] before this line"
  expect complaint("\n[glaze]")
    == "line 2: [glaze] isn't one of [solvents], [varnish], [paint] and [patches]"
  expect complaint(regions + "[paint]") == "line 9: there's already a [paint] section"
  expect complaint("[solvents]\n36 18 46")
    == "line 2: expected a name and three shares: dispersion, polar and hydrogen bonding"
  expect complaint("[paint]\n" + each("50 50", "50 50 0 0"))
    == "line 2: expected three shares: dispersion, polar and hydrogen bonding"
  expect complaint("[solvents]\nEthanol 36 18 46.01") == "line 2: the shares total 100.01, not 100"
  expect complaint("[paint]\n36 18 45") == "line 2: the shares total 99, not 100"
  expect complaint("[solvents]\nEthanol 36 18 46\nethanol 36 19 45")
    == "line 3: there's already a solvent called \"ethanol\""
  expect complaint(concat(["# fine\n", [0xff]])) == "line 2: the text isn't UTF-8"
}

test "a share is a number from 0 to 100, and is never rounded" {
  word = each("-1", "100.01", "33.333", "3,5", "NaN", "1e99", "99999999999999999999")
  expect complaint("[paint]\n50 {word} 50")
    == "line 2: \"{word}\" isn't a share from 0 to 100 with at most two decimal places"
}

test "every section is needed, and an outline has to be a polygon" {
  start = "[solvents]\nEthanol 36 18 46\n[varnish]\n100 0 0\n50 50 0\n"
  expect complaint(each("", regions)) == "the [solvents] section is missing or empty"
  expect complaint(start) == "the varnish outline needs at least three different corners"
  expect complaint(start + "50 0 50") == "the [paint] section is missing or empty"
  expect complaint(start + "49.5 0 50.5\n0 50 50")
    == "the varnish outline runs into itself, where the edge from (50 50 0) to (49.5 0 50.5) meets"
      + " the one from (0 50 50) to (100 0 0); list its corners in order around it"
}

test "what's written is read back" (figures: [Cuts; 3], varnish: [Cuts; 4], paint: [Cuts; 2]) {
  study = Study {
    solvents: List.filled_by(3, n => Solvent { name: "No. {n}", shares: figures[n].shares() }),
    varnish: untangled(varnish.map(each => each.point())),
    paint: untangled(paint.map(each => each.point())),
  }

  var text = "[paint]\n"
  for corner in study.paint.corners { text.add("{corner}\n") }
  text.add("[solvents]\n")
  for solvent in study.solvents { text.add("{solvent.name} {solvent.shares.point()}\n") }
  text.add("[varnish]\n")
  for corner in study.varnish.corners { text.add("{corner}\n") }
  expect parse(text) == study
}

// Whatever Unicode says must end a line. Editors and word processors differ in which they write.
table Ending | text: Str {
  lf         | "\n"
  cr_lf      | "\r\n"
  cr         | "\r"
  vt         | "\u{b}"
  form_feed  | "\u{c}"
  next_line  | "\u{85}"
  line       | "\u{2028}"
  paragraph  | "\u{2029}"
}

// What follows the figures on a line.
data Tail { has_comment: Bool, ending: Ending }

fn with_tails(lines: [Str], tails: [Tail]) -> Text {
  var text = ""
  for index, line in lines {
    if tails[index].has_comment { text.add(" # was 35 19 46") }
    text.add(tails[index].ending.text + line)
  }

  text
}

test "every line is read and counted, however the one before it ends" (tails: [Tail; 12]) {
  plain = "[solvents]\nEthanol 36 18 46\nWater 18 28 54\n{regions}1 89 10"
  text = with_tails(plain.lines(), tails)
  expect parse(text) == parse(plain)
  expect parse(concat([text, [0xff]])) fails :on_line(13, :not_utf8)
}

// Text from a web page or a PDF has spaces that aren't ASCII, and characters that don't show.
pub table Space | text: Str {
  plain         | " "
  tab           | "\t"
  no_break      | "\u{a0}"
  thin          | "\u{2009}"
  narrow        | "\u{202f}"
  ideographic   | "\u{3000}"
}

pub table Unseen | text: Str {
  nothing        | ""
  soft_hyphen    | "\u{ad}"
  zero_width     | "\u{200b}"
  left_to_right  | "\u{200e}"
  word_joiner    | "\u{2060}"
  byte_order     | "\u{feff}"
  embedding      | "\u{202a}"
  isolate        | "\u{2068}"
  bell           | "\u{7}"
  high_control   | "\u{9b}"
}

test "any kind of space parts words, and may pad a line" (space: Space) {
  plain = " [solvents] \n \nWhite spirit 90 4 6 # mine\n{regions}"
  expect parse(plain.replace(" ", space.text)) == parse(plain)
}

// Words of a name, many of which are figures or look like them.
table Word    | text: Str | is_share: Bool {
  plain       | "ether"   | false
  grade       | "D40"     | false
  too_large   | "100.01"  | false
  too_precise | "1.234"   | false
  negative    | "-5"      | false
  zero        | "0"       | true
  whole       | "40"      | true
  decimal     | "99.75"   | true
  signed      | "+100"    | true
  exponent    | "9e1"     | true
}

type Name = List<Word> where 1 <= it.size <= 6

fn spelled(name: [Word]) -> Text { name.map(word => word.text).join(" ") }

// The ways in which a table may print a solvent's shares.
type Spelling = short | padded | signed | exponent

fn Spelling.of(self, figures: teas.Shares) -> Text {
  [figures.dispersion, figures.polar, figures.hydrogen].map(share => @of_share(share)).join(" ")
}

fn Spelling.of_share(self, share: Share) -> Text {
  match self {
    :short => share.text().without_trailing_zeros()
    :padded => "0{share}0"
    :signed => "+{share}"
    :exponent => "{share.units}e-2"
  }
}

data Entry { name: Name, figures: Cuts, spelling: Spelling }
type Columns = List<Entry> where 2 <= it.size <= 4

fn Entry.ends_like_total(self) -> Bool {
  @name.last() == :signed and @figures.shares() == shares(0, 100)
}

const looks_like_total = "the last figure looks like a total; give only the three shares"
const has_shares_in_name = "the name has three shares in it; give each solvent its own line"

test "solvents that share a line are never taken for one" (columns: Columns, space: Space) {
  entries = columns.map(each => "{spelled(each.name)} {each.spelling.of(each.figures.shares())}")
  line = entries.join(" ").replace(" ", space.text)
  is_total = columns[columns.size - 1].ends_like_total()
  reason = if is_total { looks_like_total } else { has_shares_in_name }
  expect complaint("{regions}[solvents]\n{line}") == "line 10: {reason}"
}

test "a solvent is read as written, unless it seems to have a total or another's shares" (
  drawn: Entry,
) {
  entry = Entry { ..drawn, figures: each(drawn.figures, Cuts { first: 0, second: 100 }) }
  (name, figures) = (spelled(entry.name), entry.figures.shares())
  text = "{regions}[solvents]\n{name} {entry.spelling.of(figures)}"
  pattern = entry.name.map(word => if word.is_share { "#" } else { "a" }).join("")
  if entry.ends_like_total() {
    expect complaint(text) == "line 10: {looks_like_total}"
  } else if pattern.contains("###") {
    expect complaint(text) == "line 10: {has_shares_in_name}"
  } else {
    expect parse(text).solvents == [Solvent { name, shares: figures }]
  }
}

test "a line with a total after its shares is never read" (
  name: Name,
  figures: Coarse,
  spellings: [Spelling; 2],
  space: Space,
) {
  total = spellings[1].of_share(100)
  start = "{regions}[solvents]\n{spelled(name)}"
  expect parse("{start} {spellings[0].of(figures.shares())} {total}") fails :on_line(10, _)

  // Only at this corner do the last three figures pass for shares.
  at_corner = "{start} {spellings[0].of(shares(0, 0))} {total}".replace(" ", space.text)
  expect complaint(at_corner) == "line 10: {looks_like_total}"
}

test "a name may end in a share, unless that makes the line end in 100 0 0 100" {
  (last, figures) = (each(0, 99, 100), Coarse { first: each(0, 1, 10), second: each(0, 9, 10) })
  text = "{regions}[solvents]\nSolvesso {last} {figures.point()}"
  if text.ends_with(" 100 0 0 100") {
    expect complaint(text) == "line 10: {looks_like_total}"
  } else {
    expect parse(text).solvents == [Solvent { name: "Solvesso {last}", shares: figures.shares() }]
  }
}

data Insertion { place: u8, unseen: Unseen }

fn with_insertions(text: Str, insertions: [Insertion]) -> Text {
  var pieces = text.char_list().map(char => "{char}")
  for insertion in insertions {
    pieces.insert(Int(insertion.place) % (pieces.size + 1), insertion.unseen.text)
  }

  pieces.join("")
}

// There's already a solvent, so that the line may be a repeat.
fn with_solvent(line: Str) -> Text { "{regions}[solvents]\nether 50 25 25\n{line}" }

test "an invisible character never gets a solvent's line accepted, or changes its shares" (
  words: List<Word>,
  insertions: List<Insertion>,
) {
  // The spaces are doubled so that an invisible character can stand alone.
  name = "{spelled(words.first_items(5))} ".replace(" ", "  ")
  figures = each("80 7 13", "0 0 100", "80 7 12", "40 20")
  plain = with_solvent("{name} {figures}")
  anywhere = with_solvent(with_insertions("{name} {figures}", insertions))
  if complaint(anywhere) == "accepted" {
    expect parse(anywhere).solvents[1].shares == parse(plain).solvents[1].shares
  }

  // Before good shares, they make no difference, except to how a repeated name is quoted.
  if figures is "80 7 13" | "0 0 100" {
    in_name = with_solvent("{with_insertions(name, insertions)} {figures}")
    expect complaint(in_name).cut('"').0 == complaint(plain).cut('"').0
  }
}

test "damaged input is read or refused, without a panic" (position: u16, new_byte: u8?) {
  var contents = copy "# note\n[solvents]\nEthanol 36 18.5 45.5\n{regions}".bytes
  contents.extend("[patches]\n100% Ethanol\n")
  index = Int(position) % contents.size
  if new_byte is some(byte) { contents[index] = byte } else { contents.truncate(index) }
  _ = complaint(contents)
}

const shelf = """
  [solvents]
  White spirit 90 4 6
  Toluene 80 7 13
  Ethanol 36 18 46
  Stock "A" + ethanol 79.2 6.8 14
  """

// The patches come first, so the first of them is on line 2.
pub fn with_patches(lines: Str) -> Text { "[patches]\n{lines}\n{regions}{shelf}" }

// Each patch, as a percentage for each solvent.
pub fn patches_in(lines: Str) -> List<List<Int>> {
  parse(with_patches(lines)).patches.map(patch => helpers.recipe_of(patch, 4))
}

test "patches may come anywhere, or be none, and two may be the same" {
  expect parse(with_patches("# none yet")) == parse(regions + shelf)
  expect parse("{shelf}\n[Patches]\n100% Toluene\n{regions}") == parse(with_patches("100% Toluene"))
  expect patches_in("100% Ethanol\n100% Toluene\n100% Ethanol")
    == [[0, 0, 100, 0], [0, 100, 0, 0], [0, 0, 100, 0]]
}

test "a patch may have any number of solvents, and is kept in the solvents' order" {
  line = `1% Ethanol + 2% "Stock ""A"" + ethanol" + 64% Toluene + 33% White spirit  # Monday`
  expect parse(with_patches(line)).patches[0].parts.map(part => (part.solvent, part.percent))
    == [(0, 33), (1, 64), (2, 1), (3, 2)]
}

test "a patch names solvents that I have, each once" {
  expect complaint(with_patches("100% Toluene\n\n70% White spirit + 30% Xylene"))
    == "line 4: there's no solvent called \"Xylene\""
  expect complaint(with_patches("30% Ethanol + 40% Toluene + 30% ETHANOL"))
    == "line 2: the recipe names \"ETHANOL\" twice"
}
