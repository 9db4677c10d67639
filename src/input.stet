// Reads a study from its text. README.md describes the layout.
import unicode
import ./blends { Solvent }
import ./ladder { Study }
import ./region { Region }
import ./teas { Figure, Point, Share, Shares }

pub type Section = solvents | varnish | paint

pub type Mistake =
  | on_line(number: Int, Problem)
  | missing(Section)
  | bad_outline(Section, region.Fault)

pub type Problem =
  | not_utf8
  | no_section
  | unknown_section(Text)
  | repeated_section(Section)
  | not_a_solvent
  | not_a_corner
  | bad_share(Text)
  | bad_total(Figure)
  | shares_in_name
  | repeated_solvent(Text)

pub fn Mistake.message(self) -> Text {
  match self {
    :on_line(number, problem) => "line {number}: {problem.message()}"
    :missing(section) => "the [{section.name}] section is missing or empty"
    :bad_outline(section, :too_few_corners) =>
      "the {section.name} outline needs at least three different corners"
    :bad_outline(section, :meets_itself(a, b)) =>
      "the {section.name} outline runs into itself, where the edge from ({a.start}) to ({a.end})"
        + " meets the one from ({b.start}) to ({b.end}); list its corners in order around it"
  }
}

fn Problem.message(self) -> Text {
  match self {
    :not_utf8 => "the text isn't UTF-8"
    :no_section => "expected [solvents], [varnish] or [paint] before this line"
    :unknown_section(heading) => "{heading} isn't one of [solvents], [varnish] and [paint]"
    :repeated_section(section) => "there's already a [{section.name}] section"
    :not_a_solvent => "expected a name and three shares: dispersion, polar and hydrogen bonding"
    :not_a_corner => "expected three shares: dispersion, polar and hydrogen bonding"
    :bad_share(word) => "\"{word}\" isn't a share from 0 to 100 with at most two decimal places"
    :bad_total(total) => "the shares total {total.text().without_trailing_zeros()}, not 100"
    :shares_in_name => "the name has three shares in it; give each solvent its own line"
    :repeated_solvent(name) => "there's already a solvent called \"{name}\""
  }
}

pub fn parse(contents: [u8]) -> Study {
  var draft = Draft {}, number = 0
  for line in with_plain_endings(contents).split('\n') {
    number += 1
    draft.read_line(line) catch problem { fail Mistake.on_line(number, problem) }
  }

  if draft.solvents.is_empty() { fail Mistake.missing(:solvents) }
  Study {
    solvents: draft.solvents,
    varnish: outline(:varnish, draft.varnish),
    paint: outline(:paint, draft.paint),
  }
}

// Unicode's line endings, other than LF. A comment that ran past one would hide the next line.
const other_endings: List<Text> = ["\r\n", "\r", "\u{b}", "\u{c}", "\u{85}", "\u{2028}", "\u{2029}"]

fn with_plain_endings(contents: [u8]) -> List<u8> {
  var plain = copy contents
  for ending in other_endings { plain = plain.replace(ending, "\n") }
  plain
}

fn outline(section: Section, corners: List<Point>) -> Region {
  if corners.is_empty() { fail Mistake.missing(section) }
  Region.new(corners) catch fault { fail Mistake.bad_outline(section, fault) }
}

// What has been read so far. The last of `sections` is the one that's open.
type Draft {
  sections: List<Section> = [],
  solvents: List<Solvent> = [],
  name_keys: Set<Text> = Set(),
  varnish: List<Point> = [],
  paint: List<Point> = [],
}

fn Draft.read_line(edit self, bytes: [u8]) {
  text = bytes.utf8() else fail Problem.not_utf8

  // Files may have been joined, so a byte-order mark can begin any line.
  (before_comment, _) = text.trim_prefix("\u{feff}").cut('#')
  line = unicode.trim(before_comment)
  if line.is_empty() { return }
  if line.starts_with("[") and line.ends_with("]") { return @open_section(line) }

  words = unicode.words(line)
  section = @sections.last() else fail Problem.no_section
  match section {
    :solvents => @add_solvent(words)
    :varnish => @varnish.push(read_corner(words))
    :paint => @paint.push(read_corner(words))
  }
}

// A repeat is refused because it would join two outlines into one that the user never drew.
fn Draft.open_section(edit self, heading: Str) {
  section = Section.all.first_where(each => heading.equals_no_case_ascii("[{each.name}]"))
    else fail Problem.unknown_section(heading)
  if @sections.has(section) { fail Problem.repeated_section(section) }
  @sections.push(section)
}

fn Draft.add_solvent(edit self, words: [Str]) {
  [_, .., dispersion, polar, hydrogen] = words else fail Problem.not_a_solvent
  shares = read_shares(dispersion, polar, hydrogen)
  name_words = words[..words.size - 3]
  if has_three_shares(name_words) { fail Problem.shares_in_name }
  name = name_words.join(" ")
  key = key_of(name)
  if key.is_empty() { fail Problem.not_a_solvent }
  if not @name_keys.add(key) { fail Problem.repeated_solvent(name) }
  @solvents.push(Solvent { name, shares })
}

// Three in a row are most likely another solvent's, from a table that was printed in columns.
fn has_three_shares(words: [Str]) -> Bool {
  words.split_where(word => as_share(word) is none).any(run => run.size >= 3)
}

// A recipe has only the name to say which solvent it means, so what doesn't show doesn't count.
fn key_of(name: Str) -> Text {
  var visible = ""
  for char in name.chars {
    if not unicode.is_default_ignorable(char) { visible.push_char(char) }
  }

  unicode.name_key(unicode.words(visible).join(" "))
}

fn read_corner(words: [Str]) -> Point {
  [dispersion, polar, hydrogen] = words else fail Problem.not_a_corner
  read_shares(dispersion, polar, hydrogen).point()
}

fn read_shares(first: Str, second: Str, third: Str) -> Shares {
  (dispersion, polar, hydrogen) = (read_share(first), read_share(second), read_share(third))
  total = dispersion + polar + hydrogen
  if total != 100 { fail Problem.bad_total(total) }
  Shares { dispersion, polar, hydrogen }
}

fn read_share(word: Str) -> Share { as_share(word) else fail Problem.bad_share(word) }

fn as_share(word: Str) -> Share? { Share.of(try Figure.read(word)) }
