// Reads a study from its text. README.md describes the layout.
import unicode
import ./blends { Blend, Part, Solvent }
import ./names { as_it_looks, key_of }
import ./recipes { Ingredient }
import ./region { Region }
import ./study { Study }
import ./teas { Figure, Point, Share, Shares }

pub type Section = solvents | varnish | paint | patches

pub type Mistake =
  | on_line(number: Int, Problem)
  | missing(Section)
  | bad_outline(Section, region.Fault)

pub type Problem =
  | not_utf8
  | no_section
  | unknown_section(Text)
  | repeated_section(Section)
  | not_a_solvent
  | not_a_corner
  | bad_share(Text)
  | bad_total(Figure)
  | ends_in_total
  | shares_in_name
  | repeated_solvent(Text)
  | bad_recipe(recipes.Fault)
  | unknown_solvent(Text)

pub fn Mistake.message(self) -> Text {
  match self {
    :on_line(number, problem) => "line {number}: {problem.message()}"
    :missing(section) => "the [{section.name}] section is missing or empty"
    :bad_outline(section, :too_few_corners) =>
      "the {section.name} outline needs at least three different corners"
    :bad_outline(section, :meets_itself(a, b)) =>
      "the {section.name} outline runs into itself, where the edge from ({a.start}) to ({a.end})"
        + " meets the one from ({b.start}) to ({b.end}); list its corners in order around it"
  }
}

fn Problem.message(self) -> Text {
  match self {
    :not_utf8 => "the text isn't UTF-8"
    :no_section => "expected [solvents], [varnish], [paint] or [patches] before this line"
    :unknown_section(heading) =>
      "{heading} isn't one of [solvents], [varnish], [paint] and [patches]"
    :repeated_section(section) => "there's already a [{section.name}] section"
    :not_a_solvent => "expected a name and three shares: dispersion, polar and hydrogen bonding"
    :not_a_corner => "expected three shares: dispersion, polar and hydrogen bonding"
    :bad_share(word) => "\"{word}\" isn't a share from 0 to 100 with at most two decimal places"
    :bad_total(total) => "the shares total {total.text().without_trailing_zeros()}, not 100"
    :ends_in_total => "the last figure looks like a total; give only the three shares"
    :shares_in_name => "the name has three shares in it; give each solvent its own line"
    :repeated_solvent(name) => "there's already a solvent called \"{name}\""
    :bad_recipe(fault) => fault.message()
    :unknown_solvent(name) => "there's no solvent called \"{name}\""
  }
}

pub fn parse(contents: [u8]) -> Study {
  var draft = Draft {}, number = 0
  for line in with_plain_endings(contents).split('\n') {
    number += 1
    draft.read_line(number, line) catch problem { fail Mistake.on_line(number, problem) }
  }

  if draft.solvents.is_empty() { fail Mistake.missing(:solvents) }
  patches = draft.patches.map(patch => draft.blend_of(patch))
  Study {
    solvents: draft.solvents,
    varnish: outline(:varnish, draft.varnish),
    paint: outline(:paint, draft.paint),
    patches,
  }
}

// Unicode's line endings, other than LF. A comment that ran past one would hide the next line.
const other_endings: List<Text> = ["\r\n", "\r", "\u{b}", "\u{c}", "\u{85}", "\u{2028}", "\u{2029}"]

fn with_plain_endings(contents: [u8]) -> List<u8> {
  var plain = copy contents
  for ending in other_endings { plain = plain.replace(ending, "\n") }
  plain
}

fn outline(section: Section, corners: List<Point>) -> Region {
  if corners.is_empty() { fail Mistake.missing(section) }
  Region.new(corners) catch fault { fail Mistake.bad_outline(section, fault) }
}

// What has been read so far. The last of `sections` is the one that's open.
type Draft {
  sections: List<Section> = [],
  solvents: List<Solvent> = [],
  positions: Map<Text, Size> = Map(),  // of the solvents, by their names' keys
  varnish: List<Point> = [],
  paint: List<Point> = [],
  patches: List<Patch> = [],
}

// Patches may come before their solvents, so their names are looked up at the end.
data Patch { line: Int, recipe: List<Ingredient> }

fn Draft.read_line(edit self, number: Int, bytes: [u8]) {
  text = bytes.utf8() else fail Problem.not_utf8

  // Files may have been joined, so a byte-order mark can begin any line.
  (before_comment, _) = text.trim_prefix("\u{feff}").cut('#')
  line = unicode.trim(before_comment)
  if line.is_empty() { return }
  if line.starts_with("[") and line.ends_with("]") { return @open_section(line) }

  words = unicode.words(line)
  section = @sections.last() else fail Problem.no_section
  match section {
    :solvents => @add_solvent(words)
    :varnish => @varnish.push(read_corner(words))
    :paint => @paint.push(read_corner(words))
    :patches => @patches.push(Patch { line: number, recipe: read_recipe(line) })
  }
}

// A repeat is refused because it would join two outlines into one that the user never drew.
fn Draft.open_section(edit self, heading: Str) {
  section = Section.all.first_where(each => heading.equals_no_case_ascii("[{each.name}]"))
    else fail Problem.unknown_section(heading)
  if @sections.has(section) { fail Problem.repeated_section(section) }
  @sections.push(section)
}

fn Draft.add_solvent(edit self, words: [Str]) {
  [_, .., dispersion, polar, hydrogen] = words else fail Problem.not_a_solvent
  shares = read_shares(dispersion, polar, hydrogen)
  name = words[..words.size - 3].join(" ")

  // The name is judged as it looks, so that an invisible character can't hide a figure in it.
  visible = as_it_looks(name)
  name_words = visible.words().list()
  if ends_in_total(name_words + [dispersion, polar, hydrogen]) { fail Problem.ends_in_total }
  if has_three_shares(name_words) { fail Problem.shares_in_name }

  key = key_of(name)
  if key.is_empty() { fail Problem.not_a_solvent }
  if @positions.has(key) { fail Problem.repeated_solvent(name) }
  @positions[key] = @solvents.size
  @solvents.push(Solvent { name, shares })
}

// After any other shares, a total leaves three last figures that don't add up to 100.
fn ends_in_total(words: [Str]) -> Bool {
  words.last_items(4).filter_map(word => as_share(word)) == [100, 0, 0, 100]
}

// Three in a row are most likely another solvent's, from a table that was printed in columns.
fn has_three_shares(words: [Str]) -> Bool {
  words.split_where(word => as_share(word) is none).any(run => run.size >= 3)
}

fn Draft.blend_of(self, patch: Patch) -> Blend {
  parts = patch.recipe.map(ingredient => {
    solvent = @positions.get(key_of(ingredient.name))
      else fail Mistake.on_line(patch.line, :unknown_solvent(ingredient.name))
    Part { solvent, percent: ingredient.percent }
  })

  Blend { parts: parts.sorted_by(part => part.solvent) }
}

fn read_recipe(line: Str) -> List<Ingredient> {
  recipes.parse(line) catch fault { fail Problem.bad_recipe(fault) }
}

fn read_corner(words: [Str]) -> Point {
  [dispersion, polar, hydrogen] = words else fail Problem.not_a_corner
  read_shares(dispersion, polar, hydrogen).point()
}

fn read_shares(first: Str, second: Str, third: Str) -> Shares {
  (dispersion, polar, hydrogen) = (read_share(first), read_share(second), read_share(third))
  total = dispersion + polar + hydrogen
  if total != 100 { fail Problem.bad_total(total) }
  Shares { dispersion, polar, hydrogen }
}

fn read_share(word: Str) -> Share { as_share(word) else fail Problem.bad_share(word) }

fn as_share(word: Str) -> Share? { Share.of(try Figure.read(word)) }
