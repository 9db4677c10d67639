// How a recipe is written, and how it's read back: 70% White spirit + 30% "Stock + ethanol".
//
// Whatever `write` gives may be pasted back as a patch. It does three things to a name:
// - It takes the printed form, which has the same `names.key_of` as the solvent's own name.
// - It may add quotes, which `split_at_pluses` respects and `unquoted` takes off.
// - It may add left-to-right marks, which `parse` drops with all else that's invisible.
import ./blends { Blend, Percent, Solvent }
import ./names { as_it_looks, as_printed, has_right_to_left, key_of }
import ./pipette { Portion }

pub data Ingredient { percent: Percent, name: Text }

pub type Fault =
  | not_a_recipe
  | bad_percent(Text)
  | bad_quotes(Text)
  | bad_percent_total(Int)
  | repeated_ingredient(Text)

pub fn Fault.message(self) -> Text {
  match self {
    :not_a_recipe => "expected a recipe, such as 70% White spirit + 30% Ethanol"
    :bad_percent(word) => "\"{word}\" isn't a whole percentage from 1% to 100%"
    :bad_quotes(name) =>
      "{name} isn't written as the list prints a name, which is in quotes only if it has a + or"
        + " a quote, with its own quotes doubled; between solvents, a + has a space on each side"
    :bad_percent_total(total) => "the percentages total {total}, not 100"
    :repeated_ingredient(name) => "the recipe names \"{name}\" twice"
  }
}

pub fn write(blend: Blend, solvents: [Solvent]) -> Text {
  blend.parts.map(part => "{part.percent}% {written_name(solvents[part.solvent].name)}").join(" + ")
}

pub fn write_amounts(portions: [Portion], solvents: [Solvent]) -> Text {
  portions
    .map(portion => "{portion.amount} ml {written_name(solvents[portion.solvent].name)}")
    .join(" + ")
}

const left_to_right_mark = "\u{200e}"

// Without the marks, a right-to-left name would be displayed beside another solvent's figure.
fn written_name(name: Str) -> Text {
  written = quoted_if_needed(as_printed(name))
  if not has_right_to_left(written) { return written }
  "{left_to_right_mark}{written}{left_to_right_mark}"
}

// In a recipe, a plus in a name would look like the start of another ingredient.
fn needs_quotes(name: Str) -> Bool { name.has('+') or name.has('"') }

fn quoted_if_needed(take name: Text) -> Text {
  if not needs_quotes(name) { return name }
  escaped = name.replace("\"", "\"\"")
  "\"{escaped}\""
}

// This is none unless the name is quoted just as `quoted_if_needed` would quote it.
fn unquoted(written: Str) -> Text? {
  if not needs_quotes(written) { return Text(written) }
  inner = try written.strip_prefix("\"")?.strip_suffix("\"")
  if not needs_quotes(inner) or inner.replace("\"\"", "").has('"') { return none }
  inner.replace("\"\"", "\"")
}

pub fn parse(line: Str) -> List<Ingredient> {
  recipe = split_at_pluses(as_it_looks(line).words().list()).map(words => parse_ingredient(words))
  var keys = Set<Text>()
  for ingredient in recipe {
    if not keys.add(key_of(ingredient.name)) { fail Fault.repeated_ingredient(ingredient.name) }
  }

  total = recipe.sum(ingredient => ingredient.percent)
  if total != 100 { fail Fault.bad_percent_total(total) }
  recipe
}

// A plus that's inside quotes is part of a name.
fn split_at_pluses(words: [Str]) -> List<[Str]> {
  var runs = List<[Str]>(), start = 0, is_quoted = false
  for index, word in words {
    if word.count("\"") % 2 == 1 { is_quoted = not is_quoted }
    if word == "+" and not is_quoted {
      runs.push(words[start..index])
      start = index + 1
    }
  }

  runs.push(words[start..])
  runs
}

fn parse_ingredient(words: [Str]) -> Ingredient {
  [amount, _, ..] = words else fail Fault.not_a_recipe
  digits = amount.strip_suffix("%") else fail Fault.not_a_recipe
  percent = as_percent(digits) else fail Fault.bad_percent(amount)
  written = words[1..].join(" ")
  name = unquoted(written) else fail Fault.bad_quotes(written)
  Ingredient { percent, name }
}

fn as_percent(digits: Str) -> Percent? { Percent.of(try digits.parse_digits(10)) }
