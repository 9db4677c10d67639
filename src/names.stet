// How a solvent's name looks, prints and matches. These have to agree, since a recipe that's
// printed may come back as a patch. The quotes and marks around a name are in recipes.stet.
import unicode

// A recipe has only the printed name to say which solvent it means, so what doesn't show there
// doesn't count.
pub fn key_of(name: Str) -> Text {
  with_plain_i(unicode.name_key(as_printed(as_it_looks(name))))
}

// Turkish pairs İ with i, and I with ı, so all four count as one letter. In a key, İ is already an
// i and a combining dot, though another accent may come between them.
fn with_plain_i(take key: Text) -> Text {
  if key.is_ascii() { return key }
  var plain = "", is_on_i = false
  for char in unicode.nfd(key).replace("ı", "i").chars {
    if unicode.category(char) is not :nonspacing_mark { is_on_i = char == 'i' }
    if not (is_on_i and char == '\u{307}') { plain.push_char(char) }
  }

  plain
}

pub fn as_it_looks(text: Str) -> Text {
  var visible = ""
  for char in text.chars {
    if not is_invisible(char) { visible.push_char(char) }
  }

  unicode.words(visible).join(" ")
}

// Invisible characters that are safe to print are kept, since some languages spell with them.
pub fn as_printed(name: Str) -> Text {
  var printed = ""
  for char in name.chars {
    if not char.is_unsafe_to_print() {
      printed.push_char(char)
    } else if not is_invisible(char) {
      printed.push_char('\u{fffd}')
    }
  }

  printed
}

fn is_invisible(char: Char) -> Bool {
  is_control = char is '\u{0}'..='\u{1f}' | '\u{7f}'..='\u{9f}'
  (is_control and not char.is_space()) or unicode.is_default_ignorable(char)
}

// Whether a printed name would draw the figures after it into its own direction.
pub fn has_right_to_left(printed: Str) -> Bool {
  if printed.is_ascii() { return false }
  printed.chars.any(char => {
    is_in_right_to_left_range(char) and unicode.category(char) is not :nonspacing_mark
  })
}

// Apart from their accents, these are Unicode's bidirectional classes R and AL, which the unicode
// package doesn't have. Some punctuation, such as the Hebrew geresh, acts just as a letter does.
table is_in_right_to_left_range(char: Char) -> Bool {
  // The digits and signs in the blocks below that have no such direction, as of Unicode 14.
  '\u{600}'..='\u{607}' or '\u{609}'..='\u{60a}' or '\u{60c}' => false
  '\u{60e}'..='\u{60f}' or '\u{660}'..='\u{66c}' => false
  '\u{6dd}'..='\u{6de}' or '\u{6e9}' or '\u{6f0}'..='\u{6f9}' => false
  '\u{7f6}'..='\u{7f9}' or '\u{890}'..='\u{891}' or '\u{8e2}' => false
  '\u{fb29}' or '\u{fd3e}'..='\u{fd4f}' => false
  '\u{1091f}' or '\u{10b39}'..='\u{10b3f}' or '\u{10d30}'..='\u{10d39}' => false
  '\u{10e60}'..='\u{10e7e}' or '\u{1eef0}'..='\u{1eef1}' => false

  // The blocks that Unicode keeps for right-to-left scripts, including any that it adds later.
  '\u{590}'..='\u{8ff}' or '\u{fb1d}'..='\u{fdce}' => true
  '\u{fdf0}'..='\u{fdfc}' or '\u{fe70}'..='\u{fefe}' => true
  '\u{10800}'..='\u{10fff}' or '\u{1e800}'..='\u{1efff}' => true
  else                                  => false
}
