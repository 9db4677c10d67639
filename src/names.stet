// How a solvent's name looks, prints and matches. These have to agree, since a recipe that's
// printed may come back as a patch.
import unicode

// A recipe has only the printed name to say which solvent it means, so what doesn't show there
// doesn't count.
pub fn key_of(name: Str) -> Text { unicode.name_key(as_printed(as_it_looks(name))) }

pub fn as_it_looks(text: Str) -> Text {
  var visible = ""
  for char in text.chars {
    if not is_invisible(char) { visible.push_char(char) }
  }

  unicode.words(visible).join(" ")
}

// Invisible characters that are safe to print are kept, since some languages spell with them.
pub fn as_printed(name: Str) -> Text {
  var printed = ""
  for char in name.chars {
    if not char.is_unsafe_to_print() {
      printed.push_char(char)
    } else if not is_invisible(char) {
      printed.push_char('\u{fffd}')
    }
  }

  printed
}

fn is_invisible(char: Char) -> Bool {
  is_control = char is '\u{0}'..='\u{1f}' | '\u{7f}'..='\u{9f}'
  (is_control and not char.is_space()) or unicode.is_default_ignorable(char)
}
