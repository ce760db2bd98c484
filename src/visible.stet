// Writing that shows as nothing. The saved types can't rule it out, since old rows may have it.
import calls
import unicode

// The text without its spaces and invisible characters.
pub fn part_of(text: Str) -> Text {
  var shown = ""
  for char in text.chars {
    if not is_blank(char) { shown.push_char(char) }
  }

  shown
}

pub fn shows(text: Str) -> Bool { not part_of(text).is_empty() }

// `refusal` repeats what the text's type says of an empty one.
pub fn check(text: Str, refusal: Str, field: Str? = none) {
  if not shows(text) { fail calls.invalid(refusal, field: field) }
}

// U+2800 is a Braille cell with no dots.
fn is_blank(char: Char) -> Bool {
  char.is_space()
    or unicode.is_default_ignorable(char)
    or unicode.category(char).label == "Cc"
    or char == '\u{2800}'
}
