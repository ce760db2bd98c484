// The invisible characters that set the direction of writing. They're saved as they were typed, and
// left out of all that's shown, where they could disguise a word or turn the text after it
// backwards.
import unicode
import ./characters

// The text has the same words without them. Arabic letters need none to read from right to left.
pub fn removed(text: Str) -> Text { characters.without(text, sets_direction) }

// For a name or an explanation in the middle of other text. A <bdi> keeps its letters from moving
// that text, but only up to a character that Unicode takes for a paragraph's or a column's end.
pub fn for_inserting(text: Str) -> Text {
  var shown = ""
  for char in removed(text).chars {
    shown.push_char(match char {
      '\t'..='\r' | '\u{85}' | '\u{2029}' => ' '
      '\u{1c}'..='\u{1f}' => '\u{fffd}'  // A space here would make two words look like a phrase.
      else => char
    })
  }

  unicode.trim(shown)
}

// Unicode's Bidi_Control: the marks, the embeddings and overrides, and the isolates.
fn sets_direction(char: Char) -> Bool {
  char is '\u{61c}' | '\u{200e}' | '\u{200f}' | '\u{202a}'..='\u{202e}' | '\u{2066}'..='\u{2069}'
}
