// Text as it was typed, and text that's fit to show. What's typed may have invisible characters
// that set the direction of writing, which could disguise a word or turn the text after it
// backwards. It's saved with them, and shown without.
//
// - A name or a word's spelling reaches the page as a Showable, which can go straight into markup.
// - A title, a message or an explanation reaches it as plain Text, since an edit or a decision has
//   to send back just what's saved. The page shows those only through site/src/prose.stet.
import unicode
import ./characters

// Text with no direction characters. Only this module should make one.
pub type Showable = distinct Text

// It has the same words as what was typed. Arabic letters read from right to left by themselves.
pub fn showable(typed: Str) -> Showable { Showable(characters.without(typed, sets_direction)) }

// For a name or an explanation in the middle of other text. A <bdi> keeps its letters from moving
// that text, but only up to a character that Unicode takes for a paragraph's or a column's end.
pub fn for_inserting(typed: Str) -> Showable {
  var shown = ""
  for char in characters.without(typed, sets_direction).chars {
    shown.push_char(match char {
      '\t'..='\r' | '\u{85}' | '\u{2029}' => ' '
      '\u{1c}'..='\u{1f}' => '\u{fffd}'  // A space here would make two words look like a phrase.
      else => char
    })
  }

  Showable(unicode.trim(shown))
}

// Unicode's Bidi_Control: the marks, the embeddings and overrides, and the isolates.
fn sets_direction(char: Char) -> Bool {
  char is '\u{61c}' | '\u{200e}' | '\u{200f}' | '\u{202a}'..='\u{202e}' | '\u{2066}'..='\u{2069}'
}
