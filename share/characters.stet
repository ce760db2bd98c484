// The kinds of character that matter when a text is read or compared.
import unicode

pub fn starts_word(char: Char) -> Bool {
  continues_word(char) and unicode.mark_category(char) is none
}

pub fn continues_word(char: Char) -> Bool {
  unicode.is_word_char(char) and not is_apostrophe(char) and not is_invisible(char)
}

// Keyboards differ over which of these they type.
pub fn is_apostrophe(char: Char) -> Bool { char is '\'' | '’' | '‘' | 'ʼ' }

// The keyboard's hyphen, the typesetter's, the no-break one, and an en dash.
pub fn is_hyphen(char: Char) -> Bool { char is '-' | '\u{2010}' | '\u{2011}' | '–' }

// One that takes up no room, such as a soft hyphen or a direction character.
pub fn is_invisible(char: Char) -> Bool { unicode.is_default_ignorable(char) }

// One that leaves no ink, though it may take up room. U+2800 is a Braille cell with no dots.
fn is_blank(char: Char) -> Bool {
  char.is_space()
    or is_invisible(char)
    or unicode.category(char).label == "Cc"
    or char == '\u{2800}'
}

pub fn without_invisibles(text: Str) -> Text { without(text, is_invisible) }

pub fn without_blanks(text: Str) -> Text { without(text, is_blank) }

pub fn without(text: Str, is_unwanted: fn(Char) -> Bool) -> Text {
  var kept = ""
  for char in text.chars {
    if not is_unwanted(char) { kept.push_char(char) }
  }

  kept
}

pub fn text_of(chars: [Char]) -> Text {
  var text = ""
  for char in chars { text.push_char(char) }
  text
}
