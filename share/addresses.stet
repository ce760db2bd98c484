// Telling a web or email address, which has no words, from other writing.
import ./characters { continues_word, starts_word, text_of, without_invisibles }

// Whether all that lies between two spaces is a web or email address.
pub fn is_address(stretch: [Char]) -> Bool {
  if not stretch.any(char => char is '/' | '.' | '@') { return false }  // Most are settled here.
  small = without_invisibles(text_of(stretch)).lower_ascii()
  if small.contains("://") or small.contains("www.") { return true }

  // A letter may have accents after it.
  var is_after_letter = false, is_after_letter_and_at = false
  for char in small.chars {
    if is_after_letter_and_at and starts_word(char) { return true }
    is_after_letter_and_at = is_after_letter and char == '@'
    is_after_letter = if is_after_letter { continues_word(char) } else { starts_word(char) }
  }

  false
}
