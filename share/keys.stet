// How texts are compared. Each kind of text has its own key, and two texts of a kind count as the
// same if their keys are. Words' keys are saved, so changing those needs a migration.
import text_search
import unicode
import ./characters { is_apostrophe, is_hyphen, without_blanks, without_invisibles }

// Accents are kept, since they tell Yoruba and Igbo words apart. So is a final 's, since "Pick's"
// is a disease, but only one, so that adding another doesn't get past a block.
pub fn of_one_word(spelling: Str) -> Text {
  with_one_s(in_standard_letters(without_invisibles(spelling)))
}

// Its words' keys, with one space between each two. `spelling` may be the key itself.
pub fn of_word_or_phrase(spelling: Str) -> Text {
  unicode
    .split_where(of_one_word(spelling), char => char.is_space())
    .filter(part => not part.is_empty())
    .flat_map(part => unicode.split_where(part, is_hyphen).map(with_one_s))
    .join(" ")
}

// Spaces are left out, since some are too thin to see.
pub fn of_name(name: Str) -> Text { in_standard_letters(without_blanks(name)) }

// All that a reader sees of an explanation, so its capitals count. Its spacing and its invisible
// characters don't, nor how its accents were typed.
pub fn of_wording(wording: Str) -> Text {
  unicode.words(unicode.nfc(without_invisibles(wording))).join(" ")
}

// This one is only for sorting. It puts an accented or hooked letter with its plain one, and not
// after Z. Give it a phrase's key, so that phrases go word by word however they're joined.
pub fn alphabetical(text: Str) -> Text { text_search.fold(text) }

// The text without its capitals, and with each accent and apostrophe typed in one way.
fn in_standard_letters(text: Str) -> Text {
  // The capitals go first, since that turns "ŉ" into an apostrophe and an n.
  var standard = ""
  for char in unicode.name_key(text).chars {
    standard.push_char(if is_apostrophe(char) { '\'' } else { char })
  }

  standard
}

fn with_one_s(standard: Str) -> Text {
  var word = Text(standard)
  while word.ends_with("'s's") { word.truncate(word.size - 2) }
  word
}
