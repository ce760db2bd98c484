// What counts as a word or a phrase. The server blocks by this and the page draws by it, so they
// always agree. This file has which of them a text uses, and how a word covers its 's form.
part phrases
part splitting

import unicode
import ./addresses { is_address }
import ./characters { continues_word, is_apostrophe, is_hyphen, is_invisible, starts_word, text_of }
import ./keys

// The key of a word or a phrase, as keys.stet makes it. A phrase's has a space between its words.
pub type Word = Text

// A post as one text. The full stop ends any phrase at the title's end, and stands apart so that it
// changes nothing on either side.
pub fn with_title(title: Str, body: Str) -> Text { "{title} . {body}" }

// The words and phrases that the text counts as using, with repeats. Blocking and counting go by
// this.
pub fn used_in(text: Str) -> List<Word> {
  // Each is used by itself and by its 's form, and by nothing else.
  claim every word: Word {
    result.has(word)
      == any span in spans_in(split(text)) { span.word == word or span.word == "{word}'s" }
  }

  spans_in(split(text)).flat_map(span => uses_by(span.word))
}

pub fn Span.uses(self, word: Word) -> Bool { @word == word or plain(@word) == word }

fn uses_by(word: Word) -> List<Word> {
  if plain(word) == word { [word] } else { [word, plain(word)] }
}

pub fn is_phrase(word: Word) -> Bool { word.has(' ') }

// What to call it in a message.
pub fn noun(word: Word) -> Text {
  if is_phrase(word) { "phrase" } else { "word" }
}

// The word or phrase without its final 's, if it has one.
pub fn plain(word: Word) -> Word { word.strip_suffix("'s") else word }

// The same for a word as it's written, so "PICK’S" gives "PICK".
pub fn plain_spelling(spelling: Str) -> Text {
  var rest = spelling
  loop {
    (front, last) = unicode.split_suffix_where(rest, char => not is_apostrophe(char))
    if front.is_empty() or keys.of_one_word(last) != "s" { return rest }
    rest = unicode.split_suffix_where(front, is_apostrophe).0
  }
}

// Each word in the text once, with how it's first written there.
pub fn distinct_in(text: Str) -> List<(Word, Text)> {
  var seen = Set<Word>(), found = List<(Word, Text)>()
  for piece in split(text) {
    if piece.word is some(word) and seen.add(word) { found.push((word, piece.text)) }
  }

  found
}

// How many times the text uses each word and phrase.
pub fn counts_in(text: Str) -> Map<Word, Size> {
  claim every word: Word { result.has(word) == used_in(text).has(word) }
  claim every word, count in result { count == used_in(text).count(it => it == word) }

  var counts = Map<Word, Size>()
  for word in used_in(text) { counts.get_or_insert(word, 0) += 1 }
  counts
}
