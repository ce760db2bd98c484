// What counts as a word or a phrase. The server blocks by this and the page draws by it, so they
// always agree.
import unicode
import ./characters { continues_word, is_apostrophe, is_hyphen, is_invisible, starts_word, text_of }
import ./keys

// The key of a word or a phrase, as keys.stet makes it. A phrase's has a space between its words.
pub type Word = Text

// A stretch of text as it was written. It's a word, an address, or what lies between two of those.
pub data Piece { text: Text, word: Word?, is_address: Bool = false }

// A word or a phrase at one place in a text, which is the pieces from `start` up to `end`.
pub data Span { word: Word, start: Int, end: Int }

// Four words, and the gaps between them.
pub const most_pieces = 7

// Anything longer is taken for a code or a slip, and can't be marked.
const longest_word = 100

// The pieces have all of the text, in order.
pub fn split(text: Str) -> List<Piece> {
  chars = text.char_list()
  var pieces = List<Piece>(), done = 0, start = 0
  while start < chars.size {
    end = start + (chars[start..].find_where(char => char.is_space()) else chars.size - start)
    if is_address(chars[start..end]) {
      add_words_and_gaps(edit pieces, chars[done..start])
      pieces.push(Piece { text: text_of(chars[start..end]), word: none, is_address: true })
      done = end
    }

    start = end + 1
  }

  add_words_and_gaps(edit pieces, chars[done..])
  pieces
}

// Whether all that lies between two spaces is a web or email address.
fn is_address(stretch: [Char]) -> Bool {
  if not stretch.any(char => char is '/' | '.' | '@') { return false }  // Most are settled here.
  small = characters.without_invisibles(text_of(stretch)).lower_ascii()
  if small.contains("://") or small.contains("www.") { return true }

  // A letter may have accents after it.
  var is_after_letter = false, is_after_letter_and_at = false
  for char in small.chars {
    if is_after_letter_and_at and starts_word(char) { return true }
    is_after_letter_and_at = is_after_letter and char == '@'
    is_after_letter = if is_after_letter { continues_word(char) } else { starts_word(char) }
  }

  false
}

fn add_words_and_gaps(edit pieces: List<Piece>, chars: [Char]) {
  var start = 0
  while start < chars.size {
    is_word = starts_word(chars[start])
    end = if is_word { end_of_word(chars, start) } else { end_of_gap(chars, start) }
    written = text_of(chars[start..end])
    word = if is_word { keys.of_one_word(written) } else { "" }
    is_markable = is_word and plain(word).char_count() <= longest_word
    pieces.push(Piece { text: written, word: if is_markable { word } else { none } })
    start = end
  }
}

// The word or phrase that these pieces make, if they make one.
pub fn span_of(pieces: [Piece], start: Int, end: Int) -> Span? {
  claim (result is not none) == is_in_a_row(pieces, start, end)
  claim if result is some(span) { span.start == start and span.end == end }

  // A word by itself has just its own key, and a longer row has a phrase's.
  claim if result is some(span) {
    if end == start + 1 { pieces[start].word == span.word } else { is_phrase(span.word) }
  }

  if start < 0 or end <= start or end > pieces.size { return none }
  if end - start > most_pieces or (end - start) % 2 == 0 { return none }
  var word = try pieces[start].word
  for gap in start + 1..end by 2 {
    if not joins(pieces[gap].text) { return none }
    word.add(" {try pieces[gap + 1].word}")
  }

  Span { word, start, end }
}

spec fn is_in_a_row(pieces: [Piece], start: Int, end: Int) -> Bool {
  0 <= start and end <= pieces.size and end - start is 1 | 3 | 5 | 7 and every at in start..end {
    if (at - start) % 2 == 0 { pieces[at].word is not none } else { joins(pieces[at].text) }
  }
}

// The word and the phrases that begin at this piece, shortest first.
pub fn spans_from(pieces: [Piece], start: Int) -> List<Span> {
  claim every span: Span {
    result.has(span) == (span.start == start and span.is_in(pieces))
  }

  var found = List<Span>()
  for size in 1..=most_pieces {
    invariant every span: Span {
      found.has(span) == (span.start == start and span.end < start + size and span.is_in(pieces))
    }

    if span_of(pieces, start, start + size) is some(span) { found.push(span) }
  }

  found
}

// Every word and phrase, even one that's inside another or overlaps it.
pub fn spans_in(pieces: [Piece]) -> List<Span> {
  claim every span: Span { result.has(span) == span.is_in(pieces) }

  var found = List<Span>()
  for start in 0..pieces.size {
    invariant every span: Span {
      found.has(span) == (span.start < start and span.is_in(pieces))
    }

    found.append(spans_from(pieces, start))
  }

  found
}

spec fn Span.is_in(self, pieces: [Piece]) -> Bool { span_of(pieces, @start, @end) == self }

pub fn Span.size(self) -> Int { @end - @start }

// It's for showing by itself, so each run of spaces and line breaks becomes one space.
pub fn Span.written(self, pieces: [Piece]) -> Text {
  pieces[@start..@end]
    .map(piece => if piece.text.chars.any(char => char.is_space()) { " " } else { piece.text })
    .join("")
}

// A post as one text. The full stop ends any phrase at the title's end, and stands apart so that it
// changes nothing on either side.
pub fn with_title(title: Str, body: Str) -> Text { "{title} . {body}" }

// The words and phrases that the text counts as using, with repeats. Blocking and counting go by
// this.
pub fn used_in(text: Str) -> List<Word> {
  // Each is used by itself and by its 's form, and by nothing else.
  claim every word: Word {
    result.has(word)
      == any span in spans_in(split(text)) { span.word == word or span.word == "{word}'s" }
  }

  spans_in(split(text)).flat_map(span => uses_by(span.word))
}

pub fn Span.uses(self, word: Word) -> Bool { @word == word or plain(@word) == word }

fn uses_by(word: Word) -> List<Word> {
  if plain(word) == word { [word] } else { [word, plain(word)] }
}

pub fn is_phrase(word: Word) -> Bool { word.has(' ') }

// What to call it in a message.
pub fn noun(word: Word) -> Text {
  if is_phrase(word) { "phrase" } else { "word" }
}

// The word or phrase without its final 's, if it has one.
pub fn plain(word: Word) -> Word { word.strip_suffix("'s") else word }

// The same for a word as it's written, so "PICK’S" gives "PICK".
pub fn plain_spelling(spelling: Str) -> Text {
  var rest = spelling
  loop {
    (front, last) = unicode.split_suffix_where(rest, char => not is_apostrophe(char))
    if front.is_empty() or keys.of_one_word(last) != "s" { return rest }
    rest = unicode.split_suffix_where(front, is_apostrophe).0
  }
}

// Each word in the text once, with how it's first written there.
pub fn distinct_in(text: Str) -> List<(Word, Text)> {
  var seen = Set<Word>(), found = List<(Word, Text)>()
  for piece in split(text) {
    if piece.word is some(word) and seen.add(word) { found.push((word, piece.text)) }
  }

  found
}

// How many times the text uses each word and phrase.
pub fn counts_in(text: Str) -> Map<Word, Size> {
  claim every word: Word { result.has(word) == used_in(text).has(word) }
  claim every word, count in result { count == used_in(text).count(it => it == word) }

  var counts = Map<Word, Size>()
  for word in used_in(text) { counts.get_or_insert(word, 0) += 1 }
  counts
}

// Whether the words on each side of this gap can be in one phrase. A line break is a space.
fn joins(gap: Str) -> Bool {
  var spaces = 0, hyphens = 0
  for char in gap.chars {
    if char.is_space() {
      spaces += 1
    } else if is_hyphen(char) {
      hyphens += 1
    } else if not is_invisible(char) {
      return false
    }
  }

  if spaces > 0 { hyphens == 0 } else { hyphens == 1 }
}

// An apostrophe or an invisible character, such as a soft hyphen that was pasted from a document,
// is only part of a word if more of the word follows it.
fn end_of_word(chars: [Char], start: Int) -> Int {
  var end = start + 1, is_after_apostrophe = false
  for at in start + 1..chars.size {
    char = chars[at]
    if continues_word(char) {
      end = at + 1
      is_after_apostrophe = false
    } else if is_apostrophe(char) and not is_after_apostrophe {
      is_after_apostrophe = true
    } else if not is_invisible(char) {
      break
    }
  }

  end
}

fn end_of_gap(chars: [Char], start: Int) -> Int {
  var end = start + 1
  while end < chars.size and not starts_word(chars[end]) { end += 1 }
  end
}
