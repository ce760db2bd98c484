// What counts as a word. The server blocks by this and the page draws by it, so they always agree.
import unicode

// A word's key, which is the same however the word is capitalised. Only `key` should make one.
pub type Word = Text

// A stretch of text as it was written. It's a word, or else what lies between two words.
pub data Piece { text: Text, word: Word? }

// Anything longer is taken for a code or a slip, and can't be marked.
const longest_word = 100

// The pieces have all of the text, in order.
pub fn split(text: Str) -> List<Piece> {
  chars = text.char_list()
  var pieces = List<Piece>(), start = 0
  while start < chars.size {
    is_word = starts_word(chars[start])
    end = if is_word { end_of_word(chars, start) } else { end_of_gap(chars, start) }
    var written = ""
    for char in chars[start..end] { written.push_char(char) }
    word = if is_word { key(written) } else { "" }
    is_markable = is_word and plain(word).char_count() <= longest_word
    pieces.push(Piece { text: written, word: if is_markable { word } else { none } })
    start = end
  }

  pieces
}

// Every word in the text, in order, with repeats.
pub fn all_in(text: Str) -> List<Word> { split(text).filter_map(piece => piece.word) }

// The words that the text counts as using, with repeats. Blocking and counting go by this.
pub fn used_in(text: Str) -> List<Word> {
  // A word is used by itself and by its 's form, and by nothing else.
  claim every word: Word {
    result.has(word) == (all_in(text).has(word) or all_in(text).has("{word}'s"))
  }

  all_in(text).flat_map(word => uses_by(word))
}

pub fn Piece.uses(self, word: Word) -> Bool { @word is some(own) and uses_by(own).has(word) }

fn uses_by(word: Word) -> List<Word> {
  if plain(word) == word { [word] } else { [word, plain(word)] }
}

// The word without its final 's, if it has one.
pub fn plain(word: Word) -> Word { word.strip_suffix("'s") else word }

// The same for a word as it's written, so "PICK’S" gives "PICK".
pub fn plain_spelling(spelling: Str) -> Text {
  var rest = spelling
  loop {
    (front, last) = unicode.split_suffix_where(rest, char => not is_apostrophe(char))
    if front.is_empty() or key(last) != "s" { return rest }
    rest = unicode.split_suffix_where(front, is_apostrophe).0
  }
}

// Each word in the text once, with how it's first written there.
pub fn distinct_in(text: Str) -> List<(Word, Text)> {
  var seen = Set<Word>(), found = List<(Word, Text)>()
  for piece in split(text) {
    if piece.word is some(word) and seen.add(word) { found.push((word, piece.text)) }
  }

  found
}

// How many times the text uses each word.
pub fn counts_in(text: Str) -> Map<Word, Size> {
  claim every word: Word { result.has(word) == used_in(text).has(word) }
  claim every word, count in result { count == used_in(text).count(it => it == word) }

  var counts = Map<Word, Size>()
  for word in used_in(text) { counts.get_or_insert(word, 0) += 1 }
  counts
}

// Accents are kept, since they tell Yoruba and Igbo words apart. So is a final 's, since "Pick's"
// is a disease, but only one, so that adding another doesn't get past a block.
pub fn key(spelling: Str) -> Word {
  var visible = ""
  for char in spelling.chars {
    if not unicode.is_default_ignorable(char) { visible.push_char(char) }
  }

  var word = fold(visible)
  while word.ends_with("'s's") { word.truncate(word.size - 2) }
  word
}

// The text without its capitals, and with each accent and apostrophe typed in one way.
pub fn fold(text: Str) -> Text {
  // The capitals go first, since folding "ŉ" brings in an apostrophe.
  var folded = ""
  for char in unicode.name_key(text).chars {
    folded.push_char(if is_apostrophe(char) { '\'' } else { char })
  }

  folded
}

// Keyboards differ over which of these they type.
fn is_apostrophe(char: Char) -> Bool { char is '\'' | '’' | '‘' | 'ʼ' }

fn starts_word(char: Char) -> Bool { continues_word(char) and unicode.mark_category(char) is none }

fn continues_word(char: Char) -> Bool {
  unicode.is_word_char(char) and not is_apostrophe(char) and not unicode.is_default_ignorable(char)
}

// An apostrophe or an invisible character, such as a soft hyphen that was pasted from a document,
// is only part of a word if more of the word follows it.
fn end_of_word(chars: [Char], start: Int) -> Int {
  var end = start + 1, is_after_apostrophe = false
  for at in start + 1..chars.size {
    char = chars[at]
    if continues_word(char) {
      end = at + 1
      is_after_apostrophe = false
    } else if is_apostrophe(char) and not is_after_apostrophe {
      is_after_apostrophe = true
    } else if not unicode.is_default_ignorable(char) {
      break
    }
  }

  end
}

fn end_of_gap(chars: [Char], start: Int) -> Int {
  var end = start + 1
  while end < chars.size and not starts_word(chars[end]) { end += 1 }
  end
}
