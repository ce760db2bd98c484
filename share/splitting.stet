// Splitting a text into its words, its addresses and the gaps between them.
part of words

// A stretch of text as it was written. It's a word, an address, or what lies between two of those.
pub data Piece { text: Text, word: Word?, is_address: Bool = false }

// Anything longer is taken for a code or a slip, and can't be marked.
const longest_word = 100

// The pieces have all of the text, in order.
pub fn split(text: Str) -> List<Piece> {
  chars = text.char_list()
  var pieces = List<Piece>(), done = 0, start = 0
  while start < chars.size {
    end = start + (chars[start..].find_where(char => char.is_space()) else chars.size - start)
    if is_address(chars[start..end]) {
      add_words_and_gaps(edit pieces, chars[done..start])
      pieces.push(Piece { text: text_of(chars[start..end]), word: none, is_address: true })
      done = end
    }

    start = end + 1
  }

  add_words_and_gaps(edit pieces, chars[done..])
  pieces
}

fn add_words_and_gaps(edit pieces: List<Piece>, chars: [Char]) {
  var start = 0
  while start < chars.size {
    is_word = starts_word(chars[start])
    end = if is_word { end_of_word(chars, start) } else { end_of_gap(chars, start) }
    written = text_of(chars[start..end])
    word = if is_word { keys.of_one_word(written) } else { "" }
    is_markable = is_word and plain(word).char_count() <= longest_word
    pieces.push(Piece { text: written, word: if is_markable { word } else { none } })
    start = end
  }
}

// An apostrophe or an invisible character, such as a soft hyphen that was pasted from a document,
// is only part of a word if more of the word follows it.
fn end_of_word(chars: [Char], start: Int) -> Int {
  var end = start + 1, is_after_apostrophe = false
  for at in start + 1..chars.size {
    char = chars[at]
    if continues_word(char) {
      end = at + 1
      is_after_apostrophe = false
    } else if is_apostrophe(char) and not is_after_apostrophe {
      is_after_apostrophe = true
    } else if not is_invisible(char) {
      break
    }
  }

  end
}

fn end_of_gap(chars: [Char], start: Int) -> Int {
  var end = start + 1
  while end < chars.size and not starts_word(chars[end]) { end += 1 }
  end
}
