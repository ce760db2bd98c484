// Finding the phrases among a text's pieces.
part of words

// A word or a phrase at one place in a text, which is the pieces from `start` up to `end`.
pub data Span { word: Word, start: Int, end: Int }

// Four words, and the gaps between them.
pub const most_pieces = 7

// The word or phrase that these pieces make, if they make one.
pub fn span_of(pieces: [Piece], start: Int, end: Int) -> Span? {
  claim (result is not none) == is_in_a_row(pieces, start, end)
  claim if result is some(span) { span.start == start and span.end == end }

  // A word by itself has just its own key, and a longer row has a phrase's.
  claim if result is some(span) {
    if end == start + 1 { pieces[start].word == span.word } else { is_phrase(span.word) }
  }

  if start < 0 or end <= start or end > pieces.size { return none }
  if end - start > most_pieces or (end - start) % 2 == 0 { return none }
  var word = try pieces[start].word
  for gap in start + 1..end by 2 {
    if not joins(pieces[gap].text) { return none }
    word.add(" {try pieces[gap + 1].word}")
  }

  Span { word, start, end }
}

spec fn is_in_a_row(pieces: [Piece], start: Int, end: Int) -> Bool {
  0 <= start and end <= pieces.size and end - start is 1 | 3 | 5 | 7 and every at in start..end {
    if (at - start) % 2 == 0 { pieces[at].word is not none } else { joins(pieces[at].text) }
  }
}

// Whether the words on each side of this gap can be in one phrase. A line break is a space.
fn joins(gap: Str) -> Bool {
  var spaces = 0, hyphens = 0
  for char in gap.chars {
    if char.is_space() {
      spaces += 1
    } else if is_hyphen(char) {
      hyphens += 1
    } else if not is_invisible(char) {
      return false
    }
  }

  if spaces > 0 { hyphens == 0 } else { hyphens == 1 }
}

// The word and the phrases that begin at this piece, shortest first.
pub fn spans_from(pieces: [Piece], start: Int) -> List<Span> {
  claim every span: Span {
    result.has(span) == (span.start == start and span.is_in(pieces))
  }

  var found = List<Span>()
  for size in 1..=most_pieces {
    invariant every span: Span {
      found.has(span) == (span.start == start and span.end < start + size and span.is_in(pieces))
    }

    if span_of(pieces, start, start + size) is some(span) { found.push(span) }
  }

  found
}

// Every word and phrase, even one that's inside another or overlaps it.
pub fn spans_in(pieces: [Piece]) -> List<Span> {
  claim every span: Span { result.has(span) == span.is_in(pieces) }

  var found = List<Span>()
  for start in 0..pieces.size {
    invariant every span: Span {
      found.has(span) == (span.start < start and span.is_in(pieces))
    }

    found.append(spans_from(pieces, start))
  }

  found
}

spec fn Span.is_in(self, pieces: [Piece]) -> Bool { span_of(pieces, @start, @end) == self }

pub fn Span.size(self) -> Int { @end - @start }

// It's for showing by itself, so each run of spaces and line breaks becomes one space.
pub fn Span.written(self, pieces: [Piece]) -> Text {
  pieces[@start..@end]
    .map(piece => if piece.text.chars.any(char => char.is_space()) { " " } else { piece.text })
    .join("")
}
