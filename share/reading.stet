// How a text looks to one reader: where its phrases are, and which explanations show.
import ./direction { Showable }
import ./vocabulary { Vocabulary }
import ./words { Piece, Span }

// The piece at position `at`, and the words and phrases there that stand out for this reader.
pub data Place { key at: Int, piece: Piece, spans: List<Span> }

// How the phrases at a place stand. Where they overlap, more than one of these may be true.
pub data Look { is_blocked: Bool, is_explained: Bool, is_marked: Bool }

// Places that are drawn as one unit. `look` is none outside any phrase.
pub data Stretch { key start: Int, look: Look?, places: List<Place> }

// A word that someone has picked, which is the piece at position `at` in this text.
pub data Tap { text: Showable, at: Int }

// What a tap leads to: each phrase there that stands out, longest first, and then the word itself.
pub fn Tap.reaches(self, known: Vocabulary) -> List<Span> {
  words.spans_in(words.split(Str(@text)))
    .filter(
      span => span.start <= @at < span.end and (span.size() == 1 or known.stands_out(span.word))
    )
    .sorted_by(span => -span.size())
}

pub fn stretches(text: Showable, known: Vocabulary) -> List<Stretch> {
  var found = List<Stretch>()
  for place in places(words.split(Str(text)), known) {
    look = place.look(known)
    if found.is_empty() or found[found.size - 1].look != look {
      found.push(Stretch { start: place.at, look, places: [] })
    }

    found[found.size - 1].places.push(place)
  }

  found
}

fn places(pieces: [Piece], known: Vocabulary) -> List<Place> {
  var found = List.filled_by(pieces.size, at => Place { at, piece: pieces[at], spans: [] })
  for span in words.spans_in(pieces) {
    if not known.stands_out(span.word) { continue }
    for at in span.start..span.end { found[at].spans.push(span) }
  }

  found
}

fn Place.look(self, known: Vocabulary) -> Look? {
  phrases = @spans.filter(span => words.is_phrase(span.word)).map(span => known.shown_as(span.word))
  if phrases.is_empty() { return none }
  Look {
    is_blocked: phrases.any(phrase => known.is_blocked(phrase)),
    is_explained: phrases.any(phrase => known.explanation_of(phrase) is not none),
    is_marked: phrases.any(phrase => not known.entries.has(phrase)),
  }
}

// The explanation that follows this piece, if one does.
pub fn Place.gloss(self, known: Vocabulary) -> Text? {
  // It's of something that ends here, and that no longer explained phrase has wholly inside it.
  claim if result is not none {
    any span in @spans {
      @may_gloss(span, known) and result == explanation(span, known)
    }
  }

  claim every span in @spans {
    if @may_gloss(span, known) { result is not none }
  }

  explained = @spans.filter(span => explanation(span, known) is not none)
  shown = try explained.first_where(
    span => span.end == @at + 1 and not explained.any(other => is_inside(span, other))
  )
  explanation(shown, known)
}

spec fn Place.may_gloss(self, span: Span, known: Vocabulary) -> Bool {
  span.end == @at + 1 and explanation(span, known) is not none and every other in @spans {
    other.start > span.start
      or other.end < span.end
      or (other.start, other.end) == (span.start, span.end)
      or explanation(other, known) is none
  }
}

fn explanation(span: Span, known: Vocabulary) -> Text? {
  known.explanation_of(known.shown_as(span.word))
}

fn is_inside(inner: Span, outer: Span) -> Bool {
  outer.start <= inner.start and inner.end <= outer.end and inner.size() < outer.size()
}
