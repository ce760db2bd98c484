// How and where a word or a phrase is used in the posts.
import unicode
import server/store
import ../share/direction { Showable }
import ../share/keys
import ../share/words { Piece, Span, Word }
import ./state { Post, State, Explanation }

pub type Explanations = store.Table<Word, Explanation>

// How to show the word by itself, or none if no post has it. That's its commonest spelling in its
// first posts, and in a tie the plainest, so "placebo" beats "Placebo". An 's form only counts if
// there's nothing else. It doesn't depend on which post the word was marked in, since that could
// hint at who marked it.
pub fn usual_spelling(db: State, word: Word) -> Text? {
  claim (result is not none) == is_in_a_post(db, word)

  posts = db.posts.all_with_key(it => it.word, word).limit(20).values()
  prove posts.is_empty() or posts[0].has_word(word)
  prove posts.is_empty() == not is_in_a_post(db, word)
  usual = try commonest(posts.flat_map(post => spellings_in(post, word)), word)
  if keys.of_word_or_phrase(usual) == word { usual } else { words.plain_spelling(usual) }
}

pub spec fn is_in_a_post(db: State, word: Word) -> Bool {
  any place: (Int, Int) { db.posts.row(place) is some(post) and post.has_word(word) }
}

fn commonest(spellings: [Text], word: Word) -> Text? {
  claim (result is none) == spellings.is_empty()

  var counts = Map<Text, Int>()
  for spelling in spellings { counts.get_or_insert(spelling, 0) += 1 }

  prove spellings.is_empty() or counts.has(spellings[0])
  counts.keys().min_by(it => {
    (
      keys.of_word_or_phrase(it) != word,
      -counts[it],
      it.size,
      it.char_list().count(unicode.is_upper),
    )
  })
}

fn spellings_in(post: Post, word: Word) -> List<Text> {
  claim result.is_empty() == not post.has_word(word)

  writing = post.writing else return []
  pieces = words.split(writing.text())
  words.spans_in(pieces).filter(span => span.uses(word)).map(span => span.written(pieces))
}

// A post's first use of a word, with a little of what's around it.
pub data Excerpt { discussion: Int, position: Int, author: Showable, text: Text }

// From the newest discussions first.
pub fn excerpts(db: State, word: Word, limit: Int) -> List<Excerpt> {
  db.posts.all_with_key(it => it.word, word).reversed().limit(limit).map(row => {
    ((discussion, position), post) = (row.key(), row.value())
    text = post.writing.map(
      writing => around(db.explanations, word, writing.body) else writing.title else ""
    )
    Excerpt { discussion, position, author: db.name_of(post.author_id), text: text else "" }
  })
}

// Words and the gaps between them take turns, so this is about eight words.
const pieces_on_each_side = 16

fn around(explained: Explanations, word: Word, text: Str) -> Text? {
  pieces = words.split(text)
  Span { start, end, .. } = try words.spans_in(pieces).first_where(span => span.uses(word))
  stretch(
    explained,
    pieces,
    max(0, start - pieces_on_each_side),
    min(pieces.size, end + pieces_on_each_side),
  )
}

// About the first 24 words or addresses. None is cut in two, which could turn it into another word.
pub fn first_words(explained: Explanations, text: Str) -> Text {
  pieces = words.split(text)
  stretch(explained, pieces, 0, min(pieces.size, 47))
}

// It takes in the rest of an explained phrase at either end, whose words would otherwise show their
// own explanations. Once is enough, since that phrase hides those of all that's taken in.
fn stretch(explained: Explanations, pieces: [Piece], from: Int, to: Int) -> Text {
  start = explained_across(explained, pieces, from).map(span => span.start).min() else from
  end = explained_across(explained, pieces, to).map(span => span.end).max() else to
  middle = pieces[start..end].map(piece => piece.text).join("")

  // Dots that touched an address would be copied with it.
  before = if start == 0 { "" } else if pieces[start].is_address { "… " } else { "…" }
  after = if end == pieces.size { "" } else if pieces[end - 1].is_address { " …" } else { "…" }
  "{before}{middle}{after}"
}

fn explained_across(explained: Explanations, pieces: [Piece], cut: Int) -> List<Span> {
  var near = List<Span>()
  for start in max(0, cut - words.most_pieces)..cut { near.append(words.spans_from(pieces, start)) }
  near.filter(
    span => span.end > cut and (explained.has(span.word) or explained.has(words.plain(span.word)))
  )
}

expect around(store.Table(), "b", "a, B!") == "a, B!" and around(store.Table(), "b", "a bb") is none

expect around(store.Table(), "x", "0 1 2 3 4 5 6 7 8 x 1 2 3 4 5 6 7 8 9")
  == "…1 2 3 4 5 6 7 8 x 1 2 3 4 5 6 7 8…"

expect first_words(store.Table(), "Hello.") == "Hello."
  and first_words(store.Table(), "ab ".repeat(30)) == "ab ".repeat(23) + "ab…"
