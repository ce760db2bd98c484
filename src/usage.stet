// How and where a word is used in the posts.
import unicode
import ../share/words { Word }
import ./state { State }

// How to show the word by itself, or none if no post has it. That's its commonest spelling in its
// first posts, and in a tie the plainest, so "placebo" beats "Placebo's". It doesn't depend on
// which post the word was marked in, since that could hint at who marked it.
pub fn usual_spelling(db: State, word: Word) -> Text? {
  var counts = Map<Text, Int>()
  for post in db.posts.all_with_key(it => it.word, word).limit(20).values() {
    for piece in words.split(post.writing?.text() else "") {
      if piece.word == word { counts.get_or_insert(piece.text, 0) += 1 }
    }
  }

  counts.keys().min_by(it => (-counts[it], it.size, it.char_list().count(unicode.is_upper)))
}
