// How and where a word is used in the posts.
import unicode
import ../share/words { Word }
import ./state { State }

// How to show the word by itself, or none if no post has it. That's "placebo" if the posts have
// both that and "Placebo's", but "MRI" if they only have that. It doesn't depend on which post
// the word was marked in, since that could hint at who marked it.
pub fn plainest_spelling(db: State, word: Word) -> Text? {
  db.posts
    .all_with_key(it => it.word, word)
    .limit(20)
    .values()
    .flat_map(post => words.split(post.writing?.text() else ""))
    .filter(piece => piece.word == word)
    .map(piece => piece.text)
    .min_by(spelling => (spelling.size, spelling.char_list().count(unicode.is_upper)))
}
