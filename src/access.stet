// Who may see and do what. Queries and mutations ask here, and don't test the user themselves.
import calls
import server/backend { User }
import ../share/direction { Showable, showable }
import ../share/keys
import ../share/roles { Role }
import ../share/words { Word }
import ./state { Post, State }

pub fn role_of(user: User) -> Role { roles.with_rank(user.role) }

pub spec fn is_on_panel(user: User) -> Bool { user.role < Role.researcher.rank() }

// Only this module can make one of these, so code that takes one can't skip the check.
pub check PanelMember { pub readonly id: Text }

pub fn as_panel_member(user: User) -> PanelMember {
  claim succeeds == (user.role < Role.researcher.rank())
  claim if succeeds { result.id == user.id }

  if role_of(user) is not :panel { fail calls.forbidden("Only panel members can do that.") }
  PanelMember { id: user.id }
}

// A coordinator is one too.
pub check Researcher { pub readonly id: Text }

pub fn as_researcher(user: User) -> Researcher {
  claim succeeds == (user.role >= Role.researcher.rank())

  if role_of(user) is :panel { fail calls.forbidden("Only researchers can do that.") }
  Researcher { id: user.id }
}

// The words that the user has marked, with their spellings. A researcher has none.
pub fn own_marks(db: State, user: User) -> Map<Word, Showable> {
  claim every word: Word {
    result.has(word) == (is_on_panel(user) and db.has_marked(user.id, word))
  }

  claim if user.role >= Role.researcher.rank() { result.is_empty() }

  var spellings = Map<Word, Showable>()
  if role_of(user) is not :panel { return spellings }
  for word, mark in db.marks_by(PanelMember { id: user.id }) {
    spellings[word] = showable(mark.spelling)
  }

  spellings
}

// Everyone who has an account may read every discussion.
pub fn discussion(db: State, _user: User, id: Int) -> List<Post> {
  posts = db.posts.all().under(id).values()
  if posts.is_empty() { fail calls.not_found("There's no such discussion.") }
  posts
}

// Everyone may know of a word that two people have marked. One that has a single mark gets the same
// answer as one that has none.
pub fn term(db: State, _user: User, written: Str) -> Word {
  word = keys.of_word_or_phrase(written)
  if not db.terms.has(word) {
    fail calls.not_found("The panel hasn't asked about that {words.noun(word)}.")
  }

  word
}

pub type PostAction = rewrite | remove

// The page is sent these answers too, so it offers only what the server would allow.
pub fn may_change(user: User, post: Post, action: PostAction) -> Bool {
  post.author_id == user.id or (action is :remove and role_of(user) is :coordinator)
}

pub fn post_to_change(db: State, user: User, place: (Int, Int), action: PostAction) -> Post {
  post = db.posts.get(place) else fail calls.not_found("There's no such post.")
  if not may_change(user, post, action) { fail calls.forbidden("That isn't your post.") }
  post
}
