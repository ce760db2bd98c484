// What the server saves. Rows are held in memory, and each change is synced to a log on disk before
// the reply is sent. rules.stet has the rules that every change has to follow.
part rules
part saved_marks
part saved_times

import server/members
import server/saved_state
import server/store
import ../share/concerns { Concern }
import ../share/direction { Showable, showable }
import ../share/keys
import ../share/roles { Role }
import ../share/words { Word }
import ./access { PanelMember }
import ./visible

// A form shows the message that follows each `where`, and visible.stet gets its refusals from
// those.
pub type UserName = Text
  where not it.is_blank() and it.char_count() <= 100, "Enter a name of up to 100 characters."

pub type Title = Text
  where not it.is_blank() and it.char_count() <= 120, "Enter a title of up to 120 characters."

pub type Body = Text
  where not it.is_blank() and it.char_count() <= 5_000, "Write a message of up to 5,000 characters."

// An explanation is shown in the middle of sentences, so it has to be short. The counter in
// site/src/explanation_form.stet shows this limit too.
pub type Wording = Text
  where not it.is_blank() and it.char_count() <= 200, "Explain it in up to 200 characters."

// It isn't unique, since old accounts may share a name.
pub data NameIndexes { name: store.Index<Text> }

pub NameIndexes is store.Indexes<Text, UserName> {
  fn add_keys(edit self, _id: Text, name: UserName) { @name.add(keys.of_name(name)) }
}

// Only the post that opens a discussion has a title.
pub data Writing { title: Title?, body: Body }

// For counting and spelling words. Blocking reads the title and the body themselves, so that a slip
// here can't let a word through.
pub fn Writing.text(self) -> Text { words.with_title(@title else "", @body) }

pub fn Writing.shows(self) -> Bool {
  visible.shows(@body) and not (@title is some(title) and not visible.shows(title))
}

pub data Post {
  author_id: Text,
  author_role: Role,  // as it was when they wrote it
  written_at: Moment,
  writing: Writing?,  // none once it has been removed
  is_edited: Bool = false,
}

pub spec fn Post.has_word(self, word: Word) -> Bool {
  @writing is some(writing) and words.used_in(writing.text()).has(word)
}

pub data PostIndexes {
  // Finds the posts that have a word or a phrase, marked or not, so that nothing has to read them
  // all. It totals only the uses after each post's first, since most phrases have none, and a total
  // for each would nearly triple the memory.
  word: store.Index<Word>,
  written: store.Index<(Text, Moment)>,  // by whom and when, even if it has been removed
}

pub PostIndexes is store.Indexes<(Int, Int), Post> {
  fn add_keys(edit self, _place: (Int, Int), post: Post) {
    claim every word: Word {
      @word.has(word) == ((old @word).has(word) or post.has_word(word))
    }

    claim every key: (Text, Moment) {
      @written.has(key) == ((old @written).has(key) or key == (post.author_id, post.written_at))
    }

    @written.add((post.author_id, post.written_at))
    add_words(edit @word, post)
  }
}

fn add_words(edit index: store.Index<Word>, post: Post) {
  claim every word: Word {
    index.has(word) == ((old index).has(word) or post.has_word(word))
  }

  writing = post.writing else return
  counts = words.counts_in(writing.text())
  for word, count in counts {
    invariant every other: Word {
      index.has(other) == ((old index).has(other) or (counts.has(other) and not _rest.has(other)))
    }

    if count > 1 { index.add_amount(word, count - 1) } else { index.add(word) }
  }
}

// One panel member's mark on one word.
pub data Mark { spelling: Text }

pub Mark is store.Row {
  version = 2
  fn upgrade(take old: SpellingV1) -> Mark { Mark { spelling: words.plain_spelling(old.spelling) } }
}

data MarkIndexes { member: store.Index<Text> }

MarkIndexes is store.Indexes<(Word, Text), Mark> {
  fn add_keys(edit self, key: (Word, Text), _mark: Mark) { @member.add(key.1) }
}

// A word that two panel members have marked. It doesn't say who, how many or when.
pub data Term { spelling: Text }

pub Term is store.Row {
  version = 2
  fn upgrade(take old: SpellingV1) -> Term { Term { spelling: words.plain_spelling(old.spelling) } }
}

// A mark or a term from when every key was a plain word, though it might be spelled with an 's.
data SpellingV1 { spelling: Text }

pub SpellingV1 is store.Row

// An explanation that hasn't been approved. It has a `concern` if it has been sent back.
pub data Proposal { text: Wording, author_id: Text, concern: Concern? = none }

// One that has been approved. It doesn't say by whom.
pub data Explanation { text: Wording, author_id: Text }

pub type State {
  // By user id. Show these to others, and not email addresses.
  pub names: store.Table<Text, UserName, store.InMemory, NameIndexes> = store.Table(),

  // By discussion and position in it. Both count from 1, with no gaps.
  pub posts: store.Table<(Int, Int), Post, store.InMemory, PostIndexes> = store.Table(),

  // By word and member. The field is private, since a `Private` row would still show its key and
  // its owner, and those are the secret.
  marks: store.Table<(Word, Text), Mark, store.InMemory, MarkIndexes> = store.Table(),
  pub terms: store.Table<Word, Term> = store.Table(),
  pub proposals: store.Table<Word, Proposal> = store.Table(),
  pub explanations: store.Table<Word, Explanation> = store.Table(),

  // By word and researcher. Ask `has_proposed`, since an old proposal's author may have no row
  // here.
  pub proposers: store.Table<(Word, Text), ()> = store.Table(),

  // By user id. When they last edited or removed a post, or wrote or withdrew an explanation.
  last_changes: store.Table<Text, Moment> = store.Table(),
}

pub State is store.Tables

pub const database = saved_state.Database<State>.new()

// Users sign in with an email address that they've shown is theirs. Their session is in a cookie.
pub const store_options: saved_state.Options = saved_state.Options {
  members: members.Options {
    token_transport: :cookie,
    names: :confirmed_emails,
    // So that a coordinator who leaves can be removed by another.
    top_role: Role.coordinator.rank(),
  },
}

pub fn State.name_of(self, user_id: Str) -> Showable { showable(@names.get(user_id) else "") }

pub fn State.is_blocked(self, word: Word) -> Bool {
  // The rules and the code both call this, so only this claim would notice a mistake in it.
  claim result == (@terms.row(word) is not none and @explanations.row(word) is none)

  @terms.has(word) and not @explanations.has(word)
}

// Whether they've ever proposed an explanation of the word, as far as what's saved can tell.
pub fn State.has_proposed(self, user_id: Text, word: Word) -> Bool {
  @proposers.has((word, user_id))
    or @proposals.get(word)?.author_id == user_id
    or @explanations.get(word)?.author_id == user_id
}

// Also call this for the author of a row that's being replaced or removed, since it may be an old
// one.
pub fn State.remember_proposer(edit self, user_id: Text, word: Word) {
  @proposers.put((word, user_id), ())
}

pub fn State.spelling_of(self, word: Word) -> Showable {
  showable(@terms.get(word)?.spelling else word)
}

// In every title and post that hasn't been removed.
pub fn State.uses_of(self, word: Word) -> Size {
  @post_count_of(word) + @posts.sum_by(it => it.word, word)
}

pub fn State.post_count_of(self, word: Word) -> Int {
  spec counted = @posts.rows_with(it => it.word, word)
  claim result == min(counted.size(), 1 << 50)
  claim every place: (Int, Int) {
    counted.has(place) == (@posts.row(place) is some(post) and post.has_word(word))
  }

  @posts.count_by(it => it.word, word)
}

pub fn State.discussion_count(self) -> Int {
  @posts.all().reversed().limit(1).keys().first()?.0 else 0
}
