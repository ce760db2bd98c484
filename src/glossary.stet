// The words that have been blocked, as everyone sees them.
import server/backend { User }
import ../share/concerns { Concern }
import ../share/progress { Progress }
import ../share/vocabulary { Entry, Vocabulary }
import ../share/words { Word }
import ./access
import ./explanations { Wording }
import ./state { State }
import ./usage { Excerpt }

export query for_reader(user: User, db: State) -> Vocabulary {
  Vocabulary {
    entries: entries(db),
    is_on_panel: access.role_of(user) is :panel,
    own_marks: access.own_marks(db, user),
  }
}

fn entries(db: State) -> Map<Word, Entry> {
  var found = Map<Word, Entry>()
  for word, term in db.terms.all().to_map() {
    found[word] = Entry { spelling: term.spelling, explanation: db.explanations.get(word)?.text }
  }

  found
}

// `concern` says why the latest wording was sent back, if it was.
pub data Details {
  word: Word,
  progress: Progress,
  latest_wording: Wording?,
  proposed: Wording?,  // the latest wording, unless that has been approved
  author: Text?,
  concern: Concern?,
  uses: Size,
  post_count: Int,
  excerpts: List<Excerpt>,
}

export query details(user: User, db: State, written: Text) -> Details {
  word = access.term(db, user, written)
  proposal = db.proposals.get(word)
  author_id = proposal?.author_id else db.explanations.get(word)?.author_id
  Details {
    word,
    progress: explanations.progress_of(db, word),
    latest_wording: explanations.latest_wording(db, word),
    proposed: proposal?.text,
    author: author_id.map(id => db.name_of(id)),
    concern: proposal?.concern,
    uses: db.posts.sum_by(it => it.word, word),
    post_count: db.posts.count_by(it => it.word, word),
    excerpts: usage.excerpts(db, word, 5),
  }
}
