// The words that have been blocked, as everyone sees them.
import server/backend { User }
import ../share/concerns { Concern }
import ../share/direction { Showable }
import ../share/progress { Progress }
import ../share/vocabulary { Entry, Vocabulary }
import ../share/words { Word }
import ./access
import ./blocking
import ./explanations { Wording }
import ./state { State, Writing }
import ./usage { Excerpt }

export query for_reader(user: User, db: State) -> Vocabulary {
  claim succeeds and result.is_on_panel == access.is_on_panel(user)
  claim succeeds and every word: Word { result.is_blocked(word) == db.is_blocked(word) }

  // It has no explanation but an approved one, and leaves none of those out.
  claim succeeds and every word: Word {
    if result.explanation_of(word) is some(text) { db.explanations.row(word)?.text == text }
  }

  claim if db.explains_only_terms() {
    succeeds and every word: Word {
      result.explanation_of(word) == db.explanations.row(word)?.text
    }
  }

  claim succeeds and every word: Word {
    result.own_marks.has(word) == (access.is_on_panel(user) and db.has_marked(user.id, word))
  }

  Vocabulary {
    entries: entries(db),
    is_on_panel: access.role_of(user) is :panel,
    own_marks: access.own_marks(db, user),
  }
}

fn entries(db: State) -> Map<Word, Entry> {
  claim every word: Word { result.has(word) == (db.terms.row(word) is not none) }
  claim every word, entry in result { entry.explanation == db.explanations.row(word)?.text }

  var found = Map<Word, Entry>()
  for word in db.terms.all().keys() {
    explanation = db.explanations.get(word)?.text
    found[word] = Entry { spelling: db.spelling_of(word), explanation }
  }

  found
}

// Nothing calls this. It proves that the page warns of a draft just when the server would refuse
// it.
pub fn warns_of_each_refusal(db: State, user: User, writing: Writing) -> Bool fails nothing {
  claim result

  known = for_reader(user, db) catch _ { return false }
  warned = known.forbidden_in(writing.body, title: writing.title else "")
  blocking.check_post(db, user, writing) catch _ { return not warned.is_empty() }
  warned.is_empty()
}

// `concern` says why the latest wording was sent back, if it was.
pub data Details {
  word: Word,
  progress: Progress,
  latest_wording: Wording?,  // for the form to begin with
  proposed: Wording?,        // the same as it was typed, unless it has been approved
  author: Showable?,
  concern: Concern?,
  uses: Size,
  post_count: Int,
  excerpts: List<Excerpt>,
}

export query details(user: User, db: State, written: Text) -> Details {
  word = access.term(db, user, written)
  proposal = db.proposals.get(word)
  author_id = proposal?.author_id else db.explanations.get(word)?.author_id
  Details {
    word,
    progress: explanations.progress_of(db, word),
    latest_wording: explanations.latest_wording(db, word),
    proposed: proposal?.text,
    author: author_id.map(id => db.name_of(id)),
    concern: proposal?.concern,
    uses: db.uses_of(word),
    post_count: db.post_count_of(word),
    excerpts: usage.excerpts(db, word, 5),
  }
}
