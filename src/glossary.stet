// The words that have been blocked, as everyone sees them.
import server/backend { User }
import ../share/vocabulary { Entry, Vocabulary }
import ../share/words { Word }
import ./access
import ./state { State }

export query for_reader(user: User, db: State) -> Vocabulary {
  Vocabulary {
    entries: entries(db),
    is_on_panel: access.role_of(user) is :panel,
    own_marks: access.own_marks(db, user),
  }
}

fn entries(db: State) -> Map<Word, Entry> {
  var found = Map<Word, Entry>()
  for word, term in db.terms.all().to_map() {
    found[word] = Entry { spelling: term.spelling, explanation: db.explanations.get(word)?.text }
  }

  found
}
