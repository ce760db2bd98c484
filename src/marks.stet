// Marking a word or a phrase as unfamiliar, and taking that back.
import calls
import server/backend { User }
import ../share/keys
import ../share/words { Word }
import ./access
import ./state { State, Term }
import ./usage

// It may be in any capitals, and a phrase may be joined by spaces or hyphens.
export mutation add(user: User, edit db: State, written: Text) {
  spec key = keys.of_word_or_phrase(written)
  claim succeeds == (access.is_on_panel(user) and usage.is_in_a_post(old db, key))
  claim if succeeds { db.has_marked(user.id, key) }
  claim db.has_times_of(old db)

  // Outside the marks, all that it can leave is a blocked word, spelled as it is in the posts.
  claim db.differs_only_in_marks_and_terms(old db)
  claim every other: Word {
    other == key or db.terms.row(other) == (old db).terms.row(other)
  }

  claim db.terms.row(key) == (old db).terms.row(key)
    or (usage.usual_spelling(old db, key) is some(usual)
      and db.terms.row(key) == Term { spelling: usual })

  member = access.as_panel_member(user)
  word = keys.of_word_or_phrase(written)
  spelling = usage.usual_spelling(db, word)
    else fail calls.invalid("That {words.noun(word)} isn't in any post now, so it can't be marked.")

  db.add_mark(member, word, spelling)
}

export mutation take_back(user: User, edit db: State, written: Text) {
  claim succeeds == access.is_on_panel(user)
  claim if succeeds { not db.has_marked(user.id, keys.of_word_or_phrase(written)) }
  claim db.has_times_of(old db)

  db.remove_mark(access.as_panel_member(user), keys.of_word_or_phrase(written))
}
