// Refuses a text that has a blocked word or phrase in it.
import calls
import server/backend { User }
import ../share/roles { Role }
import ../share/words { Word }
import ./access
import ./state { State, Writing }

// Panel members may use any word, since they need to be able to ask about one.
pub fn check_post(db: State, user: User, writing: Writing) {
  // The rules would hold even if every post were refused, so this says exactly which are.
  claim fails == is_stopped(db, user, writing)

  if access.role_of(user) is :panel { return }
  check_words(db, words.used_in(writing.title else "") + words.used_in(writing.body))
}

pub spec fn is_stopped(db: State, user: User, writing: Writing) -> Bool {
  user.role >= Role.researcher.rank()
    and (has_blocked_word(db, writing.title else "") or has_blocked_word(db, writing.body))
}

spec fn has_blocked_word(db: State, text: Str) -> Bool {
  any word in words.used_in(text) { db.is_blocked(word) }
}

pub fn check_explanation(db: State, word: Word, text: Str) {
  claim succeeds == can_explain(db, word, text)

  found = words.used_in(text)
  if found.has(word) {
    fail calls.invalid("An explanation can't use the {words.noun(word)} that it explains.")
  }

  check_words(db, found)
}

pub spec fn can_explain(db: State, word: Word, text: Str) -> Bool {
  every used in words.used_in(text) { used != word and not db.is_blocked(used) }
}

pub fn is_usable_explanation(db: State, word: Word, text: Str) -> Bool {
  claim result == can_explain(db, word, text)

  check_explanation(db, word, text) catch _ { return false }
  true
}

fn check_words(db: State, used: [Word]) {
  blocked = used.filter(word => db.is_blocked(word))
  if not blocked.is_empty() {
    fail calls.invalid(
      "You can't use {quoted(db, blocked)} until a panel member has approved an explanation."
    )
  }
}

// Names each word once, as in “MRI” or “cohort”.
fn quoted(db: State, blocked: [Word]) -> Text {
  var names = List<Text>()
  for word in Set.of(blocked) { names.push("“{db.spelling_of(word)}”") }
  names.join(" or ")
}
