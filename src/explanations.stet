// Writing an explanation, which researchers do. reviews.stet has the panel's side.
import calls { Edit, Seen }
import server/backend { Now, User }
import ../share/direction { showable }
import ../share/keys
import ../share/progress { Progress }
import ../share/words { Word }
import ./access
import ./blocking
import ./state { Proposal, State }
import ./visible

pub type Wording = state.Wording

// The word's proposed explanation, or else its approved one, just as it was typed.
fn typed_wording(db: State, word: Word) -> Wording? {
  db.proposals.get(word)?.text else db.explanations.get(word)?.text
}

// What a researcher goes on from, if they write about this word again. Their form quotes it outside
// its text box if a colleague changes it, so it can't have direction characters.
pub fn latest_wording(db: State, word: Word) -> Wording? {
  Wording.of(Text(showable(try typed_wording(db, word))))
}

pub fn progress_of(db: State, word: Word) -> Progress {
  text = typed_wording(db, word) else return :unwritten
  proposal = db.proposals.get(word)
  if proposal?.concern is not none { return :sent_back }
  if not blocking.is_usable_explanation(db, word, text) { return :has_blocked_word }
  if proposal is none { :approved } else { :with_panel }
}

spec fn is_approved_already(db: State, word: Word, text: Str) -> Bool {
  db.explanations.row(word) is some(approved)
    and keys.of_wording(approved.text) == keys.of_wording(text)
}

// `change` begins from the latest wording, so one researcher can't overwrite another's unseen.
export mutation propose(
  user: User,
  edit db: State,
  now: Now,
  written: Text,
  change: Edit<Wording?>,
) -> Wording? {
  spec key = keys.of_word_or_phrase(written)
  claim if change.over(latest_wording(old db, key)) returns some(text) {
    succeeds
      == (not access.is_on_panel(user)
        and (old db).terms.row(key) is not none
        and visible.shows(text)
        and not is_approved_already(old db, key, text)
        and blocking.can_explain(old db, key, text))
  }

  claim if succeeds {
    change.over(latest_wording(old db, key)) returns some(text)
      and db.proposals.row(key) is some(saved)
      and (saved.text == text and saved.concern is none)
      and db.proposals.differs_only_at((old db).proposals, key)
  }

  claim if succeeds { db.has_proposed(user.id, key) }

  researcher = access.as_researcher(user)
  word = access.term(db, user, written)
  text =
    change.over(latest_wording(db, word)) else fail calls.invalid("Write an explanation first.")
  visible.check(text, visible.wording_refusal)
  if db.explanations.get(word) is some(approved)
      and keys.of_wording(approved.text) == keys.of_wording(text) {
    fail calls.invalid("That's already the approved explanation.")
  }

  blocking.check_explanation(db, word, text)

  // Words that are sent again are still their writer's, though their sender has proposed them too.
  author_id = match db.proposals.get(word) {
    some(previous) if keys.of_wording(previous.text) == keys.of_wording(text) => previous.author_id
    else => researcher.id
  }

  if db.proposals.get(word) is some(previous) { db.remember_proposer(previous.author_id, word) }
  db.remember_proposer(researcher.id, word)
  proposal = Proposal { text, author_id }
  if db.proposals.get(word) != proposal { db.record_change(user.id, now) }
  db.proposals.put(word, proposal)
  latest_wording(db, word)
}

// The word goes back to its approved explanation, or to having none.
export mutation withdraw(user: User, edit db: State, now: Now, written: Text, seen: Seen<Wording>) {
  spec key = keys.of_word_or_phrase(written)
  claim succeeds
    == (not access.is_on_panel(user)
      and (old db).terms.row(key) is not none
      and (old db).proposals.row(key)?.text == seen.value)
  claim if succeeds {
    db.proposals.row(key) is none and db.proposals.differs_only_at((old db).proposals, key)
  }

  _ = access.as_researcher(user)
  word = access.term(db, user, written)
  proposal =
    db.proposals.get(word) else fail calls.invalid("That has already been approved or withdrawn.")

  seen.check_unchanged(proposal.text)
  db.remember_proposer(proposal.author_id, word)
  db.proposals.remove(word)
  db.record_change(user.id, now)
}
