// Proofs that nobody is shown who else marked a word. Nothing calls these. Each calls an export,
// swaps every mark in the store for any others at all, and shows that the reply is the same.
import calls { CallError, Edit, Seen }
import error
import server/backend { Now, User }
import ../share/concerns { Concern }
import ./access
import ./discussions { Opening }
import ./explanations
import ./glossary
import ./marks
import ./posts
import ./ranking
import ./reviews { Review }
import ./state { Body, State, Wording, Writing }
import ./usage

type Outcome<T> = replied(T) | refused(CallError) | failed(error.Error)

fn outcome<T>(query: fn() -> T fails CallError | error.Error) -> Outcome<T> {
  :replied(query() catch e {
    match e {
      CallError(refusal) => return :refused(refusal)
      error.Error(failure) => return :failed(failure)
    }
  })
}

// ## Queries

// A panel member is sent their own marks in this one, so it alone is proved just for researchers.
pub fn vocabulary_hides_marks(db: State, other: State, user: User) -> ProofOnly<Bool>
    fails nothing {
  claim result

  if access.role_of(user) is :panel { return proof_only(true) }
  swapped = db.with_marks_of(other)
  before = outcome(() => glossary.for_reader(user, db))
  after = outcome(() => glossary.for_reader(user, swapped))
  proof_only(identical(before, after))
}

// The rest of that reply is the same for a panel member too. glossary.for_reader claims that the
// marks in it are exactly their own.
pub fn entries_hide_marks(db: State, other: State, user: User) -> ProofOnly<Bool> fails nothing {
  claim result

  swapped = db.with_marks_of(other)
  before = outcome(() => glossary.for_reader(user, db).entries)
  after = outcome(() => glossary.for_reader(user, swapped).entries)
  proof_only(identical(before, after))
}

pub fn ranking_hides_marks(db: State, other: State, user: User) -> ProofOnly<Bool> fails nothing {
  claim result

  swapped = db.with_marks_of(other)
  before = outcome(() => ranking.worklist(user, db))
  after = outcome(() => ranking.worklist(user, swapped))
  proof_only(identical(before, after))
}

pub fn details_hide_marks(db: State, other: State, user: User, written: Text) -> ProofOnly<Bool>
    fails nothing {
  claim result

  swapped = db.with_marks_of(other)
  before = outcome(() => glossary.details(user, db, written))
  after = outcome(() => glossary.details(user, swapped, written))
  proof_only(identical(before, after))
}

pub fn listing_hides_marks(db: State, other: State, user: User, page: Int) -> ProofOnly<Bool>
    fails nothing {
  claim result

  swapped = db.with_marks_of(other)
  before = outcome(() => discussions.list(user, db, page))
  after = outcome(() => discussions.list(user, swapped, page))
  proof_only(identical(before, after))
}

pub fn discussion_hides_marks(db: State, other: State, user: User, id: Int) -> ProofOnly<Bool>
    fails nothing {
  claim result

  swapped = db.with_marks_of(other)
  before = outcome(() => posts.in_discussion(user, db, id))
  after = outcome(() => posts.in_discussion(user, swapped, id))
  proof_only(identical(before, after))
}

pub fn reviews_hide_marks(db: State, other: State, user: User) -> ProofOnly<Bool> fails nothing {
  claim result

  swapped = db.with_marks_of(other)
  before = outcome(() => reviews.waiting(user, db))
  after = outcome(() => reviews.waiting(user, swapped))
  proof_only(identical(before, after))
}

// ## Mutations
// A mutation could also copy a mark to where a query would show it. So these compare all that's
// saved outside the marks, as well as the reply.

data Effect<T> { reply: Outcome<T>, saved: State }

fn effect<T>(db: State, mutation: fn(edit State) -> T fails CallError | error.Error) -> Effect<T> {
  var saved = copy db
  reply = outcome(() => mutation(edit saved))
  Effect { reply, saved }
}

fn ignores_marks<T>(
  db: State,
  other: State,
  mutation: fn(edit State) -> T fails CallError | error.Error,
) -> ProofOnly<Bool> {
  before = effect(db, mutation)
  after = effect(db.with_marks_of(other), mutation)
  saved_with_same_marks = after.saved.with_marks_of(before.saved)
  proof_only(
    identical(before.reply, after.reply) and identical(before.saved, saved_with_same_marks)
  )
}

pub fn starting_hides_marks(
  db: State,
  other: State,
  user: User,
  now: Now,
  opening: Opening,
) -> ProofOnly<Bool> fails nothing {
  claim result

  ignores_marks(db, other, (edit draft) => discussions.start(user, edit draft, now, opening))
}

pub fn replying_hides_marks(
  db: State,
  other: State,
  user: User,
  now: Now,
  id: Int,
  body: Body,
) -> ProofOnly<Bool> fails nothing {
  claim result

  ignores_marks(db, other, (edit draft) => posts.reply(user, edit draft, now, id, body))
}

pub fn rewriting_hides_marks(
  db: State,
  other: State,
  user: User,
  now: Now,
  id: Int,
  position: Int,
  change: Edit<Writing>,
) -> ProofOnly<Bool> fails nothing {
  claim result

  ignores_marks(
    db,
    other,
    (edit draft) => posts.rewrite(user, edit draft, now, id, position, change),
  )
}

pub fn removing_hides_marks(
  db: State,
  other: State,
  user: User,
  now: Now,
  id: Int,
  position: Int,
  seen: Seen<Writing>,
) -> ProofOnly<Bool> fails nothing {
  claim result

  ignores_marks(db, other, (edit draft) => posts.remove(user, edit draft, now, id, position, seen))
}

pub fn proposing_hides_marks(
  db: State,
  other: State,
  user: User,
  now: Now,
  written: Text,
  change: Edit<Wording?>,
) -> ProofOnly<Bool> fails nothing {
  claim result

  ignores_marks(
    db,
    other,
    (edit draft) => explanations.propose(user, edit draft, now, written, change),
  )
}

pub fn withdrawing_hides_marks(
  db: State,
  other: State,
  user: User,
  now: Now,
  written: Text,
  seen: Seen<Wording>,
) -> ProofOnly<Bool> fails nothing {
  claim result

  ignores_marks(
    db,
    other,
    (edit draft) => explanations.withdraw(user, edit draft, now, written, seen),
  )
}

pub fn approving_hides_marks(
  db: State,
  other: State,
  user: User,
  seen: Seen<Review>,
) -> ProofOnly<Bool> fails nothing {
  claim result

  ignores_marks(db, other, (edit draft) => reviews.approve(user, edit draft, seen))
}

pub fn sending_back_hides_marks(
  db: State,
  other: State,
  user: User,
  seen: Seen<Review>,
  concern: Concern,
) -> ProofOnly<Bool> fails nothing {
  claim result

  ignores_marks(db, other, (edit draft) => reviews.send_back(user, edit draft, seen, concern))
}

pub fn unmarking_hides_marks(db: State, other: State, user: User, written: Text) -> ProofOnly<Bool>
    fails nothing {
  claim result

  ignores_marks(db, other, (edit draft) => marks.take_back(user, edit draft, written))
}

// A mark may block its word, so what's saved does depend on the other marks. The reply doesn't.
pub fn marking_hides_marks(db: State, other: State, user: User, written: Text) -> ProofOnly<Bool>
    fails nothing {
  claim result

  before = effect(db, (edit draft) => marks.add(user, edit draft, written))
  after = effect(db.with_marks_of(other), (edit draft) => marks.add(user, edit draft, written))
  proof_only(identical(before.reply, after.reply))
}

// marks.add claims that this spelling is all that it saves with a blocked word.
pub fn spelling_hides_marks(db: State, other: State, word: Text) -> Bool fails nothing {
  claim result

  usage.usual_spelling(db, word) == usage.usual_spelling(db.with_marks_of(other), word)
}

// ## Who decided
// Whichever member makes a decision, the same is saved, so no later reply can tell them apart.

pub fn approving_hides_who(db: State, users: (User, User), seen: Seen<Review>) -> ProofOnly<Bool>
    fails nothing {
  claim result

  first = effect(db, (edit draft) => reviews.approve(users.0, edit draft, seen))
  second = effect(db, (edit draft) => reviews.approve(users.1, edit draft, seen))
  if first.reply is not :replied(_) or second.reply is not :replied(_) { return proof_only(true) }
  proof_only(identical(first.saved, second.saved))
}

pub fn sending_back_hides_who(
  db: State,
  users: (User, User),
  seen: Seen<Review>,
  concern: Concern,
) -> ProofOnly<Bool> fails nothing {
  claim result

  first = effect(db, (edit draft) => reviews.send_back(users.0, edit draft, seen, concern))
  second = effect(db, (edit draft) => reviews.send_back(users.1, edit draft, seen, concern))
  if first.reply is not :replied(_) or second.reply is not :replied(_) { return proof_only(true) }
  proof_only(identical(first.saved, second.saved))
}
