// Proofs that researchers never see who marked a word. Nothing calls these. Each calls a query,
// swaps every mark in the store for any others at all, and shows that the reply is the same.
import calls { CallError }
import error
import server/backend { User }
import ./access
import ./discussions
import ./glossary
import ./posts
import ./ranking
import ./reviews
import ./state { State }

type Outcome<T> = replied(T) | refused(CallError) | failed(error.Error)

fn outcome<T>(query: fn() -> T fails CallError | error.Error) -> Outcome<T> {
  :replied(query() catch e {
    match e {
      CallError(refusal) => return :refused(refusal)
      error.Error(failure) => return :failed(failure)
    }
  })
}

// A panel member is sent their own marks in this one, so it alone is proved just for researchers.
pub fn vocabulary_hides_marks(db: State, other: State, user: User) -> ProofOnly<Bool>
    fails nothing {
  claim result

  if access.role_of(user) is :panel { return proof_only(true) }
  swapped = db.with_marks_of(other)
  before = outcome(() => glossary.for_reader(user, db))
  after = outcome(() => glossary.for_reader(user, swapped))
  proof_only(identical(before, after))
}

pub fn ranking_hides_marks(db: State, other: State, user: User) -> ProofOnly<Bool> fails nothing {
  claim result

  swapped = db.with_marks_of(other)
  before = outcome(() => ranking.worklist(user, db))
  after = outcome(() => ranking.worklist(user, swapped))
  proof_only(identical(before, after))
}

pub fn details_hide_marks(db: State, other: State, user: User, written: Text) -> ProofOnly<Bool>
    fails nothing {
  claim result

  swapped = db.with_marks_of(other)
  before = outcome(() => glossary.details(user, db, written))
  after = outcome(() => glossary.details(user, swapped, written))
  proof_only(identical(before, after))
}

pub fn listing_hides_marks(db: State, other: State, user: User, page: Int) -> ProofOnly<Bool>
    fails nothing {
  claim result

  swapped = db.with_marks_of(other)
  before = outcome(() => discussions.list(user, db, page))
  after = outcome(() => discussions.list(user, swapped, page))
  proof_only(identical(before, after))
}

pub fn discussion_hides_marks(db: State, other: State, user: User, id: Int) -> ProofOnly<Bool>
    fails nothing {
  claim result

  swapped = db.with_marks_of(other)
  before = outcome(() => posts.in_discussion(user, db, id))
  after = outcome(() => posts.in_discussion(user, swapped, id))
  proof_only(identical(before, after))
}

pub fn reviews_hide_marks(db: State, other: State, user: User) -> ProofOnly<Bool> fails nothing {
  claim result

  swapped = db.with_marks_of(other)
  before = outcome(() => reviews.waiting(user, db))
  after = outcome(() => reviews.waiting(user, swapped))
  proof_only(identical(before, after))
}
