// Approving an explanation or sending it back, which panel members do. Who did it isn't saved,
// since it's often someone who marked the word.
import calls { Seen }
import server/backend { User }
import ../share/concerns { Concern }
import ../share/direction { Showable }
import ../share/keys
import ../share/words { Word }
import ./access { PanelMember }
import ./blocking
import ./state { Explanation, Proposal, State }
import ./usage { Excerpt }

// What the member read. A decision is refused if a researcher has rewritten it since.
pub data Review { word: Word, text: Text }

pub data Waiting {
  review: Review,
  spelling: Showable,
  author: Showable,
  excerpt: Excerpt?,
  replaces: Text?,  // the word's approved explanation, if it has one already
}

spec fn may_decide(db: State, user: User, review: Review) -> Bool {
  access.is_on_panel(user)
    and db.proposals.row(review.word) is some(proposal)
    and proposal.text == review.text
    and not db.has_proposed(user.id, review.word)
    and proposal.concern is none
    and blocking.can_explain(db, review.word, review.text)
}

// The explanations that this member could approve now, in alphabetical order.
export query waiting(user: User, db: State) -> List<Waiting> {
  claim succeeds
  claim if succeeds {
    every item in result { may_decide(db, user, item.review) }
  }

  claim if succeeds {
    every review: Review {
      if may_decide(db, user, review) {
        any item in result { item.review == review }
      }
    }
  }

  var found = List<Waiting>()
  if access.role_of(user) is not :panel { return found }
  member = access.as_panel_member(user)
  proposals = db.proposals.all().to_map()
  for word, proposal in proposals {
    invariant every review: Review {
      if may_decide(db, user, review) and not _rest.has(review.word) {
        any item in found { item.review == review }
      }
    }

    if refusal(db, member, word, proposal) is not none { continue }
    found.push(Waiting {
      review: Review { word, text: proposal.text },
      spelling: db.spelling_of(word),
      author: db.name_of(proposal.author_id),
      excerpt: usage.excerpts(db, word, 1).first(),
      replaces: db.explanations.get(word)?.text,
    })
  }

  found.sorted_by(item => keys.alphabetical(item.review.word))
}

export mutation approve(user: User, edit db: State, seen: Seen<Review>) {
  claim succeeds == may_decide(old db, user, seen.value)
  claim if succeeds { db.proposals.row(seen.value.word) is none }
  claim db.has_times_of(old db)
  claim if succeeds {
    db.explanations.differs_only_at((old db).explanations, seen.value.word)
  }

  claim if succeeds {
    db.explanations.row(seen.value.word)?.text == seen.value.text
      and not db.is_blocked(seen.value.word)
  }

  Proposal { text, author_id, .. } = to_decide(db, access.as_panel_member(user), seen)
  word = seen.value.word
  if db.explanations.get(word) is some(replaced) { db.remember_proposer(replaced.author_id, word) }
  db.explanations.put(word, Explanation { text, author_id })
  db.proposals.remove(word)
}

export mutation send_back(user: User, edit db: State, seen: Seen<Review>, concern: Concern) {
  claim succeeds == may_decide(old db, user, seen.value)
  claim if succeeds { db.proposals.row(seen.value.word)?.concern == concern }
  claim identical(db.explanations, (old db).explanations)
  claim db.has_times_of(old db)

  proposal = to_decide(db, access.as_panel_member(user), seen)
  db.proposals.put(seen.value.word, Proposal { ..proposal, concern })
}

fn to_decide(db: State, member: PanelMember, seen: Seen<Review>) -> Proposal {
  word = seen.value.word
  proposal = db.proposals.get(word) else fail calls.invalid(
    if db.explanations.has(word) {
      "Another panel member has just approved an explanation of this {words.noun(word)}."
    } else {
      "That {words.noun(word)} has no explanation to check."
    }
  )

  seen.check_unchanged(Review { word, text: proposal.text })
  if refusal(db, member, word, proposal) is some(reason) { fail calls.invalid(reason) }
  proposal
}

// Why the member can't decide on this proposal, or none if they can.
fn refusal(db: State, member: PanelMember, word: Word, proposal: Proposal) -> Text? {
  if proposal.author_id == member.id { return "You wrote this, so someone else has to check it." }
  if db.has_proposed(member.id, word) {
    return "You've proposed an explanation of this {words.noun(word)}, so someone else has to check it."
  }

  if proposal.concern is not none { return "This has already been sent back to the researchers." }
  if not blocking.is_usable_explanation(db, word, proposal.text) {
    return "This uses a word or phrase that has been blocked since, so the researchers must reword it."
  }

  none
}
