// The rules that every change has to follow, whichever mutation or job made it. If one is broken,
// nothing is saved. Each `proved require` has `stet prove` show that no mutation ever breaks that
// rule, and state.tests breaks each of them on purpose.
part of state

pub State is saved_state.Stored {
  keeps_members = true
  keeps_jobs = true
  staff_role = Role.coordinator.rank()  // The lowest rank for an export that takes `Staff`.

  fn rules(before: State, after: State, edit tx: saved_state.Tx) {
    // A new table won't compile until it's listed here, as a reminder to give it a rule.
    State {
      names,
      posts: _,
      marks: _,
      terms: _,
      proposals: _,
      explanations: _,
      proposers: _,
      last_changes: _,
    } = after

    actor = Actor { id: tx.user_id, role: roles.with_rank(tx.role) }

    only_own_name = names.all_changes(before.names, (id, _, _) => id == actor.id)
    kept_names = tx.keeps_rule(
      "only a coordinator can set someone else's name",
      only_own_name or actor.role is :coordinator,
    )
    proved require kept_names

    kept_apart =
      tx.keeps_rule("nobody takes a name that another account has", takes_free_names(before, after))
    proved require kept_apart

    kept_visible =
      tx.keeps_rule("nobody writes what shows as nothing", writes_visibly(before, after))
    proved require kept_visible

    kept_authors = tx.keeps_rule(
      "nobody posts in someone else's name or role",
      posts_as_self(before, after, actor),
    )
    proved require kept_authors

    kept_own_words = tx.keeps_rule(
      "only its author changes a post, though a coordinator may remove it",
      changes_own_posts(before, after, actor),
    )
    proved require kept_own_words

    kept_removals =
      tx.keeps_rule("a removed post stays removed", leaves_removed_posts(before, after))
    proved require kept_removals

    kept_own_marks = tx.keeps_rule(
      "only a panel member marks a word, in their own name",
      changes_own_marks(before, after, actor),
    )
    proved require kept_own_marks

    kept_blocks_at_two = tx.keeps_rule(
      "a word is blocked once two people have marked it",
      blocks_at_two(before, after),
    )
    proved require kept_blocks_at_two

    kept_needs_two = tx.keeps_rule(
      "a block takes two people's marks, and isn't erased",
      blocks_only_at_two(before, after),
    )
    proved require kept_needs_two

    kept_blocks = tx.keeps_rule(
      "a researcher can't post a blocked word",
      actor.role is :panel or posts_no_blocked_word(before, after),
    )
    proved require kept_blocks

    kept_proposers = tx.keeps_rule(
      "only a researcher writes an explanation, in their own name",
      proposes_as_researcher(before, after, actor),
    )
    proved require kept_proposers

    kept_concerns = tx.keeps_rule(
      "only a panel member sends back an explanation, and not if they've proposed one",
      sends_back_as_panel(before, after, actor),
    )
    proved require kept_concerns

    kept_proposals = tx.keeps_rule(
      "a proposal stays until it's approved, or a researcher withdraws it",
      removes_settled_proposals(before, after, actor),
    )
    proved require kept_proposals

    kept_plain = tx.keeps_rule(
      "an explanation has neither its own word nor a blocked one",
      explains_plainly(before, after),
    )
    proved require kept_plain

    kept_approvals = tx.keeps_rule(
      "only a panel member approves a proposal, and not if they've proposed one",
      approves_as_panel(before, after, actor),
    )
    proved require kept_approvals

    kept_terms = tx.keeps_rule(
      "only a word that has been blocked is explained",
      proposes_for_terms(before, after),
    )
    proved require kept_terms

    kept_history = tx.keeps_rule(
      "whoever proposes an explanation of a word is remembered for good",
      remembers_proposers(before, after, actor),
    )
    proved require kept_history

    kept_own_time = tx.keeps_rule(
      "nobody changes another's time of taking part, or sets their own back",
      advances_own_time(before, after, actor),
    )
    proved require kept_own_time

    kept_untimed = tx.keeps_rule(
      "a panel member's time only changes with a post",
      actor.role is not :panel or times_only_posts(before, after),
    )
    proved require kept_untimed

    // Leaves out the tests that break a rule on purpose. package.stet lets no other code skip this.
    if not tx.skips_proof {
      proved require if before.explains_only_terms() { after.explains_only_terms() }
      proved require every id: Text {
        every word: Word {
          if before.has_proposed(id, word) { after.has_proposed(id, word) }
        }
      }

      proved require after.only_advances(before, actor.id)
    }
  }

  // This walks the rows at a start, when `before` is empty. After that, the rules keep it true.
  fn invariants(before: State, after: State, edit checks: saved_state.Checks) {
    are_terms = before.terms.size() > 0 or after.has_term_for_each_explanation()
    checks.guard_rule("every saved explanation is of a word that has been blocked", are_terms)
  }
}

// Whoever is making the change.
data Actor { id: Text, role: Role }

// Accounts that already share a name keep it.
fn takes_free_names(before: State, after: State) -> Bool {
  after.names.all_new_values(
    before.names,
    name => keys.of_name(name),
    key => after.names.count_by(it => it.name, key) == 1,
  )
}

// An old explanation that's invisible can still be decided on, since that doesn't change its text.
fn writes_visibly(before: State, after: State) -> Bool {
  after.names.all_new_values(before.names, name => name, name => visible.shows(name))
    and after.posts.all_new_values(before.posts, post => post.writing, it => it?.shows() != false)
    and after.proposals.all_new_values(before.proposals, it => it.text, text => visible.shows(text))
}

// ## Posts

fn posts_as_self(before: State, after: State, actor: Actor) -> Bool {
  after.posts.all_new_values(
    before.posts,
    post => (post.author_id, post.author_role),
    author => author == (actor.id, actor.role),
  )
}

fn changes_own_posts(before: State, after: State, actor: Actor) -> Bool {
  after.posts.all_changes(before.posts, (_, old_post, new_post) => {
    previous = old_post else return true
    current = new_post else return false
    previous.author_id == actor.id
      or (actor.role is :coordinator and current == Post { ..previous, writing: none })
  })
}

fn leaves_removed_posts(before: State, after: State) -> Bool {
  after.posts.all_old_rows(before.posts, post => post.writing is not none)
}

fn posts_no_blocked_word(before: State, after: State) -> Bool {
  after.posts.all_new_values(
    before.posts,
    post => post.writing,
    saved => {
      writing = saved else return true
      words.used_in(writing.title else "").all(word => not before.is_blocked(word))
        and words.used_in(writing.body).all(word => not before.is_blocked(word))
    },
  )
}

// ## Marks
// A word has one row for each member who marked it, so a count of rows is a count of people.

fn changes_own_marks(before: State, after: State, actor: Actor) -> Bool {
  after.marks.all_changes(before.marks, (key, _, _) => key.1 == actor.id and actor.role is :panel)
}

fn blocks_at_two(before: State, after: State) -> Bool {
  after.marks.all_changes(before.marks, (key, _, mark) => {
    mark is none or after.marks.count_under(key.0) < 2 or after.terms.has(key.0)
  })
}

fn blocks_only_at_two(before: State, after: State) -> Bool {
  after.terms.all_changes(before.terms, (word, old_term, _) => {
    old_term is none and after.marks.count_under(word) >= 2
  })
}

// ## Explanations

// Any researcher may send the same words again, which clears a concern, but they keep their author.
fn proposes_as_researcher(before: State, after: State, actor: Actor) -> Bool {
  after.proposals.all_changes(before.proposals, (_, old_proposal, new_proposal) => {
    proposal = new_proposal else return true
    if old_proposal is some(previous)
        and keys.of_wording(previous.text) == keys.of_wording(proposal.text) {
      is_sent_back = proposal.concern is not none and proposal.text == previous.text
      proposal.author_id == previous.author_id and (is_sent_back or actor.role is not :panel)
    } else {
      proposal.author_id == actor.id and actor.role is not :panel
    }
  })
}

fn remembers_proposers(before: State, after: State, actor: Actor) -> Bool {
  only_adds_proposers = after.proposers.all_changes(before.proposers, (key, _, row) => {
    (word, id) = key
    row is not none
      and (before.has_proposed(id, word) or (id == actor.id and actor.role is not :panel))
  })

  for_proposals = after.proposals.all_changes(
    before.proposals,
    (word, old_proposal, new_proposal) => {
      if old_proposal is some(previous) and not after.has_proposed(previous.author_id, word) {
        return false
      }

      new_proposal is none or actor.role is :panel or after.has_proposed(actor.id, word)
    },
  )

  for_explanations = after.explanations.all_changes(before.explanations, (word, replaced, _) => {
    previous = replaced else return true
    after.has_proposed(previous.author_id, word)
  })

  only_adds_proposers and for_proposals and for_explanations
}

fn sends_back_as_panel(before: State, after: State, actor: Actor) -> Bool {
  after.proposals.all_changes(before.proposals, (word, old_proposal, new_proposal) => {
    if new_proposal?.concern is none { return true }
    previous = old_proposal else return false
    actor.role is :panel and not before.has_proposed(actor.id, word) and previous.concern is none
  })
}

fn removes_settled_proposals(before: State, after: State, actor: Actor) -> Bool {
  after.proposals.all_changes(before.proposals, (word, old_proposal, new_proposal) => {
    if new_proposal is not none or actor.role is not :panel { return true }
    previous = old_proposal else return true
    after.explanations.get(word)
      == Explanation { text: previous.text, author_id: previous.author_id }
  })
}

fn explains_plainly(before: State, after: State) -> Bool {
  when_written = after.proposals.all_changes(
    before.proposals,
    (word, old_proposal, new_proposal) => {
      proposal = new_proposal else return true
      old_proposal?.text == proposal.text or is_plain(before, word, proposal.text)
    },
  )

  when_approved = after.explanations.all_changes(before.explanations, (word, _, approved) => {
    explanation = approved else return true
    is_plain(before, word, explanation.text)
  })

  when_written and when_approved
}

// This is the only way that an explanation is added or changed, and none is ever removed.
fn approves_as_panel(before: State, after: State, actor: Actor) -> Bool {
  after.explanations.all_changes(before.explanations, (word, _, approved) => {
    explanation = approved else return false
    proposal = before.proposals.get(word) else return false
    actor.role is :panel
      and not before.has_proposed(actor.id, word)
      and proposal.concern is none
      and explanation == Explanation { text: proposal.text, author_id: proposal.author_id }
  })
}

// Otherwise a word could be explained ahead of time, and then no marks would block it.
fn proposes_for_terms(before: State, after: State) -> Bool {
  after.proposals.all_changes(before.proposals, (word, old_proposal, _) => {
    old_proposal is not none or before.terms.has(word)
  })
}

fn is_plain(db: State, word: Word, text: Str) -> Bool {
  words.used_in(text).all(used => used != word and not db.is_blocked(used))
}

// ## Taking part

// A post gives its author a time too, so it has to keep its own.
fn advances_own_time(before: State, after: State, actor: Actor) -> Bool {
  for_changes = after.last_changes.all_changes(before.last_changes, (id, old_time, new_time) => {
    time = new_time else return false
    id == actor.id and time >= (old_time else time)
  })

  for_posts = after.posts.all_changes(before.posts, (_, old_post, new_post) => {
    previous = old_post else return true
    new_post is some(post)
      and post.author_id == previous.author_id
      and post.written_at == previous.written_at
  })

  for_changes and for_posts
}

// All else that a member does to the forum is secret: their marks, and their decisions.
fn times_only_posts(before: State, after: State) -> Bool {
  keeps_times = after.last_changes.all_changes(before.last_changes, (_, _, _) => false)
  keeps_posts = after.posts.all_changes(before.posts, (_, _, _) => false)
  keeps_times or not keeps_posts
}

// ## What's true of all the rows

pub spec fn State.explains_only_terms(self) -> Bool {
  every word: Word {
    if @proposals.row(word) is not none or @explanations.row(word) is not none {
      @terms.row(word) is not none
    }
  }
}

fn State.has_term_for_each_explanation(self) -> Bool {
  claim if result { @explains_only_terms() }

  @proposals.all().keys().all(word => @terms.has(word))
    and @explanations.all().keys().all(word => @terms.has(word))
}
