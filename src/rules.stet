// The rules that every change has to follow, whichever mutation, job or sign-up made it. If one is
// broken, nothing is saved. state.tests breaks each of them on purpose.
part of state

pub State is saved_state.Stored {
  keeps_members = true
  keeps_jobs = true
  staff_role = Role.coordinator.rank()  // The lowest rank for an export that takes `Staff`.

  fn rules(before: State, after: State, edit tx: saved_state.Tx) {
    // A new table won't compile until it's listed here.
    State { names, posts, marks, terms } = after
    role = roles.with_rank(tx.role)

    only_own_name = names.all_changes(before.names, (id, _, _) => id == tx.user_id)
    tx.guard_rule(
      "only a coordinator can set someone else's name",
      only_own_name or role is :coordinator,
    )

    is_own_post = posts.all_new_values(
      before.posts,
      post => (post.author_id, post.author_role),
      author => author == (tx.user_id, role),
    )
    kept_authors = tx.keeps_rule("nobody posts in someone else's name or role", is_own_post)
    proved require kept_authors

    only_own_words = posts.all_changes(before.posts, (_, old_post, new_post) => {
      previous = old_post else return true
      current = new_post else return false
      previous.author_id == tx.user_id or (role is :coordinator and current.writing is none)
    })

    kept_own_words = tx.keeps_rule(
      "only its author changes a post, though a coordinator may remove it",
      only_own_words,
    )
    proved require kept_own_words

    only_own_marks =
      marks.all_changes(before.marks, (key, _, _) => key.1 == tx.user_id and role is :panel)
    kept_own_marks =
      tx.keeps_rule("only a panel member marks a word, in their own name", only_own_marks)
    proved require kept_own_marks

    // A word has one row for each member who marked it, so these count people.
    blocks_at_two = marks.all_changes(before.marks, (key, _, mark) => {
      mark is none or marks.count_under(key.0) < 2 or terms.has(key.0)
    })

    kept_blocks_at_two =
      tx.keeps_rule("a word is blocked once two people have marked it", blocks_at_two)
    proved require kept_blocks_at_two

    needs_two = terms.all_changes(before.terms, (word, old_term, _) => {
      old_term is none and marks.count_under(word) >= 2
    })

    kept_needs_two = tx.keeps_rule("a block takes two people's marks, and isn't erased", needs_two)
    proved require kept_needs_two

    no_blocked_words = role is :panel
      or posts.all_new_values(
        before.posts,
        post => post.writing,
        saved => {
          writing = saved else return true
          words.all_in(writing.text()).all(word => not before.is_blocked(word))
        },
      )
    kept_no_blocked_words =
      tx.keeps_rule("a researcher can't post a blocked word", no_blocked_words)
    proved require kept_no_blocked_words
  }
}
