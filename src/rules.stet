// The rules that every change has to follow, whichever mutation, job or sign-up made it. If one is
// broken, nothing is saved. state.tests breaks each of them on purpose.
part of state

pub State is saved_state.Stored {
  keeps_members = true
  keeps_jobs = true
  staff_role = Role.coordinator.rank()  // The lowest rank for an export that takes `Staff`.

  fn rules(before: State, after: State, edit tx: saved_state.Tx) {
    // A new table won't compile until it's listed here.
    State { names, posts } = after
    role = roles.with_rank(tx.role)

    only_own_name = names.all_changes(before.names, (id, _, _) => id == tx.user_id)
    tx.guard_rule(
      "only a coordinator can set someone else's name",
      only_own_name or role is :coordinator,
    )

    is_own_post = posts.all_new_values(
      before.posts,
      post => (post.author_id, post.author_role),
      author => author == (tx.user_id, role),
    )
    kept_authors = tx.keeps_rule("nobody posts in someone else's name or role", is_own_post)
    proved require kept_authors

    only_own_words = posts.all_changes(before.posts, (_, old_post, new_post) => {
      previous = old_post else return true
      current = new_post else return false
      previous.author_id == tx.user_id or (role is :coordinator and current.writing is none)
    })

    kept_own_words = tx.keeps_rule(
      "only its author changes a post, though a coordinator may remove it",
      only_own_words,
    )
    proved require kept_own_words
  }
}
