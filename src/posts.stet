// The posts in one discussion.
import server/backend { Now, User }
import ../share/roles { Role }
import ./access
import ./state { Post, State }

pub type Body = state.Body
pub type Writing = state.Writing

pub data ShownPost {
  key position: Int,
  author: Text,
  author_role: Role,
  written_at: Moment,
  writing: Writing,
}

// The first post opened the discussion, and the rest are its replies, oldest first.
export query in_discussion(user: User, db: State, discussion: Int) -> List<ShownPost> {
  var shown = List<ShownPost>()
  for index, post in access.discussion(db, user, discussion) {
    shown.push(ShownPost {
      position: index + 1,
      author: db.name_of(post.author_id),
      author_role: post.author_role,
      written_at: post.written_at,
      writing: post.writing,
    })
  }

  shown
}

export mutation reply(user: User, edit db: State, now: Now, discussion: Int, body: Body) {
  position = access.discussion(db, user, discussion).size + 1
  add(edit db, user, now, (discussion, position), Writing { title: none, body })
}

// Every new post is saved by this, whether it opens a discussion or replies to one.
pub fn add(edit db: State, user: User, now: Moment, place: (Int, Int), writing: Writing) {
  author_role = access.role_of(user)
  db.posts.insert(place, Post { author_id: user.id, author_role, written_at: now, writing })
}
