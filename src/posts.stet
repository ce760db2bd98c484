// The posts in one discussion.
import calls { Edit, Seen }
import server/backend { Now, User }
import ../share/direction { Showable }
import ../share/roles { Role }
import ./access
import ./blocking
import ./state { Post, State }
import ./visible

pub type Body = state.Body
pub type Writing = state.Writing

pub data ShownPost {
  key position: Int,
  author: Showable,
  author_role: Role,
  written_at: Moment,
  writing: Writing?,  // none if it has been removed
  is_edited: Bool,
  may_edit: Bool,
  may_remove: Bool,
}

// The first post opened the discussion, and the rest are its replies, oldest first.
export query in_discussion(user: User, db: State, discussion: Int) -> List<ShownPost> {
  var shown = List<ShownPost>()
  for index, post in access.discussion(db, user, discussion) {
    shown.push(ShownPost {
      position: index + 1,
      author: db.name_of(post.author_id),
      author_role: post.author_role,
      written_at: post.written_at,
      writing: post.writing,
      is_edited: post.is_edited,
      may_edit: access.may_change(user, post, :rewrite),
      may_remove: access.may_change(user, post, :remove),
    })
  }

  shown
}

export mutation reply(user: User, edit db: State, now: Now, discussion: Int, body: Body) {
  spec size = (old db).posts.count_under(discussion)
  spec writing = Writing { title: none, body }
  claim succeeds
    == (size > 0 and writing.shows() and not blocking.is_stopped(old db, user, writing))
  claim if succeeds { db.posts.row((discussion, size + 1))?.writing == writing }

  position = access.discussion(db, user, discussion).size + 1
  add(edit db, user, now, (discussion, position), Writing { title: none, body })
}

// Every new post is saved by this, whether it opens a discussion or replies to one.
pub fn add(edit db: State, user: User, now: Moment, place: (Int, Int), writing: Writing) {
  check_shows(writing)
  blocking.check_post(db, user, writing)
  author_role = access.role_of(user)
  db.posts.insert(place, Post { author_id: user.id, author_role, written_at: now, writing })
}

fn check_shows(writing: Writing) {
  if writing.title is some(title) { visible.check(title, visible.title_refusal, field: "title") }

  visible.check(writing.body, visible.body_refusal, field: "body")
}

export mutation rewrite(
  user: User,
  edit db: State,
  now: Now,
  discussion: Int,
  position: Int,
  change: Edit<Writing>,
) -> Writing {
  spec place = (discussion, position)
  claim if (old db).posts.row(place) is some(was)
      and was.writing is some(before)
      and change.over(before) returns after {
    succeeds
        == (was.author_id == user.id
          and (after.title is none) == (before.title is none)
          and after.shows()
          and (after == before or not blocking.is_stopped(old db, user, after)))
      and if succeeds { db.posts.row(place)?.writing == after }
  }

  post = access.post_to_change(db, user, (discussion, position), :rewrite)
  saved = post.writing else fail calls.invalid("That post has been removed.")
  writing = change.over(saved)
  if (writing.title is none) != (saved.title is none) {
    fail calls.invalid("A discussion needs a title, and a reply can't have one.")
  }

  check_shows(writing)
  if writing != saved {
    blocking.check_post(db, user, writing)
    db.posts.put((discussion, position), Post { ..post, writing, is_edited: true })
    db.record_change(user.id, now)
  }

  writing
}

// The post's place is kept, so that its replies still make sense.
export mutation remove(
  user: User,
  edit db: State,
  now: Now,
  discussion: Int,
  position: Int,
  seen: Seen<Writing>,
) {
  post = access.post_to_change(db, user, (discussion, position), :remove)
  saved = post.writing else return
  seen.check_unchanged(saved)
  db.posts.put((discussion, position), Post { ..post, writing: none })
  db.record_change(user.id, now)
}
