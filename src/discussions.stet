// The list of discussions, and starting one.
import server/backend { Now, User }
import ../share/direction { Showable }
import ../share/roles { Role }
import ./access
import ./blocking
import ./posts
import ./state { Body, State, Title, Writing }
import ./usage

pub data Opening { title: Title, body: Body }

pub data Summary {
  key id: Int,
  title: Text?,  // none if the first post has been removed
  preview: Text,
  author: Showable,
  author_role: Role,
  reply_count: Int,
  last_posted_at: Moment,
}

pub data Listing { discussions: List<Summary>, page: Size, page_count: Size }

const page_size = 20

// The discussions with the latest posts come first. A page that's out of range gives the nearest.
export query list(user: User, db: State, page: Int) -> Listing {
  var active = List<(Moment, Int)>()
  for id in 1..=db.discussion_count() {
    if latest_post_time(db, id) is some(time) { active.push((time, id)) }
  }

  active.sort()
  active.reverse()
  page_count = max(1, active.size.ceil_div(page_size))
  shown = page.clamp(1, page_count)
  on_page = active[(shown - 1) * page_size..min(shown * page_size, active.size)]
  discussions = on_page.map(((time, id)) => summarize(db, user, id, time))
  Listing { discussions, page: shown, page_count }
}

// Returns none if all of the discussion's posts have been removed.
fn latest_post_time(db: State, id: Int) -> Moment? {
  for row in db.posts.all().under(id).reversed() {
    post = row.value()
    if post.writing is not none { return post.written_at }
  }

  none
}

fn summarize(db: State, user: User, id: Int, last_posted_at: Moment) -> Summary {
  thread = access.discussion(db, user, id)
  opening = thread[0]
  Summary {
    id,
    title: opening.writing?.title,
    preview: usage.first_words(db.explanations, opening.writing?.body else ""),
    author: db.name_of(opening.author_id),
    author_role: opening.author_role,
    reply_count: thread[1..].count(post => post.writing is not none),
    last_posted_at,
  }
}

// Returns the new discussion's id.
export mutation start(user: User, edit db: State, now: Now, opening: Opening) -> Int {
  spec writing = Writing { title: opening.title, body: opening.body }
  claim succeeds == (writing.shows() and not blocking.is_stopped(old db, user, writing))
  claim if succeeds { db.posts.row((result, 1))?.writing == writing }

  id = db.discussion_count() + 1
  posts.add(edit db, user, now, (id, 1), Writing { title: opening.title, body: opening.body })
  id
}
