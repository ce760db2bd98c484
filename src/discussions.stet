// The list of discussions, and starting one.
import server/backend { Now, User }
import ../share/roles { Role }
import ./posts
import ./state { Body, State, Title, Writing }
import ./usage

pub data Opening { title: Title, body: Body }

pub data Summary {
  key id: Int,
  title: Text?,  // none if the first post has been removed
  preview: Text,
  author: Text,
  author_role: Role,
  reply_count: Int,
  last_posted_at: Moment,
}

pub data Listing { discussions: List<Summary>, page: Size, page_count: Size }

const page_size = 20

// The discussions with the latest posts come first. A page that's out of range gives the nearest.
export query list(_user: User, db: State, page: Int) -> Listing {
  var all = List<Summary>()
  for id in 1..=db.discussion_count() {
    if summarize(db, id) is some(summary) { all.push(summary) }
  }

  all.sort_by(summary => (summary.last_posted_at, summary.id))
  all.reverse()
  page_count = max(1, all.size.ceil_div(page_size))
  shown = page.clamp(1, page_count)
  discussions = all[(shown - 1) * page_size..min(shown * page_size, all.size)]
  Listing { discussions, page: shown, page_count }
}

// Returns none if all of the discussion's posts have been removed.
fn summarize(db: State, id: Int) -> Summary? {
  thread = db.posts.all().under(id).values()
  opening = try thread.first()
  latest = try thread.last_where(post => post.writing is not none)
  Summary {
    id,
    title: opening.writing?.title,
    preview: usage.first_words(opening.writing?.body else ""),
    author: db.name_of(opening.author_id),
    author_role: opening.author_role,
    reply_count: thread[1..].count(post => post.writing is not none),
    last_posted_at: latest.written_at,
  }
}

// Returns the new discussion's id.
export mutation start(user: User, edit db: State, now: Now, opening: Opening) -> Int {
  id = db.discussion_count() + 1
  posts.add(edit db, user, now, (id, 1), Writing { title: opening.title, body: opening.body })
  id
}
