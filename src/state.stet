// What the server saves. Rows are held in memory, and each change is synced to a log on disk before
// the reply is sent. rules.stet has the rules that every change has to follow.
part rules

import server/members
import server/saved_state
import server/store
import ../share/roles { Role }

// A form shows the message that follows each `where`.
pub type UserName = Text
  where not it.is_blank() and it.char_count() <= 100, "Enter a name of up to 100 characters."

pub type Title = Text
  where not it.is_blank() and it.char_count() <= 120, "Enter a title of up to 120 characters."

pub type Body = Text
  where not it.is_blank() and it.char_count() <= 5_000, "Write a message of up to 5,000 characters."

// Only the post that opens a discussion has a title.
pub data Writing { title: Title?, body: Body }

pub data Post {
  author_id: Text,
  author_role: Role,  // as it was when they wrote it
  written_at: Moment,
  writing: Writing?,  // none once it has been removed
  is_edited: Bool = false,
}

pub type State {
  // By user id. Show these to others, and not email addresses.
  pub names: store.Table<Text, UserName> = store.Table(),

  // By discussion and position in it. Both count from 1, with no gaps.
  pub posts: store.Table<(Int, Int), Post> = store.Table(),
}

pub State is store.Tables

pub const database = saved_state.Database<State>.new()

// Users sign in with an email address that they've shown is theirs. Their session is in a cookie.
pub const store_options: saved_state.Options = saved_state.Options {
  members: members.Options {
    token_transport: :cookie,
    names: :confirmed_emails,
    // So that a coordinator who leaves can be removed by another.
    top_role: Role.coordinator.rank(),
  },
}

pub fn State.name_of(self, user_id: Str) -> Text { @names.get(user_id) else "" }

pub fn State.discussion_count(self) -> Int {
  @posts.all().reversed().limit(1).keys().first()?.0 else 0
}
