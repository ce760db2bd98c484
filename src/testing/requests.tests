// The calls that tests often make, and the refusals that they often expect.
//
// `Server.FILE.NAME(…)` makes the call that the page would. A client's `send` sends it and returns
// the result, or fails as it would on the page. `post_call` returns the whole reply.
import calls { Edit, ExportCall, Seen }
import ../account
import ../discussions { Opening }
import ../explanations
import ../posts
import ../reviews { Review }
import ../state { Body, Title, UserName, Wording, Writing }

pub fn renaming(was: UserName, now: UserName) -> ExportCall<UserName> {
  Server.account.rename(Edit.of(was, now))
}

pub fn starting(title: Title, body: Body) -> ExportCall<Int> {
  Server.discussions.start(Opening { title, body })
}

// This and the next are for a reply in discussion 1.
pub fn editing_reply(was: Body, body: Body, position: Int = 2) -> ExportCall<Writing> {
  Server.posts.rewrite(
    1,
    position,
    Edit.of(Writing { title: none, body: was }, Writing { title: none, body }),
  )
}

pub fn removing_reply(body: Body, position: Int = 2) -> ExportCall<()> {
  Server.posts.remove(1, position, Seen.of(Writing { title: none, body }))
}

pub fn proposing(word: Str, text: Wording, was: Wording? = none) -> ExportCall<Wording?> {
  Server.explanations.propose(word, Edit.of(was, some(text)))
}

pub fn withdrawing(word: Str, text: Wording) -> ExportCall<()> {
  Server.explanations.withdraw(word, Seen.of(text))
}

pub fn approving(word: Str, text: Str) -> ExportCall<()> {
  Server.reviews.approve(Seen.of(Review { word, text }))
}

pub fn sending_back(word: Str, text: Str) -> ExportCall<()> {
  Server.reviews.send_back(Seen.of(Review { word, text }), :needs_example)
}

// ## Refusals

// What a researcher is told when they use this blocked word.
pub fn refusal_for(spelling: Str) -> Text {
  "You can't use “{spelling}” until a panel member has approved an explanation."
}

pub const name_is_taken = "Someone already has that name. Add an initial or another name."
