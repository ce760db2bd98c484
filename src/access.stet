// Who may see and do what. Queries and mutations ask here, and don't test the user themselves.
import calls
import server/backend { User }
import ../share/roles { Role }
import ./state { Post, State }

pub fn role_of(user: User) -> Role { roles.with_rank(user.role) }

// Everyone who has an account may read every discussion.
pub fn discussion(db: State, _user: User, id: Int) -> List<Post> {
  posts = db.posts.all().under(id).values()
  if posts.is_empty() { fail calls.not_found("There's no such discussion.") }
  posts
}
