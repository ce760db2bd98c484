// Who may see and do what. Queries and mutations ask here, and don't test the user themselves.
import server/backend { User }
import ../share/roles { Role }

pub fn role_of(user: User) -> Role { roles.with_rank(user.role) }
