// Who may see and do what. Queries and mutations get their rows from these functions, and don't
// test the user themselves.
import server/backend { User }
import ./roles { Role }
import ./state { State }
import ./throwdown { Throwdown }

pub fn is_host(user: User) -> Bool { user.role >= Role.host.rank() }

// Anyone may watch, even without signing in.
pub fn all_to_watch(db: State) -> List<(Text, Throwdown)> { db.throwdowns.all().to_list() }
