// Who may see and do what. Queries and mutations get their rows from these functions, and don't
// test the user themselves.
import calls
import server/backend { Staff, Tx, User }
import ./roles { Role }
import ./state { State }
import ./throwdown { Throwdown }

// What someone is to one throwdown.
pub type Part = spectator | host

pub fn is_host(user: User) -> Bool { user.role >= Role.host.rank() }

pub fn part_in(throwdown: Throwdown, user: User?) -> Part {
  member = user else return :spectator
  if is_host(member) and throwdown.hosts.has(member.id) { :host } else { :spectator }
}

// ## Spectators
// Anyone may watch, even without signing in.

pub fn all_to_watch(db: State) -> List<(Text, Throwdown)> { db.throwdowns.all().to_list() }

pub fn to_watch(db: State, id: Str) -> Throwdown {
  db.throwdowns.get(id)
    else fail calls.not_found("That throwdown isn't here. It may have been deleted.")
}

// ## Hosts
// Only someone who has the role of host, or a higher one, can be `Staff`.

pub fn to_host(db: State, staff: Staff, id: Str) -> Throwdown { hosted_by(db, staff.id, id) }

pub fn change_as_host<E>(
  edit db: State,
  _: Staff,
  tx: Tx,
  id: Str,
  change: fn(edit Throwdown) fails E,
) {
  var throwdown = hosted_by(db, tx.user_id, id)
  change(edit throwdown)
  db.throwdowns.put(id, throwdown)
}

fn hosted_by(db: State, user_id: Str, id: Str) -> Throwdown {
  throwdown = to_watch(db, id)
  if not throwdown.hosts.has(user_id) {
    fail calls.forbidden("Only this throwdown's hosts can do that.")
  }

  throwdown
}
