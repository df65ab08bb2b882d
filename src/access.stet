// Who may see and do what. Queries and mutations get their rows from these functions, and don't
// test the user themselves.
import calls
import server/backend { Staff, Tx, User }
import ../share/contest { Side }
import ./judging
import ./roles { Role }
import ./state { State }
import ./throwdown { Throwdown, Vote }

// What someone is to one throwdown. An `idle_host` has the role of host, and may join its hosts.
pub type Part = spectator | judge | host | idle_host

pub fn is_host(user: User) -> Bool { user.role >= Role.host.rank() }

pub fn part_in(throwdown: Throwdown, user: User?) -> Part {
  member = user else return :spectator
  if throwdown.judges.has(member.id) { return :judge }
  if not is_host(member) { return :spectator }
  if throwdown.hosts.has(member.id) { :host } else { :idle_host }
}

// ## Spectators
// Anyone may watch, even without signing in.

pub fn all_to_watch(db: State) -> List<(Text, Throwdown)> { db.throwdowns.all().to_list() }

pub fn to_watch(db: State, id: Str) -> Throwdown {
  db.throwdowns.get(id)
    else fail calls.not_found("That throwdown isn't here. It may have been deleted.")
}

// ## Hosts
// Only someone who has the role of host, or a higher one, can be `Staff`.

pub fn to_host(db: State, staff: Staff, id: Str) -> Throwdown { hosted_by(db, staff.id, id) }

pub fn change_as_host<T, E>(
  edit db: State,
  _: Staff,
  tx: Tx,
  id: Str,
  change: fn(edit Throwdown) -> T fails E,
) -> T {
  var throwdown = hosted_by(db, tx.user_id, id)
  reply = change(edit throwdown)
  db.throwdowns.put(id, throwdown)
  reply
}

pub fn to_delete(db: State, _: Staff, tx: Tx, id: Str) -> Throwdown {
  throwdown = hosted_by(db, tx.user_id, id)
  if not is_starter_or_admin(throwdown, tx.user_id, tx.role) {
    fail calls.forbidden("Only the host who started this throwdown, or an admin, can delete it.")
  }

  throwdown
}

pub fn may_delete(db: State, staff: Staff, id: Str) -> Bool {
  is_starter_or_admin(to_host(db, staff, id), staff.id, staff.role)
}

fn is_starter_or_admin(throwdown: Throwdown, user_id: Str, rank: Int) -> Bool {
  throwdown.hosts.first() == user_id or rank >= Role.admin.rank()
}

// The side that the duel's first barista has, which only a host may know before the result.
pub fn first_cup(db: State, staff: Staff, id: Str, number: Int) -> Side {
  claim if succeeds {
    db.throwdowns.row(id) is some(throwdown) and throwdown.hosts.has(staff.id)
  }

  _ = to_host(db, staff, id)
  unseal(db, id, number)
}

// Any host may help with a throwdown, or take it over, unless they're judging it.
pub fn to_join_as_host(db: State, _: Staff, tx: Tx, id: Str) -> Throwdown {
  throwdown = to_watch(db, id)
  if throwdown.judges.has(tx.user_id) {
    fail calls.forbidden("You're judging this throwdown, so you can't host it too.")
  }

  throwdown
}

fn hosted_by(db: State, user_id: Str, id: Str) -> Throwdown {
  throwdown = to_watch(db, id)
  if not throwdown.hosts.has(user_id) {
    fail calls.forbidden("Only this throwdown's hosts can do that.")
  }

  throwdown
}

// ## Judges

pub fn to_judge(db: State, user_id: Str, id: Str) -> Throwdown {
  throwdown = to_watch(db, id)
  if not throwdown.judges.has(user_id) {
    fail calls.forbidden("You aren't on this throwdown's panel of judges.")
  }

  throwdown
}

// This needs the sides in case it's the third vote, and only then do they affect what's saved.
pub fn vote_as_judge(edit db: State, tx: Tx, id: Str, number: Int, cup: Side) {
  var throwdown = to_judge(db, tx.user_id, id)
  side = unseal(db, id, number)
  judging.cast_vote(edit throwdown, number, Vote { judge: tx.user_id, cup }, side)
  db.throwdowns.put(id, throwdown)
}

// ## The sides

fn unseal(db: State, id: Str, number: Int) -> Side {
  db.first_cup(id, number) else fail calls.invalid("That duel hasn't been drawn yet.")
}
