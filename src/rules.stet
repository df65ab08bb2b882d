// The tests that `State.rules` makes of each throwdown that changes. `was` is none for one that's
// being started, and `now` for one that's being deleted.
import ./throwdown { Throwdown }

pub fn is_by_its_host(was: Throwdown?, now: Throwdown?, user_id: Str, is_host: Bool) -> Bool {
  earlier = was else return is_host and now?.hosts.has(user_id) == true
  if is_host and earlier.hosts.has(user_id) { return true }

  // All that a judge can do is vote, and all that another host can do is join in.
  later = now else return false
  if earlier.judges.has(user_id) {
    return earlier.duel?.is_voting_open == true
      and later == Throwdown { ..earlier, duel: later.duel, results: later.results }
  }

  is_host and later.hosts.has(user_id) and later == Throwdown { ..earlier, hosts: later.hosts }
}

// A host may have seen the sides, so they're never forgotten.
pub fn keeps_hosts_off_panel(was: Throwdown?, now: Throwdown?) -> Bool {
  later = now else return true
  earlier = was else return later.judges.is_empty()
  earlier.hosts.all(host => later.hosts.has(host))
    and later.judges.all(judge => earlier.judges.has(judge) or not later.hosts.has(judge))
    and later.hosts.all(host => earlier.hosts.has(host) or not later.judges.has(host))
}
