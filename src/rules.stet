// The tests that `State.rules` makes of each throwdown that changes. `was` is none for one that's
// being started, and `now` for one that's being deleted.
import ./throwdown { Throwdown }

pub fn is_by_its_host(was: Throwdown?, now: Throwdown?, user_id: Str, is_host: Bool) -> Bool {
  is_host
    and (if was is some(earlier) {
      earlier.hosts.has(user_id)
    } else {
      now?.hosts.has(user_id) == true
    })
}
