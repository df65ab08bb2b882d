// The tests that `State.rules` makes of each throwdown that changes. `was` is none for one that's
// being started, and `now` for one that's being deleted.
import ../share/contest { Side }
import ./draw { has_freshest_pattern, skips_nobody }
import ./throwdown { Throwdown, Vote }

pub fn is_by_its_host(was: Throwdown?, now: Throwdown?, user_id: Str, is_host: Bool) -> Bool {
  earlier = was else return is_host and now?.hosts.has(user_id) == true
  if is_host and earlier.hosts.has(user_id) { return true }

  // All that a judge can do is vote, and all that another host can do is join in.
  later = now else return false
  if earlier.judges.has(user_id) {
    return earlier.duel?.is_voting_open == true
      and later == Throwdown { ..earlier, duel: later.duel, results: later.results }
  }

  is_host and later.hosts.has(user_id) and later == Throwdown { ..earlier, hosts: later.hosts }
}

// Whoever starts a throwdown is the first of its hosts, and stays so.
pub fn remembers_starter(was: Throwdown?, now: Throwdown?, user_id: Str) -> Bool {
  later = now else return true
  earlier = was else return later.hosts.first() == user_id
  earlier.hosts.is_empty() or later.hosts.first() == earlier.hosts.first()
}

pub fn limits_deleting(was: Throwdown?, now: Throwdown?, user_id: Str, is_admin: Bool) -> Bool {
  (some(earlier), none) = (was, now) else return true
  earlier.hosts.first() == user_id or is_admin
}

// A host may have seen the sides, so they're never forgotten.
pub fn keeps_hosts_off_panel(was: Throwdown?, now: Throwdown?) -> Bool {
  later = now else return true
  earlier = was else return later.judges.is_empty()
  earlier.hosts.all(host => later.hosts.has(host))
    and later.judges.all(judge => earlier.judges.has(judge) or not later.hosts.has(judge))
    and later.hosts.all(host => earlier.hosts.has(host) or not later.judges.has(host))
}

pub fn draws_fairly(was: Throwdown?, now: Throwdown?) -> Bool {
  later = now else return true
  duel = later.duel else return true
  earlier = was else return false
  if earlier.duel is some(drawn) {
    return duel.first == drawn.first
      and duel.second == drawn.second
      and duel.pattern == drawn.pattern
  }

  earlier.is_standing(duel.first)
    and earlier.is_standing(duel.second)
    and skips_nobody(earlier, duel)
    and has_freshest_pattern(earlier, duel)
}

pub fn keeps_drawn_baristas(was: Throwdown?, now: Throwdown?) -> Bool {
  (some(earlier), some(later)) = (was, now) else return true
  earlier.baristas.keys().all(id => {
    later.baristas.has(id) or (later.pours(id) == 0 and not later.is_at_machine(id))
  })
}

pub fn adds_only_own_vote(was: Throwdown?, now: Throwdown?, user_id: Str) -> Bool {
  (some(earlier), some(later)) = (was, now) else return true
  duel = earlier.duel else return later.duel?.votes.is_empty() != false
  votes = votes_in_latest_duel(later) else return not duel.is_voting_open  // It was forfeited.
  votes == duel.votes
    or (earlier.judges.has(user_id)
      and votes.last()?.judge == user_id
      and votes[..votes.size - 1] == duel.votes)
}

fn votes_in_latest_duel(throwdown: Throwdown) -> List<Vote>? {
  if throwdown.duel is some(duel) { return duel.votes }
  throwdown.results.last()?.scorecard?.votes
}

// The vote opens once, after the draw, and only a scorecard closes it. So no judge votes before the
// cups are down, and no forfeit overrules one who has.
pub fn opens_vote_once(was: Throwdown?, now: Throwdown?) -> Bool {
  (some(earlier), some(later)) = (was, now) else return true
  duel = earlier.duel else return later.duel?.is_voting_open != true
  if later.duel is some(still_on) {
    return if duel.is_voting_open { still_on.is_voting_open } else { still_on.votes == duel.votes }
  }

  is_judged = later.results.last()?.scorecard is not none
  is_judged == duel.is_voting_open
}

// Attempts are counted from the results, so each has to have the pattern that was poured.
pub fn records_drawn_pattern(was: Throwdown?, now: Throwdown?) -> Bool {
  (some(earlier), some(later)) = (was, now) else return true
  duel = earlier.duel else return true
  later.duel is not none or later.results.last()?.pattern == duel.pattern
}

// A duel can only end by adding one result, which is between its two baristas. Nothing else changes
// the results, which lives are counted from.
pub fn costs_one_life(was: Throwdown?, now: Throwdown?) -> Bool {
  later = now else return true
  earlier = was else return later.results.is_empty()
  if earlier.duel is some(duel) and later.duel is none {
    added = later.results.last() else return false
    return later.results[..later.results.size - 1] == earlier.results
      and duel.has(added.winner)
      and duel.has(added.loser)
  }

  later.results == earlier.results
}

// `first_cup` is the saved side of the duel's first barista, which is what the host was told.
pub fn follows_sides(was: Throwdown?, now: Throwdown?, first_cup: Side?) -> Bool {
  (some(earlier), some(later)) = (was, now) else return true
  duel = earlier.duel else return later.duel is none or first_cup is not none
  if later.duel is not none { return true }
  added = later.results.last() else return false
  card = added.scorecard else return true
  first_cup is some(cup) and (added.winner == duel.first) == (card.winning_cup == cup)
}

// A throwdown starts out sound, and so stays that way.
pub fn takes_no_fourth_life(was: Throwdown?, now: Throwdown?) -> Bool {
  later = now else return true
  is_sound(later) or (was is some(earlier) and not is_sound(earlier))
}

// Whether nobody has lost more than three duels, or would by losing the one that's on.
fn is_sound(throwdown: Throwdown) -> Bool {
  throwdown.results.all(past => losses(throwdown, past.loser) <= 3)
    and (throwdown.duel is not some(duel)
      or (losses(throwdown, duel.first) < 3 and losses(throwdown, duel.second) < 3))
}

fn losses(throwdown: Throwdown, barista: Str) -> Int {
  throwdown.results.count(past => past.loser == barista)
}
