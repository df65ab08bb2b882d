// The tests that `State.rules` makes of a throwdown's hosts and duels. line_up_rules.stet has those
// of its baristas and judges. `was` is none for a throwdown that's being started, and `now` for one
// that's being deleted. They're kept apart from the mutations, so that one slip can't change both.
import ../share/contest { Side }
import ./draw { has_freshest_pattern, lets_pairs_mix, skips_nobody }
import ./throwdown { Duel, Throwdown, Vote }

// ## Hosts

pub fn is_by_its_host(was: Throwdown?, now: Throwdown?, user_id: Str, is_host: Bool) -> Bool {
  earlier = was else return is_host and now?.hosts.has(user_id) == true
  if is_host and earlier.hosts.has(user_id) { return true }

  // All that a judge can do is vote, and all that another host can do is join in.
  later = now else return false
  if earlier.judges.has(user_id) {
    return earlier.votes is not none
      and later
        == Throwdown { ..earlier, duels: later.duels, votes: later.votes, results: later.results }
      and later.duels_drawn() == earlier.duels_drawn()
  }

  is_host and later.hosts.has(user_id) and later == Throwdown { ..earlier, hosts: later.hosts }
}

// Whoever starts a throwdown is the first of its hosts, and stays so.
pub fn remembers_starter(was: Throwdown?, now: Throwdown?, user_id: Str) -> Bool {
  later = now else return true
  earlier = was else return later.hosts.first() == user_id
  earlier.hosts.is_empty() or later.hosts.first() == earlier.hosts.first()
}

pub fn limits_deleting(was: Throwdown?, now: Throwdown?, user_id: Str, is_admin: Bool) -> Bool {
  (some(earlier), none) = (was, now) else return true
  earlier.hosts.first() == user_id or is_admin
}

// ## The draw

// Each unfinished duel either has the draw that its number had, or is the next, and fairly drawn.
pub fn draws_fairly(was: Throwdown?, now: Throwdown?) -> Bool {
  later = now else return true
  earlier = was else return later.duels.is_empty()
  every i in 0..later.duels.size {
    (duel, number) = (later.duels[i], later.next_to_finish() + i)
    if earlier.unfinished(number) is some(drawn) {
      duel == drawn
    } else {
      number == earlier.duels_drawn() + 1 and is_fair(earlier, duel)
    }
  }
}

fn is_fair(throwdown: Throwdown, duel: Duel) -> Bool {
  throwdown.is_free(duel.first)
    and throwdown.is_free(duel.second)
    and skips_nobody(throwdown, duel)
    and lets_pairs_mix(throwdown, duel.first, duel.second)
    and has_freshest_pattern(throwdown, duel)
}

// ## The vote

pub fn adds_only_own_vote(was: Throwdown?, now: Throwdown?, user_id: Str) -> Bool {
  (some(earlier), some(later)) = (was, now) else return true
  cast = earlier.votes else return later.votes?.is_empty() != false
  votes = votes_in_oldest(earlier, later) else return false
  votes == cast
    or (earlier.judges.has(user_id)
      and votes.last()?.judge == user_id
      and votes[..votes.size - 1] == cast)
}

fn votes_in_oldest(earlier: Throwdown, later: Throwdown) -> List<Vote>? {
  if ends_duel(earlier, later) { return later.results.last()?.scorecard?.votes }
  later.votes
}

// The vote opens once, when the duel is already the oldest, and only a scorecard closes it. So no
// judge votes before the cups are down, and no forfeit overrules one who has.
pub fn opens_vote_once(was: Throwdown?, now: Throwdown?) -> Bool {
  (some(earlier), some(later)) = (was, now) else return true
  if earlier.duels.is_empty() { return later.votes is none }
  if not ends_duel(earlier, later) { return earlier.votes is none or later.votes is not none }
  is_judged = later.results.last()?.scorecard is not none
  is_judged == (earlier.votes is not none) and later.votes is none
}

// ## The result

fn ends_duel(earlier: Throwdown, later: Throwdown) -> Bool {
  later.results.size > earlier.results.size
}

// Attempts are counted from the results, so each has to have the pattern that was poured.
pub fn records_drawn_pattern(was: Throwdown?, now: Throwdown?) -> Bool {
  (some(earlier), some(later)) = (was, now) else return true
  duel = earlier.duels.first() else return true
  not ends_duel(earlier, later) or later.results.last()?.pattern == duel.pattern
}

// Only the oldest duel can end, and only by adding one result, which is between its two baristas.
// Nothing else changes the results, which lives are counted from.
pub fn costs_one_life(was: Throwdown?, now: Throwdown?) -> Bool {
  later = now else return true
  earlier = was else return later.results.is_empty()
  if not ends_duel(earlier, later) {
    return later.results == earlier.results and later.duels.size >= earlier.duels.size
  }

  duel = earlier.duels.first() else return false
  added = later.results.last() else return false
  later.results[..later.results.size - 1] == earlier.results
    and duel.has(added.winner)
    and duel.has(added.loser)
    and later.duels == earlier.duels[1..]
}

// A throwdown starts out sound, and so stays that way.
pub fn takes_no_fourth_life(was: Throwdown?, now: Throwdown?) -> Bool {
  later = now else return true
  is_sound(later) or (was is some(earlier) and not is_sound(earlier))
}

// Whether nobody has lost more than three duels, or would by losing an unfinished one.
fn is_sound(throwdown: Throwdown) -> Bool {
  throwdown.results.all(past => losses(throwdown, past.loser) <= 3)
    and throwdown.duels.all(
      duel => losses(throwdown, duel.first) < 3 and losses(throwdown, duel.second) < 3
    )
}

fn losses(throwdown: Throwdown, barista: Str) -> Int {
  throwdown.results.count(past => past.loser == barista)
}

// ## The sides

// `first_cup` gives the saved side of a duel's first barista, which is what the host is told.
pub fn follows_sides(was: Throwdown?, now: Throwdown?, first_cup: fn(Int) -> Side?) -> Bool {
  (some(earlier), some(later)) = (was, now) else return true
  if later.duels_drawn() > earlier.duels_drawn() and first_cup(later.duels_drawn()) is none {
    return false
  }

  if not ends_duel(earlier, later) { return true }
  duel = earlier.duels.first() else return false
  added = later.results.last() else return false
  card = added.scorecard else return true
  first_cup(earlier.next_to_finish()) is some(cup)
    and (added.winner == duel.first) == (card.winning_cup == cup)
}
