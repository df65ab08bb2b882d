// The tests that `State.rules` makes of a throwdown's baristas and judges. `was` and `now` are as
// in rules.stet.
import ../share/names
import ./throwdown { Throwdown }

// ## The line-up

// A host may have seen the sides, so they're never forgotten.
pub fn keeps_hosts_off_panel(was: Throwdown?, now: Throwdown?) -> Bool {
  later = now else return true
  earlier = was else return later.judges.is_empty()
  earlier.hosts.all(host => later.hosts.has(host))
    and later.judges.all(judge => earlier.judges.has(judge) or not later.hosts.has(judge))
    and later.hosts.all(host => earlier.hosts.has(host) or not later.judges.has(host))
}

pub fn keeps_drawn_baristas(was: Throwdown?, now: Throwdown?) -> Bool {
  (some(earlier), some(later)) = (was, now) else return true
  earlier.baristas.keys().all(id => {
    later.baristas.has(id) or (later.pours(id) == 0 and not later.is_in_duel(id))
  })
}

pub fn closes_sign_up(was: Throwdown?, now: Throwdown?) -> Bool {
  (some(earlier), some(later)) = (was, now) else return true
  later.baristas.all((id, _) => earlier.baristas.has(id))
    or earlier.baristas.all((id, _) => earlier.lives(id) > 0)
}

// A knockout is missed by just those who are withdrawn, and any other result by nobody.
pub fn records_missed_knockouts(was: Throwdown?, now: Throwdown?) -> Bool {
  (some(earlier), some(later)) = (was, now) else return true
  added = later.results.get(earlier.results.size) else return true
  is_knockout = later.lives(added.loser) <= 0
  earlier.baristas.all((id, barista) => {
    earlier.has_missed_knockout(id)
      or added.missed_by.has(id) == (is_knockout and barista.is_withdrawn)
  })
}

// Results are never changed, so a missed knockout stays missed.
pub fn bars_late_comebacks(was: Throwdown?, now: Throwdown?) -> Bool {
  (some(earlier), some(later)) = (was, now) else return true
  earlier.baristas.all((id, barista) => {
    is_back = barista.is_withdrawn and later.baristas.get(id)?.is_withdrawn == false
    not is_back or later.results.all(past => not past.missed_by.has(id))
  })
}

// No barista is withdrawn from an unfinished duel, and nor is a judge who has voted in one.
pub fn keeps_duel_whole(was: Throwdown?, now: Throwdown?) -> Bool {
  (some(earlier), some(later)) = (was, now) else return true
  stays = earlier.duels.all(duel => [duel.first[..], duel.second].all(id => {
    later.baristas.get(id)?.is_withdrawn != true or earlier.baristas.get(id)?.is_withdrawn == true
  }))

  stays and earlier.judges.all(judge => later.judges.has(judge) or not earlier.has_vote_by(judge))
}

// Once there's a champion, nobody joins, leaves or comes back, and there are no more duels.
pub fn keeps_champion(was: Throwdown?, now: Throwdown?) -> Bool {
  (some(earlier), some(later)) = (was, now) else return true
  if not earlier.duels.is_empty() or earlier.champion() is none { return true }
  later.duels.is_empty()
    and later.baristas.all((id, _) => earlier.baristas.has(id))
    and earlier.baristas.all(
      (id, barista) => later.baristas.get(id)?.is_withdrawn == barista.is_withdrawn
    )
}

// ## Baristas' names

// The host is told the sides by name, so two baristas with one name could be given the wrong cups.
pub fn keeps_names_apart(was: Throwdown?, now: Throwdown?) -> Bool {
  later = now else return true
  all_new_names(was, later, (id, name) => later.baristas.all((other_id, other) => {
    other_id == id or not names.are_same(other.profile.name, name)
  }))
}

// A name that's blank can't be called out, and one that's reversed can read as another's.
pub fn keeps_names_readable(was: Throwdown?, now: Throwdown?) -> Bool {
  later = now else return true
  all_new_names(was, later, (_, name) => names.refusal(name) is none)
}

// The host is told the sides by name, and the winner is announced by name.
pub fn keeps_names_in_duels(was: Throwdown?, now: Throwdown?) -> Bool {
  (some(earlier), some(later)) = (was, now) else return true
  earlier.baristas.all((id, barista) => {
    not earlier.is_in_duel(id) or later.baristas.get(id)?.profile.name == barista.profile.name
  })
}

// Each name that a barista has from their first draw on is either still theirs or a former one.
pub fn remembers_names(was: Throwdown?, now: Throwdown?) -> Bool {
  (some(earlier), some(later)) = (was, now) else return true
  earlier.baristas.all((id, barista) => {
    kept = later.baristas.get(id) else return true  // One who has been drawn is never removed.
    if kept == barista { return true }
    name = barista.profile.name
    is_drawn = earlier.pours(id) > 0 or earlier.is_in_duel(id)
    barista.former_names.all(former => kept.former_names.has(former))
      and (not is_drawn or kept.profile.name == name or kept.former_names.has(name))
  })
}

// With the rule above and `keeps_names_apart`, a drawn barista's name never passes to another.
pub fn reserves_former_names(was: Throwdown?, now: Throwdown?) -> Bool {
  later = now else return true
  all_new_names(was, later, (id, name) => later.baristas.all((other_id, other) => {
    other_id == id or other.former_names.all(former => not names.are_same(former, name))
  }))
}

// Tests the id and name of each barista who has just been signed up or renamed. A name that hasn't
// changed is let be, since an earlier release may have saved one that would now be refused.
fn all_new_names(was: Throwdown?, later: Throwdown, is_allowed: fn(Str, Str) -> Bool) -> Bool {
  later.baristas.all((id, barista) => {
    name = barista.profile.name
    was?.baristas.get(id)?.profile.name == name or is_allowed(id, name)
  })
}
