// Signing baristas up, and what a host can do to one afterward.
import calls { Edit }
import server/backend { Staff, Tx }
import ../share/names
import ./access
import ./state { State }
import ./throwdown { Barista, Profile, Throwdown }

pub data Entrant {
  key id: Text,
  profile: Profile,
  is_withdrawn: Bool,
  may_remove: Bool,
  may_withdraw: Bool,
  may_bring_back: Bool,
  would_leave_champion: Bool,  // if they withdrew
  why_too_late: Text?,         // to bring them back
}

pub data Entrants {
  all: List<Entrant>,  // in the order that they signed up
  why_closed: Text?,   // none while sign-up is open
}

export query list(staff: Staff, db: State, id: Text) -> Entrants {
  throwdown = access.to_host(db, staff, id)
  Entrants {
    all: throwdown.baristas.map((barista_id, barista) => Entrant {
      id: barista_id,
      profile: barista.profile,
      is_withdrawn: barista.is_withdrawn,
      may_remove: removal_refusal(throwdown, barista_id) is none,
      may_withdraw: not barista.is_withdrawn and withdrawal_refusal(throwdown, barista_id) is none,
      may_bring_back: barista.is_withdrawn and comeback_refusal(throwdown, barista_id) is none,
      would_leave_champion: would_leave_champion(throwdown, barista_id),
      why_too_late: why_too_late(throwdown, barista_id),
    }),
    why_closed: sign_up_refusal(throwdown),
  }
}

export mutation sign_up(staff: Staff, edit db: State, edit tx: Tx, id: Text, profile: Profile) {
  barista_id = tx.new_id()
  access.change_as_host(edit db, staff, tx, id, throwdown => {
    if sign_up_refusal(throwdown) is some(reason) { fail calls.invalid(reason) }
    if name_refusal(throwdown, barista_id, profile.name) is some(reason) {
      fail calls.invalid(reason, field: "name")
    }

    if throwdown.baristas.has(barista_id) { panic("a new id is nobody's yet") }
    throwdown.baristas[barista_id] = Barista { profile }
  })
}

export mutation rename(
  staff: Staff,
  edit db: State,
  edit tx: Tx,
  id: Text,
  barista_id: Text,
  change: Edit<Profile>,
) -> Profile {
  access.change_as_host(edit db, staff, tx, id, throwdown => {
    var barista = signed_up(throwdown, barista_id)
    (old_name, profile) = (copy barista.profile.name, change.over(barista.profile))
    if profile.name != old_name {
      if renaming_refusal(throwdown, barista_id, profile.name) is some(reason) {
        fail calls.invalid(reason, field: "name")
      }

      if throwdown.has_been_drawn(barista_id) and not barista.former_names.has(old_name) {
        barista.former_names.push(old_name)
      }
    }

    throwdown.baristas[barista_id] = Barista { ..barista, profile }
    profile
  })
}

export mutation remove(staff: Staff, edit db: State, edit tx: Tx, id: Text, barista_id: Text) {
  access.change_as_host(edit db, staff, tx, id, throwdown => {
    if removal_refusal(throwdown, barista_id) is some(reason) { fail calls.invalid(reason) }
    throwdown.baristas.retain((other_id, _) => other_id != barista_id)
  })
}

// Crowning a champion can't be undone, so `was_warned` says whether the host's screen told them
// that this would.
export mutation withdraw(
  staff: Staff,
  edit db: State,
  edit tx: Tx,
  id: Text,
  barista_id: Text,
  was_warned: Bool,
) {
  access.change_as_host(edit db, staff, tx, id, throwdown => {
    if would_leave_champion(throwdown, barista_id) and not was_warned {
      fail calls.invalid("That would now end the throwdown. If you mean to, withdraw them again.")
    }

    barista = signed_up(throwdown, barista_id)
    if withdrawal_refusal(throwdown, barista_id) is some(reason) { fail calls.invalid(reason) }
    throwdown.baristas[barista_id] = Barista { ..barista, is_withdrawn: true }
  })
}

export mutation bring_back(staff: Staff, edit db: State, edit tx: Tx, id: Text, barista_id: Text) {
  // Until there's a champion, a mistaken withdrawal can be undone just if no knockout was missed.
  claim if (old db).throwdowns.row(id) is some(earlier)
      and earlier.hosts.has((old tx).user_id)
      and earlier.baristas.get(barista_id)?.is_withdrawn == true
      and earlier.lives(barista_id) > 0
      and not earlier.is_in_duel(barista_id)
      and earlier.champion() is none {
    succeeds == earlier.results.all(past => not past.missed_by.has(barista_id))
  }

  claim if succeeds { db.throwdowns.row(id)?.is_standing(barista_id) == true }

  access.change_as_host(edit db, staff, tx, id, throwdown => {
    barista = signed_up(throwdown, barista_id)
    if comeback_refusal(throwdown, barista_id) is some(reason) { fail calls.invalid(reason) }
    throwdown.baristas[barista_id] = Barista { ..barista, is_withdrawn: false }
  })
}

fn would_leave_champion(throwdown: Throwdown, leaver: Str) -> Bool {
  not throwdown.results.is_empty()
    and throwdown.is_standing(leaver)
    and throwdown.standing().size == 2
}

fn signed_up(throwdown: Throwdown, barista_id: Str) -> Barista {
  throwdown.baristas.get(barista_id) else fail calls.not_found("That barista has been removed.")
}

// ## Refusals
// Each returns its reason, or none, and leaves the failing to the mutation. So the list can ask
// them too, and the page offers only what the server would allow.

const is_final = "There's a champion, so the line-up is final."

fn sign_up_refusal(throwdown: Throwdown) -> Text? {
  if throwdown.champion() is not none { return is_final }
  if throwdown.baristas.any((id, _) => throwdown.lives(id) <= 0) {
    return "Sign-up closed when the first barista was knocked out."
  }

  none
}

fn removal_refusal(throwdown: Throwdown, barista_id: Str) -> Text? {
  if throwdown.champion() is not none { return is_final }
  if throwdown.has_been_drawn(barista_id) {
    return "They've already been drawn. You can withdraw them instead."
  }

  if would_leave_champion(throwdown, barista_id) {
    return "That would end the throwdown. If you mean to, withdraw them instead."
  }

  none
}

fn withdrawal_refusal(throwdown: Throwdown, barista_id: Str) -> Text? {
  why_settled(throwdown, barista_id)
}

fn comeback_refusal(throwdown: Throwdown, barista_id: Str) -> Text? {
  why_settled(throwdown, barista_id) else why_too_late(throwdown, barista_id)
}

// Why this barista can neither leave nor come back.
fn why_settled(throwdown: Throwdown, barista_id: Str) -> Text? {
  if throwdown.champion() is not none { return is_final }
  if throwdown.lives(barista_id) <= 0 { return "They're already out." }
  phase = try throwdown.phase_of(barista_id)
  "They're {phase.label.lower_ascii()}. Finish that duel first."
}

fn why_too_late(throwdown: Throwdown, barista_id: Str) -> Text? {
  if throwdown.has_missed_knockout(barista_id) {
    return "They missed a knockout, so they can't come back."
  }

  none
}

fn renaming_refusal(throwdown: Throwdown, barista_id: Str, name: Str) -> Text? {
  if throwdown.phase_of(barista_id) is some(phase) {
    return "They're {phase.label.lower_ascii()}. Change their name once that duel is over."
  }

  name_refusal(throwdown, barista_id, name)
}

fn name_refusal(throwdown: Throwdown, barista_id: Str, name: Str) -> Text? {
  if names.refusal(name) is some(reason) { return reason }

  is_taken = throwdown.baristas.any((other_id, other) => {
    other_id != barista_id and names.are_same(other.profile.name, name)
  })

  if is_taken { return "Someone has that name already. Add an initial." }

  owner = try throwdown.baristas.keys().first_where(other_id => {
    other_id != barista_id
      and throwdown.baristas[other_id].former_names.any(former => names.are_same(former, name))
  })

  "{throwdown.name_of(owner)} has gone by that name, so it stays theirs. Add an initial."
}
