// What a host does to run each duel. `number` is that of the duel on their screen, so a press
// that's late or repeated can't act on another.
import calls
import server/backend { After, Staff, Tx }
import server/saved_state
import ../share/contest { Side, max_unfinished_duels, panel_size }
import ./access
import ./board { Board }
import ./draw { next_duel, owed_a_turn, waits_to_mix }
import ./judging
import ./panel
import ./state { State }
import ./throwdown { Duel, Throwdown }

// The names of the baristas whose cups go on each side.
pub data Placing { left: Text, right: Text }

// The board comes with the placing, so that the two are always about the same duel.
pub data Desk {
  board: Board,
  missing: List<Text>,          // what has to be done on the line-up before the next draw
  reasons_to_wait: List<Text>,  // why it can't be made until a duel has finished
  placing: Placing?,            // for the oldest unfinished duel, if there is one
}

export query desk(staff: Staff, db: State, id: Text) -> Desk {
  // The host is told the sides that were saved for the oldest unfinished duel.
  claim if succeeds
      and db.throwdowns.row(id) is some(throwdown)
      and throwdown.duels.first() is some(duel) {
    (left, right) = if db.first_cup(id, throwdown.results.size + 1) == :left {
      (duel.first, duel.second)
    } else {
      (duel.second, duel.first)
    }

    result.placing is some(placing)
      and throwdown.baristas.get(left)?.profile.name == placing.left
      and throwdown.baristas.get(right)?.profile.name == placing.right
  }

  throwdown = access.to_host(db, staff, id)
  placing = throwdown.duels.first().map(duel => {
    place(throwdown, duel, access.first_cup(db, staff, id, throwdown.next_to_finish()))
  })

  Desk {
    board: board.of(db, throwdown),
    missing: missing_for_draw(throwdown),
    reasons_to_wait: reasons_to_wait(throwdown),
    placing,
  }
}

fn place(throwdown: Throwdown, duel: Duel, first_cup: Side) -> Placing {
  (first, second) = (throwdown.name_of(duel.first), throwdown.name_of(duel.second))
  match first_cup {
    :left => Placing { left: first, right: second }
    :right => Placing { left: second, right: first }
  }
}

// The sides have a toss of their own, so nothing about the draw gives them away.
export mutation draw(_: Staff, id: Text, number: Int) -> After<Draw, ()> {
  claim succeeds and result.value.id == id and result.value.number == number

  // So whatever the draw learns of a throwdown, it learns in `save`.
  claim never uses saved_state.Store

  // The side is a fair toss and nothing else, and the ties get a random number of their own.
  claim Random.below.calls.size == 2
  claim succeeds
    and any Random.below(faces) returned face {
      faces == 2 and (result.value.first_cup is :left) == (face == 0)
    }

  claim succeeds
    and any Random.below(seeds) returned seed { seeds >= 1 << 53 and result.value.seed == seed }

  first_cup: Side = if Random.below(2) == 0 { :left } else { :right }
  After(Draw { id, number, seed: Random.below(1 << 53), first_cup })
}

pub data Draw { id: Text, number: Int, seed: Int, first_cup: Side }

pub Draw is backend.Change {
  fn save(self, staff: Staff, edit db: State, edit tx: Tx) {
    // The seed alone decides the duel, and the toss alone decides the sides.
    claim if succeeds {
      (old db).throwdowns.row(@id) is some(earlier)
        and db.throwdowns.row(@id) is some(later)
        and next_duel(earlier, @seed) is some(duel)
        and identical(later, Throwdown { ..earlier, duels: later.duels })
        and later.duels == earlier.duels + [duel]
        and db.first_cup(@id, @number) == @first_cup
    }

    // A host's draw goes through just when it's the next one, and it has all that it needs.
    claim succeeds
      == ((old db).throwdowns.row(@id) is some(earlier)
        and earlier.hosts.has((old tx).user_id)
        and earlier.duels.size < 3
        and @number == earlier.results.size + earlier.duels.size + 1
        and earlier.free().size >= 2
        and owed_a_turn(earlier).is_empty()
        and not waits_to_mix(earlier)
        and earlier.patterns.size >= 1
        and earlier.judges.size == 3
        and earlier.judges.all(judge => (old tx).members.get(judge)?.disabled == false))

    // The harm to avoid: the baristas pour for a judge who has no way to vote.
    claim if succeeds and db.throwdowns.row(@id) is some(later) {
      every judge in later.judges {
        (old tx).members.get(judge) is some(member) and not member.disabled
      }
    }

    // Nor is anyone called up while they have a duel to finish, or ahead of a rival who would still
    // have poured less once theirs was over.
    claim if succeeds and (old db).throwdowns.row(@id) is some(earlier) {
      db.throwdowns.row(@id)?.duels.last() is some(duel)
        and earlier.duels.all(other => not other.has(duel.first) and not other.has(duel.second))
        and every rival: Text {
          if earlier.is_standing(rival) and not duel.has(rival) {
            earlier.turns(rival) >= max(earlier.pours(duel.first), earlier.pours(duel.second))
          }
        }
    }

    // A panic is an answer too, and the proof that a draw gives no vote away doesn't compare those.
    claim never panics

    absentee = panel.absentee(db, tx, access.to_watch(db, @id))
    access.change_as_host(edit db, staff, tx, @id, throwdown => {
      check_can_draw(throwdown, @number)
      if absentee is some(name) {
        fail calls.invalid("{name} can't sign in to vote. Put another judge in their place.")
      }

      duel = next_duel(throwdown, @seed) else panic("there's a pair and a pattern")

      // allow(slow-guard): there are at most three unfinished duels.
      throwdown.duels.push(duel)
    })

    db.place_cups(@id, @number, @first_cup)
  }
}

fn check_can_draw(throwdown: Throwdown, number: Int) {
  next = throwdown.duels_drawn() + 1
  if number < next { fail calls.invalid("That duel has already been drawn.") }
  if number > next { fail calls.invalid("Duel {next} has to be drawn first.") }
  if throwdown.champion() is not none { fail calls.invalid("There's already a champion.") }
  if missing_for_draw(throwdown).first() is some(task) { fail calls.invalid(task) }
  if reasons_to_wait(throwdown).first() is some(reason) { fail calls.invalid(reason) }
}

fn missing_for_draw(throwdown: Throwdown) -> List<Text> {
  var missing = List<Text>()
  if throwdown.standing().size < 2 { missing.push("Sign up at least two baristas.") }
  if throwdown.patterns.is_empty() { missing.push("List at least one pattern.") }
  if throwdown.judges.size < panel_size { missing.push("Put three judges on the panel.") }
  missing
}

fn reasons_to_wait(throwdown: Throwdown) -> List<Text> {
  claim result.is_empty()
    == ((throwdown.duels.is_empty() or throwdown.free().size >= 2)
      and throwdown.duels.size < 3
      and owed_a_turn(throwdown).is_empty()
      and not waits_to_mix(throwdown))

  // The harm to avoid: the evening stalls, with the draw waiting for a duel that isn't there.
  claim if throwdown.duels.is_empty() { result.is_empty() }

  var reasons = List<Text>()
  if throwdown.duels.is_empty() { return reasons }
  if throwdown.duels.size >= max_unfinished_duels {
    reasons.push("Three duels are already unfinished.")
  }

  match throwdown.free() {
    [] => reasons.push("Nobody is free.")
    [id] => reasons.push("Only {throwdown.name_of(id)} is free.")
    else => {}
  }

  owed = owed_a_turn(throwdown).map(id => throwdown.name_of(id))
  if owed.last() is some(last) {
    others = owed[..owed.size - 1].join(", ")
    who = if owed.size == 1 { "{last} is" } else { "{others} and {last} are" }
    reasons.push("{who} owed a turn, having poured less.")
  }

  if reasons.is_empty() and waits_to_mix(throwdown) {
    reasons.push("The draw is waiting to mix the pairs.")
  }

  reasons
}

export mutation open_voting(staff: Staff, edit db: State, edit tx: Tx, id: Text, number: Int) {
  claim succeeds == (hosted_duel(old db, (old tx).user_id, id, number) is not none)
  claim if succeeds { db.throwdowns.row(id)?.votes is not none }

  access.change_as_host(
    edit db,
    staff,
    tx,
    id,
    throwdown => judging.open_voting(edit throwdown, number),
  )
}

export mutation forfeit(
  staff: Staff,
  edit db: State,
  edit tx: Tx,
  id: Text,
  number: Int,
  barista_id: Text,
) {
  claim succeeds
    == (hosted_duel(old db, (old tx).user_id, id, number) is some(duel)
      and (barista_id == duel.first or barista_id == duel.second)
      and (old db).throwdowns.row(id)?.votes is none)

  claim if succeeds { db.throwdowns.row(id)?.results.last()?.loser == barista_id }

  access.change_as_host(edit db, staff, tx, id, throwdown => {
    judging.forfeit(edit throwdown, number, barista_id)
  })
}

// The oldest unfinished duel, if it has this number and this user is one of its hosts.
spec fn hosted_duel(db: State, user_id: Str, id: Str, number: Int) -> Duel? {
  throwdown = try db.throwdowns.row(id)
  if throwdown.hosts.has(user_id) and number == throwdown.results.size + 1 {
    throwdown.duels.first()
  } else {
    none
  }
}
