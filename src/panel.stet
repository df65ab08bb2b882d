// Choosing a throwdown's three judges.
import calls
import server/backend { Staff, Tx }
import ../share/contest { panel_size }
import ./access
import ./account
import ./state { State }
import ./throwdown { Throwdown }

pub data Judge { key id: Text, name: Text, has_voted: Bool }

// `hosts` has the ids of those who can't be seated.
pub data Seating { judges: List<Judge>, hosts: List<Text> }

pub fn judges_of(db: State, throwdown: Throwdown) -> List<Judge> {
  throwdown.judges.map(id => Judge {
    id,
    name: account.name_of(db, id),
    has_voted: throwdown.has_vote_by(id),
  })
}

// The name of a judge whose account has been disabled or deleted since they were seated.
pub fn absentee(db: State, tx: Tx, throwdown: Throwdown) -> Text? {
  throwdown.judges.first_where(id => not can_sign_in(tx, id)).map(id => account.name_of(db, id))
}

fn can_sign_in(tx: Tx, user_id: Str) -> Bool { tx.members.get(user_id)?.disabled == false }

export query seating(staff: Staff, db: State, id: Text) -> Seating {
  throwdown = access.to_host(db, staff, id)
  Seating { judges: judges_of(db, throwdown), hosts: throwdown.hosts }
}

export mutation seat(staff: Staff, edit db: State, edit tx: Tx, id: Text, judge_id: Text) {
  access.change_as_host(edit db, staff, tx, id, throwdown => {
    if throwdown.judges.has(judge_id) { return }
    if not can_sign_in(tx, judge_id) { fail calls.invalid("That person can no longer sign in.") }
    if throwdown.hosts.has(judge_id) {
      fail calls.invalid("A host sees whose cup is which, so they can't judge.")
    }

    if throwdown.judges.size >= panel_size {
      fail calls.invalid("The panel already has three judges. Take one off first.")
    }

    throwdown.judges.push(judge_id)
  })
}

// This works in the middle of a duel too, in case a judge's phone has died.
export mutation unseat(staff: Staff, edit db: State, edit tx: Tx, id: Text, judge_id: Text) {
  access.change_as_host(edit db, staff, tx, id, throwdown => {
    if throwdown.has_vote_by(judge_id) {
      fail calls.invalid("They've voted in this duel, so they stay until it's decided.")
    }

    throwdown.judges.retain(other => other != judge_id)
  })
}
