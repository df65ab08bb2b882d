// Proofs that judging is blind. Nothing calls these functions. Each does something twice, with one
// duel's cups placed in two ways, and claims that it makes no difference. `asked` is the throwdown
// in the request, which may be any.
import server/backend { Staff, Tx, User }
import ../share/contest { Side }
import ./ballot
import ./board
import ./duels
import ./state { State, unnumbered }

// A refusal could give a secret away too, so it's compared like any other answer.
pub type Answer<T, E> = replied(T) | refused(E)

pub fn answer<T, E>(call: fn() -> T fails E) -> Answer<T, E> {
  :replied(call() catch failure { return :refused(failure) })
}

// Any duel of any throwdown.
pub data Hidden { id: Text, number: Int }

fn with_cups(db: State, hidden: Hidden, first_cup: Side) -> State {
  var placed = copy db
  placed.place_cups(hidden.id, hidden.number, first_cup)
  placed
}

pub fn ballot_is_blind(db: State, user: User, hidden: Hidden, asked: Text) -> ProofOnly<Bool>
    fails nothing {
  claim result

  (left, right) = (with_cups(db, hidden, :left), with_cups(db, hidden, :right))
  on_left = answer(() => ballot.mine(user, left, asked))
  on_right = answer(() => ballot.mine(user, right, asked))
  proof_only(identical(on_left, on_right))
}

pub fn board_is_blind(db: State, user: User?, hidden: Hidden, asked: Text) -> ProofOnly<Bool>
    fails nothing {
  claim result

  (left, right) = (with_cups(db, hidden, :left), with_cups(db, hidden, :right))
  on_left = answer(() => board.now(user, left, asked))
  on_right = answer(() => board.now(user, right, asked))
  proof_only(identical(on_left, on_right))
}

pub fn results_are_blind(db: State, user: User?, hidden: Hidden, asked: Text) -> ProofOnly<Bool>
    fails nothing {
  claim result

  (left, right) = (with_cups(db, hidden, :left), with_cups(db, hidden, :right))
  on_left = answer(() => board.results(user, left, asked))
  on_right = answer(() => board.results(user, right, asked))
  proof_only(identical(on_left, on_right))
}

// A judge may have the role of host, and so get as far as asking for the desk.
pub fn desk_is_blind_to_others(
  db: State,
  staff: Staff,
  hidden: Hidden,
  asked: Text,
) -> ProofOnly<Bool> fails nothing {
  claim result

  if db.throwdowns.get(hidden.id)?.hosts.has(staff.id) == true { return proof_only(true) }
  (left, right) = (with_cups(db, hidden, :left), with_cups(db, hidden, :right))
  on_left = answer(() => duels.desk(staff, left, asked))
  on_right = answer(() => duels.desk(staff, right, asked))
  proof_only(identical(on_left, on_right))
}

// Whether this is the third vote. One that's refused isn't, even if there are two before it.
pub fn is_deciding(db: State, user_id: Str, id: Str, number: Int) -> Bool {
  db.throwdowns.get(id) is some(throwdown)
    and throwdown.judges.has(user_id)
    and number == throwdown.results.size + 1
    and throwdown.votes is some(cast)
    and cast.size == 2
    and cast.all(vote => vote.judge != user_id)
}

// Until its third vote, a duel's sides change neither a vote's answer nor any throwdown that it
// saves. That includes the vote that decides another duel.
pub fn early_votes_are_blind(
  db: State,
  tx: Tx,
  hidden: Hidden,
  asked: Text,
  number: Int,
  cup: Side,
) -> ProofOnly<Bool> fails nothing {
  claim result

  // A duel that was on at the upgrade has its sides under `unnumbered` (see sides.stet), and its
  // third vote has to read them. That key doesn't say which duel it was, so it counts for any.
  is_its_own = asked == hidden.id and (hidden.number == number or hidden.number == unnumbered)
  if is_its_own and is_deciding(db, tx.user_id, asked, number) { return proof_only(true) }
  var left = with_cups(db, hidden, :left), right = with_cups(db, hidden, :right)
  var left_tx = copy tx, right_tx = copy tx

  // allow(lost-edit): the copy is only compared.
  on_left = answer(() => ballot.vote(edit left, edit left_tx, asked, number, cup))

  // allow(lost-edit): so is this one.
  on_right = answer(() => ballot.vote(edit right, edit right_tx, asked, number, cup))
  proof_only(
    identical(on_left, on_right) and every other: Text {
      identical(left.throwdowns.row(other), right.throwdowns.row(other))
    }
  )
}
