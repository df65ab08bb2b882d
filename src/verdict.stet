// Proofs that follow a duel from the host's desk, through the third vote, to the board. Nothing
// calls them. They never read the saved sides, so they hold the exports to each other.
import calls { Edit }
import server/backend { Staff, Tx, User }
import ../share/contest { Side }
import ./ballot
import ./baristas
import ./board
import ./duels
import ./standings
import ./state { State }
import ./throwdown { Profile }

// The harm to avoid: the host puts the cups down, and the desk then names other baristas for them.
pub fn outlasts_renaming(
  db: State,
  host: Staff,
  renamer: Tx,
  id: Text,
  barista: Text,
  change: Edit<Profile>,
) -> ProofOnly<Bool> fails nothing {
  claim result

  earlier = duels.desk(host, db, id) catch _ { return proof_only(true) }
  var after = copy db, tx = copy renamer

  // allow(lost-edit): the copies are only looked at.
  _ = baristas.rename(host, edit after, edit tx, id, barista, change) catch _ {
    return proof_only(true)
  }

  later = duels.desk(host, after, id) catch _ { return proof_only(false) }
  proof_only(later.placing == earlier.placing)
}

// The barista whom the host was told to put on the side that got fewer votes loses a life, nobody
// else does, and the board says so.
pub fn follows_placing(
  db: State,
  host: Staff,
  judge: Tx,
  viewer: User?,
  id: Text,
  number: Int,
  cup: Side,
) -> ProofOnly<Bool> fails nothing {
  claim result

  earlier = db.throwdowns.get(id) else return proof_only(true)
  some([first_vote, second_vote]) = earlier.votes else return proof_only(true)
  desk = duels.desk(host, db, id) catch _ { return proof_only(true) }
  placing = desk.placing else return proof_only(false)

  var after = copy db, tx = copy judge

  // allow(lost-edit): the copies are only looked at.
  ballot.vote(edit after, edit tx, id, number, cup) catch _ { return proof_only(true) }
  later = after.throwdowns.get(id) else return proof_only(false)
  shown = board.now(viewer, after, id) catch _ { return proof_only(false) }
  outcome = shown.latest else return proof_only(false)

  winning_cup = if first_vote.cup == second_vote.cup { first_vote.cup } else { cup }
  (winner, loser) = match winning_cup {
    :left => (placing.left, placing.right)
    :right => (placing.right, placing.left)
  }

  loser_id = later.results.last()?.loser else return proof_only(false)
  proof_only(
    earlier.baristas.get(loser_id)?.profile.name == loser
      and every barista: Text {
        later.lives(barista) == earlier.lives(barista) - if barista == loser_id { 1 } else { 0 }
      }
      and outcome.winner == winner
      and outcome.loser == loser
      and outcome.reveal?.winning_cup == winning_cup
  )
}

// The harm to avoid: a vote is lost, counted twice, or credited to someone whose cup it didn't
// choose. The third adds all three to the pair's totals, by the sides that the host was told, and
// leaves anyone else's as it was.
pub fn credits_chosen_cups(
  db: State,
  host: Staff,
  judge: Tx,
  id: Text,
  number: Int,
  cup: Side,
  barista: Text,
) -> ProofOnly<Bool> fails nothing {
  claim result

  earlier = db.throwdowns.get(id) else return proof_only(true)
  some([first_vote, second_vote]) = earlier.votes else return proof_only(true)
  duel = earlier.duels.first() else return proof_only(false)
  desk = duels.desk(host, db, id) catch _ { return proof_only(true) }
  placing = desk.placing else return proof_only(false)
  was = desk.board.standings.first_where(row => row.id == barista) else return proof_only(true)
  prove standings.is_true_total(was.total, earlier.results, barista)

  // The desk only gives names, and no save lets two baristas share one.
  if placing.left == placing.right { return proof_only(true) }
  var after = copy db, tx = copy judge

  // allow(lost-edit): the copies are only looked at.
  ballot.vote(edit after, edit tx, id, number, cup) catch _ { return proof_only(true) }
  later = after.throwdowns.get(id) else return proof_only(false)
  added = later.results.last() else return proof_only(false)
  prove identical(later.results, earlier.results + [added])
  card = added.scorecard else return proof_only(false)
  own_cup: Side = if was.name == placing.left { :left } else { :right }
  prove earlier.baristas.get(barista)?.profile.name == was.name
  prove added.has(barista) == duel.has(barista)
  prove if duel.has(barista) { (added.winner == barista) == (card.winning_cup == own_cup) }
  prove card.votes.size == 3
    and card.votes[0].cup == first_vote.cup
    and card.votes[1].cup == second_vote.cup
    and card.votes[2].cup == cup

  shown = board.now(none, after, id) catch _ { return proof_only(false) }
  prove later.baristas.has(barista)
  proof standings.finds_row(shown.standings, later, barista)
  now = shown.standings.first_where(row => row.id == barista) else return proof_only(false)
  prove standings.is_true_total(now.total, later.results, barista)
  proof standings.one_more_result(earlier.results, added, barista, own_cup, was.total, now.total)
  if not duel.has(barista) { return proof_only(now.total == was.total) }

  chosen = [first_vote.cup, second_vote.cup, cup].count(side => side == own_cup)
  proof_only(
    now.total.received == was.total.received + chosen and now.total.cast == was.total.cast + 3
  )
}
