// How each barista is doing, as spectators see it.
import ../share/contest { Phase, Side }
import ./throwdown { Result, Throwdown, Vote, votes_for }

pub type Status = waiting | dueling(Phase) | champion | withdrawn | out

// The judges' votes for a barista's cup, out of all that were cast in their duels.
pub data VoteTotal { received: Int = 0, cast: Int = 0 }

pub data Standing {
  key id: Text,
  name: Text,
  cafe: Text,
  lives: Int,
  pours: Int,
  wins: Int,
  total: VoteTotal,
  status: Status,
  place: Int?,  // for the champion, and those who are out
}

// Those with most lives come first, in the order that they signed up. Next are those who have
// withdrawn, and then those who are out, by how long they lasted.
pub fn of(throwdown: Throwdown) -> List<Standing> {
  claim is_true_of(result, throwdown)
  claim is_in_order(result, throwdown)

  rank(throwdown, is_voting_open: throwdown.votes is not none)
}

// This never reads an unfinished duel's votes, which is how the board is proved not to give one
// away.
fn rank(throwdown: Throwdown, is_voting_open: Bool) -> List<Standing> {
  proved require is_voting_open == (throwdown.votes is not none)
  claim is_true_of(result, throwdown)
  claim is_in_order(result, throwdown)

  (knocked_out, still_in, champion) =
    (knockouts(throwdown), throwdown.standing().size, throwdown.champion())
  totals = vote_totals(throwdown.results)
  rows = throwdown.baristas.map((id, barista) => Standing {
    id,
    name: barista.profile.name,
    cafe: barista.profile.cafe,
    lives: throwdown.lives(id),
    pours: throwdown.pours(id),
    wins: throwdown.results.count(past => past.winner == id),
    total: totals.get(id) else VoteTotal {},
    status: status_of(throwdown, id, is_champion: champion == id, is_voting_open: is_voting_open),
    place: if champion == id { 1 } else { knocked_out.find(id).map(later => still_in + later + 1) },
  })

  prove rows.map(row => row.id) == throwdown.baristas.keys()
  prove every row in rows { is_true_row(row, throwdown) }
  spec unranked = rows
  ranked = rows.sorted_by(
    row => (row.status is :out, row.status is :withdrawn, -row.lives, row.place else 0)
  )

  proof permutation_map(ranked, unranked, row => row.id)
  ranked
}

// Only a finished duel counts. A total that rose any sooner would give away a vote, and the sides.
fn vote_totals(results: [Result]) -> Map<Text, VoteTotal> {
  claim every id: Text { is_true_total(result.get(id) else VoteTotal {}, results, id) }

  var totals = Map<Text, VoteTotal>()
  for at, past in results {
    invariant every id: Text {
      is_true_total(totals.get(id) else VoteTotal {}, results[..at], id)
    }

    card = past.scorecard else continue
    totals.get_or_insert(past.winner, VoteTotal {}).add(card.votes, card.winning_cup)
    totals.get_or_insert(past.loser, VoteTotal {}).add(card.votes, card.winning_cup.other())
  }

  totals
}

fn VoteTotal.add(edit self, votes: [Vote], own_cup: Side) {
  @received += votes_for(votes, own_cup)
  @cast += votes.size
}

// The ids of those who are out, with the latest first.
fn knockouts(throwdown: Throwdown) -> List<Text> {
  var ids = List<Text>()
  for past in reverse throwdown.results {
    if throwdown.lives(past.loser) <= 0 and not ids.has(past.loser) { ids.push(past.loser) }
  }

  ids
}

fn status_of(throwdown: Throwdown, id: Str, is_champion: Bool, is_voting_open: Bool) -> Status {
  if is_champion { return :champion }
  if throwdown.lives(id) <= 0 { return :out }
  if throwdown.duels.find_where(duel => duel.has(id)) is some(position) {
    return :dueling(Phase.at(position, is_voting_open))
  }

  if throwdown.is_standing(id) { :waiting } else { :withdrawn }
}

// Every barista has one row, with their own name, lives and total, and it says if they're out or in
// a duel.
pub spec fn is_true_of(rows: [Standing], throwdown: Throwdown) -> Bool {
  is_permutation(rows.map(row => row.id), throwdown.baristas.keys())
    and every row in rows { is_true_row(row, throwdown) }
}

spec fn is_true_row(row: Standing, throwdown: Throwdown) -> Bool {
  losses = throwdown.results.count(past => past.loser == row.id)
  is_in_duel = throwdown.duels.any(duel => row.id == duel.first or row.id == duel.second)
  throwdown.baristas.get(row.id)?.profile.name == row.name
    and row.lives == 3 - losses
    and is_true_total(row.total, throwdown.results, row.id)
    and (row.status is :out) == (losses >= 3)
    and (row.status is :champion) == (throwdown.champion() == row.id)
    and (row.status is :dueling(_)) == (is_in_duel and losses < 3 and row.status is not :champion)
    and every i in 0..throwdown.duels.size {
      duel = throwdown.duels[i]
      if row.status is :dueling(phase) and (row.id == duel.first or row.id == duel.second) {
        phase == throwdown.phase_at(i)
      }
    }
}

// The harm to avoid: a total, or anything else that's just for show, breaks a tie.
pub spec fn is_in_order(rows: [Standing], throwdown: Throwdown) -> Bool {
  every i in 1..rows.size {
    (above, below) = (rows[i - 1], rows[i])
    if group_of(above) != group_of(below) {
      group_of(above) < group_of(below)
    } else if above.lives != below.lives {
      above.lives > below.lives
    } else if (above.place else 0) != (below.place else 0) {
      (above.place else 0) < (below.place else 0)
    } else {
      appears_before(throwdown.baristas.keys(), above.id, below.id)
    }
  }
}

spec fn group_of(row: Standing) -> Int {
  match row.status {
    :out => 2
    :withdrawn => 1
    else => 0
  }
}

pub spec fn is_true_total(total: VoteTotal, results: [Result], id: Str) -> Bool {
  total.received == results.sum(past => votes_received(past, id))
    and total.cast == results.sum(past => votes_cast(past, id))
}

// A vote for the winning cup is the winner's, and any other is the loser's.
spec fn votes_received(past: Result, id: Str) -> Int {
  card = past.scorecard else return 0
  if id == past.winner {
    return card.votes.count(vote => vote.cup == card.winning_cup)
  }

  if id == past.loser { card.votes.count(vote => vote.cup != card.winning_cup) } else { 0 }
}

spec fn votes_cast(past: Result, id: Str) -> Int {
  if past.scorecard is not none and (id == past.winner or id == past.loser) { 3 } else { 0 }
}

// What a judged duel adds to the total of a barista, whose cup was on `own_cup` if they were in it.
pub proof fn one_more_result(
  results: [Result],
  added: Result,
  id: Str,
  own_cup: Side,
  was: VoteTotal,
  now: VoteTotal,
) {
  require is_true_total(was, results, id) and is_true_total(now, results + [added], id)
  claim if not added.has(id) { now == was }
  claim if added.has(id)
      and added.scorecard is some(card)
      and (added.winner == id) == (card.winning_cup == own_cup) {
    now.received
        == was.received
          + [card.votes[0].cup, card.votes[1].cup, card.votes[2].cup].count(side => side == own_cup)
      and now.cast == was.cast + 3
  }
}

pub proof fn finds_row(rows: [Standing], throwdown: Throwdown, id: Text) {
  require is_true_of(rows, throwdown) and throwdown.baristas.has(id)
  claim rows.first_where(row => row.id == id) is not none

  prove rows.map(row => row.id).has(id)
}
