// What spectators see. A judge can see it too, so a duel's sides and votes only appear in its
// outcome.
import server/backend { User }
import ../share/contest { Phase, Side, starting_lives }
import ./access
import ./account
import ./panel { Judge }
import ./standings { Standing }
import ./state { State }
import ./throwdown { Throwdown }

// `baristas` are in the order of the standings.
pub data LiveDuel { key number: Int, pattern: Text, phase: Phase, baristas: List<Standing> }

pub data NamedVote { judge: Text, cup: Side }
pub data Reveal { winning_cup: Side, votes: List<NamedVote> }

pub data Outcome {
  key number: Int,
  pattern: Text,
  winner: Text,
  loser: Text,
  lives_left: Int,  // the loser's, just after this duel
  reveal: Reveal?,  // none for a forfeit
}

pub data Board {
  standings: List<Standing>,
  judges: List<Judge>,
  duels: List<LiveDuel>,  // the unfinished ones, oldest first
  latest: Outcome?,
}

export query now(_: User?, db: State, id: Text) -> Board by anyone {
  claim succeeds == (db.throwdowns.row(id) is not none)
  claim if succeeds and db.throwdowns.row(id) is some(throwdown) { shows(result, throwdown) }

  of(db, access.to_watch(db, id))
}

pub fn of(db: State, throwdown: Throwdown) -> Board {
  claim shows(result, throwdown)

  rows = standings.of(throwdown)
  duels = List.filled_by(throwdown.duels.size, i => LiveDuel {
    number: throwdown.next_to_finish() + i,
    pattern: throwdown.duels[i].pattern,
    phase: throwdown.phase_at(i),
    baristas: rows.filter(row => throwdown.duels[i].has(row.id)),
  })

  played = throwdown.results.size
  latest = if played > 0 { some(outcome(db, throwdown, played)) } else { none }
  Board { standings: rows, judges: panel.judges_of(db, throwdown), duels, latest }
}

// Every duel that's over, with the latest first.
export query results(_: User?, db: State, id: Text) -> List<Outcome> by anyone {
  claim succeeds == (db.throwdowns.row(id) is not none)
  claim if succeeds and db.throwdowns.row(id) is some(throwdown) {
    result.size == throwdown.results.size
      and every i in 0..result.size { is_outcome(result[i], throwdown, result.size - i) }
  }

  throwdown = access.to_watch(db, id)
  List.filled_by(throwdown.results.size, i => outcome(db, throwdown, i + 1)).reversed()
}

fn outcome(db: State, throwdown: Throwdown, number: Int) -> Outcome {
  require 1 <= number <= throwdown.results.size
  claim is_outcome(result, throwdown, number)

  past = throwdown.results[number - 1]
  Outcome {
    number,
    pattern: past.pattern,
    winner: throwdown.name_of(past.winner),
    loser: throwdown.name_of(past.loser),
    lives_left: starting_lives - throwdown.results[..number].count(it => it.loser == past.loser),
    reveal: past.scorecard.map(card => Reveal {
      winning_cup: card.winning_cup,
      votes: card.votes.map(vote => NamedVote {
        judge: account.name_of(db, vote.judge),
        cup: vote.cup,
      }),
    }),
  }
}

// ## What the claims mean

spec fn shows(board: Board, throwdown: Throwdown) -> Bool {
  standings.is_true_of(board.standings, throwdown)
    and standings.is_in_order(board.standings, throwdown)
    and has_duels(board, throwdown)
    and has_latest(board, throwdown)
}

spec fn has_duels(board: Board, throwdown: Throwdown) -> Bool {
  board.duels.size == throwdown.duels.size and every i in 0..board.duels.size {
    (shown, duel) = (board.duels[i], throwdown.duels[i])
    shown.number == throwdown.results.size + 1 + i
      and shown.pattern == duel.pattern
      and shown.phase == throwdown.phase_at(i)
      and shown.baristas
        == board.standings.filter(row => row.id == duel.first or row.id == duel.second)
  }
}

spec fn has_latest(board: Board, throwdown: Throwdown) -> Bool {
  if throwdown.results.is_empty() { return board.latest is none }
  board.latest is some(latest) and is_outcome(latest, throwdown, throwdown.results.size)
}

spec fn is_outcome(shown: Outcome, throwdown: Throwdown, number: Int) -> Bool {
  past = throwdown.results.get(number - 1) else return false
  shown.number == number
    and shown.pattern == past.pattern
    and throwdown.baristas.get(past.winner)?.profile.name == shown.winner
    and throwdown.baristas.get(past.loser)?.profile.name == shown.loser
    and shown.lives_left == 3 - throwdown.results[..number].count(it => it.loser == past.loser)
    and shown.reveal?.winning_cup == past.scorecard?.winning_cup
}
