// How a duel gets from the draw to its result. Each function is given the number of the duel that
// the person was looking at, so a late request can never land on the next one.
import calls
import ../share/contest { Side, panel_size }
import ./throwdown { Duel, Result, Scorecard, Throwdown, Vote, votes_for }

// Duels finish in order, so any other number is refused.
fn oldest_duel(throwdown: Throwdown, number: Int) -> Duel {
  if number < throwdown.next_to_finish() { fail calls.invalid("That duel is already over.") }
  duel = throwdown.unfinished(number) else fail calls.invalid("That duel hasn't been drawn yet.")
  if number > throwdown.next_to_finish() {
    fail calls.invalid("Duel {throwdown.next_to_finish()} has to finish first.")
  }

  duel
}

pub fn open_voting(edit throwdown: Throwdown, number: Int) {
  claim succeeds == (old throwdown.duels.size > 0 and number == old throwdown.next_to_finish())

  // It leaves the vote open and the rest as it was, so a second press does nothing.
  claim if succeeds {
    identical(throwdown, Throwdown { ..old throwdown, votes: (old throwdown).votes else [] })
  }

  _ = oldest_duel(throwdown, number)
  if throwdown.votes is none { throwdown.votes = some([]) }
}

// `first_cup` is the side that the duel's first barista's cup is on.
pub fn cast_vote(edit throwdown: Throwdown, number: Int, vote: Vote, first_cup: Side) {
  // A judge can vote just once, and is never turned away while the vote is open.
  claim succeeds
    == (number == old throwdown.next_to_finish()
      and old throwdown.votes is some(cast)
      and cast.all(earlier => earlier.judge != vote.judge))

  // The first two votes cost nobody anything. The third takes one life, from the barista whose cup
  // got fewer than two, and none from anyone else.
  claim if succeeds
      and (old throwdown).duels.first() is some(duel)
      and old throwdown.votes is some(cast) {
    votes_for_first = cast.count(earlier => earlier.cup == first_cup)
      + if vote.cup == first_cup { 1 } else { 0 }
    loser = if votes_for_first >= 2 { duel.second } else { duel.first }
    every id: Text {
      throwdown.lives(id)
        == (old throwdown).lives(id) - if cast.size == 2 and id == loser { 1 } else { 0 }
    }
  }

  // Whoever is waiting for a later duel goes into it with the lives that they were drawn with.
  claim every later in throwdown.duels {
    throwdown.lives(later.first) == (old throwdown).lives(later.first)
      and throwdown.lives(later.second) == (old throwdown).lives(later.second)
  }

  duel = oldest_duel(throwdown, number)
  cast = throwdown.votes else fail calls.invalid("The cups aren't on the table yet.")
  if throwdown.has_vote_by(vote.judge) { fail calls.invalid("You've already voted in this duel.") }

  var votes: List<Vote> = copy cast
  votes.push(vote)
  if votes.size < panel_size {
    // allow(slow-guard): there are at most three votes.
    throwdown.votes = votes
    return
  }

  winning_cup: Side = if votes_for(votes, :left) > votes_for(votes, :right) {
    :left
  } else {
    :right
  }

  loser = if winning_cup == first_cup { duel.second } else { duel.first }

  // allow(slow-guard): there are just three votes.
  finish(edit throwdown, duel, loser, Scorecard { winning_cup, votes })
}

// For a barista who has no cup to put down. Once the judges are voting, it's up to them.
pub fn forfeit(edit throwdown: Throwdown, number: Int, barista: Str) {
  claim succeeds
    == ((old throwdown).duels.first() is some(duel)
      and number == old throwdown.next_to_finish()
      and (barista == duel.first or barista == duel.second)
      and old throwdown.votes is none)

  claim if succeeds {
    every id: Text {
      throwdown.lives(id) == (old throwdown).lives(id) - if id == barista { 1 } else { 0 }
    }
  }

  duel = oldest_duel(throwdown, number)
  if not duel.has(barista) { fail calls.invalid("That barista isn't in this duel.") }
  if throwdown.votes is not none {
    fail calls.invalid("The judges are already voting, so it's up to them.")
  }

  finish(edit throwdown, duel, barista, none)
}

fn finish(edit throwdown: Throwdown, duel: Duel, loser: Str, scorecard: Scorecard?) {
  winner = if loser == duel.first { duel.second } else { duel.first }
  is_knockout = throwdown.lives(loser) <= 1
  missed_by = throwdown.baristas.keys().filter(id => {
    is_knockout and throwdown.baristas[id].is_withdrawn and not throwdown.has_missed_knockout(id)
  })

  throwdown.votes = none
  throwdown.duels.remove(0)
  throwdown.results.push(Result { winner, loser, pattern: duel.pattern, scorecard, missed_by })
}
