// What a judge sees and does. A ballot has no barista's name on it.
import server/backend { Tx, User }
import ../share/contest { Side, panel_size }
import ./access
import ./state { State }
import ./throwdown { Vote }

pub data Ballot { number: Int, pattern: Text, is_open: Bool, my_cup: Side?, votes_to_come: Int }

// This is for the oldest unfinished duel, and is none if there isn't one.
export query mine(user: User, db: State, id: Text) -> Ballot? {
  // Each judge on the panel gets a ballot for the oldest duel, which is open when its vote is.
  claim succeeds == (db.throwdowns.row(id)?.judges.has(user.id) == true)
  claim if succeeds and db.throwdowns.row(id) is some(throwdown) {
    result?.pattern == throwdown.duels.first()?.pattern
      and (result?.is_open == true) == (throwdown.votes is not none)
      and (result is none or result?.number == throwdown.results.size + 1)
  }

  throwdown = access.to_judge(db, user.id, id)
  duel = try throwdown.duels.first()
  Ballot {
    number: throwdown.next_to_finish(),
    pattern: duel.pattern,
    is_open: throwdown.votes is not none,
    my_cup: throwdown.votes?.first_where(vote => vote.judge == user.id)?.cup,
    votes_to_come: panel_size - (throwdown.votes?.size else 0),
  }
}

// Changes are saved one at a time, so of votes that arrive together, just one is the third.
export mutation vote(edit db: State, edit tx: Tx, id: Text, number: Int, cup: Side) {
  // Every judge on the panel gets one vote while it's open, and nobody else gets any.
  claim succeeds
    == ((old db).throwdowns.row(id) is some(throwdown)
      and throwdown.judges.has((old tx).user_id)
      and number == throwdown.results.size + 1
      and throwdown.votes is some(cast)
      and cast.all(earlier => earlier.judge != (old tx).user_id)
      and (old db).first_cup(id, number) is not none)

  // It's saved for the cup that they chose.
  claim if succeeds {
    db.throwdowns.row(id) is some(throwdown)
      and (throwdown.votes else throwdown.results.get(number - 1)?.scorecard?.votes) is some(votes)
      and votes.last() == Vote { judge: (old tx).user_id, cup }
  }

  access.vote_as_judge(edit db, tx, id, number, cup)
}
