// One evening's contest, as it's saved. Lives, pours and attempts aren't saved, but are counted
// from the results, so they can't drift apart.
part throwdown_versions

import time
import server/store
import ../share/contest { Phase, Side, max_unfinished_duels, panel_size, starting_lives }

// A form shows the message that follows each `where`.
pub type Title = Text
  where not it.is_blank() and it.char_count() <= 60, "Enter a name of up to 60 characters."

pub type BaristaName = Text
  where not it.is_blank() and it.char_count() <= 40, "Enter a name of up to 40 characters."

pub type Cafe = Text where it.char_count() <= 40, "Keep the café's name to 40 characters."

pub type Pattern = Text
  where not it.is_blank() and it.char_count() <= 30, "Enter a pattern of up to 30 characters."

pub data Details { title: Title, date: time.Date }
pub data Profile { name: BaristaName, cafe: Cafe = "" }

pub data Barista {
  profile: Profile,
  is_withdrawn: Bool = false,
  former_names: List<BaristaName> = [],  // each that they've given up since they were first drawn
}

pub data Vote { judge: Text, cup: Side }

// An unfinished duel. `first` and `second` are baristas' ids, and say nothing about the sides.
pub data Duel { first: Text, second: Text, pattern: Pattern } where first != second

// Unfinished duels, oldest first. Nobody is in two.
pub type Queue = List<Duel>
  where it.size <= max_unfinished_duels and every i in 1..it.size {
    every j in 0..i { not it[j].has(it[i].first) and not it[j].has(it[i].second) }
  }

// The votes so far, in a duel that isn't decided.
pub type EarlyVotes = List<Vote> where it.size < panel_size and are_by_different_judges(it)

// How the judges decided a duel.
pub data Scorecard { winning_cup: Side, votes: List<Vote> }
  where votes.size == panel_size
    and are_by_different_judges(votes)
    and votes_for(votes, winning_cup) > votes_for(votes, winning_cup.other())

// A duel that's over. It has one loser, and so has cost exactly one life.
pub data Result {
  winner: Text,
  loser: Text,
  pattern: Pattern,
  scorecard: Scorecard? = none,  // none if the loser forfeited

  // For a knockout, the ids of those who were withdrawn at the time and hadn't missed one before.
  missed_by: List<Text> = [],
} where winner != loser

pub data Throwdown {
  details: Details,
  hosts: List<Text>,  // the account ids of all who have ever hosted it, with its starter first
  judges: List<Text> where it.size <= panel_size = [],  // account ids
  baristas: Map<Text, Barista> = Map(),  // by id, in the order that they signed up
  patterns: List<Pattern> = ["Heart", "Tulip", "Rosetta"],
  duels: Queue = [],
  votes: EarlyVotes? = none,   // in the oldest unfinished duel, once its vote has opened
  results: List<Result> = [],  // oldest first
} where votes is none or not duels.is_empty()

pub fn votes_for(votes: [Vote], cup: Side) -> Int { votes.count(vote => vote.cup == cup) }

fn are_by_different_judges(votes: [Vote]) -> Bool {
  votes.all(vote => votes.count(other => other.judge == vote.judge) == 1)
}

pub fn Duel.has(self, barista: Str) -> Bool { @first == barista or @second == barista }
pub fn Result.has(self, barista: Str) -> Bool { @winner == barista or @loser == barista }

// The draw and its claims both rest on these counts, so each has a claim that uses no helper.

pub fn Throwdown.lives(self, barista: Str) -> Int {
  claim result == 3 - @results.count(past => past.loser == barista)

  starting_lives - @results.count(past => past.loser == barista)
}

pub fn Throwdown.pours(self, barista: Str) -> Int {
  claim result == @results.count(past => past.winner == barista or past.loser == barista)

  @results.count(past => past.has(barista))
}

pub fn Throwdown.attempts(self, barista: Str, pattern: Str) -> Int {
  claim result == @results.count(
    past => past.pattern == pattern and (past.winner == barista or past.loser == barista)
  )

  @results.count(past => past.has(barista) and past.pattern == pattern)
}

pub fn Throwdown.meetings(self, barista: Str, opponent: Str) -> Int {
  claim if barista != opponent {
    result == @results.count(past => {
      (past.winner == barista and past.loser == opponent)
        or (past.winner == opponent and past.loser == barista)
    })
  }

  @results.count(past => past.has(barista) and past.has(opponent))
}

pub fn Throwdown.is_standing(self, id: Str) -> Bool {
  claim result
    == (@baristas.get(id)?.is_withdrawn == false and @results.count(past => past.loser == id) < 3)

  @baristas.get(id) is some(barista) and not barista.is_withdrawn and @lives(id) > 0
}

pub fn Throwdown.is_in_duel(self, id: Str) -> Bool { @duels.any(duel => duel.has(id)) }

pub fn Throwdown.is_free(self, id: Str) -> Bool {
  claim result == (@is_standing(id) and @duels.all(duel => duel.first != id and duel.second != id))

  @is_standing(id) and not @is_in_duel(id)
}

// For the draw alone, an unfinished duel counts as a pour.
pub fn Throwdown.turns(self, id: Str) -> Int {
  claim result
    == @pours(id) + if @duels.any(duel => duel.first == id or duel.second == id) { 1 } else { 0 }

  @pours(id) + if @is_in_duel(id) { 1 } else { 0 }
}

// The phase of the unfinished duel that's at this position in the queue.
pub fn Throwdown.phase_at(self, position: Int) -> Phase {
  // The machine has the first duel whose vote isn't open.
  spec with_judges = if @votes is none { 0 } else { 1 }
  claim if position >= 0 {
    (result is :with_judges) == (position < with_judges)
      and (result is :at_machine) == (position == with_judges)
  }

  Phase.at(position, @votes is not none)
}

// This is none if the barista has no unfinished duel.
pub fn Throwdown.phase_of(self, id: Str) -> Phase? {
  @phase_at(try @duels.find_where(duel => duel.has(id)))
}

pub fn Throwdown.has_been_drawn(self, id: Str) -> Bool { @pours(id) > 0 or @is_in_duel(id) }

pub fn Throwdown.has_missed_knockout(self, id: Str) -> Bool {
  @results.any(past => past.missed_by.has(id))
}

// Whether this judge has voted in the oldest unfinished duel.
pub fn Throwdown.has_vote_by(self, judge: Str) -> Bool {
  @votes is some(votes) and votes.any(vote => vote.judge == judge)
}

// Only a barista who has never been drawn can be removed, so any id in a duel or a result is here.
pub fn Throwdown.name_of(self, id: Str) -> Text {
  @baristas.get(id)?.profile.name else panic("a barista who has been drawn is never removed")
}

// The ids of the baristas who are still competing.
pub fn Throwdown.standing(self) -> List<Text> {
  claim every id: Text { result.has(id) == @is_standing(id) }
  claim result.size < 2 or result[0] != result[1]  // So two on this list make a pair.

  @baristas.keys().filter(id => @is_standing(id))
}

// The ids of the baristas who can be drawn now.
pub fn Throwdown.free(self) -> List<Text> {
  claim every id: Text { result.has(id) == @is_free(id) }
  claim result.size < 2 or result[0] != result[1]  // So two on this list make a pair.

  @baristas.keys().filter(id => @is_free(id))
}

pub fn Throwdown.champion(self) -> Text? {
  // Nobody is crowned while a rival is still in, or before any duel.
  claim if result is some(winner) {
    @results.size > 0 and every id: Text { @is_standing(id) == (id == winner) }
  }

  claim (result is not none) == (@results.size > 0 and @standing().size == 1)

  if @results.is_empty() { return none }
  [last_one] = @standing() else return none
  last_one
}

// The number of the duel that will finish next. That's the oldest unfinished one, or if there's
// none, the next to be drawn.
pub fn Throwdown.next_to_finish(self) -> Int { @results.size + 1 }

pub fn Throwdown.duels_drawn(self) -> Int { @results.size + @duels.size }

// This is none if the duel is over, or hasn't been drawn.
pub fn Throwdown.unfinished(self, number: Int) -> read Duel? {
  if number < @next_to_finish() { return none }
  @duels.get(number - @next_to_finish())
}
