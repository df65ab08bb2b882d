// Choosing who pours next, and what they pour.
import random
import ./throwdown { Duel, Throwdown }

// Returns none if there's no pair free or nothing to pour. `seed` settles the ties.
pub fn next_duel(throwdown: Throwdown, seed: Int) -> Duel? {
  claim if result is some(duel) {
    duel.first != duel.second and throwdown.is_free(duel.first) and throwdown.is_free(duel.second)
  }

  // Whatever the seed, the pair is fair just when nobody is owed a turn.
  claim if result is some(duel) {
    skips_nobody(throwdown, duel) == owed_a_turn(throwdown).is_empty()
  }

  claim if result is some(duel) { has_freshest_pattern(throwdown, duel) }

  // Of the opponents who have poured as little, none has met the first barista less often.
  claim if result is some(duel) {
    every id: Text {
      if id != duel.first
          and throwdown.is_free(id)
          and throwdown.pours(id) == throwdown.pours(duel.second) {
        throwdown.meetings(duel.first, id) >= throwdown.meetings(duel.first, duel.second)
      }
    }
  }

  // The harm to avoid: someone who has already lost three times is called back to the machine.
  claim if result is some(duel) {
    throwdown.results.count(past => past.loser == duel.first) < 3
      and throwdown.results.count(past => past.loser == duel.second) < 3
  }

  // Nor does the contest stall while two baristas are free.
  claim every a: Text, b: Text {
    if a != b and throwdown.is_free(a) and throwdown.is_free(b) {
      result is not none or throwdown.patterns.is_empty()
    }
  }

  var rng = random.new(seed)
  var baristas = throwdown.free()
  rng.shuffle(edit baristas)
  prove every id: Text { baristas.has(id) == throwdown.is_free(id) }
  (first, second) = try choose_pair(throwdown, baristas)
  var patterns = copy throwdown.patterns
  rng.shuffle(edit patterns)
  pattern =
    try patterns.min_by(name => throwdown.attempts(first, name) + throwdown.attempts(second, name))
  Duel { first, second, pattern }
}

// Ties go to whoever is earlier in `baristas`.
fn choose_pair(throwdown: Throwdown, baristas: [Text]) -> (Text, Text)? {
  first = try baristas.min_by(id => throwdown.pours(id))
  opponents = baristas.filter(id => id != first)
  prove every id: Text { opponents.has(id) == (id != first and baristas.has(id)) }

  second = try opponents.min_by(id => (throwdown.pours(id), throwdown.meetings(first, id)))
  (first, second)
}

// The ids of those in unfinished duels whom the next pair would be drawn ahead of. Chance only
// chooses between baristas who have poured alike, so it makes no difference to this.
pub fn owed_a_turn(throwdown: Throwdown) -> List<Text> {
  claim every id: Text {
    result.has(id)
      == (throwdown.is_standing(id)
        and throwdown.is_in_duel(id)
        and throwdown.free().size >= 2
        and not has_pair_within(throwdown, throwdown.turns(id)))
  }

  (_, second) = choose_pair(throwdown, throwdown.free()) else return []
  most_pours = throwdown.pours(second)
  throwdown.baristas.keys().filter(id => {
    throwdown.is_in_duel(id) and throwdown.is_standing(id) and throwdown.turns(id) < most_pours
  })
}

// Whether two baristas are free who have each poured no more than this.
spec fn has_pair_within(throwdown: Throwdown, pours: Int) -> Bool {
  any a: Text, b: Text {
    a != b
      and throwdown.is_free(a)
      and throwdown.is_free(b)
      and max(throwdown.pours(a), throwdown.pours(b)) <= pours
  }
}

// Whether everyone else who is still competing has had as many turns as both who were drawn.
pub fn skips_nobody(throwdown: Throwdown, duel: Duel) -> Bool {
  most_pours = max(throwdown.pours(duel.first), throwdown.pours(duel.second))
  throwdown.baristas.keys().all(id => {
    duel.has(id) or not throwdown.is_standing(id) or throwdown.turns(id) >= most_pours
  })
}

// Whether the pattern is on the list, and the pair hasn't attempted any other less often.
pub fn has_freshest_pattern(throwdown: Throwdown, duel: Duel) -> Bool {
  throwdown.patterns.has(duel.pattern)
    and throwdown.patterns.all(
      other => pair_attempts(throwdown, duel, duel.pattern) <= pair_attempts(throwdown, duel, other)
    )
}

fn pair_attempts(throwdown: Throwdown, duel: Duel, pattern: Str) -> Int {
  throwdown.attempts(duel.first, pattern) + throwdown.attempts(duel.second, pattern)
}
