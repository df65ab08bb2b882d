// Choosing who pours next, and what they pour.
import random
import ./throwdown { Duel, Throwdown }

// Returns none if there's no pair free or nothing to pour. `seed` settles the ties.
pub fn next_duel(throwdown: Throwdown, seed: Int) -> Duel? {
  claim if result is some(duel) {
    duel.first != duel.second and throwdown.is_free(duel.first) and throwdown.is_free(duel.second)
  }

  // Whatever the seed, those who'd be passed over are just the ones who are said to be owed a turn.
  claim if result is some(duel) {
    most_pours = max(throwdown.pours(duel.first), throwdown.pours(duel.second))
    every id: Text {
      owed_a_turn(throwdown).has(id)
        == (throwdown.is_standing(id) and not duel.has(id) and throwdown.turns(id) < most_pours)
    }
  }

  claim if result is some(duel) and owed_a_turn(throwdown).is_empty() {
    skips_nobody(throwdown, duel)
  }

  // Nor does the seed decide whether the draw waits to mix the pairs.
  claim if result is some(duel) {
    most_pours = max(throwdown.pours(duel.first), throwdown.pours(duel.second))
    waits_to_mix(throwdown)
      == ((throwdown.standing().size == 4 or throwdown.standing().size == 6) and any id: Text {
        throwdown.is_in_duel(id) and throwdown.pours(id) + 1 <= most_pours
      })
  }

  claim if result is some(duel) { has_freshest_pattern(throwdown, duel) }

  // Of the opponents who have poured as little, none has met the first barista less often.
  claim if result is some(duel) {
    every id: Text {
      if id != duel.first
          and throwdown.is_free(id)
          and throwdown.pours(id) == throwdown.pours(duel.second) {
        throwdown.meetings(duel.first, id) >= throwdown.meetings(duel.first, duel.second)
      }
    }
  }

  // The harm to avoid: someone who has already lost three times is called back to the machine.
  claim if result is some(duel) {
    throwdown.results.count(past => past.loser == duel.first) < 3
      and throwdown.results.count(past => past.loser == duel.second) < 3
  }

  // Nor does the contest stall while two baristas are free.
  claim every a: Text, b: Text {
    if a != b and throwdown.is_free(a) and throwdown.is_free(b) {
      result is not none or throwdown.patterns.is_empty()
    }
  }

  var rng = random.new(seed)
  var baristas = throwdown.free()
  rng.shuffle(edit baristas)
  (first, second) = try choose_pair(throwdown, baristas)
  prove choose_pair(throwdown, throwdown.free()) is some((_, other))
    and throwdown.pours(other) == throwdown.pours(second)
  var patterns = copy throwdown.patterns
  rng.shuffle(edit patterns)
  pattern =
    try patterns.min_by(name => throwdown.attempts(first, name) + throwdown.attempts(second, name))
  Duel { first, second, pattern }
}

// `baristas` are those who are free, and a tie goes to whoever is earlier among them.
fn choose_pair(throwdown: Throwdown, baristas: [Text]) -> (Text, Text)? {
  proved require every id: Text { baristas.has(id) == throwdown.is_free(id) }

  claim if result is some((one, other)) {
    one != other
      and throwdown.is_free(one)
      and throwdown.is_free(other)
      and throwdown.pours(one) <= throwdown.pours(other)
      and every id: Text {
        if id != one and throwdown.is_free(id) { throwdown.pours(id) >= throwdown.pours(other) }
      }
  }

  first = try baristas.min_by(id => throwdown.pours(id))
  opponents = baristas.filter(id => id != first)
  prove every id: Text { opponents.has(id) == (id != first and baristas.has(id)) }

  second = try opponents.min_by(id => (throwdown.pours(id), throwdown.meetings(first, id)))
  (first, second)
}

// The ids of those in unfinished duels whom the next pair would be drawn ahead of. Chance only
// chooses between baristas who have poured alike, so it makes no difference to this.
pub fn owed_a_turn(throwdown: Throwdown) -> List<Text> {
  claim if choose_pair(throwdown, throwdown.free()) is some((_, other)) {
    every id: Text {
      result.has(id)
        == (throwdown.is_in_duel(id)
          and throwdown.is_standing(id)
          and throwdown.turns(id) < throwdown.pours(other))
    }
  }

  (_, second) = choose_pair(throwdown, throwdown.free()) else return []
  most_pours = throwdown.pours(second)
  throwdown.standing().filter(id => throwdown.is_in_duel(id) and throwdown.turns(id) < most_pours)
}

// With four or six still competing, a result can free only the pair who have just met.
fn needs_mixing(throwdown: Throwdown) -> Bool { throwdown.standing().size is 4 | 6 }

pub fn waits_to_mix(throwdown: Throwdown) -> Bool {
  if not needs_mixing(throwdown) { return false }  // which spares a large field the search
  (first, second) = choose_pair(throwdown, throwdown.free()) else return false
  not lets_pairs_mix(throwdown, first, second)
}

// Whether everyone else who is still competing has had as many turns as both who were drawn.
pub fn skips_nobody(throwdown: Throwdown, duel: Duel) -> Bool {
  most_pours = max(throwdown.pours(duel.first), throwdown.pours(duel.second))
  throwdown.baristas.keys().all(id => {
    duel.has(id) or not throwdown.is_standing(id) or throwdown.turns(id) >= most_pours
  })
}

// With four or six still competing, whether everyone in an unfinished duel has had more turns than
// both who were drawn, and so couldn't have been an opponent for either.
pub fn lets_pairs_mix(throwdown: Throwdown, first: Str, second: Str) -> Bool {
  most_pours = max(throwdown.pours(first), throwdown.pours(second))
  not needs_mixing(throwdown) or throwdown.duels.all(other => {
    throwdown.turns(other.first) > most_pours and throwdown.turns(other.second) > most_pours
  })
}

// Whether the pattern is on the list, and the pair hasn't attempted any other less often.
pub fn has_freshest_pattern(throwdown: Throwdown, duel: Duel) -> Bool {
  throwdown.patterns.has(duel.pattern)
    and throwdown.patterns.all(
      other => pair_attempts(throwdown, duel, duel.pattern) <= pair_attempts(throwdown, duel, other)
    )
}

fn pair_attempts(throwdown: Throwdown, duel: Duel, pattern: Str) -> Int {
  throwdown.attempts(duel.first, pattern) + throwdown.attempts(duel.second, pattern)
}
