// Choosing who pours next, and what they pour.
import random
import ./throwdown { Duel, Throwdown }

// Returns none if there's nobody to draw or nothing to pour. `seed` settles the ties.
pub fn next_duel(throwdown: Throwdown, seed: Int) -> Duel? {
  claim if result is some(duel) {
    duel.first != duel.second
      and throwdown.is_standing(duel.first)
      and throwdown.is_standing(duel.second)
  }

  claim if result is some(duel) { skips_nobody(throwdown, duel) }
  claim if result is some(duel) { has_freshest_pattern(throwdown, duel) }

  // Of the opponents who have poured as little, none has met the first barista less often.
  claim if result is some(duel) {
    every id: Text {
      if id != duel.first
          and throwdown.is_standing(id)
          and throwdown.pours(id) == throwdown.pours(duel.second) {
        throwdown.meetings(duel.first, id) >= throwdown.meetings(duel.first, duel.second)
      }
    }
  }

  // The harm to avoid: someone who has already lost three times is called back to the machine.
  claim if result is some(duel) {
    throwdown.results.count(past => past.loser == duel.first) < 3
      and throwdown.results.count(past => past.loser == duel.second) < 3
  }

  // Nor does the contest stall while two baristas are left.
  claim every a: Text, b: Text {
    if a != b and throwdown.is_standing(a) and throwdown.is_standing(b) {
      result is not none or throwdown.patterns.is_empty()
    }
  }

  var rng = random.new(seed)
  (first, second) = try choose_pair(throwdown, edit rng)
  var patterns = copy throwdown.patterns
  rng.shuffle(edit patterns)
  pattern =
    try patterns.min_by(name => throwdown.attempts(first, name) + throwdown.attempts(second, name))
  Duel { first, second, pattern }
}

fn choose_pair(throwdown: Throwdown, edit rng: random.Rng) -> (Text, Text)? {
  var baristas = throwdown.standing()
  rng.shuffle(edit baristas)
  prove every id: Text { baristas.has(id) == throwdown.is_standing(id) }
  first = try baristas.min_by(id => throwdown.pours(id))
  opponents = baristas.filter(id => id != first)
  prove every id: Text {
    opponents.has(id) == (id != first and throwdown.is_standing(id))
  }

  second = try opponents.min_by(id => (throwdown.pours(id), throwdown.meetings(first, id)))
  (first, second)
}

// Whether everyone who is left waiting has poured at least as often as both who were drawn.
pub fn skips_nobody(throwdown: Throwdown, duel: Duel) -> Bool {
  most_pours = max(throwdown.pours(duel.first), throwdown.pours(duel.second))
  throwdown.baristas.keys().all(id => {
    duel.has(id) or not throwdown.is_standing(id) or throwdown.pours(id) >= most_pours
  })
}

// Whether the pattern is on the list, and the pair hasn't attempted any other less often.
pub fn has_freshest_pattern(throwdown: Throwdown, duel: Duel) -> Bool {
  throwdown.patterns.has(duel.pattern)
    and throwdown.patterns.all(
      other => pair_attempts(throwdown, duel, duel.pattern) <= pair_attempts(throwdown, duel, other)
    )
}

fn pair_attempts(throwdown: Throwdown, duel: Duel, pattern: Str) -> Int {
  throwdown.attempts(duel.first, pattern) + throwdown.attempts(duel.second, pattern)
}
