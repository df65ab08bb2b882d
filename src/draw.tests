import ./throwdown { beat, contest_of }

// Every different draw that 200 seeds give, as in "ada ben Heart".
fn possible_draws(throwdown: Throwdown) -> List<Text> {
  var draws = Set<Text>()
  for seed in 0..200 {
    duel = next_duel(throwdown, seed) else continue
    draws.add("{min(duel.first, duel.second)} {max(duel.first, duel.second)} {duel.pattern}")
  }

  var listed = List<Text>()
  for draw in draws { listed.push(draw) }
  listed.sorted()
}

test "any pair and any pattern can come first" {
  expect possible_draws(contest_of(["ada", "ben", "cy"])).size == 3 * 3
}

test "those who haven't poured go next" {
  var throwdown = contest_of(["ada", "ben", "cy", "di"])
  beat(edit throwdown, "ada", "ben")
  expect possible_draws(throwdown) == ["cy di Heart", "cy di Rosetta", "cy di Tulip"]
}

test "the odd one out meets someone who has poured, with a pattern that's new to both" {
  var throwdown = contest_of(["ada", "ben", "cy"])
  beat(edit throwdown, "ada", "ben", "Tulip")
  expect possible_draws(throwdown)
    == ["ada cy Heart", "ada cy Rosetta", "ben cy Heart", "ben cy Rosetta"]
}

test "a tie goes to opponents who haven't met, and both of their attempts count" {
  var throwdown = contest_of(["ada", "ben", "cy", "di"])
  beat(edit throwdown, "ada", "ben", "Heart")
  beat(edit throwdown, "cy", "di", "Tulip")
  expect possible_draws(throwdown)
    == ["ada cy Rosetta", "ada di Rosetta", "ben cy Rosetta", "ben di Rosetta"]
}

test "someone who is out or has withdrawn isn't drawn, though they've poured least" {
  var throwdown = contest_of(["ada", "ben", "out", "gone"])
  throwdown.patterns = ["Swan"]
  throwdown.baristas["gone"].is_withdrawn = true
  for winner in ["ada", "ada", "ben"] { beat(edit throwdown, winner, "out") }
  for _ in 0..2 {
    beat(edit throwdown, "ada", "ben")
    beat(edit throwdown, "ben", "ada")
  }

  expect possible_draws(throwdown) == ["ada ben Swan"]
}

test "a pair that's drawn ahead comes from those who are free" {
  var throwdown = contest_of(["ada", "ben", "cy", "di", "ed"])
  beat(edit throwdown, "ada", "ben", "Heart")
  throwdown.duels = [Duel { first: "cy", second: "di", pattern: "Tulip" }]
  expect owed_a_turn(throwdown).is_empty()
  expect possible_draws(throwdown)
    == ["ada ed Rosetta", "ada ed Tulip", "ben ed Rosetta", "ben ed Tulip"]
}

test "someone in a duel is owed a turn if they'd still have poured less than either of the pair" {
  var throwdown = contest_of(["ada", "ben", "cy", "di", "eve", "fay"])
  for _ in 0..2 { beat(edit throwdown, "ada", "ben") }
  throwdown.duels = [Duel { first: "eve", second: "fay", pattern: "Heart" }]
  expect owed_a_turn(throwdown).is_empty()

  // Cy hasn't poured, but would now meet someone who has twice.
  throwdown.baristas["di"].is_withdrawn = true
  expect owed_a_turn(throwdown) == ["eve", "fay"]
  beat(edit throwdown, "fay", "di")
  expect owed_a_turn(throwdown) == ["eve"]
}

test "there's no draw without two baristas and a pattern" {
  expect next_duel(contest_of([]), 1) is none and next_duel(contest_of(["ada"]), 1) is none
  expect next_duel(Throwdown { ..contest_of(["ada", "ben"]), patterns: [] }, 1) is none
}

test "however the duels go, a contest ends with one champion and everyone else on no lives" (
  size: u8,
  seed: Int,
) {
  count = 2 + Int(size) % 12
  var throwdown =
    contest_of(["a", "b", "c", "d", "e", "f", "g", "h", "i", "j", "k", "l", "m"][..count])
  var rng = random.new(seed)
  while next_duel(throwdown, rng.below(1 << 40)) is some(duel) {
    (winner, loser) = if rng.chance(0.5) {
      (duel.first, duel.second)
    } else {
      (duel.second, duel.first)
    }

    beat(edit throwdown, winner, loser, duel.pattern)

    pours = throwdown.standing().map(id => throwdown.pours(id))
    expect (pours.max() else 0) - (pours.min() else 0) <= 1
  }

  champion = throwdown.champion() else panic("somebody has to win")
  expect throwdown.baristas.keys().all(id => id == champion or throwdown.lives(id) == 0)
  expect throwdown.results.size == 3 * count - throwdown.lives(champion)
}
