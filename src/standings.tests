import random
import ../share/contest { Side }
import ./draw { next_duel, owed_a_turn }
import ./throwdown { Duel, Scorecard, beat, contest_of }

fn summary(throwdown: Throwdown) -> List<Text> {
  of(throwdown).map(
    row => "{row.name} {word(row.status)} {row.lives} {row.wins}/{row.pours} #{row.place else 0}"
  )
}

fn word(status: Status) -> Text {
  match status {
    :waiting => "waiting"
    :dueling(phase) => phase.name
    :champion => "champion"
    :withdrawn => "withdrawn"
    :out => "out"
  }
}

test "standings go by lives, and those who are out by how long they lasted" {
  var throwdown = contest_of(["ada", "ben", "cy", "di", "ed", "flo"])
  throwdown.baristas["di"].is_withdrawn = true

  // Ben is the first to lose, but Ada is the first to go out.
  for loser in ["ben", "ada", "ada", "ada", "ben", "ben", "cy"] {
    beat(edit throwdown, "flo", loser)
  }

  throwdown.duels = [Duel { first: "ed", second: "cy", pattern: "Heart" }]
  expect summary(throwdown) == [
    "ed at_machine 3 0/0 #0",
    "flo waiting 3 7/7 #0",
    "cy at_machine 2 0/1 #0",
    "di withdrawn 3 0/0 #0",
    "ben out 0 0/3 #4",
    "ada out 0 0/3 #5",
  ]
}

test "the champion is placed first" {
  var throwdown = contest_of(["ada", "ben"])
  beat(edit throwdown, "ada", "ben")
  for _ in 0..3 { beat(edit throwdown, "ben", "ada") }
  expect summary(throwdown) == ["ben champion 2 3/4 #1", "ada out 0 1/4 #2"]
}

test "the first duel whose vote isn't open is at the machine, and none counts until it's over" {
  is_voting_open = each(false, true)
  var throwdown = contest_of(["ada", "ben", "cy", "di", "ed", "flo", "gus"])
  throwdown.duels = [
    Duel { first: "flo", second: "ada", pattern: "Heart" },
    Duel { first: "ben", second: "ed", pattern: "Heart" },
    Duel { first: "cy", second: "di", pattern: "Heart" },
  ]

  if is_voting_open { throwdown.votes = some([]) }
  (one, two) = if is_voting_open {
    ("with_judges", "at_machine")
  } else {
    ("at_machine", "up_next")
  }

  expect summary(throwdown) == [
    "ada {one} 3 0/0 #0",
    "ben {two} 3 0/0 #0",
    "cy up_next 3 0/0 #0",
    "di up_next 3 0/0 #0",
    "ed {two} 3 0/0 #0",
    "flo {one} 3 0/0 #0",
    "gus waiting 3 0/0 #0",
  ]
}

test "the votes change no lives, place, order or draw, once it's known who won" (seed: Int) {
  var rng = random.new(seed)
  var forfeited = contest_of(["ada", "ben", "cy", "di", "ed", "flo", "gus"])
  var judged = copy forfeited
  while next_duel(forfeited, rng.below(1 << 30)) is some(duel) {
    beat(edit forfeited, duel.first, duel.second, duel.pattern)
    cups = List.filled_by(3, _ => if rng.chance(0.5) { Side.left } else { Side.right })
    scorecard = Scorecard {
      winning_cup: if cups.count(cup => cup is :left) >= 2 { :left } else { :right },
      votes: List.filled_by(3, i => Vote { judge: "judge {i}", cup: cups[i] }),
    }

    judged.results.push(Result {
      winner: duel.first,
      loser: duel.second,
      pattern: duel.pattern,
      scorecard,
    })

    expect of(judged).map(row => Standing { ..row, total: VoteTotal {} }) == of(forfeited)

    ties = rng.below(1 << 30)
    expect next_duel(judged, ties) == next_duel(forfeited, ties)
    ahead = next_duel(judged, ties) else continue
    expect owed_a_turn(Throwdown { ..judged, duels: [ahead] })
      == owed_a_turn(Throwdown { ..forfeited, duels: [ahead] })
  }

  expect judged.champion() is not none
}
