import ./throwdown { contest_of }

fn ada_against_ben() -> Throwdown {
  Throwdown {
    ..contest_of(["ada", "ben", "cy"]),
    duels: [Duel { first: "ada", second: "ben", pattern: "Swan" }],
  }
}

fn lives(throwdown: Throwdown) -> List<Int> { ["ada", "ben", "cy"].map(id => throwdown.lives(id)) }

test "the third vote takes a life from the barista whose cup got fewer" (
  a: Side,
  b: Side,
  c: Side,
  adas_cup: Side,
) {
  var throwdown = ada_against_ben()
  open_voting(edit throwdown, 1)
  cast_vote(edit throwdown, 1, Vote { judge: "jo", cup: a }, adas_cup)
  cast_vote(edit throwdown, 1, Vote { judge: "kit", cup: b }, adas_cup)
  expect lives(throwdown) == [3, 3, 3] and throwdown.duels.size == 1

  cast_vote(edit throwdown, 1, Vote { judge: "lou", cup: c }, adas_cup)
  winning_cup = if a == b { a } else { c }
  expect lives(throwdown) == if winning_cup == adas_cup { [3, 2, 3] } else { [2, 3, 3] }
  expect throwdown.duels.is_empty() and throwdown.results[0].scorecard?.winning_cup == winning_cup
  expect throwdown.results[0].pattern == "Swan"
}

test "a vote that's early, repeated or for another duel is refused" {
  var throwdown = ada_against_ben()
  vote = Vote { judge: "jo", cup: :left }
  expect cast_vote(edit throwdown, 1, vote, :left) fails e
    and e.message == "The cups aren't on the table yet."

  open_voting(edit throwdown, 1)
  expect cast_vote(edit throwdown, 0, vote, :left) fails e
    and e.message == "That duel is already over."
  expect cast_vote(edit throwdown, 2, vote, :left) fails e
    and e.message == "That duel hasn't been drawn yet."

  cast_vote(edit throwdown, 1, vote, :left)
  expect cast_vote(edit throwdown, 1, Vote { ..vote, cup: :right }, :left) fails e
    and e.message == "You've already voted in this duel."
}

test "a forfeit costs one life, once" {
  var throwdown = ada_against_ben()
  expect forfeit(edit throwdown, 1, "cy") fails e
    and e.message == "That barista isn't in this duel."
  forfeit(edit throwdown, 1, "ben")
  expect forfeit(edit throwdown, 1, "ben") fails e and e.message == "That duel is already over."
  expect lives(throwdown) == [3, 2, 3]
  expect throwdown.results == [Result { winner: "ada", loser: "ben", pattern: "Swan" }]
}

test "nobody forfeits once the vote is open" {
  var throwdown = ada_against_ben()
  open_voting(edit throwdown, 1)
  expect forfeit(edit throwdown, 1, "ben") fails e and e.message.contains("already voting")
}
