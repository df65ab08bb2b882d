// These scenes read the board as a spectator would, while the judges' requests race and get lost.
import tasks
import server/scenarios { kill, start }
import ./ballot
import ./evening { Evening }
import ./main { play }

with scenarios

test "a duel costs one life when every judge presses twice at the same moment" {
  play(() => {
    evening = Evening.prepare(["Ada", "Ben", "Cy"])
    evening.draw_and_open()
    placing = evening.placing()
    cups: [Side] = [:left, :right, :right]
    simulate(only: [], () => {
      replies = tasks.map_index(
        6,
        i => evening.judges[i % 3].post_call(Server.ballot.vote(evening.id, 1, cups[i % 3])),
      )
      expect replies.count(reply => reply.status() == 200) == 3
    })

    expect evening.total_lives() == 8 and evening.row_of(placing.left).lives == 2
  })
}

test "the deciding vote counts once, even if the server crashes or its disk fails" {
  play(() => {
    evening = Evening.prepare(["Ada", "Ben"])
    evening.draw_and_open()
    placing = evening.placing()
    evening.vote(1, [:left, :right])
    (same_call, vote) = (
      evening.judges[2].with_header("idempotency-key", "third"),
      Server.ballot.vote(evening.id, 1, :left),
    )
    _ = simulate(() => same_call.post_call(vote))
    same_call.send(vote)
    expect evening.row_of(placing.left).lives == 3 and evening.row_of(placing.right).lives == 2
  })
}

test "a duel carries on after a restart, with the same sides and votes" {
  play(() => {
    evening = Evening.prepare(["Ada", "Ben"])
    evening.draw_and_open()
    placing = evening.placing()
    evening.vote(1, [:right, :right])
    kill()
    start([])
    expect evening.placing() == placing
    expect evening.board().judges.map(judge => judge.has_voted) == [true, true, false]

    // Two votes are a majority, but nothing is revealed until the third.
    expect evening.total_lives() == 6 and evening.board().latest is none
    evening.vote_as(evening.judges[2], 1, :left)
    expect evening.board().latest?.winner == placing.right
  })
}

test "a vote that arrives a duel late doesn't count in the next" {
  play(() => {
    evening = Evening.prepare(["Ada", "Ben"])
    evening.play_duel(1)
    evening.draw_and_open(2)
    expect evening.vote(1, [:left]) fails e and e.message == "That duel is already over."
    expect not evening.board().judges.any(judge => judge.has_voted)
  })
}

test "a whole throwdown takes one life a duel, and the sides don't follow the board's order" {
  play(() => {
    evening = Evening.prepare(["Flo", "Ada", "Di", "Ben", "Ed", "Cy", "Gus"])
    var first_on_left = 0
    for number in 1..=18 {
      evening.draw_and_open(number)
      pair = evening.board().duels[0].baristas
      expect pair.size == 2 and pair.all(barista => barista.lives > 0)
      if evening.cup_of(pair[0].name) is :left { first_on_left += 1 }

      winner = evening.pair(number)[0]
      evening.vote_for(number, [winner, winner, winner])
      expect evening.total_lives() == 21 - number
    }

    top = evening.board().standings[0]
    expect top.name == "Ada" and top.status is :champion and top.lives == 3
    expect 0 < first_on_left < 18
  })
}
