// These scenes read the board as a spectator would, while the judges' requests race and get lost.
import tasks
import server/scenarios { kill, start }
import ./ballot
import ./evening { Evening }
import ./main { play }

with scenarios

fn lives_of(evening: Evening, name: Str) -> Int? {
  evening.board().standings.first_where(row => row.name == name)?.lives
}

fn total_lives(evening: Evening) -> Int { evening.board().standings.sum(row => row.lives) }

test "a duel costs one life when every judge presses twice at the same moment" {
  play(() => {
    evening = Evening.prepare(["Ada", "Ben", "Cy"])
    evening.draw_and_open()
    placing = evening.placing()
    cups: [Side] = [:left, :right, :right]
    simulate(only: [], () => {
      replies = tasks.map_index(
        6,
        i => evening.judges[i % 3].post_call(Server.ballot.vote(evening.id, 1, cups[i % 3])),
      )
      expect replies.count(reply => reply.status() == 200) == 3
    })

    expect total_lives(evening) == 8 and lives_of(evening, placing.left) == 2
  })
}

test "the deciding vote counts once, even if the server crashes or its disk fails" {
  play(() => {
    evening = Evening.prepare(["Ada", "Ben"])
    evening.draw_and_open()
    placing = evening.placing()
    evening.vote(1, [:left, :right])
    (same_call, vote) = (
      evening.judges[2].with_header("idempotency-key", "third"),
      Server.ballot.vote(evening.id, 1, :left),
    )
    _ = simulate(() => same_call.post_call(vote))
    same_call.send(vote)
    expect lives_of(evening, placing.left) == 3 and lives_of(evening, placing.right) == 2
  })
}

test "a duel carries on after a restart, with the same sides and votes" {
  play(() => {
    evening = Evening.prepare(["Ada", "Ben"])
    evening.draw_and_open()
    placing = evening.placing()
    evening.vote(1, [:right, :right])
    kill()
    start([])
    expect evening.placing() == placing
    expect evening.board().judges.map(judge => judge.has_voted) == [true, true, false]

    // Two votes are a majority, but nothing is revealed until the third.
    expect total_lives(evening) == 6 and evening.board().latest is none
    evening.judges[2].send(Server.ballot.vote(evening.id, 1, :left))
    expect evening.board().latest?.winner == placing.right
  })
}

test "a vote that arrives a duel late doesn't count in the next" {
  play(() => {
    evening = Evening.prepare(["Ada", "Ben"])
    evening.play_duel(1)
    evening.draw_and_open(2)
    expect evening.vote(1, [:left]) fails e and e.message == "That duel is already over."
    expect not evening.board().judges.any(judge => judge.has_voted)
  })
}

test "a whole throwdown takes one life a duel, and the sides don't follow the board's order" {
  play(() => {
    evening = Evening.prepare(["Flo", "Ada", "Di", "Ben", "Ed", "Cy", "Gus"])
    var first_on_left = 0
    for number in 1..=18 {
      evening.draw_and_open(number)
      (pair, placing) = (evening.board().duels[0].baristas, evening.placing())
      expect pair.size == 2 and pair.all(barista => barista.lives > 0)
      if pair[0].name == placing.left { first_on_left += 1 }

      winning_cup: Side = if placing.left < placing.right { :left } else { :right }
      evening.vote(number, [winning_cup, winning_cup, winning_cup])
      expect total_lives(evening) == 21 - number
    }

    top = evening.board().standings[0]
    expect top.name == "Ada" and top.status is :champion and top.lives == 3
    expect 0 < first_on_left < 18
  })
}
