// Each barista's total of judges' votes, as the server gives it.
import calls { Edit }
import tasks
import server/scenarios { kill, start }
import ../share/contest { Side }
import ./ballot
import ./baristas
import ./comebacks { withdraw }
import ./evening { Evening, eight }
import ./main { play }
import ./panel
import ./people { invited }
import ./throwdown { Profile }

with scenarios

fn total_of(evening: Evening, name: Str) -> (Int, Int) {
  total = evening.row_of(name).total
  (total.received, total.cast)
}

test "a forfeit adds nothing, but a cup that no judge chose has a total" {
  play(() => {
    evening = Evening.prepare(eight[..4])
    for number in 1..=2 { evening.draw(number) }
    [ada, ben, cy, di] = (evening.pair(1) + evening.pair(2)) else never
    evening.forfeit(1, ben)
    evening.judge(2, [cy, cy, cy])
    expect [ada, ben, cy, di].map(name => total_of(evening, name))
      == [(0, 0), (0, 0), (3, 3), (0, 3)]
  })
}

test "votes that arrive together count once each, though one is sent twice" {
  play(() => {
    evening = Evening.prepare(eight)
    for number in 1..=3 { evening.draw(number) }
    evening.open(1)
    placing = evening.placing()
    simulate(only: [], () => {
      replies = tasks.map_index(
        4,
        i => evening.judges[i % 3].post_call(Server.ballot.vote(evening.id, 1, :left)),
      )
      expect replies.count(reply => reply.status() == 200) == 3
      expect total_of(evening, placing.left) == (3, 3)
        and total_of(evening, placing.right) == (0, 3)
      expect eight.count(name => total_of(evening, name) == (0, 0)) == 6
    })
  })
}

test "a total outlasts its judge, a renaming, a withdrawal, a comeback and a restart" {
  play(() => {
    (evening, (_, max_id)) = (Evening.prepare(eight[..4]), invited("max"))
    (host, id) = (evening.host, evening.id)
    evening.draw_and_open()
    ben = evening.row_of(evening.placing().right)
    evening.vote(1, [:left, :right, :left])

    host.send(Server.panel.unseat(id, evening.judge_ids[1]))
    host.send(Server.panel.seat(id, max_id))
    renaming = Edit.of(Profile { name: ben.name }, Profile { name: "Benji" })
    _ = host.send(Server.baristas.rename(id, ben.id, renaming))
    withdraw(evening, "Benji")
    expect total_of(evening, "Benji") == (1, 3)

    host.send(Server.baristas.bring_back(id, ben.id))
    kill()
    start([])
    expect total_of(evening, "Benji") == (1, 3)
  })
}

test "of two with the same lives, whoever signed up first is listed first, whatever their votes" {
  is_earlier_ahead = each(false, true)
  play(() => {
    evening = Evening.prepare(eight[..4])
    for number in 1..=2 { evening.draw(number) }

    // They signed up in alphabetical order, so the earlier winner is Ada.
    (winners, losers) =
      ([1, 2].map(number => evening.pair(number)[0]), [1, 2].map(number => evening.pair(number)[1]))
    for i, winner in winners {
      is_unanimous = (winner == "Ada") == is_earlier_ahead
      evening.judge(i + 1, [winner, winner, if is_unanimous { winner } else { losers[i] }])
    }

    rows = evening.board().standings
    expect rows.map(row => row.name) == winners.sorted() + losers.sorted()
    expect rows[..2].map(row => row.total.received)
      == if is_earlier_ahead { [3, 2] } else { [2, 3] }
  })
}

test "the standings don't move at a duel's first or second vote" {
  cups = [each(Side.left, Side.right), each(Side.left, Side.right)]
  play(() => {
    evening = Evening.prepare(["Ada", "Ben"])
    evening.play_duel(1)
    evening.draw_and_open(2)
    earlier = evening.board().standings
    for i, cup in cups {
      evening.judges[i].send(Server.ballot.vote(evening.id, 2, cup))
      expect evening.board().standings == earlier
    }
  })
}
