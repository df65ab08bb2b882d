// A host draws duels ahead, so that one pair pours while another is judged.
import tasks
import server/scenarios { anonymous, kill, start }
import ./ballot
import ./board
import ./duels { Placing }
import ./evening { Evening, eight }
import ./main { play }
import ./people { invited }
import ./throwdown { Profile }
import ./throwdowns

with scenarios

test "three duels are drawn ahead, and a fourth once the first is over" {
  play(() => {
    evening = Evening.prepare(eight)
    for number in 1..=3 { evening.draw(number) }
    drawn = [1, 2, 3].flat_map(number => evening.pair(number))
    expect Set.of(drawn).size == 6
    expect evening.board().standings.all(row => row.lives == 3 and row.pours == 0)
    expect evening.draw(4) fails e and e.message == "Three duels are already unfinished."

    evening.open(1)
    evening.vote(1, [:left, :right, :left])
    expect evening.total_lives() == 23
    evening.draw(4)
    expect evening.pair(4) == eight.filter(name => not drawn.has(name)).map(name => Text(name))
  })
}

test "a duel that's drawn ahead waits its turn, and keeps its own sides and votes" {
  play(() => {
    (evening, (bo, _)) = (Evening.prepare(eight), invited("bo", :host))
    (host, id) = (evening.host, evening.id)
    bo.send(Server.throwdowns.join_hosts(id))
    evening.draw(1)
    hosts = [copy host, bo]
    replies = tasks.map_index(2, i => hosts[i].post_call(Server.duels.draw(id, 2)))
    expect replies.count(reply => reply.status() == 200) == 1 and evening.board().duels.size == 2

    evening.open(1)
    too_soon = "Duel 1 has to finish first."
    expect evening.open(2) fails e and e.message == too_soon
    expect evening.vote(2, [:left]) fails e and e.message == too_soon
    expect evening.forfeit(2, evening.pair(2)[0]) fails e and e.message == too_soon
    expect evening.forfeit(1, evening.pair(2)[0]) fails e
      and e.message == "That barista isn't in this duel."

    simulate(only: [], () => {
      votes =
        tasks.map_index(6, i => evening.judges[i % 3].post_call(Server.ballot.vote(id, 1, :left)))
      expect votes.count(reply => reply.status() == 200) == 3
    })

    expect evening.total_lives() == 23 and evening.board().duels[0].phase is :at_machine
    placing = evening.placing()
    expect [placing.left, placing.right].sorted() == evening.pair(2)
    evening.open(2)
    expect evening.vote(1, [:left]) fails e and e.message == "That duel is already over."
    expect evening.judges[0].send(Server.ballot.mine(id))?.votes_to_come == 3

    kill()
    start([])
    evening.vote(2, [:left, :right, :left])
    expect evening.board().latest?.winner == placing.left
  })
}

test "a draw that races the third vote keeps both" {
  play(() => {
    evening = Evening.prepare(eight)
    evening.draw_and_open()
    evening.draw(2)
    (placing, second_pair) = (evening.placing(), evening.pair(2))
    evening.vote(1, [:left, :right])
    calls = [
      evening.host.new_call(Server.duels.draw(evening.id, 3)),
      evening.judges[2].new_call(Server.ballot.vote(evening.id, 1, :right)),
    ]

    simulate(only: [], () => {
      expect tasks.map_index(2, i => calls[i].send().status()) == [200, 200]
      expect evening.board().latest?.winner == placing.right and evening.pair(2) == second_pair
      expect evening.board().duels.map(duel => duel.number) == [2, 3]
    })
  })
}

test "of five baristas, the odd one out waits for a duel to finish, but not for both" {
  play(() => {
    evening = Evening.prepare(eight[..5])
    for number in 1..=2 { evening.draw(number) }
    (first_pair, poured) = (evening.pair(1), evening.board().duels[0].pattern)
    ed = evening.board().standings.first_where(row => row.status is :waiting)?.name else never
    expect evening.draw(3) fails e and e.message == "Only {ed} is free."

    evening.forfeit(1, first_pair[0])
    evening.draw(3)
    expect evening.pair(3).has(ed) and evening.pair(3).any(name => first_pair.has(name))
    expect evening.board().duels[1].pattern != poured
  })
}

test "nobody is drawn ahead of a latecomer who is owed a turn" {
  play(() => {
    evening = Evening.prepare(eight[..4])
    for number in 1..=4 { evening.play_duel(number) }
    evening.sign_up("Eve")
    evening.draw(5)
    [ada, "Eve"] = evening.pair(5) else never
    expect evening.draw(6) fails e and e.message == "Eve is owed a turn, having poured less."

    evening.forfeit(5, "Eve")
    for number in 6..=7 { evening.draw(number) }
    [ben, "Eve"] = evening.pair(6) else never
    expect ben != ada
      and evening.pair(7)
        == eight[..4].filter(name => name != ada and name != ben).map(name => Text(name))
  })
}

test "the line-up can change around a barista who is up next, but they stay until they forfeit" {
  play(() => {
    (evening, (max, max_id)) = (Evening.prepare(eight), invited("max"))
    jo_id = evening.judge_ids[0]
    for number in 1..=2 { evening.draw(number) }
    up_next = evening.board().duels[1]
    cy = up_next.baristas[0].name
    expect evening.rename(cy, "X") fails e
      and e.message == "They're up next. Change their name once that duel is over."

    expect evening.withdraw(cy) fails e and e.message.contains("up next")
    expect evening.remove(cy) fails e and e.message.contains("already been drawn")
    evening.change_profile(cy, Profile { name: cy, cafe: "Kiln" })

    evening.remove_pattern(up_next.pattern)
    evening.draw(3)
    expect evening.board().duels[1..].map(duel => duel.pattern == up_next.pattern) == [true, false]
    evening.add_pattern(up_next.pattern.upper_ascii())
    expect evening.patterns().last() == up_next.pattern

    evening.open(1)
    evening.vote(1, [:left])
    expect evening.unseat(jo_id) fails e and e.message.contains("They've voted")
    for judge in evening.judges[1..] { evening.vote_as(judge, 1, :left) }
    evening.unseat(jo_id)
    evening.seat(max_id)

    evening.forfeit(2, cy)
    evening.withdraw(cy)
    expect evening.row_of(cy).lives == 2 and evening.row_of(cy).status is :withdrawn
    evening.open(3)
    evening.vote_as(max, 3, :left)
    expect evening.vote(3, [:left]) fails e and e.kind is :forbidden
  })
}

test "with four on their last lives, places go by the order of the duels" {
  play(() => {
    // Whoever has more lives loses, which can take everyone down to one. If it doesn't, start
    // again.
    var evening = Evening.prepare(eight[..4])
    while not evening.board().standings.all(row => row.lives == 1) {
      evening = evening.another(eight[..4])
      for number in 1..=8 {
        evening.draw(number)
        evening.forfeit(number, evening.board().duels[0].baristas[0].name)
      }
    }

    for number in 9..=10 { evening.draw(number) }
    ([ada, ben], [cy, di]) = (evening.pair(9), evening.pair(10)) else never
    evening.forfeit(9, ada)
    expect evening.row_of(ada).place == 4 and evening.row_of(ben).status is :waiting
    expect evening.draw(11) fails e and e.message == "Only {ben} is free."

    evening.forfeit(10, cy)
    expect evening.row_of(cy).place == 3
    evening.draw_and_open(11)
    expect evening.pair(11) == [ben, di].sorted()
    winner = evening.placing().right
    evening.vote(11, [:right, :left, :right])
    expect evening.row_of(winner).status is :champion and evening.board().duels.is_empty()
  })
}

// All that the judges and spectators are sent, but for the ids that differ between throwdowns.
fn public_view(evening: Evening) -> Text {
  id = evening.id
  var sent = ""
  for person in evening.judges + [anonymous()] {
    sent.add(person.post_call(Server.board.now(id)).body)
    sent.add(person.post_call(Server.board.results(id)).body)
    sent.add(person.post_call(Server.ballot.mine(id)).body)
  }

  for row in evening.board().standings { sent = sent.replace(row.id, row.name) }
  sent
}

test "throwdowns that differ only in duel 2's sides look the same until its third vote" {
  set_time_limit(2m)
  play(() => {
    first_evening = Evening.prepare([])
    var seen = Map<Text, (Text, List<Text>)>()

    // Duel 1 can be placed in only twelve ways, so two soon have all else in common.
    for _ in 0..100 {
      evening = first_evening.another(eight[..4])
      evening.set_patterns(["Heart"])
      for number in 1..=2 { evening.draw(number) }
      var views: List<Text> = [public_view(evening)], placings = List<Placing>()
      for number in 1..=2 {
        placings.push(evening.placing())
        evening.open(number)
        for judge in evening.judges[..4 - number] {
          evening.vote_as(judge, number, :left)
          views.push(public_view(evening))
        }
      }

      (on_left, earlier_views) =
        copy seen.get_or_insert("{placings[0].left} {placings[0].right}", (placings[1].left, views))
      expect views == earlier_views
      if on_left != placings[1].left { return }
    }

    panic("duel 2's sides never differed")
  })
}
