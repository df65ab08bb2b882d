import random
import tasks
import server/scenarios { anonymous }
import ../share/contest { Side }
import ./account { joined }
import ./evening { Evening }
import ./main { play }
import ./people { invited }
import ./throwdown { beat, contest_of }
import ./throwdowns
import ./ballot
import ./panel

with scenarios

test "a draw says what it still needs" {
  play(() => {
    evening = Evening.prepare(["Ada"], ["jo", "kit"])
    evening.set_patterns([])
    expect evening.desk().missing == [
      "Sign up at least two baristas.",
      "List at least one pattern.",
      "Put three judges on the panel.",
    ]
    expect evening.draw(1) fails e and e.message == "Sign up at least two baristas."
  })
}

test "every reason to wait is given, with all who are owed a turn" {
  var throwdown = contest_of(["Ada", "Ben", "Cy", "Di", "Ed", "Flo", "Gus", "Hal"])
  for _ in 0..2 { beat(edit throwdown, "Ada", "Ben") }
  beat(edit throwdown, "Gus", "Hal")
  beat(edit throwdown, "Gus", "Flo")
  throwdown.duels = [("Cy", "Di"), ("Ed", "Flo"), ("Gus", "Hal")].map(((first, second)) => Duel {
    first,
    second,
    pattern: "Heart",
  })

  expect reasons_to_wait(throwdown)
    == ["Three duels are already unfinished.", "Cy, Di and Ed are owed a turn, having poured less."]
}

test "a host who always draws ahead mixes any number of baristas, and gets a champion" (seed: Int) {
  var rng = random.new(seed)
  for size in 4..=12 {
    var throwdown = contest_of(["a", "b", "c", "d", "e", "f", "g", "h", "i", "j", "k", "l"][..size])
    while throwdown.champion() is none {
      while reasons_to_wait(throwdown).is_empty() {
        throwdown.duels.push(next_duel(throwdown, rng.below(1 << 40)) else never)
      }

      duel = copy (throwdown.duels.first() else panic("the draw waits, with no duel to wait for"))
      loser = if rng.chance(0.5) { duel.first } else { duel.second }
      judging.forfeit(edit throwdown, throwdown.next_to_finish(), loser)
    }

    // Everyone pours twice in these, and most of them against two opponents.
    pairs = throwdown.results[..size].map(past => [copy past.winner, copy past.loser].sorted())
    expect (size, Set.of(pairs).size >= size * 3 / 4) == (size, true)
  }
}

test "of two hosts who draw at once, just one succeeds" {
  play(() => {
    (evening, (bo, _)) = (Evening.prepare(["Ada", "Ben", "Cy", "Di"]), invited("bo", :host))
    bo.send(Server.throwdowns.join_hosts(evening.id))
    hosts = [copy evening.host, bo]
    replies = tasks.map_index(2, i => hosts[i].post_call(Server.duels.draw(evening.id, 1)))
    expect replies.count(reply => reply.contains("That duel has already been drawn.")) == 1
    expect hosts[1].send(Server.duels.desk(evening.id)).placing == evening.placing()
  })
}

test "of a forfeit and a vote that race, the duel gets just one" {
  play(() => {
    evening = Evening.prepare(["Ada", "Ben"])
    (host, id, ada) = (evening.host, evening.id, evening.row_of("Ada").id)
    evening.draw(1)
    calls = [
      host.new_call(Server.duels.forfeit(id, 1, ada)),
      host.new_call(Server.duels.open_voting(id, 1)),
      evening.judges[0].new_call(Server.ballot.vote(id, 1, :left)),
    ]

    simulate(only: [], () => {
      [forfeited, opened, voted] =
        tasks.map_index(3, i => calls[i].send().status() == 200) else never
      expect forfeited != opened and (opened or not voted)
      expect evening.total_lives() == if forfeited { 5 } else { 6 }
      expect evening.board().judges[0].has_voted == voted
    })
  })
}

test "of two judges who swap seats as the third vote is cast, just one decides the duel" {
  play(() => {
    (evening, (sub, sub_id)) = (Evening.prepare(["Ada", "Ben"]), invited("max"))
    (host, id) = (evening.host, evening.id)
    evening.draw_and_open()
    placing = evening.placing()
    evening.vote(1, [:left, :right])
    delay = each(0ms, 1s)
    simulate(only: [], () => {
      counted = tasks.map_index(2, i => {
        if i == 0 {
          _ = tasks.sleep(delay)
          return evening.judges[2].post_call(Server.ballot.vote(id, 1, :left)).status() == 200
        }

        _ = host.post_call(Server.panel.unseat(id, evening.judge_ids[2]))
        _ = host.post_call(Server.panel.seat(id, sub_id))
        sub.post_call(Server.ballot.vote(id, 1, :right)).status() == 200
      })

      expect counted[0] != counted[1] and evening.total_lives() == 5
      expect evening.board().latest?.winner == if counted[0] { placing.left } else { placing.right }
    })
  })
}

test "a press from a screen that's a duel behind does nothing, and a champion ends the draws" {
  play(() => {
    evening = Evening.prepare(["Ada", "Ben"])
    evening.play_duel(1)
    expect evening.draw(1) fails e and e.message == "That duel has already been drawn."
    for number in 2..=3 { evening.play_duel(number) }
    expect evening.open(3) fails e and e.message == "That duel is already over."
    expect evening.draw(4) fails e and e.message == "There's already a champion."
  })
}

test "a draw is refused in the same words whichever cups the judges have chosen so far" {
  play(() => {
    first_evening = Evening.prepare([])
    hidden: List<List<Side>> = [
      [:left],
      [:right],
      [:left, :left],
      [:left, :right],
      [:right, :left],
      [:right, :right],
    ]
    for cups in hidden {
      evening = first_evening.another(["Ada", "Ben", "Cy", "Di"])
      evening.draw_and_open()
      evening.vote(1, cups)
      evening.draw(2)
      for number in 0..=4 {
        reason = match number {
          3 => "Nobody is free."
          4 => "Duel 3 has to be drawn first."
          else => "That duel has already been drawn."
        }

        expect evening.draw(number) fails e and e.kind is :invalid and e.message == reason
      }
    }
  })
}

test "a second press leaves the vote open, and its votes beyond a forfeit's reach" {
  play(() => {
    evening = Evening.prepare(["Ada", "Ben"])
    evening.draw_and_open()
    evening.vote(1, [:left, :left])
    evening.open(1)
    expect evening.forfeit(1, "Ada") fails e and e.message.contains("already voting")

    evening.vote_as(evening.judges[2], 1, :right)
    expect evening.board().latest?.reveal?.votes.map(vote => vote.cup) == [:left, :left, :right]
  })
}

test "only the throwdown's hosts can see the sides or run the duel" {
  play(() => {
    evening = Evening.prepare(["Ada", "Ben"])
    id = evening.id
    evening.draw(1)

    // Making a judge an admin doesn't make them one of this throwdown's hosts.
    evening.host.send(Server.people.set_role(evening.judge_ids[0], :admin))
    for outsider in evening.judges + [joined("ann"), invited("bo", :host).0] {
      expect outsider.send(Server.duels.desk(id)) fails e and e.kind is :forbidden
      expect outsider.send(Server.duels.draw(id, 1)) fails e and e.kind is :forbidden
      expect outsider.send(Server.duels.open_voting(id, 1)) fails e and e.kind is :forbidden
      expect outsider.send(Server.duels.forfeit(id, 1, "")) fails e and e.kind is :forbidden
    }

    expect anonymous().send(Server.duels.desk(id)) fails e and e.kind is :signed_out
  })
}

test "only a judge on the panel can vote, and one who hasn't yet can be replaced" {
  play(() => {
    (evening, (sub, sub_id)) = (Evening.prepare(["Ada", "Ben"]), invited("max"))
    (host, id) = (evening.host, evening.id)
    evening.draw_and_open()
    evening.vote(1, [:left, :right])
    for outsider in [copy host, copy sub] {
      expect evening.vote_as(outsider, 1, :left) fails e and e.kind is :forbidden
    }

    expect evening.unseat(evening.judge_ids[0]) fails e and e.message.contains("They've voted")
    evening.unseat(evening.judge_ids[2])
    evening.seat(sub_id)
    expect evening.vote_as(evening.judges[2], 1, :left) fails e and e.kind is :forbidden
    evening.vote_as(sub, 1, :left)
    expect sub.send(Server.ballot.mine(id)) is none
  })
}

// The draw always picks a latecomer first, which a judge could work out.
test "being picked first says nothing about a barista's side" {
  play(() => {
    evening = Evening.prepare(["Ada", "Ben"])
    evening.play_duel(1)
    var on_left = 0
    for number in 2..26 {
      name: Text = "Latecomer {number}"
      evening.sign_up(name)
      evening.draw(number)
      if evening.cup_of(name) is :left { on_left += 1 }
      evening.forfeit(number, name)
    }

    expect 0 < on_left < 24
  })
}

// Cy is picked first in each, so if the side followed from anything that a judge can see, it would
// be the same whenever Cy had the same opponent and pattern.
test "throwdowns that have gone alike get different opponents, patterns and sides" {
  play(() => {
    first_evening = Evening.prepare([])
    var draws = Set<Text>()
    for _ in 0..200 {
      if draws.size >= 8 { break }
      evening = first_evening.another(["Ada", "Ben"])
      evening.set_patterns(["Heart"])
      evening.draw(1)
      evening.forfeit(1, "Ada")
      for pattern in ["Tulip", "Rosetta"] { evening.add_pattern(pattern) }
      evening.sign_up("Cy")

      evening.draw(2)
      (placing, pattern) = (evening.placing(), evening.board().duels[0].pattern)
      draws.add("{placing.left} {placing.right} {pattern}")
    }

    pairs: [Str] = ["Ada Cy", "Ben Cy", "Cy Ada", "Cy Ben"]
    expect draws == Set.of(pairs.flat_map(pair => ["{pair} Tulip", "{pair} Rosetta"]))
  })
}
