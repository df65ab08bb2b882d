// Each barista's total of judges' votes, as the server gives it and as the screens show it.
import tasks
import test_tabs { BrowserTab, css, open_tab }
import server/scenarios { kill, start, wait }
import ../share/contest { Side }
import ./ballot
import ./evening { Evening, eight }
import ./main { play }
import ./people { invited }

with scenarios, test_tabs

fn total_of(evening: Evening, name: Str) -> (Int, Int) {
  total = evening.row_of(name).total
  (total.received, total.cast)
}

test "a forfeit adds nothing, but a cup that no judge chose has a total" {
  play(() => {
    evening = Evening.prepare(eight[..4])
    for number in 1..=2 { evening.draw(number) }
    [ada, ben, cy, di] = (evening.pair(1) + evening.pair(2)) else never
    evening.forfeit(1, ben)
    evening.judge(2, [cy, cy, cy])
    expect [ada, ben, cy, di].map(name => total_of(evening, name))
      == [(0, 0), (0, 0), (3, 3), (0, 3)]
  })
}

test "votes that arrive together count once each, though one is sent twice" {
  play(() => {
    evening = Evening.prepare(eight)
    for number in 1..=3 { evening.draw(number) }
    evening.open(1)
    placing = evening.placing()
    simulate(only: [], () => {
      replies = tasks.map_index(
        4,
        i => evening.judges[i % 3].post_call(Server.ballot.vote(evening.id, 1, :left)),
      )
      expect replies.count(reply => reply.status() == 200) == 3
      expect total_of(evening, placing.left) == (3, 3)
        and total_of(evening, placing.right) == (0, 3)
      expect eight.count(name => total_of(evening, name) == (0, 0)) == 6
    })
  })
}

test "a total outlasts its judge, a renaming, a withdrawal, a comeback and a restart" {
  play(() => {
    (evening, (_, max_id)) = (Evening.prepare(eight[..4]), invited("max"))
    evening.draw_and_open()
    ben = evening.placing().right
    evening.vote(1, [:left, :right, :left])

    evening.unseat(evening.judge_ids[1])
    evening.seat(max_id)
    evening.rename(ben, "Benji")
    evening.withdraw("Benji")
    expect total_of(evening, "Benji") == (1, 3)

    evening.bring_back("Benji")
    kill()
    start([])
    expect total_of(evening, "Benji") == (1, 3)
  })
}

test "of two with the same lives, whoever signed up first is listed first, whatever their votes" {
  is_earlier_ahead = each(false, true)
  play(() => {
    evening = Evening.prepare(eight[..4])
    for number in 1..=2 { evening.draw(number) }

    // They signed up in alphabetical order, so the earlier winner is Ada.
    (winners, losers) =
      ([1, 2].map(number => evening.pair(number)[0]), [1, 2].map(number => evening.pair(number)[1]))
    for i, winner in winners {
      is_unanimous = (winner == "Ada") == is_earlier_ahead
      evening.judge(i + 1, [winner, winner, if is_unanimous { winner } else { losers[i] }])
    }

    rows = evening.board().standings
    expect rows.map(row => row.name) == winners.sorted() + losers.sorted()
    expect rows[..2].map(row => row.total.received)
      == if is_earlier_ahead { [3, 2] } else { [2, 3] }
  })
}

test "the standings don't move at a duel's first or second vote" {
  cups = [each(Side.left, Side.right), each(Side.left, Side.right)]
  play(() => {
    evening = Evening.prepare(["Ada", "Ben"])
    evening.play_duel(1)
    evening.draw_and_open(2)
    earlier = evening.board().standings
    for i, cup in cups {
      evening.vote_as(evening.judges[i], 2, cup)
      expect evening.board().standings == earlier
    }
  })
}

// What the barista's tile says under their name and café.
fn tile_of(tab: BrowserTab, name: Str) -> List<Text> {
  position = tab.texts(css(".tile strong")).find(name) else panic("no tile has that name")
  tab.texts(css(".tile:nth-child({position + 1}) small:not(.cafe)"))
}

test "each screen that's open gains the pair's totals at the third vote, and not before" {
  play(() => {
    evening = Evening.prepare(eight[..4])
    tabs = [
      open_tab(evening.address("board")),
      evening.host.open_tab(evening.address("desk")),
      open_tab("/screen/{evening.id}"),
    ]

    evening.draw_and_open()
    placing = evening.placing()
    for i, cup in [Side.left, Side.right, Side.left] {
      for tab in tabs {
        expect tab.count(css(".tile")) == 4 and tab.count(css(".total")) == 0
      }

      evening.vote_as(evening.judges[i], 1, cup)
      wait(3s)
    }

    for tab in tabs {
      expect tile_of(tab, placing.left) == ["2 of 3 votes", "Won 1 of 1"]
      expect tile_of(tab, placing.right) == ["1 of 3 votes", "Won 0 of 1"]
      expect tab.count(css(".total")) == 2
    }
  })
}

test "totals add up from either side, and are shown in a duel, once out and for the champion" {
  play(() => {
    evening = Evening.prepare(["Ada", "Ben"])
    tab = evening.host.open_tab(
      each(evening.address("board"), evening.address("desk"), "/screen/{evening.id}")
    )
    for i, choices in [["Ada", "Ben", "Ada"], ["Ada", "Ada", "Ada"], ["Ben", "Ben", "Ada"]] {
      evening.draw(i + 1)
      evening.judge(i + 1, choices)
    }

    expect evening.board().standings.map(row => row.lives) == [2, 1]
    evening.draw(4)
    wait(3s)
    expect tile_of(tab, "Ada") == ["6 of 9 votes", "At the machine"]
    expect tile_of(tab, "Ben") == ["3 of 9 votes", "At the machine"]

    evening.forfeit(4, "Ben")
    wait(3s)
    expect tab.texts(css(".champion :is(h2, .total)")) == ["Ada", "6 of 9 votes"]
    expect tile_of(tab, "Ada") == ["6 of 9 votes", "Champion"]
    expect tile_of(tab, "Ben") == ["3 of 9 votes", "Out, 2nd place"]
  })
}

test "someone who has withdrawn shows their total, even of no votes" {
  play(() => {
    evening = Evening.prepare(eight[..3])
    evening.draw(1)
    [cy, di] = evening.pair(1) else never
    evening.judge(1, [cy, cy, cy])
    evening.withdraw(di)
    expect tile_of(open_tab(evening.address("board")), di) == ["0 of 3 votes", "Withdrawn"]
  })
}

test "a champion by forfeits alone has no total" {
  play(() => {
    evening = Evening.prepare(["Ada", "Ben"])
    for number in 1..=3 {
      evening.draw(number)
      evening.forfeit(number, "Ben")
    }

    tab = open_tab(evening.address("board"))
    expect tab.texts(css(".champion h2")) == ["Ada"] and tab.count(css(".total")) == 0
  })
}

test "a 41st barista takes the totals off the big screen's tiles, but not off the board or desk" {
  set_time_limit(2m)
  play(() => {
    names = List.filled_by(40, i => Text("Barista {i}"))
    evening = Evening.prepare(names.map(name => name[..]))
    evening.play_duel(1)
    big_screen = open_tab("/screen/{evening.id}")
    both: List<Text> = ["2 of 3 votes", "1 of 3 votes"]
    expect big_screen.texts(css(".total")) == both

    evening.sign_up("Zed")
    wait(3s)
    expect big_screen.count(css(".tile")) == 41 and big_screen.count(css(".total")) == 0
    for screen in ["board", "desk"] {
      expect evening.host.open_tab(evening.address(screen)).texts(css(".total")) == both
    }
  })
}
