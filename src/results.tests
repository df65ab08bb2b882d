// The results show everyone how each judge voted, by name.
import test_tabs { BrowserTab, css, open_tab }
import server/scenarios
import ../share/contest { Side }
import ./evening { Evening, eight }
import ./main { play }
import ./people { invited }

with scenarios, test_tabs

fn judges_cells(tab: BrowserTab) -> List<Text> { tab.texts(css("td:nth-child(5) .cell")) }

test "each result names its own three judges, with their cups, and a forfeit names none" {
  play(() => {
    (evening, (max, max_id)) = (Evening.prepare(eight, ["jo", "kit", "lou"]), invited("max"))
    evening.draw_and_open(1)
    evening.vote(1, [:left, :right, :left])
    evening.unseat(evening.judge_ids[0])
    evening.seat(max_id)
    evening.draw_and_open(2)
    for judge in [max] + evening.judges[1..] { evening.vote_as(judge, 2, :left) }

    evening.draw(3)
    evening.forfeit(3, evening.pair(3)[0])
    tab = open_tab(evening.address("results"), browser: "spectator")
    for (width, height) in [(1280, 720), (390, 800)] {
      tab.resize(width, height)
      expect judges_cells(tab) == [
        "Forfeit",
        "3–0 The left cup Left: max, kit, lou",
        "2–1 The left cup Left: jo, lou Right: kit",
      ]
    }

    tab.type(css("input[type=search]"), "max")
    scenarios.wait(1s)
    expect tab.texts(css("td:nth-child(1) .cell")) == ["Duel 2"]
  })
}

test "a vote still counts once its judge is disabled, but the next draw waits for another" {
  play(() => {
    evening = Evening.prepare(["Ada", "Ben"])
    evening.draw_and_open()
    evening.vote(1, [:left])
    evening.host.send(Server.people.set_disabled(evening.judge_ids[0], true))
    evening.vote_as(evening.judges[1], 1, :right)
    evening.vote_as(evening.judges[2], 1, :left)
    tab = open_tab(evening.address("results"), browser: "spectator")
    expect judges_cells(tab) == ["2–1 The left cup Left: jo, lou Right: kit"]
    expect evening.draw(2) fails e
      and e.message == "jo can't sign in to vote. Put another judge in their place."
  })
}

test "however the judges vote, each is named once, under their own cup, and can be read" {
  set_time_limit(2m)
  length = each(2, 60)
  play(() => {
    names = ["m", "w", "o"].map(letter => letter.repeat(length))
    evening = Evening.prepare(eight, names.map(name => name[..]))
    ways = List.filled_by(8, way => [1, 2, 4].map(bit => Side.all[way / bit % 2]))
    for i, cups in ways {
      evening.draw_and_open(i + 1)
      evening.vote(i + 1, cups)
    }

    tab = open_tab(evening.address("results"), browser: "spectator")
    for i, cups in ways {
      row = "tbody tr:nth-child({8 - i})"
      for side in Side.all {
        expect tab.texts(css("{row} .for-{side.name} bdi"))
          == [0, 1, 2].filter(judge => cups[judge] == side).map(judge => names[judge])
      }

      for_left = cups.count(cup => cup is :left)
      verdict = ["3–0 The right", "2–1 The right", "2–1 The left", "3–0 The left"][for_left]
      expect judges_cells(tab)[7 - i].starts_with(verdict)
    }

    for (width, height) in [(1280, 720), (390, 800), (320, 568)] {
      tab.resize(width, height)
      expect not tab.overflows_horizontally(css("td:nth-child(5)"))
      expect tab.bounding_boxes(css("td bdi")).count(box => box.x + box.width <= F64(width)) == 24
    }
  })
}
