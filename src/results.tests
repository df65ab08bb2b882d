// The results show everyone how each judge voted, by name.
import test_tabs { BrowserTab, css, open_tab }
import server/scenarios
import ./ballot
import ./evening { Evening, eight }
import ./main { play }
import ./panel
import ./people { invited }

with scenarios, test_tabs

fn judges_cells(tab: BrowserTab) -> List<Text> { tab.texts(css("td:nth-child(5) .cell")) }

test "each result names its own three judges, with their cups, and a forfeit names none" {
  play(() => {
    (evening, (max, max_id)) = (Evening.prepare(eight, ["jo", "kit", "lou"]), invited("max"))
    evening.draw_and_open(1)
    evening.vote(1, [:left, :right, :left])
    evening.host.send(Server.panel.unseat(evening.id, evening.judge_ids[0]))
    evening.host.send(Server.panel.seat(evening.id, max_id))
    evening.draw_and_open(2)
    for judge in [max] + evening.judges[1..] {
      judge.send(Server.ballot.vote(evening.id, 2, :left))
    }

    evening.draw(3)
    evening.forfeit(3, evening.pair(3)[0])
    tab = open_tab(evening.address("results"), browser: "spectator")
    for (width, height) in [(1280, 720), (390, 800)] {
      tab.resize(width, height)
      expect judges_cells(tab) == [
        "Forfeit",
        "3–0 The left cup Left: max, kit, lou",
        "2–1 The left cup Left: jo, lou Right: kit",
      ]
    }
  })
}
