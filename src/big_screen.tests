// Nobody can scroll a projector, so all that's on the big screen has to fit. These need Chromium.
import test_tabs { BrowserTab, css, open_tab }
import server/scenarios
import ../share/contest { Side }
import ./evening { Evening }
import ./main { play }

with scenarios, test_tabs

fn open_big_screen(evening: Evening, width: Int, height: Int) -> BrowserTab {
  tab = open_tab("/screen/{evening.id}", browser: "projector")
  tab.resize(width, height)
  tab
}

test "sixteen baristas with full names are all on a television" {
  play(() => {
    names = List.filled_by(16, i => Text("Alexandra Montgomery {i}"))
    tab = open_big_screen(Evening.prepare(names.map(name => name[..])), 1920, 1080)
    expect tab.bounding_boxes(css(".tile")).count(tile => tile.y + tile.height <= 1080.0) == 16
  })
}

fn expect_to_fit(tab: BrowserTab, baristas: Int) {
  for (width, height) in [(1920, 1080), (1280, 720), (1366, 650), (1024, 768)] {
    tab.resize(width, height)
    tiles = tab.bounding_boxes(css(".tile"))
    expect tiles.size == baristas
    for box in tiles + [tab.bounding_box(css(".stage"))] {
      expect box.x + box.width <= F64(width) and box.y + box.height <= F64(height)
    }

    // Shrinking it all to nothing would fit too.
    expect tiles.all(tile => tile.width >= F64(width) / 24.0)
  }
}

test "the stage and every barista's lives fit, whatever the field, the names and the screen" {
  set_time_limit(5m)
  size = each(2, 12, 17, 36, 100)
  name = each("Ada", "MARIANA DELGADO", "Maria Magdalena Wolfeschlegelstein-Li")
  play(() => {
    names = List.filled_by(size, i => Text("{name} {i}"))
    evening = Evening.prepare(names.map(it => it[..]))
    for number in 1..=2 { evening.play_duel(number) }
    evening.draw_and_open(3)
    tab = open_big_screen(evening, 1920, 1080)
    expect_to_fit(tab, size)

    // With two baristas, this crowns a champion.
    winning_cup: Side = if evening.placing().left < evening.placing().right {
      :left
    } else {
      :right
    }

    evening.vote(3, [winning_cup, winning_cup, winning_cup])
    expect scenarios.becomes_true(5s, () => tab.count(css(".verdict")) == 1)
    expect_to_fit(tab, size)
  })
}
