// Nobody can scroll a projector, so all that's on the big screen has to fit. These need Chromium.
import test_tabs { BrowserTab, css, open_tab }
import server/scenarios
import ./evening { Evening }
import ./main { play }

with scenarios, test_tabs

fn open_big_screen(evening: Evening, width: Int, height: Int) -> BrowserTab {
  tab = open_tab("/screen/{evening.id}", browser: "projector")
  tab.resize(width, height)
  tab
}

test "sixteen baristas with full names are all on a television" {
  play(() => {
    names = List.filled_by(16, i => Text("Alexandra Montgomery {i}"))
    tab = open_big_screen(Evening.prepare(names.map(name => name[..])), 1920, 1080)
    expect tab.bounding_boxes(css(".tile")).count(tile => tile.y + tile.height <= 1080.0) == 16
  })
}
