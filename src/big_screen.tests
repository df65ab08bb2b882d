// Nobody can scroll a projector, so all that's on the big screen has to fit. These need Chromium.
import test_tabs { BrowserTab, css, open_tab }
import server/scenarios
import ./evening { Evening }
import ./main { play }

with scenarios, test_tabs

fn open_big_screen(evening: Evening, width: Int, height: Int) -> BrowserTab {
  tab = open_tab("/screen/{evening.id}", browser: "projector")
  tab.resize(width, height)
  tab
}

test "sixteen baristas with full names are all on a television" {
  play(() => {
    names = List.filled_by(16, i => Text("Alexandra Montgomery {i}"))
    tab = open_big_screen(Evening.prepare(names.map(name => name[..])), 1920, 1080)
    expect tab.bounding_boxes(css(".tile")).count(tile => tile.y + tile.height <= 1080.0) == 16
  })
}

fn expect_to_fit(tab: BrowserTab, baristas: Int) {
  for (width, height) in [(1920, 1080), (1280, 720), (1366, 650), (1024, 768)] {
    tab.resize(width, height)
    tiles = tab.bounding_boxes(css(".tile"))
    expect tiles.size == baristas
    for box in tiles + tab.bounding_boxes(css(".stage, .duel, .verdict, .follow")) {
      expect box.x + box.width <= F64(width) and box.y + box.height <= F64(height)
    }

    banner = tab.bounding_box(css("header"))
    expect tiles.all(tile => not tile.overlaps(banner))

    // Shrinking it all to nothing would fit too.
    expect tiles.all(tile => tile.width >= F64(width) / 24.0)
  }
}

test "the stage and every barista's lives fit, whatever the field, the names and the screen" {
  set_time_limit(5m)
  size = each(2, 12, 17, 36, 100)
  name = each("Ada", "MARIANA DELGADO", "Maria Magdalena Wolfeschlegelstein-Li")
  play(() => {
    names = List.filled_by(size, i => Text("{name} {i}"))
    evening = Evening.prepare(names.map(it => it[..]))
    for number in 1..=2 { evening.play_duel(number) }
    evening.draw_and_open(3)
    if size > 2 {
      for number in 4..=5 { evening.draw(number) }
    }

    tab = open_big_screen(evening, 1920, 1080)
    expect_to_fit(tab, size)

    // With two baristas, this crowns a champion.
    winner = evening.pair(3)[0]
    evening.vote_for(3, [winner, winner, winner])
    if size > 2 { evening.draw(6) }
    scenarios.wait(3s)
    expect tab.count(css(".verdict")) == 1
      and tab.count(css(".duel")) == if size > 2 { 3 } else { 0 }
    expect_to_fit(tab, size)
  })
}

test "it all fits when every word is as long and as wide as it can be" {
  set_time_limit(2m)
  play(() => {
    evening =
      Evening.prepare([], ["m", "w", "o"].map(letter => letter.repeat(60)).map(name => name[..]))
    widest = "W".repeat(60)
    for i in 0..100 { evening.sign_up("{widest[..38]}{i}", cafe: widest[..40]) }
    evening.set_patterns([widest[..30]])
    evening.retitle(widest)
    evening.play_duel(1)
    for number in 2..=4 { evening.draw(number) }
    if each(false, true) { evening.open(2) }
    expect_to_fit(open_big_screen(evening, 1920, 1080), 100)
  })
}

test "24 names of up to twelve letters are at least 18 pixels, and fill the screen" {
  set_time_limit(2m)
  stem = each("Al", "Maximilianu", "Anna Maria Le", "WWWWWWWWWWW")
  play(() => {
    names = List.filled_by(24, i => Text("{stem}{"ABCDEFGHIJKLMNOPQRSTUVWX"[i..i + 1]}"))
    evening = Evening.prepare(names.map(it => it[..]))
    evening.play_duel(1)
    for number in 2..=4 { evening.draw(number) }
    expect_24_large_names(open_big_screen(evening, 1280, 720))
  })
}

fn expect_24_large_names(tab: BrowserTab) {
  // A heart is 1.15 of a tile's em, and a name 1.3. A line of the name is 1.1 times its size.
  expect tab.bounding_boxes(css(".tile svg")).all(heart => heart.height / 1.15 * 1.3 >= 18.0)
  expect tab.bounding_boxes(css(".tile strong")).all(name => name.height >= 18.0 * 1.1)
  last = tab.bounding_boxes(css(".tile"))[23]
  expect 680.0 <= last.y + last.height <= 720.0
}

// Everyone has a café and a total, and the next three duels are drawn.
fn after_40_duels(stem: Str, baristas: Int) -> Evening {
  evening = Evening.prepare([])
  for i in 0..baristas {
    letter = "ABCDEFGHIJKLMNOPQRSTUVWXYZ0123456789+&#!"[i..i + 1]
    evening.sign_up("{stem}{letter}", cafe: "Kiln Coffee Roasters")
  }

  for number in 1..=40 { evening.play_duel(number) }
  for number in 41..=43 { evening.draw(number) }
  evening
}

test "24 totals fit beside the cafés, with three duels and a reveal, and the names stay large" {
  set_time_limit(5m)
  stem = each("Al", "Maximilianu", "Anna Maria Le", "WWWWWWWWWWW")
  play(() => {
    evening = after_40_duels(stem, 24)
    scenarios.kill()
    scenarios.start([])
    tab = open_big_screen(evening, 1280, 720)
    totals = tab.texts(css(".tile .total"))
      .map(total => total.words().list().filter_map(word => word.to_int()))
    expect totals.size == 24 and totals.sum(it => it[0]) == 120 and totals.sum(it => it[1]) == 240
    expect tab.count(css(".verdict")) == 1 and tab.count(css(".duel")) == 3
    expect_24_large_names(tab)
    expect_to_fit(tab, 24)
  })
}

test "40 totals fit too" {
  set_time_limit(5m)
  play(() => {
    tab = open_big_screen(after_40_duels("Maximilianu", 40), 1280, 720)
    expect tab.count(css(".tile .total")) == 40
    expect_to_fit(tab, 40)
  })
}

test "the big screen gives an address from which a phone can find the board" {
  play(() => {
    evening = Evening.prepare(["Ada", "Ben"])
    expect open_big_screen(evening, 1280, 720).texts(css(".follow strong")) == ["https://page.test"]
    phone = open_tab("/", browser: "phone")
    phone.click("March Throwdown")
    expect phone.address() == evening.address("board")
  })
}
