// These need Chromium, since they look at the layout.
import test_tabs { css }
import server/scenarios { TestClient }
import ./evening { Evening }
import ./main { play }

with scenarios, test_tabs

fn expect_to_fit(person: TestClient, addresses: [Text]) {
  tab = person.open_tab("/")
  tab.resize(390, 800)
  for address in addresses {
    tab.visit(address)
    if tab.is_visible("Show the sides") { tab.click("Show the sides") }
    expect (address, tab.overflows_horizontally(css("html"))) == (address, false)
  }
}

test "no screen is wider than a phone, even if every name is one long word" {
  set_time_limit(2m)
  play(() => {
    evening = Evening.prepare(["M".repeat(40)], ["w".repeat(60), "kit", "lou"])
    evening.sign_up("W".repeat(40), cafe: "W".repeat(40))
    evening.set_patterns(["W".repeat(30)])
    evening.retitle("W".repeat(60))
    evening.play_duel(1)
    for letter in ["H", "N", "O", "Q", "U"] {
      evening.sign_up(letter.repeat(40), cafe: "W".repeat(40))
    }

    (drawn, is_open) = each((1, false), (2, true), (4, false), (4, true))
    for number in 2..=drawn { evening.draw(number) }
    if is_open { evening.open(2) }

    screens = ["desk", "board", "results", "lineup"].map(screen => evening.address(screen))
    expect_to_fit(evening.host, screens + ["/", "/people", "/screen/{evening.id}"])
    expect_to_fit(evening.judges[0], [evening.address("ballot")])
  })
}

test "the line-up's reasons aren't cut off on a phone" {
  set_time_limit(2m)
  play(() => {
    evening = Evening.prepare(["Ada", "Ben", "Cy", "Di"])
    evening.withdraw("Di")
    evening.knock_out("Ada")
    evening.draw_and_open((evening.board().latest?.number else 0) + 1)
    tab = evening.host.open_tab(evening.address("lineup"))
    tab.resize(390, 800)
    expect not tab.overflows_horizontally(css("small", showing: "missed a knockout"))

    tab.click("Change Ben")
    tab.click("Rename")
    tab.type("Name", "X")
    tab.click("Save")
    expect not tab.overflows_horizontally(css("dialog label + *", showing: "with the judges"))
  })
}
