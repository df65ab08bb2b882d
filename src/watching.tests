// What a spectator, who hasn't signed in, reads off the page.
import test_tabs { BrowserTab, css, open_tab }
import server/scenarios { wait }
import ./evening { Evening, eight }
import ./main { play }

with scenarios, test_tabs

test "a spectator follows a duel from the draw to the reveal, without reloading" {
  play(() => {
    evening = Evening.prepare(["Ben", "Ada"])
    tab = open_tab("/")
    tab.click("March Throwdown")
    expect tab.has_text(css(".stage"), "2 baristas have signed up.")

    evening.draw(1)
    wait(3s)
    expect tab.is_visible("Duel 1 · At the machine")
      and tab.texts(css(".duelist h2")) == ["Ben", "Ada"]
    pattern = evening.board().duels[0].pattern
    expect tab.texts(css("figcaption")) == [pattern]
      and tab.count(css(".stage .art-{pattern.lower_ascii()}")) == 1

    evening.open(1)
    placing = evening.placing()
    evening.vote(1, [:right, :left])
    wait(3s)
    expect tab.texts(css(".chips li")) == ["jo has voted", "kit has voted", "lou is deciding"]

    evening.vote_as(evening.judges[2], 1, :right)
    wait(3s)
    expect tab.texts(css(".revealed h2")) == [placing.left, placing.right]
    expect tab.texts(css(".revealed .aside"))
      == ["The left cup · 1 vote", "The right cup · 2 votes"]
    expect tab.texts(css(".on-right.won li")) == ["jo", "lou"]
      and tab.texts(css(".on-left li")) == ["kit"]
    expect tab.is_visible("{placing.left} has 2 lives left.")
    expect tab.texts(css(".tile strong")) == [placing.right, placing.left]
    expect tab.texts(css(".doing")) == ["Won 1 of 1", "Won 0 of 1"]
    expect [1, 2].map(n => tab.count(css(".tile:nth-child({n}) .life:not(.lost)"))) == [3, 2]
  })
}

test "each screen shows every unfinished duel in order, and a result until the next vote opens" {
  play(() => {
    evening = Evening.prepare(eight)
    address = each(evening.address("board"), evening.address("desk"), "/screen/{evening.id}")
    tab = evening.host.open_tab(address)
    for number in 1..=3 { evening.draw(number) }
    expect_duels(tab, evening, 1, ["At the machine", "Up next", "Up next"])
    evening.open(1)
    expect_duels(tab, evening, 1, ["With the judges", "At the machine", "Up next"])

    placing = evening.placing()
    evening.vote(1, [:left, :right, :left])
    evening.draw(4)
    expect_duels(tab, evening, 2, ["At the machine", "Up next", "Up next"])
    expect tab.texts(css(".revealed h2")) == [placing.left, placing.right]
    expect tab.texts(css(".on-left.won li")) == ["jo", "lou"]

    [leaver, stayer] = evening.pair(2) else never
    evening.forfeit(2, leaver)
    expect_duels(tab, evening, 3, ["At the machine", "Up next"])
    expect tab.texts(css(".verdict h2")) == ["{stayer} wins by forfeit"]

    evening.open(3)
    expect_duels(tab, evening, 3, ["With the judges", "At the machine"])
    expect tab.count(css(".verdict")) == 0
  })
}

fn expect_duels(tab: BrowserTab, evening: Evening, oldest: Int, labels: [Str]) {
  wait(3s)
  expect tab.count(css(".duel")) == labels.size
  for i, label in labels {
    (duel, pair) = (".duel:nth-child({i + 1})", evening.pair(oldest + i))
    expect tab.texts(css("{duel} .eyebrow")) == ["Duel {oldest + i} · {label}"]
    expect tab.texts(css("{duel} h2")).sorted() == pair
    expect tab.texts(css("{duel} figcaption")) == [evening.board().duels[i].pattern]
    for name in pair { expect tab.has_text(css(".tile", showing: name), label) }

    // The class gives a tile its color.
    class = ".is-{label.lower_ascii().replace(" the", "").replace(" ", "_")}"
    for name in pair { expect tab.count(css(".tile{class}", showing: name)) == 1 }
  }
}

test "the board shows a forfeit, who has withdrawn, who is out and who has won" {
  play(() => {
    evening = Evening.prepare(["Cy", "Ben", "Ada"])
    evening.withdraw("Cy")
    evening.draw(1)
    evening.forfeit(1, "Ada")
    tab = open_tab(evening.address("board"))
    expect tab.is_visible("Ben wins by forfeit") and tab.is_visible("2 of 3 still in")

    for number in 2..=4 { evening.play_duel(number) }
    wait(3s)
    expect tab.texts(css(".champion h2")) == ["Ada"]
      and tab.is_visible("Won 3 of 4, with 2 lives left")
    expect tab.is_visible("Ben is out.")
    expect tab.texts(css(".doing")) == ["Champion", "Withdrawn", "Out, 2nd place"]
    expect evening.bring_back("Cy") fails e and e.message.contains("final")
  })
}

test "the results list each duel, latest first, with the lives that were left at the time" {
  play(() => {
    evening = Evening.prepare(["Ada", "Ben"])
    tab = open_tab(evening.address("results"))
    expect tab.is_visible("No duel has been decided yet.")

    evening.draw(1)
    evening.forfeit(1, "Ada")
    evening.play_duel(2)
    evening.draw_and_open(3)
    adas_cup = evening.cup_of("Ada")
    evening.vote(3, [adas_cup, adas_cup, adas_cup])
    wait(3s)

    expect column(tab, 1) == ["Duel 3", "Duel 2", "Duel 1"]
    expect column(tab, 2).sorted() == ["Heart", "Rosetta", "Tulip"]
    expect column(tab, 3) == ["Ada", "Ada", "Ben"] and column(tab, 4) == ["Ben", "Ben", "Ada"]
    expect tab.texts(css("td:nth-child(5) strong")) == ["3–0", "2–1", "Forfeit"]
    expect tab.texts(css("td small"))[0] == "The {adas_cup.name} cup"
    expect tab.texts(css("td bdi")).sorted() == ["jo", "jo", "kit", "kit", "lou", "lou"]
    expect [1, 2, 3].map(n => tab.count(css("tr:nth-child({n}) .life:not(.lost)"))) == [1, 2, 2]
  })
}

fn column(tab: BrowserTab, number: Int) -> List<Text> {
  tab.texts(css("td:nth-child({number}) .cell"))
}

test "the first screen says how far a throwdown has got, and takes each person to their part" {
  play(() => {
    evening = Evening.prepare(["Ada", "Ben", "Cy"])
    tab = open_tab("/")
    expect tab.is_visible("Mar 1, 2027 · 3 baristas") and tab.is_visible("Signing up")

    evening.withdraw("Cy")
    evening.play_duel(1)
    wait(3s)
    expect tab.is_visible("Under way, 2 still in") and not tab.is_visible("You're judging")

    (judge, host) = (evening.judges[0].open_tab("/"), evening.host.open_tab("/"))
    expect judge.is_visible("You're judging")
    for person in [judge, host] { person.click("March Throwdown") }
    expect judge.address() == evening.address("ballot")
      and host.address() == evening.address("desk")

    for number in 2..=3 { evening.play_duel(number) }
    wait(3s)
    expect tab.is_visible("Won by Ada")
  })
}

test "the big screen follows the duel, and keeps the sides off a host's projector" {
  play(() => {
    evening = Evening.prepare(["Ada", "Ben", "Cy"])
    tab = evening.host.open_tab(evening.address("board"))
    tab.click("Show on a big screen")
    evening.draw_and_open()
    wait(3s)
    expect tab.texts(css(".duelist h2")) == tab.texts(css(".is-with_judges strong"))
    expect tab.count(css(".duelist")) == 2 and tab.count(css(".tile")) == 3
    expect not tab.screen().contains("right") and tab.count(css("button")) == 0
  })
}

test "the stage shows each barista's own lives, and their café" {
  play(() => {
    evening = Evening.prepare(["Ben"])
    evening.sign_up("Ada", cafe: "Kiln")
    for number in 1..=2 { evening.play_duel(number) }
    tab = open_tab(evening.address("board"))
    expect tab.count(css(".cost .life:not(.lost)")) == 1 and tab.texts(css(".cafe"))[0] == "Kiln"

    evening.draw_and_open(3)
    wait(3s)
    expect tab.texts(css(".duelist h2")) == ["Ada", "Ben"]
    expect tab.attribute(css(".versus + .duelist .lives"), "aria-label") == "1 life left"
    expect tab.count(css(".duelist .life:not(.lost)")) == 4 and tab.has_text(css(".stage"), "Kiln")
  })
}
