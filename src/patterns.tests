import test_tabs { css }
import server/scenarios
import ./evening { Evening }
import ./main { play }
import ./throwdown { beat, contest_of }

test "a host lists patterns, and each gets its drawing" with scenarios, test_tabs {
  play(() => {
    evening = Evening.prepare([], [])
    tab = evening.host.open_tab(evening.address("lineup"))
    expect tab.texts(css(".pattern")) == ["Heart", "Tulip", "Rosetta"]

    tab.click("Remove Heart")
    tab.click("Add Swan")
    for pattern in ["Winged tulip", "Seahorse", "TULIP"] {
      tab.type("New pattern", pattern)
      tab.click("Add")
    }

    expect tab.is_visible("That's on the list already.") and not tab.is_visible("Add Swan")
    expect tab.texts(css(".pattern")) == ["Tulip", "Rosetta", "Swan", "Winged tulip", "Seahorse"]
    drawn = ["heart", "tulip", "rosetta", "swan", "swirl"].map(
      art => tab.count(css(".pattern .art-{art}"))
    )
    expect drawn == [0, 2, 1, 1, 1]
  })
}

test "a pattern that's put back is spelled as it was when it was poured" {
  var throwdown = contest_of(["ada", "ben"])
  beat(edit throwdown, "ada", "ben", "Swan")
  expect earlier_spelling(throwdown, " swan") == "Swan"
    and earlier_spelling(throwdown, "Bear") is none
}

test "a pattern that's taken off mid-duel and put back keeps its attempts" with scenarios {
  play(() => {
    evening = Evening.prepare(["Ada", "Ben"])
    evening.draw_and_open()
    poured = evening.board().duels[0].pattern
    evening.remove_pattern(poured)
    evening.add_pattern(poured.upper_ascii())
    expect evening.patterns().last() == poured
  })
}
