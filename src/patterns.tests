import test_tabs { css }
import server/scenarios
import ./account { signed_in }
import ./evening { Evening }
import ./main { play }
import ./throwdown { beat, contest_of }
import ./throwdowns { details_of }

test "a host lists patterns, and each gets its drawing" with scenarios, test_tabs {
  play(() => {
    host = signed_in("admin")
    id = host.send(Server.throwdowns.create(details_of("March")))
    tab = host.open_tab("/throwdowns/{id}/lineup")
    expect tab.texts(css(".pattern")) == ["Heart", "Tulip", "Rosetta"]

    tab.click("Remove Heart")
    tab.click("Add Swan")
    for pattern in ["Winged tulip", "Seahorse", "TULIP"] {
      tab.type("New pattern", pattern)
      tab.click("Add")
    }

    expect tab.is_visible("That's on the list already.") and not tab.is_visible("Add Swan")
    expect tab.texts(css(".pattern")) == ["Tulip", "Rosetta", "Swan", "Winged tulip", "Seahorse"]
    drawn = ["heart", "tulip", "rosetta", "swan", "swirl"].map(
      art => tab.count(css(".pattern .art-{art}"))
    )
    expect drawn == [0, 2, 1, 1, 1]
  })
}

test "a pattern that's put back is spelled as it was when it was poured" {
  var throwdown = contest_of(["ada", "ben"])
  beat(edit throwdown, "ada", "ben", "Swan")
  expect earlier_spelling(throwdown, " swan") == "Swan"
    and earlier_spelling(throwdown, "Bear") is none
}

test "a pattern that's taken off mid-duel and put back keeps its attempts" with scenarios {
  play(() => {
    evening = Evening.prepare(["Ada", "Ben"])
    (host, id) = (evening.host, evening.id)
    evening.draw_and_open()
    poured = evening.board().duels[0].pattern
    host.send(Server.patterns.remove(id, poured))
    host.send(Server.patterns.add(id, poured.upper_ascii()))
    expect host.send(Server.patterns.list(id)).last() == poured
  })
}
