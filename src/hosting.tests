// What a host reads and presses while running the evening.
import test_tabs { css }
import server/scenarios { wait }
import ./evening { Evening, eight }
import ./main { play }

with scenarios, test_tabs

test "the barista whom the host is told to put on a side wins if the judges choose it" {
  play(() => {
    evening = Evening.prepare(["Ada", "Ben", "Cy", "Di"])
    tab = evening.host.open_tab(evening.address("desk"))
    for number in 1..=6 {
      tab.click("Draw duel {number}")
      expect tab.count(css(".sides")) == 0
      tab.click("Show the sides")
      expect tab.texts(css(".sides dt")) == ["Judges' left", "Judges' right"]
      [on_left, on_right] = tab.texts(css(".sides dd")) else never
      tab.click("Cups are down, open the vote")
      expect tab.is_visible("The judges are voting") and tab.count(css(".sides")) == 0
      expect not tab.is_visible("Forfeit")

      evening.vote(number, [:left, :right, :left])
      wait(3s)
      expect tab.texts(css(".won h2")) == [on_left]
      expect tab.texts(css(".revealed h2")) == [on_left, on_right]
    }
  })
}

test "sides that were left showing are hidden for the next duel, even on a screen that slept" {
  play(() => {
    evening = Evening.prepare(["Ada", "Ben"])
    evening.draw_and_open()
    tab = evening.host.open_tab(evening.address("desk"))
    tab.click("Show the sides")
    tab.hide()
    evening.vote(1, [:left, :left, :left])
    evening.draw_and_open(2)
    tab.show()
    wait(3s)
    expect tab.is_visible("Duel 2 · With the judges") and tab.count(css(".sides")) == 0
  })
}

test "the desk says what's missing, and offers the draw once it's there" {
  play(() => {
    evening = Evening.prepare(["Ada"])
    tab = evening.host.open_tab(evening.address("desk"))
    expect tab.texts(css(".missing li")) == ["Sign up at least two baristas."]
    evening.sign_up("Ben")
    wait(3s)
    expect tab.is_enabled("Draw duel 1")
  })
}

test "the desk draws ahead, shows just the oldest duel's sides, and hides them for the next" {
  play(() => {
    evening = Evening.prepare(eight)
    tab = evening.host.open_tab(evening.address("desk"))
    for number in 1..=3 {
      tab.click("Draw duel {number}")
      wait(1s)
    }

    expect tab.texts(css(".missing li")) == ["Three duels are already unfinished."]
    expect tab.is_visible("Duel 4 has to wait") and not tab.is_visible("Draw duel 4")

    for number in 1..=3 {
      expect tab.count(css(".sides")) == 0 and tab.has_text(css(".controls"), "Duel {number} · ")
      tab.click("Forfeit")
      expect tab.texts(css("[role=menuitem]")).sorted()
        == evening.pair(number).map(name => "{name} has no cup")
      tab.press("escape")
      tab.click("Show the sides")
      sides = tab.texts(css(".sides dd"))
      expect sides.sorted() == evening.pair(number)
      tab.click("Cups are down, open the vote")
      tab.click("Show the sides")
      evening.vote(number, [:left, :right, :left])
      wait(3s)
      expect evening.board().latest?.winner == sides[0] and tab.is_enabled("Draw duel 4")
    }
  })
}

test "the desk names a latecomer who is owed a turn, in place of the draw" {
  play(() => {
    evening = Evening.prepare(eight[..4])
    for number in 1..=4 { evening.play_duel(number) }
    evening.sign_up("Eve")
    tab = evening.host.open_tab(evening.address("desk"))
    tab.click("Draw duel 5")
    expect tab.texts(css(".missing li")) == ["Eve is owed a turn, having poured less."]
    expect not tab.is_visible("Draw duel 6")
  })
}

test "one press draws one duel, even if it's a double click, is sent twice or comes late" {
  play(() => {
    evening = Evening.prepare(eight)
    evening.draw(1)
    tab = evening.host.open_tab(evening.address("desk"))
    if each(false, true) {
      tab.double_click("Draw duel 2")
    } else {
      tab.set_network(each(:lost_reply(1), :repeat(5s)))
      tab.click("Draw duel 2")
    }

    wait(45s)
    expect evening.board().duels.size == 2

    tab.set_network(:late_request(2s))
    tab.click("Draw duel 3")
    evening.draw(3)
    evening.forfeit(1, evening.pair(1)[0])
    wait(10s)
    expect evening.board().duels.map(duel => duel.number) == [2, 3]
  })
}

test "a draw whose reply is lost isn't made again, and a forfeit costs a life" {
  play(() => {
    evening = Evening.prepare(["Ada", "Ben"])
    tab = evening.host.open_tab(evening.address("desk"))
    tab.set_network(:lost_reply(1))
    tab.click("Draw duel 1")
    wait(45s)
    expect tab.is_visible("Duel 1 · At the machine") and not tab.screen().contains("already")

    tab.click("Forfeit")
    name = each("Ada", "Ben")
    tab.click("{name} has no cup")
    tab.click("Record the forfeit")
    expect tab.is_visible("{name} has 2 lives left.") and tab.is_enabled("Draw duel 2")
  })
}

test "a barista in a duel can't be withdrawn or removed" {
  play(() => {
    evening = Evening.prepare(["Ada", "Ben"])
    evening.draw_and_open()
    expect evening.withdraw("Ada") fails e and e.message.contains("with the judges")
    expect evening.remove("Ada") fails e and e.message.contains("already been drawn")
  })
}

test "a host is warned that the last withdrawal crowns a champion" {
  play(() => {
    evening = Evening.prepare(["Ada", "Ben"])
    evening.play_duel(1)
    tab = evening.host.open_tab(evening.address("lineup"))
    tab.click("Change Ada")
    tab.click("Withdraw…")
    expect tab.has_text(css("dialog"), "becomes the champion")
    tab.click("Withdraw")
    expect not tab.is_visible("Sign up")
    expect evening.sign_up("Cy") fails e and e.message.contains("final")

    tab.click("Run")
    expect tab.is_visible("That's the throwdown") and tab.texts(css(".champion h2")) == ["Ben"]
  })
}

test "nobody is crowned by a removal, or from a screen that didn't warn of it" {
  play(() => {
    evening = Evening.prepare(["Ada", "Ben"])
    evening.play_duel(1)
    evening.sign_up("Cy")
    evening.withdraw("Ben")
    expect evening.withdraw("Cy") fails e and e.message.contains("end the throwdown")
    expect evening.remove("Cy") fails e and e.message.contains("end the throwdown")

    // The latecomer hasn't poured, so they're in the next duel.
    evening.bring_back("Ben")
    evening.draw_and_open(2)
    expect evening.board().duels[0].baristas.any(barista => barista.name == "Cy")
  })
}

test "a judge who opens the host's address is turned away" {
  play(() => {
    evening = Evening.prepare(["Ada", "Ben"])
    evening.draw_and_open()
    tab = evening.judges[0].open_tab(evening.address("desk"))
    expect tab.is_visible("You don't have permission to do that.")
      and not tab.is_visible("Show the sides")
  })
}
