// What a judge reads and presses on their phone.
import test_tabs { css }
import server/scenarios { wait }
import ./evening { Evening, eight }
import ./main { play }

with scenarios, test_tabs

test "a judge votes blind, and is shown the names once all three have" {
  play(() => {
    evening = Evening.prepare(["Adaeze", "Benedikt"])
    tab = evening.judges[2].open_tab(evening.address("board"))
    tab.click("Your ballot")
    expect tab.has_text(css("main"), "Your ballot appears when a duel is drawn.")

    evening.draw(1)
    wait(3s)
    expect tab.is_visible("They're pouring. No peeking!") and not tab.is_visible("Left cup")

    evening.open(1)
    placing = evening.placing()
    wait(3s)
    expect tab.is_disabled("Choose a cup") and tab.texts(css(".pick")) == ["Left cup", "Right cup"]
    tab.click("Left cup")
    tab.click("Right cup")
    tab.click("Vote for the right cup")
    expect tab.is_visible("You voted for the right cup")
      and tab.is_visible("Waiting for 2 more judges.")

    evening.vote(1, [:left])
    wait(3s)
    expect tab.is_visible("You voted for the right cup")
      and tab.is_visible("Waiting for 1 more judge.")
    expect not tab.screen().contains("Adaeze") and not tab.screen().contains("Benedikt")

    evening.vote_as(evening.judges[1], 1, :right)
    wait(3s)
    expect tab.texts(css(".won h2")) == [placing.right]
  })
}

test "a judge sees the reveal until the next vote opens, and then has a fresh ballot" {
  play(() => {
    evening = Evening.prepare(eight)
    evening.draw_and_open()
    evening.draw(2)
    placing = evening.placing()
    evening.vote(1, [:left, :right])
    tab = evening.judges[2].open_tab(evening.address("ballot"))
    expect tab.has_text(css(".ballot"), "Duel 1")
    tab.click("Right cup")
    tab.click("Vote for the right cup")
    evening.draw(3)
    wait(3s)
    expect tab.texts(css(".revealed h2")) == [placing.left, placing.right]
    expect tab.texts(css(".on-right.won li")) == ["kit", "lou"]
    expect tab.has_text(css(".ballot"), "Duel 2") and tab.is_visible("They're pouring. No peeking!")
    expect evening.pair(2).all(name => not tab.screen().contains(name))

    evening.open(2)
    wait(3s)
    expect tab.count(css(".verdict")) == 0 and tab.is_disabled("Choose a cup")
  })
}

test "the third vote costs one life, whatever the network does" {
  play(() => {
    evening = Evening.prepare(["Ada", "Ben"])
    evening.draw_and_open()
    evening.vote(1, [:left, :right])
    tab = evening.judges[2].open_tab(evening.address("ballot"))
    tab.click("Left cup")
    tab.set_network(each(:lost_request(1), :lost_reply(1), :repeat(5s)))
    tab.click("Vote for the left cup")
    wait(45s)
    expect evening.board().standings.map(row => row.lives) == [3, 2]
    expect tab.is_visible("The left cup · 2 votes") and not tab.screen().contains("already")
  })
}

test "a judge with two phones gets one vote, and is told so" {
  play(() => {
    evening = Evening.prepare(["Ada", "Ben"])
    evening.draw_and_open()
    tab = evening.judges[0].open_tab(evening.address("ballot"))
    tab.click("Right cup")
    tab.set_network(:late_request(2s))
    tab.click("Vote for the right cup")
    evening.vote(1, [:left])
    wait(5s)
    expect tab.is_visible("You've already voted in this duel.")
      and tab.is_visible("You voted for the left cup")
  })
}

test "a choice that wasn't locked in doesn't carry over to the next duel" {
  play(() => {
    evening = Evening.prepare(["Ada", "Ben"])
    evening.draw_and_open()
    tab = evening.judges[0].open_tab(evening.address("ballot"))
    tab.click("Right cup")
    tab.hide()
    evening.vote(1, [:left, :left, :left])
    evening.draw_and_open(2)
    tab.show()
    wait(3s)
    expect tab.has_text(css(".ballot"), "Duel 2") and tab.is_disabled("Choose a cup")
  })
}

test "both cups are on a phone's screen, even with the widest name that a pattern can have" {
  play(() => {
    evening = Evening.prepare(["Ada", "Ben"])
    evening.set_patterns(["W".repeat(30)])
    evening.draw_and_open()
    tab = evening.judges[0].open_tab(evening.address("ballot"))
    tab.resize(390, 800)
    expect tab.bounding_boxes(css(".pick")).count(cup => cup.x + cup.width <= 390.0) == 2
    expect not tab.overflows_horizontally(css("html"))
  })
}
