// What a spectator, who hasn't signed in, reads off the page.
import test_tabs { css, open_tab }
import server/scenarios { wait }
import ./baristas
import ./duels
import ./evening { Evening }
import ./main { play }
import ./ballot

with scenarios, test_tabs

test "a spectator follows a duel from the draw to the reveal, without reloading" {
  play(() => {
    evening = Evening.prepare(["Ben", "Ada"])
    tab = open_tab("/")
    tab.click("March Throwdown")
    expect tab.has_text(css(".stage"), "2 baristas have signed up.")

    evening.host.send(Server.duels.draw(evening.id, 1))
    wait(3s)
    expect tab.is_visible("Duel 1 · At the machine")
      and tab.texts(css(".duelist h2")) == ["Ben", "Ada"]
    pattern = (evening.board().duel else never).pattern
    expect tab.texts(css("figcaption")) == [pattern]
      and tab.count(css(".stage .art-{pattern.lower_ascii()}")) == 1

    evening.host.send(Server.duels.open_voting(evening.id, 1))
    placing = evening.placing()
    evening.vote(1, [:right, :left])
    wait(3s)
    expect tab.texts(css(".chips li")) == ["jo has voted", "kit has voted", "lou is deciding"]

    evening.judges[2].send(Server.ballot.vote(evening.id, 1, :right))
    wait(3s)
    expect tab.texts(css(".revealed h2")) == [placing.left, placing.right]
    expect tab.texts(css(".revealed .aside"))
      == ["The left cup · 1 vote", "The right cup · 2 votes"]
    expect tab.texts(css(".on-right.won li")) == ["jo", "lou"]
      and tab.texts(css(".on-left li")) == ["kit"]
    expect tab.is_visible("{placing.left} has 2 lives left.")
    expect tab.texts(css(".tile strong")) == [placing.right, placing.left]
    expect tab.texts(css(".doing")) == ["Won 1 of 1", "Won 0 of 1"]
    expect [1, 2].map(n => tab.count(css(".tile:nth-child({n}) .life:not(.lost)"))) == [3, 2]
  })
}

test "the board shows a forfeit, who has withdrawn, who is out and who has won" {
  play(() => {
    evening = Evening.prepare(["Cy", "Ben", "Ada"])
    (host, id) = (evening.host, evening.id)
    ids = evening.board().standings.map(row => row.id)
    host.send(Server.baristas.set_withdrawn(id, ids[0], true))
    host.send(Server.duels.draw(id, 1))
    host.send(Server.duels.forfeit(id, 1, ids[2]))
    tab = open_tab(evening.address("board"))
    expect tab.is_visible("Ben wins by forfeit") and tab.is_visible("2 of 3 still in")

    for number in 2..=4 { evening.play_duel(number) }
    wait(3s)
    expect tab.texts(css(".champion h2")) == ["Ada"]
      and tab.is_visible("Won 3 of 4, with 2 lives left")
    expect tab.is_visible("Ben is out.")
    expect tab.texts(css(".doing")) == ["Champion", "Withdrawn", "Out, 2nd place"]
    expect host.send(Server.baristas.set_withdrawn(id, ids[0], false)) fails e
      and e.message.contains("final")
  })
}
