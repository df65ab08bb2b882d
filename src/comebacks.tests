// A barista who withdraws can come back, but only until someone is knocked out.
import tasks
import test_tabs { css, open_tab }
import server/scenarios { kill, start, wait }
import ./ballot
import ./baristas
import ./evening { Evening }
import ./main { play }

with scenarios, test_tabs

const too_late = "They missed a knockout, so they can't come back."

test "someone who sat out a knockout stays out, and takes nobody's place" {
  play(() => {
    evening = Evening.prepare(["Ada", "Ben", "Cy", "Di"])
    evening.withdraw("Di")
    evening.knock_out("Ada", is_judged: each(false, true))
    expect evening.row_of("Ada").place == 3
    expect evening.bring_back("Di") fails e and e.message == too_late

    evening.withdraw("Di")
    expect evening.bring_back("Di") fails e and e.message == too_late
    kill()
    start([])
    expect evening.bring_back("Di") fails e and e.message == too_late
    expect evening.row_of("Ada").place == 3 and evening.row_of("Di").place is none
  })
}

test "a withdrawal late in the evening can be undone until the next knockout" {
  play(() => {
    evening = Evening.prepare(["Ada", "Ben", "Cy", "Di", "Ed"])
    evening.knock_out("Ada")
    lives = evening.row_of("Di").lives
    evening.withdraw("Di")
    evening.play_against("nobody")
    expect evening.board().standings.count(row => row.status is :out) == 1

    evening.bring_back("Di")
    expect evening.row_of("Di").lives == lives and evening.row_of("Di").status is :waiting
    expect evening.row_of("Ada").place == 5

    evening.withdraw("Di")
    evening.knock_out("Ben")
    expect evening.bring_back("Di") fails e and e.message == too_late
  })
}

test "a comeback that races the last vote of a knockout is either in time or refused" {
  play(() => {
    evening = Evening.prepare(["Ada", "Ben"])
    (host, id) = (evening.host, evening.id)
    for number in 1..=2 { evening.play_duel(number) }
    evening.draw_and_open(3)
    cup = evening.cup_of("Ada")
    evening.vote(3, [cup, cup])
    for name in ["Cy", "Di"] { evening.sign_up(name) }
    evening.withdraw("Di")
    calls = [
      host.new_call(Server.baristas.bring_back(id, evening.row_of("Di").id)),
      evening.judges[2].new_call(Server.ballot.vote(id, 3, cup)),
    ]

    delays = each([0ms, 0ms], [0ms, 1s], [1s, 0ms])
    simulate(only: [], () => {
      [comeback, vote] = tasks.map_index(2, i => {
        _ = tasks.sleep(delays[i])
        calls[i].send()
      }) else never

      is_back = comeback.status() == 200
      expect vote.status() == 200 and (is_back or comeback.contains(too_late))
      expect delays[0] == delays[1] or is_back == (delays[0] < delays[1])
      expect evening.row_of("Ben").place == if is_back { 4 } else { 3 }
    })
  })
}

test "the host is told of the limit, and the line-up says when it has passed" {
  play(() => {
    evening = Evening.prepare(["Ada", "Ben", "Cy", "Di"])
    tab = evening.host.open_tab(evening.address("lineup"))
    tab.click("Change Di")
    tab.click("Withdraw…")
    expect tab.has_text(css("dialog"), "You can bring them back only until the next knockout.")
    tab.click("Withdraw")
    tab.click("Change Di")
    expect tab.is_visible("Bring back") and not tab.is_visible(too_late)
    tab.press("escape")

    evening.knock_out("Ada")
    wait(3s)
    expect tab.has_text(css("li", showing: "Di"), too_late)
    expect tab.count(css("li"), showing: too_late) == 1
    tab.click("Change Di")
    expect tab.texts(css("[role=menuitem]")) == ["Rename", "Remove"]
  })
}

test "the list offers a withdrawal or a comeback, but never both, and neither once it's too late" {
  play(() => {
    evening = Evening.prepare(["Ada", "Ben", "Cy", "Di", "Ed"])
    evening.withdraw("Ben")
    evening.knock_out("Ada")
    evening.withdraw("Cy")
    expect offers(evening)
      == [(false, false), (false, false), (false, true), (true, false), (true, false)]

    evening.draw((evening.board().latest?.number else 0) + 1)
    expect offers(evening)[2..] == [(false, true), (false, false), (false, false)]
    expect evening.bring_back("Ada") fails e and e.message == "They're already out."
    expect evening.bring_back("Di") fails e
      and e.message == "They're at the machine. Finish that duel first."
  })
}

// Whether each barista may be withdrawn, and whether they may be brought back.
fn offers(evening: Evening) -> List<(Bool, Bool)> {
  entrants = evening.host.send(Server.baristas.list(evening.id)).all
  entrants.map(entrant => (entrant.may_withdraw, entrant.may_bring_back))
}

test "someone who is out moves up a place while another is withdrawn" {
  play(() => {
    evening = Evening.prepare(["Ada", "Ben", "Cy", "Di"])
    evening.knock_out("Ada")
    tab = open_tab(evening.address("board"))
    adas_tile = css(".tile", showing: "Ada")
    expect tab.has_text(adas_tile, "Out, 4th place")

    evening.withdraw("Di")
    wait(3s)
    expect tab.has_text(adas_tile, "Out, 3rd place")

    evening.bring_back("Di")
    wait(3s)
    expect tab.has_text(adas_tile, "Out, 4th place")
  })
}
