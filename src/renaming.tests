// A host places the cups by name, and the room follows the lives by name. So once a barista has
// been drawn, a name can't pass from them to anyone else.
import calls { Edit }
import tasks
import test_tabs { css }
import server/scenarios { anonymous, kill, start }
import ./baristas { sign_up_by_form }
import ./board
import ./evening { Evening }
import ./main { play }
import ./throwdown { Profile }

with scenarios, test_tabs

const at_machine = "They're at the machine. Change their name once that duel is over."
const with_judges = "They're with the judges. Change their name once that duel is over."

fn kept_by(owner: Str) -> Text {
  "{owner} has gone by that name, so it stays theirs. Add an initial."
}

test "a barista at the machine keeps their name, and wins if their cup does" {
  play(() => {
    evening = Evening.prepare(["Ada", "Ben"])
    evening.draw(1)
    adas_cup = evening.cup_of("Ada")
    for is_open in [false, true] {
      if is_open { evening.open(1) }
      reason = if is_open { with_judges } else { at_machine }
      for name in ["Ada", "Ben"] {
        expect evening.rename(name, "X") fails e and e.message == reason
        expect evening.rename(name, name.upper_ascii()) fails e and e.message == reason
      }
    }

    evening.change_profile("Ada", Profile { name: "Ada", cafe: "Kiln" })
    evening.vote(1, [adas_cup, adas_cup, adas_cup])
    expect evening.board().latest?.winner == "Ada"
    expect evening.board().standings.map(row => (row.name, row.cafe, row.lives))
      == [("Ada", "Kiln", 3), ("Ben", "", 2)]
  })
}

test "a name that a barista has had since their first draw stays theirs" {
  play(() => {
    evening = Evening.prepare(["Ada", "Ben"])
    evening.play_duel(1)
    evening.rename("Ada", "Adah")
    expect evening.row_of("Adah").lives == 3
    expect anonymous().send(Server.board.results(evening.id)).map(it => it.winner) == ["Adah"]
    expect evening.rename("Ben", "ada") fails e and e.message == kept_by("Adah")
    expect evening.sign_up("ADA") fails e and e.message == kept_by("Adah")

    evening.rename("Adah", "Ada")
    kill()
    start([])
    expect evening.rename("Ben", "Adah") fails e and e.message == kept_by("Ada")
    expect evening.another(["Ada", "Adah"]).board().standings.size == 2
  })
}

test "the name of someone who is out or has withdrawn isn't drawn again" {
  play(() => {
    evening = Evening.prepare(["Ada", "Ben"])
    for number in 1..=2 { evening.play_duel(number) }
    if each(false, true) {
      evening.draw_and_open(3)
      evening.sign_up("Cy")
      evening.vote_for(3, ["Ada", "Ada", "Ada"])
      expect evening.row_of("Ben").status is :out
    } else {
      evening.sign_up("Cy")
      evening.withdraw("Ben")
    }

    evening.rename("Ben", "X")
    expect evening.rename("Cy", "Ben") fails e and e.message == kept_by("X")
  })
}

test "baristas who have never been drawn can swap names, and keep none" {
  play(() => {
    evening = Evening.prepare(["Ada", "Ben"])
    evening.draw_and_open()
    for name in ["Cy", "Di"] { evening.sign_up(name) }
    cy = evening.row_of("Cy").id
    evening.rename("Cy", "X")
    evening.rename("Di", "Cy")
    evening.rename("X", "Di")
    evening.sign_up("X")
    expect evening.row_of("Di").id == cy and evening.board().standings.size == 5
  })
}

test "of a renaming and a draw that race, the winner is whom the desk named" {
  play(() => {
    evening = Evening.prepare(["Ada", "Ben"])
    (host, id, ada) = (evening.host, evening.id, evening.row_of("Ada").id)
    renaming =
      Server.baristas.rename(id, ada, Edit.of(Profile { name: "Ada" }, Profile { name: "X" }))
    delays = each([0ms, 0ms], [0ms, 1s], [1s, 0ms])
    simulate(only: [], () => {
      told = tasks.map_index(2, i => {
        _ = tasks.sleep(delays[i])
        if i == 0 {
          return if host.post_call(renaming).status() == 200 { "X" } else { "Ada" }
        }

        evening.draw_and_open()
        placing = evening.placing()
        if placing.left == "Ben" { placing.right } else { placing.left }
      })

      cup = evening.cup_of("Ben").other()
      evening.vote(1, [cup, cup, cup])
      expect told[0] == told[1] and evening.board().latest?.winner == told[1]
    })
  })
}

test "a name that's refused has the reason beside it" {
  play(() => {
    evening = Evening.prepare(["Ada", "Ben"])
    evening.play_duel(1)
    evening.rename("Ada", "Adah")
    tab = evening.host.open_tab(evening.address("lineup"))
    sign_up_by_form(tab, "Ada")
    expect tab.has_text(css("#new-barista + *"), kept_by("Adah"))

    is_drawn = each(false, true)
    if is_drawn { evening.draw_and_open(2) }
    tab.click("Change Ben")
    tab.click("Rename")
    tab.type("Name", "Ada")
    tab.click("Save")
    reason = if is_drawn { with_judges } else { kept_by("Adah") }
    expect tab.has_text(css("dialog form > div:first-child"), reason)
  })
}
