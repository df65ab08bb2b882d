import test_tabs { BrowserTab, css }
import server/scenarios
import ./account { joined }
import ./evening { Evening }
import ./main { play }
import ./people { invited }
import ./throwdown { beat, contest_of }

pub fn sign_up_by_form(tab: BrowserTab, name: Str, cafe: Str = "") {
  tab.type("Barista's name", name)
  tab.type("Barista's café", cafe)
  tab.click("Sign up")
}

test "a host signs baristas up, and renames, withdraws and removes them" with scenarios, test_tabs {
  play(() => {
    evening = Evening.prepare([], [])
    tab = evening.host.open_tab(evening.address("lineup"))
    expect tab.has_text(css(".empty"), "Nobody has signed up yet")
    for name in ["Cy", "Ada", "Ben"] { sign_up_by_form(tab, name, "Kiln") }
    sign_up_by_form(tab, "ada ")
    expect tab.is_visible("Someone has that name already. Add an initial.")

    tab.click("Change Ben")
    tab.click("Rename")
    tab.type("Name", "ADA")
    tab.click("Save")
    expect tab.has_text(css("dialog"), "Someone has that name already.")
    tab.type("Name", "Benji")
    tab.click("Save")

    tab.click("Change Cy")
    tab.click("Remove")
    expect tab.texts(css("li .name")) == ["Ada", "Benji"] and tab.is_visible("Baristas 2")

    tab.click("Change Ada")
    tab.click("Withdraw…")
    tab.click("Withdraw")
    expect tab.has_text(css("li", showing: "Ada"), "Withdrawn")
    tab.click("Change Ada")
    tab.click("Bring back")
    expect not tab.is_visible("Withdrawn")
  })
}

test "a slip of the space bar doesn't make a second Ada Lee" with scenarios, test_tabs {
  play(() => {
    evening = Evening.prepare(["Ada Lee"], [])
    tab = evening.host.open_tab(evening.address("lineup"))
    sign_up_by_form(tab, "Ada  Lee")
    expect tab.texts(css("li .name")) == ["Ada Lee"]
    expect tab.is_visible("Someone has that name already. Add an initial.")
  })
}

test "a request about someone who has been removed, or never withdrew, changes nothing"
    with scenarios {
  play(() => {
    evening = Evening.prepare(["Ada", "Ben", "Cy"])
    (host, id, cy) = (evening.host, evening.id, evening.row_of("Cy").id)
    evening.remove("Cy")
    shown = evening.board()

    // These go by Cy's id, since the board no longer has the name.
    renaming = Edit.of(Profile { name: "Cy" }, Profile { name: "Cyrus" })
    removed = "That barista has been removed."
    expect host.send(Server.baristas.rename(id, cy, renaming)) fails e and e.message == removed
    expect host.send(Server.baristas.withdraw(id, cy, false)) fails e and e.message == removed
    expect host.send(Server.baristas.bring_back(id, cy)) fails e and e.message == removed
    host.send(Server.baristas.remove(id, cy))
    evening.bring_back("Ada")
    expect evening.board() == shown
  })
}

test "only a throwdown's own hosts can sign someone up" with scenarios {
  play(() => {
    id = Evening.prepare([], []).id
    for outsider in [joined("ann"), invited("bo", :host).0] {
      expect outsider.send(Server.baristas.sign_up(id, Profile { name: "Me" })) fails e
        and e.kind is :forbidden
    }
  })
}

test "sign-up closes at the first knockout" {
  var throwdown = contest_of(["ada", "ben", "cy", "di"])
  for _ in 0..3 {
    expect sign_up_refusal(throwdown) is none
    beat(edit throwdown, "ada", "ben")
  }

  expect sign_up_refusal(throwdown) == "Sign-up closed when the first barista was knocked out."
  expect withdrawal_refusal(throwdown, "ben") == "They're already out."
  expect removal_refusal(throwdown, "ada") is not none and removal_refusal(throwdown, "cy") is none
}
