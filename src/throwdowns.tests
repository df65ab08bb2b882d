import test_tabs { css, open_tab }
import time
import server/scenarios { anonymous }
import ./account { joined, signed_in }
import ./baristas
import ./duels
import ./evening { Evening }
import ./main { play }
import ./people { invited }
import ./throwdown { Profile }

pub fn details_of(title: Str, date: Str = "2027-03-01") -> Details {
  Details { title, date: time.Date.parse(date) else panic("that's a date") }
}

test "a host starts a throwdown, and a visitor sees it listed" with scenarios, test_tabs {
  play(() => {
    (host, visitor) = (signed_in("admin").open_tab("/"), open_tab("/", browser: "phone"))
    expect visitor.has_text(css(".empty"), "No throwdowns yet")
    expect not visitor.is_visible("New throwdown")

    host.click("New throwdown")
    host.type("Name", " ")
    host.click("Create")
    expect host.is_visible("Enter a name of up to 60 characters.")
    host.type("Name", "March Throwdown")
    host.click("Create")
    expect scenarios.becomes_true(5s, () => visitor.is_visible("March Throwdown"))
    expect visitor.has_text(css(".listing"), "Mar 1, 2027")
  })
}

test "throwdowns are listed by date, even one that has passed, after any that's under way"
    with scenarios {
  play(() => {
    host = signed_in("admin")
    for date in ["2027-04-01", "2020-01-01", "2099-12-31"] {
      _ = host.send(Server.throwdowns.create(details_of(date, date)))
    }

    Evening.prepare(["Ada", "Ben"]).draw_and_open()
    titles = anonymous().send(Server.throwdowns.list()).map(listing => listing.details.title)
    expect titles == ["March Throwdown", "2099-12-31", "2027-04-01", "2020-01-01"]
  })
}

test "only a host can start a throwdown" with scenarios {
  play(() => {
    creating = Server.throwdowns.create(details_of("Mine"))
    expect joined("ann").send(creating) fails e and e.kind is :forbidden
    expect anonymous().send(creating) fails e and e.kind is :signed_out
  })
}

test "a host renames a throwdown, and deletes it once they've been warned"
    with scenarios, test_tabs {
  play(() => {
    evening = Evening.prepare(["Ada", "Ben"])
    evening.play_duel(1)
    (host, visitor) = (
      evening.host.open_tab(evening.address("lineup")),
      open_tab(evening.address("board"), browser: "phone"),
    )
    host.type("Throwdown's name", "Practice")
    host.click("Save details")
    expect host.texts(css("h1")) == ["Practice"]

    // Their own changes don't count as ones that they've missed.
    host.type("Barista's name", "Cy")
    host.click("Sign up")
    host.click("Delete…")
    expect host.has_text(css("dialog"), "Its line-up and 1 duel will be lost.")
    host.click("Delete for good")
    expect host.address() == "/" and host.has_text(css(".empty"), "No throwdowns yet")
    expect scenarios.becomes_true(
      5s,
      () => visitor.has_text(css("main"), "It may have been deleted."),
    )
  })
}

test "a throwdown isn't deleted by another host, or from a screen that missed its first draw"
    with scenarios {
  play(() => {
    evening = Evening.prepare(["Ada", "Ben"])
    deleting =
      Server.throwdowns.delete(Seen.of(evening.host.send(Server.throwdowns.summary(evening.id))))
    expect invited("bo", :host).0.send(deleting) fails e and e.kind is :forbidden
    evening.draw_and_open()
    expect evening.host.send(deleting) fails e and e.code == "changed_elsewhere"
  })
}

test "a host who joined someone else's throwdown can't delete it, unless they're an admin"
    with scenarios, test_tabs {
  play(() => {
    ((hal, _), (lou, _), admin) = (invited("hal", :host), invited("lou", :host), signed_in("admin"))
    evening =
      Evening { ..Evening.prepare([], ["jo", "kit", "max"]), host: hal }.another(["Ada", "Ben"])
    lou.send(Server.throwdowns.join_hosts(evening.id))
    lou.send(Server.duels.draw(evening.id, 1))
    shown = evening.board()
    deleting = Server.throwdowns.delete(Seen.of(lou.send(Server.throwdowns.summary(evening.id))))
    expect lou.send(deleting) fails e
      and e.kind is :forbidden
      and e.message == "Only the host who started this throwdown, or an admin, can delete it."

    // An admin has to join its hosts first.
    expect admin.send(deleting) fails e and e.kind is :forbidden
    expect evening.board() == shown
    lous_tab = lou.open_tab(evening.address("lineup"))
    expect lous_tab.is_visible("Save details") and not lous_tab.is_visible("Delete…")

    admin.send(Server.throwdowns.join_hosts(evening.id))
    tab = (if each(false, true) { admin } else { evening.host }).open_tab(evening.address("lineup"))
    tab.click("Delete…")
    tab.click("Delete for good")
    expect evening.board() fails e and e.kind is :not_found
  })
}

test "a throwdown that looked empty isn't deleted once another host has signed someone up"
    with scenarios, test_tabs {
  play(() => {
    (evening, (bo, _)) = (Evening.prepare([], []), invited("bo", :host))
    tab = evening.host.open_tab(evening.address("lineup"))
    tab.click("Delete…")
    bo.send(Server.throwdowns.join_hosts(evening.id))
    bo.send(Server.baristas.sign_up(evening.id, Profile { name: "Ada" }))
    tab.click("Delete for good")
    expect anonymous().send(Server.throwdowns.list()).map(listing => listing.entrants) == [1]
  })
}

test "a delete is refused just when the baristas aren't the ones that were shown" with scenarios {
  set_time_limit(2m)
  (removes, signs_up, renames) = (each(false, true), each(false, true), each(false, true))
  play(() => {
    evening = Evening.prepare(["Ada", "Ben"], [])
    (host, id) = (evening.host, evening.id)
    deleting = Server.throwdowns.delete(Seen.of(host.send(Server.throwdowns.summary(id))))
    if removes { evening.remove("Ada") }
    if signs_up { evening.sign_up("Cy") }
    if renames { evening.rename("Ben", "Di") }
    expect (host.post_call(deleting).status() != 200) == (removes or signs_up or renames)
  })
}

test "a withdrawal doesn't stop a delete that's being asked about, but a change of café does"
    with scenarios, test_tabs {
  play(() => {
    evening = Evening.prepare(["Ada", "Ben", "Cy"])
    tab = evening.host.open_tab(evening.address("lineup"))
    tab.click("Delete…")
    is_withdrawn = each(true, false)
    if is_withdrawn {
      evening.withdraw("Ada")
    } else {
      evening.change_profile("Ada", Profile { name: "Ada", cafe: "Kiln" })
    }

    scenarios.wait(3s)
    tab.click("Delete for good")
    if is_withdrawn {
      expect evening.board() fails e and e.kind is :not_found
    } else {
      expect tab.screen().contains("this has changed since you opened it")
      expect evening.row_of("Ada").cafe == "Kiln"
    }
  })
}

test "another host joins in from the board" with scenarios, test_tabs {
  play(() => {
    evening = Evening.prepare(["Ada", "Ben"])
    tab = invited("bo", :host).0.open_tab(evening.address("board"))
    expect tab.texts(css("nav a")) == ["Board", "Results"]
    tab.click("Help host")
    tab.click("Join the hosts")
    expect tab.texts(css("nav a")) == ["Run", "Board", "Results", "Line-up"]
  })
}
