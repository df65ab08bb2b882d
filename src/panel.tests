import test_tabs { css }
import server/scenarios
import ./evening { Evening }
import ./main { play }
import ./people { invited }
import ./throwdowns

test "a host picks three judges, and can swap one" with scenarios, test_tabs {
  play(() => {
    for name in ["jo", "kit", "lou", "max"] { _ = invited(name) }
    evening = Evening.prepare([], [])
    tab = evening.host.open_tab(evening.address("lineup"))
    tab.type("Add a judge", "example")
    expect tab.count(css("[role=option]")) == 4

    for name in ["lou", "jo", "kit"] {
      tab.type("Add a judge", name)
      tab.click(css("[role=option]", showing: "{name}@example.com"))
    }

    expect tab.is_visible("Judges 3 of 3") and not tab.is_visible("Add a judge")
    tab.click("Take jo off the panel")
    tab.type("Add a judge", "max")
    tab.press("enter")
    expect tab.texts(css("[aria-label=Judges] .name")) == ["lou", "kit", "max"]
  })
}

test "a panel has no fourth judge, nobody twice, and nobody who can't sign in" with scenarios {
  play(() => {
    ids = ["jo", "kit", "lou", "max"].map(name => invited(name).1)
    evening = Evening.prepare([], [])
    (host, id) = (evening.host, evening.id)
    expect evening.seat("nobody") fails e and e.message == "That person can no longer sign in."

    leaver = invited("ned").1
    host.send(Server.people.set_disabled(leaver, true))
    expect evening.seat(leaver) fails e and e.message == "That person can no longer sign in."

    for i in [0, 0, 1, 1, 2] { evening.seat(ids[i]) }
    expect evening.seat(ids[3]) fails e and e.message.contains("already has three")
    expect host.send(Server.panel.seating(id)).judges.map(judge => judge.name)
      == ["jo", "kit", "lou"]
  })
}

test "no duel is drawn for a panel whose third judge's invitation has been deleted" with scenarios {
  play(() => {
    evening = Evening.prepare(["Ada", "Ben"], ["jo", "kit"])
    host = evening.host
    host.send(Server.people.invite("lou", "mistyped@example.com", :member))
    lou = host.send(Server.people.list()).first_where(it => it.is_invited)?.id else never
    evening.seat(lou)
    host.send(Server.people.withdraw(lou))
    expect evening.draw(1) fails e and e.message.contains("can't sign in")
  })
}

test "the desk names a judge who has been disabled, and draws once they're replaced"
    with scenarios, test_tabs {
  play(() => {
    (evening, (_, max_id)) = (Evening.prepare(["Ada", "Ben"]), invited("max"))
    (host, kit_id) = (evening.host, evening.judge_ids[1])
    host.send(Server.people.set_disabled(kit_id, true))
    tab = host.open_tab(evening.address("desk"))
    tab.click("Draw duel 1")
    expect tab.is_visible("kit can't sign in to vote. Put another judge in their place.")

    evening.unseat(kit_id)
    evening.seat(max_id)
    scenarios.wait(3s)
    tab.click("Draw duel 1")
    expect tab.is_visible("Duel 1 · At the machine")
  })
}

test "someone can judge a throwdown or help to host it, but never both" with scenarios, test_tabs {
  play(() => {
    (evening, (bo, bo_id)) = (Evening.prepare([], []), invited("bo", :host))
    (host, id) = (evening.host, evening.id)
    evening.seat(bo_id)
    expect bo.send(Server.throwdowns.join_hosts(id)) fails e
      and e.message.contains("You're judging")

    evening.unseat(bo_id)
    bo.send(Server.throwdowns.join_hosts(id))
    expect bo.open_tab(evening.address("lineup")).is_visible("Sign up")

    // Losing the role doesn't make them forget what they've seen.
    host.send(Server.people.set_role(bo_id, :member))
    expect evening.seat(bo_id) fails e and e.message.contains("they can't judge")
    expect bo.send(Server.panel.seating(id)) fails e and e.kind is :forbidden
  })
}
