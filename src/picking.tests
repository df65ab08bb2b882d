// Anyone can join under any name, so an address is all that a host has to go by in picking a judge.
import test_tabs { BrowserTab, css, open_tab }
import server/scenarios { wait }
import ./evening { Evening }
import ./main { play }
import ./panel
import ./people

with scenarios, test_tabs

fn add_account(evening: Evening, name: Str, email: Str) {
  evening.host.send(Server.people.invite(name, email, :member))
}

// The addresses of those whom the server has on the panel.
fn seated(evening: Evening) -> List<Text> {
  everyone = evening.host.send(Server.people.list())
  evening.board().judges.filter_map(judge => everyone.first_where(it => it.id == judge.id)?.email)
}

fn count_offered(tab: BrowserTab, typed: Str) -> Int {
  tab.type("Add a judge", typed)
  tab.count(css("[role=option]"))
}

test "of two Sams, the one whose address is typed is seated, and no spectator is sent it" {
  play(() => {
    evening = Evening.prepare(["Ada", "Ben"], [])
    for email in ["isam@example.com", "sam@example.com"] { add_account(evening, "Sam", email) }
    tab = evening.host.open_tab(evening.address("lineup"))
    expect count_offered(tab, "Sam") == 2
    tab.type("Add a judge", "SAM@example.com")
    tab.press("enter")
    expect seated(evening) == ["sam@example.com"]
    expect tab.texts(css(".list .address")) == ["sam@example.com"]

    expect count_offered(tab, "Sam") == 1
      and tab.texts(css("[role=option] .address")) == ["isam@example.com"]
    expect count_offered(tab, "SAM@example.com") == 0
    tab.press("enter")
    expect seated(evening) == ["sam@example.com"]

    spectator = open_tab("/", browser: "spectator")
    for address in [evening.address("board"), evening.address("results"), "/screen/{evening.id}"] {
      spectator.visit(address)
    }

    expect spectator.received_text().contains("Sam")
      and not spectator.received_text().contains("sam@")
  })
}

test "a stranger whose name imitates Nia's row isn't offered for her address" {
  play(() => {
    evening = Evening.prepare([], [])
    add_account(evening, "Nia (nia@example.com){"\u{2003}".repeat(78)}.", "stranger@example.org")
    tab = evening.host.open_tab(evening.address("lineup"))
    expect count_offered(tab, "nia@example.com") == 0

    add_account(evening, "Nia", "nia@example.com")
    wait(3s)
    expect count_offered(tab, "nia@example.com") == 1
      and tab.texts(css("[role=option] .address")) == ["nia@example.com"]
    expect count_offered(tab, "Nia") == 2
      and tab.texts(css("[role=option] .address")) == ["stranger@example.org", "nia@example.com"]
  })
}
