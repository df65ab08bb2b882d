// Anyone can join under any name, so an address is all that a host has to go by in picking a judge.
import test_tabs { BrowserTab, css, open_tab }
import server/scenarios { wait }
import ./evening { Evening }
import ./main { play }
import ./people { invited }

with scenarios, test_tabs

fn add_account(evening: Evening, name: Str, email: Str) {
  evening.host.send(Server.people.invite(name, email, :member))
}

// The addresses of those whom the server has on the panel.
fn seated(evening: Evening) -> List<Text> {
  everyone = evening.host.send(Server.people.list())
  evening.board().judges.filter_map(judge => everyone.first_where(it => it.id == judge.id)?.email)
}

fn count_offered(tab: BrowserTab, typed: Str) -> Int {
  tab.type("Add a judge", typed)
  tab.count(css("[role=option]"))
}

test "of two Sams, the one whose address is typed is seated, and no spectator is sent it" {
  play(() => {
    evening = Evening.prepare(["Ada", "Ben"], [])
    for email in ["isam@example.com", "sam@example.com"] { add_account(evening, "Sam", email) }
    tab = evening.host.open_tab(evening.address("lineup"))
    expect count_offered(tab, "Sam") == 2
    tab.type("Add a judge", "SAM@example.com")
    tab.press("enter")
    expect seated(evening) == ["sam@example.com"]
    expect tab.texts(css(".list .address")) == ["sam@example.com"]

    expect count_offered(tab, "Sam") == 1
      and tab.texts(css("[role=option] .address")) == ["isam@example.com"]
    expect count_offered(tab, "SAM@example.com") == 0
    tab.press("enter")
    expect seated(evening) == ["sam@example.com"]

    spectator = open_tab("/", browser: "spectator")
    for address in [evening.address("board"), evening.address("results"), "/screen/{evening.id}"] {
      spectator.visit(address)
    }

    expect spectator.received_text().contains("Sam")
      and not spectator.received_text().contains("sam@")
  })
}

test "a stranger whose name imitates Nia's row isn't offered for her address" {
  play(() => {
    evening = Evening.prepare([], [])
    add_account(evening, "Nia (nia@example.com){"\u{2003}".repeat(78)}.", "stranger@example.org")
    tab = evening.host.open_tab(evening.address("lineup"))
    expect count_offered(tab, "nia@example.com") == 0
    expect count_offered(tab, "nia\u{ff20}example.com") == 0

    add_account(evening, "Nia", "nia@example.com")
    wait(3s)
    expect count_offered(tab, "nia@example.com") == 1
      and tab.texts(css("[role=option] .address")) == ["nia@example.com"]
    expect count_offered(tab, "Nia") == 2
      and tab.texts(css("[role=option] .address")) == ["stranger@example.org", "nia@example.com"]
  })
}

test "an address is offered for its start, but never in place of an account that can't be seated" {
  play(() => {
    evening = Evening.prepare([], ["jo"])
    evening.host.send(Server.people.set_disabled(invited("ned").1, true))
    for name in ["admin", "jo", "ned"] { add_account(evening, name, "{name}@example.com.au") }
    for email in ["zoe@example.com", "zoé@example.com"] { add_account(evening, "Zoé", email) }
    tab = evening.host.open_tab(evening.address("lineup"))
    for name in ["admin", "jo", "ned"] {
      expect count_offered(tab, "{name}@example.co") == 1
      expect count_offered(tab, "{name}@example.com") == 0
      expect count_offered(tab, " {name}@EXAMPLE.com ") == 0
    }

    expect count_offered(tab, "@example") == 0 and count_offered(tab, "zoe") == 2
    tab.type("Add a judge", "ZOÉ@example.com")
    tab.press("enter")
    expect seated(evening) == ["jo@example.com", "zoé@example.com"]
  })
}

// `row` has this address, whole, on the screen and clear of the name.
fn expect_in_sight(tab: BrowserTab, row: Str, email: Str, width: Int) {
  address = css("{row} .address", text: email)
  (box, name) = (tab.bounding_box(address), tab.bounding_box(css("{row} .name")))
  expect box.x >= 0.0 and box.x + box.width <= F64(width) and box.width >= 80.0
  expect not box.overlaps(name) and box.y - name.y <= 32.0
  for holder in [address, css(row), css("html")] { expect not tab.overflows_horizontally(holder) }
}

test "an address is in sight wherever a host chooses an account, whatever its name is" {
  set_time_limit(3m)
  name: Text = each(
    "Nia (nia@example.com){"\u{2003}".repeat(78)}.",
    "Nia{"\u{a0}".repeat(70)}nia@example.com",
    "Nia{"\u{2028}\u{2800}".repeat(40)}\u{202e}",
    "\u{fdfd}".repeat(100),
    "W".repeat(100),
  )
  email: Text = each("stranger@example.org", "nia@example.com.{"w".repeat(60)}.example.org")
  play(() => {
    evening = Evening.prepare([], [])
    add_account(evening, name, email)
    tab = evening.host.open_tab("/")
    for (width, height) in [(1280, 720), (320, 568)] {
      tab.resize(width, height)
      tab.visit(evening.address("lineup"))
      tab.type("Add a judge", "example")
      expect_in_sight(tab, "[role=option]", email, width)
      expect not tab.overflows_horizontally(css("[role=listbox]"))

      tab.press("enter")
      expect_in_sight(tab, "[aria-label=Judges] .list li", email, width)
      tab.click(css("[aria-label=Judges] .list button"))

      tab.visit("/people")
      expect_in_sight(tab, ".list li:has(button)", email, width)
    }
  })
}
