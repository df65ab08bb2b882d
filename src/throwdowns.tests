import test_tabs { css, open_tab }
import time
import server/scenarios { anonymous }
import ./account { joined, signed_in }
import ./main { play }

pub fn details_of(title: Str, date: Str = "2027-03-01") -> Details {
  Details { title, date: time.Date.parse(date) else panic("that's a date") }
}

test "a host starts a throwdown, and a visitor sees it listed" with scenarios, test_tabs {
  play(() => {
    (host, visitor) = (signed_in("admin").open_tab("/"), open_tab("/", browser: "phone"))
    expect visitor.has_text(css(".empty"), "No throwdowns yet")
    expect not visitor.is_visible("New throwdown")

    host.click("New throwdown")
    host.type("Name", " ")
    host.click("Create")
    expect host.is_visible("Enter a name of up to 60 characters.")
    host.type("Name", "March Throwdown")
    host.click("Create")
    expect scenarios.becomes_true(5s, () => visitor.is_visible("March Throwdown"))
    expect visitor.has_text(css(".listing"), "Mar 1, 2027")
  })
}

test "throwdowns are listed by date, even one that has passed" with scenarios {
  play(() => {
    host = signed_in("admin")
    for date in ["2027-04-01", "2020-01-01", "2099-12-31"] {
      _ = host.send(Server.throwdowns.create(details_of(date, date)))
    }

    titles = anonymous().send(Server.throwdowns.list()).map(listing => listing.details.title)
    expect titles == ["2099-12-31", "2027-04-01", "2020-01-01"]
  })
}

test "only a host can start a throwdown" with scenarios {
  play(() => {
    creating = Server.throwdowns.create(details_of("Mine"))
    expect joined("ann").send(creating) fails e and e.kind is :forbidden
    expect anonymous().send(creating) fails e and e.kind is :signed_out
  })
}
