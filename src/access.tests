import server/access_test { Customer }
import server/scenarios { anonymous }
import server/two_worlds
import ../share/contest { Side }
import ./account { joined, signed_in }
import ./evening { Evening, eight }
import ./main { play }
import ./people { invited }
import ./ballot
import ./baristas
import ./duels

// This fails if a user can see or change what's another's, or use what's only for hosts. It finds
// each export by itself.
test "each route keeps users apart" with scenarios {
  set_time_limit(5m)
  access_test.run(play, set_up_users, [
    :shared("/_calls/account/join"),
    :shared("/_calls/reset/*"),
    :shared("/_calls/board/*"),
    :shared("/_calls/throwdowns/list"),
    :shared("/_calls/throwdowns/heading"),
  ])
}

// The test above lets a `:shared` route send anything. This one plays a scene twice, changing only
// a secret, and fails if any route then sends an outsider something different.
test "only a host can tell what a member's email address is" with scenarios {
  set_time_limit(5m)
  two_worlds.run(play, worlds => {
    (admin, (bo, _)) = (signed_in("admin"), invited("bo"))
    _ = worlds.secretly_either(
      owner: admin,
      outsiders: [bo, anonymous()],
      () => admin.post_call(Server.people.invite("Ann", "ann@example.com", :member)),
      () => admin.post_call(Server.people.invite("Ann", "amy@example.com", :member)),
    )
  })
}

test "nobody else can tell how a judge voted while the duel is on, not even the host"
    with scenarios {
  set_time_limit(5m)

  // Kit votes alike in both worlds, which hides a leak of whether anyone chose that cup.
  kits_cup = each(Side.left, Side.right)
  two_worlds.run(play, worlds => {
    evening = Evening.prepare(["Ada", "Ben"])
    (jo, kit) = (evening.judges[0], evening.judges[1])
    evening.draw_and_open()
    _ = worlds.secretly_either(
      owner: jo,
      outsiders: [evening.host, kit, anonymous()],
      () => jo.post_call(Server.ballot.vote(evening.id, 1, :left)),
      () => jo.post_call(Server.ballot.vote(evening.id, 1, :right)),
    )
    evening.vote_as(kit, 1, kits_cup)

    // The test can't work out these calls' arguments by itself.
    ada = evening.board().standings[0].id
    for outsider in [copy evening.host, copy kit, anonymous()] {
      _ = outsider.post_call(Server.duels.draw(evening.id, 2))
      _ = outsider.post_call(Server.duels.forfeit(evening.id, 1, ada))
      _ = outsider.post_call(Server.baristas.withdraw(evening.id, ada, false))
      _ = outsider.post_call(Server.people.withdraw(evening.judge_ids[0]))
    }
  })
}

test "nor do the duels that are drawn meanwhile give a vote away" with scenarios {
  set_time_limit(5m)
  two_worlds.run(play, worlds => {
    evening = Evening.prepare(eight)
    (host, jo) = (evening.host, evening.judges[0])
    evening.draw_and_open()
    _ = worlds.secretly_either(
      owner: jo,
      outsiders: [host, anonymous()],
      () => jo.post_call(Server.ballot.vote(evening.id, 1, :left)),
      () => jo.post_call(Server.ballot.vote(evening.id, 1, :right)),
    )

    for number in 2..=4 {
      expect (host.post_call(Server.duels.draw(evening.id, number)).status() == 200) == (number < 4)
      _ = host.post_call(Server.duels.desk(evening.id))
    }

    _ = host.post_call(Server.duels.forfeit(evening.id, 2, evening.board().duels[1].baristas[0].id))
    _ = host.post_call(Server.people.withdraw(evening.judge_ids[0]))
  })
}

// List what a lower role may use after `except`, so that a route that's added later is refused too.
const only_for_hosts = """
  /_calls/* except /_calls/account/* /_calls/reset/* /_calls/ballot/* /_calls/board/*
  /_calls/throwdowns/list /_calls/throwdowns/heading /_calls/session /_calls/sign_out /_calls/live
  """

const only_for_admins = """
  /_calls/people/* except /_calls/people/list /_calls/people/invite /_calls/people/withdraw
  /_calls/people/set_disabled
  """

// This is called for each of two users, on one server. If the test can't make an export work, it
// prints a line to add here, and a release waits for that.
fn set_up_users(name: Str) -> Customer {
  (user, signed_out, admin) = (joined(name), joined("old-{name}"), signed_in("admin"))
  expect signed_out.post("/_calls/sign_out", "").status() == 204
  ((clerk, _), (leaver, leaver_id)) =
    (invited("clerk-{name}", :host), invited("left-{name}", :host))
  evening =
    Evening.prepare(["Ada {name}", "Ben {name}", "Cy {name}"], ["{name}-1", "{name}-2", "{name}-3"])

  // The board names the judges, and the test only has them try what's sent after its last reading.
  // So these calls go by id, since an Evening would read the board again to look up each name.
  [ada, ben, _] = evening.board().standings.map(row => row.id) else never
  evening.host.send(Server.baristas.withdraw(evening.id, ada, false))
  evening.draw(1)
  evening.host.send(Server.duels.forfeit(evening.id, 1, ben))
  evening.host.send(Server.baristas.bring_back(evening.id, ada))
  evening.draw_and_open(2)
  evening.vote(2, [:left])
  Customer {
    people: [copy evening.judges[1], user],
    staff: [copy admin, copy clerk],  // They may see every user's data.
    staff_only: [only_for_hosts],
    refused: [(signed_out, "/_calls/account/my_name"), (clerk, only_for_admins)],
    leavers: [(leaver, admin.new_call(Server.people.set_disabled(leaver_id, true)))],
  }
}
