// These tests break each rule in `State.rules` on purpose. The mutations never do, so nothing else
// would notice if a rule were weakened or removed.
import ./throwdown { Duel, Vote, contest_of }

fn march() -> Throwdown {
  Throwdown { ..contest_of(["ada", "ben", "cy"]), judges: ["jo", "kit", "lou"] }
}

// Ada and Ben's cups are down, and this many judges have voted for the left one.
fn during(votes: Size) -> Throwdown {
  cast = ["jo", "kit"][..votes].map(judge => Vote { judge, cup: :left })
  Throwdown {
    ..march(),
    duel: Duel { first: "ada", second: "ben", pattern: "Heart", is_voting_open: true, votes: cast },
  }
}

fn is_allowed(
  user_id: Str,
  role: Role,
  saved: Throwdown = march(),
  make_edit: fn(edit State),
) -> Bool {
  var before = State {}
  before.throwdowns.insert("march", saved)
  var after = copy before, tx = saved_state.fake_tx(user_id, Moment.epoch(), role.rank())
  make_edit(edit after)
  saved_state.run_rules(before, after, edit tx)
  tx.broken_rule is none
}

test "only a host can set someone else's name" {
  expect is_allowed("ann", :member, db => db.names.put("ann", "Ann"))
  expect not is_allowed("bo", :member, db => db.names.put("ann", "Ann"))
  expect is_allowed("bo", :host, db => db.names.put("ann", "Ann"))
}

test "only a host can start a throwdown" {
  expect is_allowed("hana", :host, db => db.throwdowns.put("april", contest_of([])))
  expect not is_allowed("hana", :member, db => db.throwdowns.put("april", contest_of([])))
  expect not is_allowed("bo", :host, db => db.throwdowns.put("april", contest_of([])))
}

test "only its hosts can change a throwdown's line-up, or delete it" {
  (user_id, role) = each(("hana", Role.host), ("hana", Role.member), ("bo", Role.admin))
  may_run = user_id == "hana" and role is :host
  expect is_allowed(user_id, role, db => db.throwdowns.put("march", contest_of(["ada"]))) == may_run
  expect is_allowed(user_id, role, db => db.throwdowns.remove("march")) == may_run
}

test "nobody who has hosted a throwdown can judge it" {
  expect is_allowed("bo", :host, db => db.throwdowns.put("march", Throwdown {
    ..march(),
    hosts: ["hana", "bo"],
  }))

  expect not is_allowed("jo", :host, db => db.throwdowns.put("march", Throwdown {
    ..march(),
    hosts: ["hana", "jo"],
  }))

  expect not is_allowed("hana", :host, db => db.throwdowns.put("march", Throwdown {
    ..march(),
    judges: ["hana"],
  }))

  expect not is_allowed("hana", :host, db => db.throwdowns.put("march", Throwdown {
    ..march(),
    hosts: ["bo"],
  }))
}

test "the cups don't change sides during a duel" {
  expect is_allowed("hana", :host, db => db.sides.put("march", Private("march", Side.left)))
  expect not is_allowed(
    "hana",
    :host,
    during(1),
    db => db.sides.put("march", Private("march", Side.left)),
  )
}
