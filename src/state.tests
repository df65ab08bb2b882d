// These tests break each rule in `State.rules` on purpose. The mutations never do, so nothing else
// would notice if a rule were weakened or removed.
import ./throwdown {
  Barista, BaristaName, Duel, Pattern, Profile, Result, Scorecard, Vote, beat, contest_of,
}

fn march() -> Throwdown {
  Throwdown { ..contest_of(["ada", "ben", "cy"]), judges: ["jo", "kit", "lou"] }
}

// Ada and Ben's cups are down, and this many judges have voted for the left one.
fn during(votes: Size) -> Throwdown {
  cast = ["jo", "kit"][..votes].map(judge => Vote { judge, cup: :left })
  Throwdown { ..drawing(march(), "ada", "ben", "Heart"), votes: cast }
}

fn is_allowed(
  user_id: Str,
  role: Role,
  saved: Throwdown = march(),
  make_edit: fn(edit State),
) -> Bool {
  first_broken_rule(user_id, role, saved, make_edit) is none
}

// In the saved throwdown, the cup of each duel's first barista is on the right.
fn first_broken_rule(
  user_id: Str,
  role: Role,
  saved: Throwdown,
  make_edit: fn(edit State),
) -> Text? {
  var before = State {}
  before.throwdowns.insert("march", saved)
  for number in 1..=9 { before.place_cups("march", number, :right) }
  var after = copy before, tx = saved_state.fake_tx(user_id, Moment.epoch(), role.rank())
  make_edit(edit after)
  saved_state.run_rules(before, after, edit tx)
  tx.broken_rule.map(rule => "{rule.text()}")
}

test "only a host can set someone else's name" {
  expect is_allowed("ann", :member, db => db.names.put("ann", "Ann"))
  expect not is_allowed("bo", :member, db => db.names.put("ann", "Ann"))
  expect is_allowed("bo", :host, db => db.names.put("ann", "Ann"))
}

test "only a host can start a throwdown" {
  expect is_allowed("hana", :host, db => db.throwdowns.put("april", contest_of([])))
  expect not is_allowed("hana", :member, db => db.throwdowns.put("april", contest_of([])))
  expect not is_allowed("bo", :host, db => db.throwdowns.put("april", contest_of([])))
}

test "only its hosts can change a throwdown's line-up, or delete it" {
  (user_id, role) = each(("hana", Role.host), ("hana", Role.member), ("bo", Role.admin))
  may_run = user_id == "hana" and role is :host
  expect is_allowed(user_id, role, db => db.throwdowns.put("march", contest_of(["ada"]))) == may_run
  expect is_allowed(user_id, role, db => db.throwdowns.remove("march")) == may_run
}

test "nobody who has hosted a throwdown can judge it" {
  expect is_allowed("bo", :host, db => db.throwdowns.put("march", Throwdown {
    ..march(),
    hosts: ["hana", "bo"],
  }))

  expect not is_allowed("jo", :host, db => db.throwdowns.put("march", Throwdown {
    ..march(),
    hosts: ["hana", "jo"],
  }))

  expect not is_allowed("hana", :host, db => db.throwdowns.put("march", Throwdown {
    ..march(),
    judges: ["hana"],
  }))

  expect not is_allowed("hana", :host, db => db.throwdowns.put("march", Throwdown {
    ..march(),
    hosts: ["bo"],
  }))

  expect not may_become(hosted_by(["hana", "bo"]), march())
}

fn hosted_by(hosts: List<Text>) -> Throwdown { Throwdown { ..march(), hosts } }

test "whoever started a throwdown stays its first host" {
  rule = "whoever started a throwdown stays its first host"
  saved = each(march(), hosted_by(["hana", "bo"]))
  expect first_broken_rule("bo", :host, saved, db => db.throwdowns.put("march", hosted_by([
    "bo", "hana",
  ]))) == rule

  started = Throwdown { ..contest_of([]), hosts: ["hana", "bo"] }
  expect first_broken_rule("bo", :host, saved, db => db.throwdowns.put("april", started)) == rule
}

test "only its starter or an admin can delete a throwdown" {
  (user_id, role) = (each("hana", "bo", "outsider"), each(Role.member, Role.host, Role.admin))
  may_delete = (user_id == "hana" and role is not :member) or (user_id == "bo" and role is :admin)
  expect is_allowed(user_id, role, hosted_by(["hana", "bo"]), db => db.throwdowns.remove("march"))
    == may_delete
}

test "the cups don't change sides once a duel is drawn" {
  number = each(unnumbered, 1, 2)
  expect is_allowed("hana", :host, db => db.place_cups("march", number, :left)) == (number >= 1)
  expect is_allowed("hana", :host, during(1), db => db.place_cups("march", number, :left))
    == (number == 2)
}

test "a delete takes all of a throwdown's sides, and no other's" {
  var db = State {}
  for id in ["march", "march 2"] {
    for number in [unnumbered, 4, 5] { db.place_cups(id, number, :left) }
  }

  db.clear_cups("march")
  expect db.sides.size() == 3 and db.first_cup("march 2", 5) == :left
}

// Whether a host may turn one throwdown into the other, or a judge if one is named.
fn may_become(was: Throwdown, now: Throwdown, user_id: Str = "hana") -> Bool {
  rule_against(was, now, user_id) is none
}

// A change can break several rules, so a test that names one shows that it's that one which works.
fn rule_against(was: Throwdown, now: Throwdown, user_id: Str = "hana") -> Text? {
  role: Role = if user_id == "hana" { :host } else { :member }
  first_broken_rule(user_id, role, was, db => db.throwdowns.put("march", now))
}

fn drawing(throwdown: Throwdown, first: Str, second: Str, pattern: Str) -> Throwdown {
  Throwdown { ..throwdown, duels: throwdown.duels + [Duel { first, second, pattern }] }
}

test "a throwdown starts with no judges, no duel and no results" {
  var played = contest_of(["ada", "ben"])
  beat(edit played, "ada", "ben")
  started = each(march(), drawing(contest_of(["ada", "ben"]), "ada", "ben", "Heart"), played)
  expect not is_allowed("hana", :host, db => db.throwdowns.put("april", started))
}

test "a vote, or joining the hosts, brings no other change with it" {
  rule = "only its hosts can run a throwdown"
  expect rule_against(during(0), Throwdown { ..during(1), patterns: [] }, "jo") == rule

  joined = Throwdown { ..march(), hosts: ["hana", "bo"], patterns: [] }
  expect first_broken_rule("bo", :host, march(), db => db.throwdowns.put("march", joined)) == rule
}

test "every draw is fair, and is final" {
  var played = march()
  beat(edit played, "ada", "ben", "Heart")
  fair = drawing(played, "ada", "cy", "Tulip")
  expect may_become(played, fair)
  expect not may_become(played, fair, "jo")
  expect not may_become(played, drawing(played, "ada", "ben", "Tulip"))
  expect not may_become(played, drawing(played, "ada", "cy", each("Heart", "Swan")))
  expect not may_become(played, drawing(played, "nobody", "cy", "Tulip"))
  expect not may_become(played, drawing(played, "cy", "nobody", "Tulip"))
  expect not may_become(fair, drawing(played, "ben", "cy", "Tulip"))
  expect not may_become(fair, drawing(played, "ada", "ben", "Tulip"))
  expect not may_become(fair, drawing(played, "ada", "cy", "Rosetta"))
}

// Ada and Ben are in duel 1, and Cy and Di in duel 2. Ed and Flo are free.
fn drawn_ahead() -> Throwdown {
  six = Throwdown {
    ..march(),
    baristas: contest_of(["ada", "ben", "cy", "di", "ed", "flo"]).baristas,
  }

  drawing(drawing(six, "ada", "ben", "Heart"), "cy", "di", "Tulip")
}

test "a duel that's drawn ahead is a host's, is drawn by itself, and is final" {
  (ahead, rule) = (drawn_ahead(), "every draw is fair, and is final")
  [one, two] = ahead.duels else never
  expect may_become(ahead, drawing(ahead, "ed", "flo", "Heart"))
  expect rule_against(Throwdown { ..ahead, duels: [] }, ahead) == rule

  redrawn = each(
    Duel { ..two, first: "ed" },
    Duel { ..two, second: "ed" },
    Duel { ..two, pattern: "Heart" },
  )
  expect rule_against(ahead, Throwdown { ..ahead, duels: [one, redrawn] }) == rule
  expect rule_against(ahead, Throwdown { ..ahead, duels: [two, one] }) == rule

  voting = Throwdown { ..ahead, votes: some([]) }
  expect rule_against(voting, drawing(voting, "ed", "flo", "Heart"), "jo")
    == "only its hosts can run a throwdown"
}

test "nobody is drawn ahead of someone who is owed a turn" {
  pours = each(1, 2)

  // With eight baristas, the pairs needn't wait to mix.
  var saved = with_barista(with_barista(drawn_ahead(), "gus", "gus"), "hal", "hal")
  for _ in 0..pours { beat(edit saved, "ed", "flo") }
  for _ in 0..2 { beat(edit saved, "gus", "hal") }
  expect rule_against(saved, drawing(saved, "ed", "flo", "Tulip"))
    == if pours == 1 { none } else { some("every draw is fair, and is final") }
}

test "of six, no pair is drawn while someone who has poured as little is in a duel" {
  var saved = drawn_ahead()
  beat(edit saved, "ed", "flo")
  expect rule_against(saved, drawing(saved, "ed", "flo", "Tulip"))
    == "every draw is fair, and is final"

  beat(edit saved, "ada", "ben")
  beat(edit saved, "cy", "di")
  expect may_become(saved, drawing(saved, "ed", "flo", "Tulip"))
}

test "duels finish in the order that they were drawn" {
  ahead = drawn_ahead()
  [one, two] = ahead.duels else never
  over = Throwdown {
    ..ahead,
    duels: [two],
    results: [Result { winner: "ada", loser: "ben", pattern: "Heart" }],
  }

  expect may_become(ahead, over)

  rule = "duels finish in order, and each costs exactly one life"
  expect rule_against(ahead, Throwdown { ..ahead, duels: [one] }) == rule
  expect rule_against(ahead, Throwdown { ..over, duels: [] }) == rule

  early = Result { winner: "cy", loser: "di", pattern: "Heart" }
  expect rule_against(ahead, Throwdown { ..over, results: [early] }) == rule
  expect not may_become(ahead, Throwdown { ..over, duels: [one], results: [early] })

  // The next duel's vote waits for the host.
  expect rule_against(ahead, Throwdown { ..over, votes: some([]) })
    == "a vote that has opened is left to the judges"
  expect rule_against(ahead, Throwdown { ..over, votes: during(1).votes })
    == "a judge can only add their own vote"
}

test "a barista who is up next isn't renamed, withdrawn or removed" {
  (ahead, id) = (drawn_ahead(), each("cy", "di"))
  expect rule_against(ahead, renamed(ahead, id, "X", [id])) == "nobody is renamed in a duel"
  expect rule_against(ahead, with_barista(ahead, id, id, is_withdrawn: true))
    == "nobody is taken out of a duel"

  var without = copy ahead
  without.baristas.retain((other, _) => other != id)
  expect rule_against(ahead, without) == "a barista who has been drawn is never removed"
}

test "a barista who has been drawn is never removed" {
  var played = march()
  beat(edit played, "ada", "ben")
  (saved, removed) = (each(played, during(0)), each("ada", "ben", "cy"))
  var without = copy saved
  without.baristas.retain((id, _) => id != removed)
  expect may_become(saved, without) == (removed == "cy")
}

fn with_barista(throwdown: Throwdown, id: Str, name: Str, is_withdrawn: Bool = false) -> Throwdown {
  var changed = copy throwdown
  changed.baristas[id] = Barista { profile: Profile { name }, is_withdrawn }
  changed
}

fn with_ben_out() -> Throwdown {
  var played = march()
  for _ in 0..3 { beat(edit played, "ada", "ben") }
  played
}

test "no two baristas have the same name" {
  (saved, id) =
    (with_barista(march(), "ada", "ada", is_withdrawn: each(false, true)), each("ben", "di"))
  expect rule_against(saved, with_barista(saved, id, "ADA")) == "no two baristas have the same name"
  expect may_become(saved, with_barista(saved, id, "Ada B"))
  expect may_become(saved, with_barista(saved, "ada", "ADA"))
}

test "a barista's new name can be read" {
  (name, id) = (each("\u{2800}", "\u{202e}nneA"), each("ben", "di"))
  saved = with_barista(march(), id, name)
  expect rule_against(march(), saved) == "a barista's new name can be read"
  expect may_become(saved, with_barista(saved, id, name, is_withdrawn: true))
}

fn renamed(throwdown: Throwdown, id: Str, name: Str, former_names: List<BaristaName>) -> Throwdown {
  var changed = copy throwdown
  changed.baristas[id] = Barista { profile: Profile { name }, former_names }
  changed
}

test "nobody is renamed in a duel" {
  (saved, id) = (each(drawing(march(), "ada", "ben", "Heart"), during(2)), each("ada", "ben"))
  expect rule_against(saved, renamed(saved, id, each("X", id.upper_ascii()), [id]))
    == "nobody is renamed in a duel"
  expect may_become(saved, renamed(saved, "cy", "X", []))

  var moved = copy saved
  moved.baristas[id].profile.cafe = "Kiln"
  expect may_become(saved, moved)
}

test "a drawn barista's names are never forgotten" {
  (id, rule) = (each("ada", "ben"), "a drawn barista's names are never forgotten")
  once = renamed(with_ben_out(), id, "X", [id])
  expect may_become(with_ben_out(), once) and may_become(once, renamed(once, id, "Y", [id, "X"]))
  expect rule_against(with_ben_out(), renamed(once, id, "X", [])) == rule
  expect rule_against(once, renamed(once, id, "X", [])) == rule
  expect rule_against(once, renamed(once, id, "Y", [each(id, "X")])) == rule
}

test "nobody takes another's former name" {
  var saved = march()
  beat(edit saved, "ada", "ben")
  saved = renamed(saved, "ada", "Adah", ["ada"])
  expect rule_against(saved, with_barista(saved, each("cy", "di"), "ADA"))
    == "nobody takes another's former name"
  expect may_become(saved, renamed(saved, "ada", "ADA", ["ada", "Adah"]))
}

test "sign-up closes at the first knockout" {
  played = with_ben_out()
  expect rule_against(played, with_barista(played, "di", "Di"))
    == "sign-up closes at the first knockout"
  expect may_become(played, with_barista(played, "cy", "Cyrus"))
}

// Di has withdrawn, and Ben has lost this many duels.
fn without_di(losses: Int) -> Throwdown {
  var played = with_barista(march(), "di", "di", is_withdrawn: true)
  for _ in 0..losses { beat(edit played, "ada", "ben") }
  played
}

fn with_ben_beaten(throwdown: Throwdown, missed_by: List<Text>) -> Throwdown {
  var played = copy throwdown
  played.results.push(Result { winner: "ada", loser: "ben", pattern: "Heart", missed_by })
  played
}

test "a knockout records who missed it" {
  (losses, ids) = (each(1, 2), each("", "di", "cy", "cy di"))
  (saved, missed_by) = (without_di(losses), ids.words().list().map(id => Text(id)))
  is_right = ids == if losses == 2 { "di" } else { "" }
  expect rule_against(drawing(saved, "ada", "ben", "Heart"), with_ben_beaten(saved, missed_by))
    == if is_right { none } else { some("a knockout records who missed it") }
}

test "nobody comes back after missing a knockout" {
  (missed, left_later) = (with_ben_beaten(without_di(2), ["di"]), without_di(3))
  expect rule_against(missed, with_barista(missed, "di", "di"))
    == "nobody comes back after missing a knockout"
  expect may_become(left_later, with_barista(left_later, "di", "di"))
}

test "nobody is taken out of a duel" {
  (name, rule) = (each("ada", "ben"), "nobody is taken out of a duel")
  expect rule_against(during(0), with_barista(during(0), name, name, is_withdrawn: true)) == rule
  expect may_become(during(0), with_barista(during(0), "cy", "cy", is_withdrawn: true))
  expect rule_against(during(2), Throwdown { ..during(2), judges: ["jo", "lou"] }) == rule
  expect may_become(during(2), Throwdown { ..during(2), judges: ["jo", "kit"] })
}

test "a champion is final" {
  won = with_barista(with_ben_out(), "cy", "cy", is_withdrawn: true)
  var without_cy = copy won
  without_cy.baristas.retain((id, _) => id != "cy")
  changed = each(
    without_cy,
    with_barista(won, "cy", "cy"),
    with_barista(won, "ada", "ada", is_withdrawn: true),
  )
  expect rule_against(won, changed) == "a champion is final"
  expect may_become(won, renamed(won, "ada", "Adaeze", ["ada"]))

  // Other rules refuse these too.
  expect not line_up_rules.keeps_champion(
    won,
    each(with_barista(won, "di", "Di"), drawing(won, "ada", "cy", "Tulip")),
  )
}

test "a judge can only add their own vote" {
  expect may_become(during(0), during(1), "jo")
  expect not may_become(during(0), during(1), each("kit", "hana"))
  expect not may_become(during(0), during(2), "kit")
  expect not may_become(during(1), during(0), each("jo", "hana"))
  expect rule_against(march(), during(1)) == "a judge can only add their own vote"
  expect not may_become(
    Throwdown { ..during(0), judges: [] },
    Throwdown { ..during(1), judges: [] },
    "jo",
  )
}

test "a vote opens after the draw, and then stays open" {
  pouring = drawing(march(), "ada", "ben", "Heart")
  expect may_become(pouring, during(0)) and may_become(during(1), during(1))
  expect not may_become(march(), during(0))
  expect not may_become(during(0), pouring, each("hana", "jo"))

  // Other rules refuse these too.
  forfeited = Result { winner: "ada", loser: "ben", pattern: "Heart" }
  expect not rules.opens_vote_once(during(0), Throwdown { ..march(), results: [forfeited] })
  expect not rules.opens_vote_once(pouring, Throwdown {
    ..march(),
    results: [left_cup_wins("ben", "ada")],
  })

  expect not rules.adds_only_own_vote(pouring, during(1), "jo")
}

test "a result has the pattern that was drawn" {
  pattern: Pattern = each("Tulip", "Heart")
  over = Throwdown { ..march(), results: [Result { winner: "ada", loser: "ben", pattern }] }
  expect may_become(drawing(march(), "ada", "ben", "Tulip"), over) == (pattern == "Tulip")
}

test "each duel costs exactly one life" {
  pouring = drawing(march(), "ada", "ben", "Heart")
  loss = Result { winner: "ada", loser: "ben", pattern: "Heart" }
  over = Throwdown { ..march(), results: [loss] }
  expect may_become(pouring, over)
  expect not may_become(pouring, march())
  expect not may_become(pouring, Throwdown { ..march(), results: [loss, loss] })
  expect not may_become(pouring, Throwdown { ..march(), results: [Result { ..loss, loser: "cy" }] })
  expect not may_become(pouring, Throwdown {
    ..march(),
    results: [Result { ..loss, winner: "cy" }],
  })

  expect not may_become(march(), over) and not may_become(over, march())
}

test "an earlier result isn't changed as a duel ends" {
  loss = Result { winner: "ada", loser: "ben", pattern: "Heart" }
  pouring = drawing(Throwdown { ..march(), results: [loss] }, "ada", "ben", "Heart")
  overturned = Result { ..loss, winner: "ben", loser: "ada" }
  expect may_become(pouring, Throwdown { ..march(), results: [loss, loss] })
  expect rule_against(pouring, Throwdown { ..march(), results: [overturned, loss] })
    == "duels finish in order, and each costs exactly one life"
}

fn left_cup_wins(winner: Str, loser: Str) -> Result {
  votes = ["jo", "kit", "lou"].map(judge => Vote { judge, cup: :left })
  Result { winner, loser, pattern: "Heart", scorecard: Scorecard { winning_cup: :left, votes } }
}

test "a duel has sides, and the winning cup's barista wins" {
  (winner, loser) = each(("ben", "ada"), ("ada", "ben"))
  over = Throwdown { ..march(), results: [left_cup_wins(winner, loser)] }
  expect may_become(during(2), over, "lou") == (winner == "ben")

  expect not is_allowed("hana", :host, db => {
    db.throwdowns.put("march", drawing(march(), "ada", "ben", "Heart"))
    db.clear_cups("march")
  })
}

test "a duel is decided by its own sides, and not the next one's" {
  (winner, loser) = each(("ben", "ada"), ("ada", "ben"))
  two = drawn_ahead().duels[1]
  voting = Throwdown { ..drawn_ahead(), votes: during(2).votes }
  over = Throwdown { ..voting, duels: [two], votes: none, results: [left_cup_wins(winner, loser)] }
  expect rules.follows_sides(voting, over, number => if number == 1 { :right } else { :left })
    == (winner == "ben")

  third = drawing(voting, "ed", "flo", "Heart")
  expect not rules.follows_sides(voting, third, number => if number < 3 { :left } else { none })
}

test "only the third judge can end a duel that's being judged" {
  forfeited = Result { winner: "ada", loser: "ben", pattern: "Heart" }
  judged = left_cup_wins("ben", "ada")
  expect may_become(during(2), Throwdown { ..march(), results: [judged] }, "lou")
  expect not may_become(during(2), Throwdown { ..march(), results: [each(judged, forfeited)] })
}

test "nobody loses a fourth life" {
  var out = march()
  for _ in 0..3 { beat(edit out, "ada", "ben") }
  var overdrawn = copy out
  beat(edit overdrawn, "ada", "ben")
  expect rules.takes_no_fourth_life(march(), out)
  expect not rules.takes_no_fourth_life(out, each(overdrawn, drawing(out, "cy", "ben", "Tulip")))
}
