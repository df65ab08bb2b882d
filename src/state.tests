// These tests break each rule in `State.rules` on purpose. The mutations never do, so nothing else
// would notice if a rule were weakened or removed.
import ./throwdown {
  Barista, BaristaName, Duel, Pattern, Profile, Result, Scorecard, Vote, beat, contest_of,
}

// ## Asking the rules
// Both of these return the name of the first rule that's broken, or none if the change is allowed.
// A change can break several, so a test that names one shows that it's that one which works.

// For a throwdown that's started, changed or deleted. Unless a role is given, Hana is a host and
// anyone else is a member.
fn rule_against(
  was: Throwdown?,
  now: Throwdown?,
  user_id: Str = "hana",
  role: Role? = none,
) -> Text? {
  usual_role: Role = if user_id == "hana" { :host } else { :member }
  rule_against_edit(was, user_id, role else usual_role, db => {
    if now is some(later) {
      db.throwdowns.put("march", later)
    } else {
      db.throwdowns.remove("march")
    }
  })
}

// For any edit. In the saved throwdown, the cup of each duel's first barista is on the right.
fn rule_against_edit(
  saved: Throwdown?,
  user_id: Str,
  role: Role,
  make_edit: fn(edit State),
) -> Text? {
  var before = State {}
  if saved is some(throwdown) { before.throwdowns.insert("march", throwdown) }
  for number in 1..=9 { before.place_cups("march", number, :right) }
  var after = copy before, tx = saved_state.fake_tx(user_id, Moment.epoch(), role.rank())
  make_edit(edit after)
  saved_state.run_rules(before, after, edit tx)
  tx.broken_rule.map(rule => "{rule.text()}")
}

// ## Throwdowns to ask about

fn march() -> Throwdown {
  Throwdown { ..contest_of(["ada", "ben", "cy"]), judges: ["jo", "kit", "lou"] }
}

fn hosted_by(hosts: List<Text>) -> Throwdown { Throwdown { ..march(), hosts } }

// Ada and Ben's cups are down, and this many judges have voted for the left one.
fn during(votes: Size) -> Throwdown {
  cast = ["jo", "kit"][..votes].map(judge => Vote { judge, cup: :left })
  Throwdown { ..drawing(march(), "ada", "ben", "Heart"), votes: cast }
}

// Ada and Ben are in duel 1, and Cy and Di in duel 2. Ed and Flo are free.
fn drawn_ahead() -> Throwdown {
  six = Throwdown {
    ..march(),
    baristas: contest_of(["ada", "ben", "cy", "di", "ed", "flo"]).baristas,
  }

  drawing(drawing(six, "ada", "ben", "Heart"), "cy", "di", "Tulip")
}

fn with_ben_out() -> Throwdown {
  var played = march()
  for _ in 0..3 { beat(edit played, "ada", "ben") }
  played
}

// Di has withdrawn, and Ben has lost this many duels.
fn without_di(losses: Int) -> Throwdown {
  var played = with_barista(march(), "di", "di", is_withdrawn: true)
  for _ in 0..losses { beat(edit played, "ada", "ben") }
  played
}

// ## Changes to make to them

fn drawing(throwdown: Throwdown, first: Str, second: Str, pattern: Str) -> Throwdown {
  Throwdown { ..throwdown, duels: throwdown.duels + [Duel { first, second, pattern }] }
}

fn with_barista(throwdown: Throwdown, id: Str, name: Str, is_withdrawn: Bool = false) -> Throwdown {
  var changed = copy throwdown
  changed.baristas[id] = Barista { profile: Profile { name }, is_withdrawn }
  changed
}

fn renamed(throwdown: Throwdown, id: Str, name: Str, former_names: List<BaristaName>) -> Throwdown {
  var changed = copy throwdown
  changed.baristas[id] = Barista { profile: Profile { name }, former_names }
  changed
}

fn with_ben_beaten(throwdown: Throwdown, missed_by: List<Text>) -> Throwdown {
  var played = copy throwdown
  played.results.push(Result { winner: "ada", loser: "ben", pattern: "Heart", missed_by })
  played
}

fn left_cup_wins(winner: Str, loser: Str) -> Result {
  votes = ["jo", "kit", "lou"].map(judge => Vote { judge, cup: :left })
  Result { winner, loser, pattern: "Heart", scorecard: Scorecard { winning_cup: :left, votes } }
}

// ## Accounts and hosts

test "only a host can set someone else's name" {
  (user_id, role) = each(("ann", Role.member), ("bo", Role.member), ("bo", Role.host))
  may_set = user_id == "ann" or role is :host
  expect rule_against_edit(march(), user_id, role, db => db.names.put("ann", "Ann"))
    == if may_set { none } else { some("only a host can set someone else's name") }
}

test "only a host can start a throwdown" {
  rule = "only its hosts can run a throwdown"
  expect rule_against(none, contest_of([])) is none
  expect rule_against(none, contest_of([]), "hana", role: :member) == rule
  expect rule_against(none, contest_of([]), "bo", role: :host) == rule
}

test "a throwdown starts with no judges, no duel and no results" {
  var played = contest_of(["ada", "ben"])
  beat(edit played, "ada", "ben")
  started = each(march(), drawing(contest_of(["ada", "ben"]), "ada", "ben", "Heart"), played)
  expect rule_against(none, started) is not none
}

test "only its hosts can change a throwdown's line-up, or delete it" {
  (user_id, role) = each(("hana", Role.host), ("hana", Role.member), ("bo", Role.admin))
  may_run = user_id == "hana" and role is :host
  expect (rule_against(march(), contest_of(["ada"]), user_id, role) is none) == may_run
  expect (rule_against(march(), none, user_id, role) is none) == may_run
}

test "a vote, or joining the hosts, brings no other change with it" {
  rule = "only its hosts can run a throwdown"
  expect rule_against(during(0), Throwdown { ..during(1), patterns: [] }, "jo") == rule

  joined = Throwdown { ..march(), hosts: ["hana", "bo"], patterns: [] }
  expect rule_against(march(), joined, "bo", role: :host) == rule
}

test "whoever started a throwdown stays its first host" {
  rule = "whoever started a throwdown stays its first host"
  saved = each(march(), hosted_by(["hana", "bo"]))
  expect rule_against(saved, hosted_by(["bo", "hana"]), "bo", role: :host) == rule

  started = Throwdown { ..contest_of([]), hosts: ["hana", "bo"] }
  expect rule_against(none, started, "bo", role: :host) == rule
}

test "only its starter or an admin can delete a throwdown" {
  (user_id, role) = (each("hana", "bo", "outsider"), each(Role.member, Role.host, Role.admin))
  may_delete = (user_id == "hana" and role is not :member) or (user_id == "bo" and role is :admin)
  expect (rule_against(hosted_by(["hana", "bo"]), none, user_id, role) is none) == may_delete
}

// ## The line-up

test "nobody who has hosted a throwdown can judge it" {
  rule = "nobody who has hosted a throwdown can judge it"
  expect rule_against(march(), hosted_by(["hana", "bo"]), "bo", role: :host) is none
  expect rule_against(march(), hosted_by(["hana", "jo"]), "jo", role: :host) is not none
  expect rule_against(march(), Throwdown { ..march(), judges: ["hana"] }) == rule
  expect rule_against(march(), hosted_by(["bo"])) is not none
  expect rule_against(hosted_by(["hana", "bo"]), march()) == rule
}

test "a barista who has been drawn is never removed" {
  var played = march()
  beat(edit played, "ada", "ben")
  (saved, removed) = (each(played, during(0)), each("ada", "ben", "cy"))
  var without = copy saved
  without.baristas.retain((id, _) => id != removed)
  expect (rule_against(saved, without) is none) == (removed == "cy")
}

test "a barista who is up next isn't renamed, withdrawn or removed" {
  (ahead, id) = (drawn_ahead(), each("cy", "di"))
  expect rule_against(ahead, renamed(ahead, id, "X", [id])) == "nobody is renamed in a duel"
  expect rule_against(ahead, with_barista(ahead, id, id, is_withdrawn: true))
    == "nobody is taken out of a duel"

  var without = copy ahead
  without.baristas.retain((other, _) => other != id)
  expect rule_against(ahead, without) == "a barista who has been drawn is never removed"
}

test "sign-up closes at the first knockout" {
  played = with_ben_out()
  expect rule_against(played, with_barista(played, "di", "Di"))
    == "sign-up closes at the first knockout"
  expect rule_against(played, with_barista(played, "cy", "Cyrus")) is none
}

test "a knockout records who missed it" {
  (losses, ids) = (each(1, 2), each("", "di", "cy", "cy di"))
  (saved, missed_by) = (without_di(losses), ids.words().list().map(id => Text(id)))
  is_right = ids == if losses == 2 { "di" } else { "" }
  expect rule_against(drawing(saved, "ada", "ben", "Heart"), with_ben_beaten(saved, missed_by))
    == if is_right { none } else { some("a knockout records who missed it") }
}

test "nobody comes back after missing a knockout" {
  (missed, left_later) = (with_ben_beaten(without_di(2), ["di"]), without_di(3))
  expect rule_against(missed, with_barista(missed, "di", "di"))
    == "nobody comes back after missing a knockout"
  expect rule_against(left_later, with_barista(left_later, "di", "di")) is none
}

test "nobody is taken out of a duel" {
  (name, rule) = (each("ada", "ben"), "nobody is taken out of a duel")
  expect rule_against(during(0), with_barista(during(0), name, name, is_withdrawn: true)) == rule
  expect rule_against(during(0), with_barista(during(0), "cy", "cy", is_withdrawn: true)) is none
  expect rule_against(during(2), Throwdown { ..during(2), judges: ["jo", "lou"] }) == rule
  expect rule_against(during(2), Throwdown { ..during(2), judges: ["jo", "kit"] }) is none
}

test "a champion is final" {
  won = with_barista(with_ben_out(), "cy", "cy", is_withdrawn: true)
  var without_cy = copy won
  without_cy.baristas.retain((id, _) => id != "cy")
  changed = each(
    without_cy,
    with_barista(won, "cy", "cy"),
    with_barista(won, "ada", "ada", is_withdrawn: true),
  )
  expect rule_against(won, changed) == "a champion is final"
  expect rule_against(won, renamed(won, "ada", "Adaeze", ["ada"])) is none

  // Other rules refuse these too.
  expect not line_up_rules.keeps_champion(
    won,
    each(with_barista(won, "di", "Di"), drawing(won, "ada", "cy", "Tulip")),
  )
}

// ## Baristas' names

test "no two baristas have the same name" {
  (saved, id) =
    (with_barista(march(), "ada", "ada", is_withdrawn: each(false, true)), each("ben", "di"))
  expect rule_against(saved, with_barista(saved, id, "ADA")) == "no two baristas have the same name"
  expect rule_against(saved, with_barista(saved, id, "Ada B")) is none
  expect rule_against(saved, with_barista(saved, "ada", "ADA")) is none
}

test "a barista's new name can be read" {
  (name, id) = (each("\u{2800}", "\u{202e}nneA"), each("ben", "di"))
  saved = with_barista(march(), id, name)
  expect rule_against(march(), saved) == "a barista's new name can be read"
  expect rule_against(saved, with_barista(saved, id, name, is_withdrawn: true)) is none
}

test "nobody is renamed in a duel" {
  (saved, id) = (each(drawing(march(), "ada", "ben", "Heart"), during(2)), each("ada", "ben"))
  expect rule_against(saved, renamed(saved, id, each("X", id.upper_ascii()), [id]))
    == "nobody is renamed in a duel"
  expect rule_against(saved, renamed(saved, "cy", "X", [])) is none

  var moved = copy saved
  moved.baristas[id].profile.cafe = "Kiln"
  expect rule_against(saved, moved) is none
}

test "a drawn barista's names are never forgotten" {
  (id, rule) = (each("ada", "ben"), "a drawn barista's names are never forgotten")
  once = renamed(with_ben_out(), id, "X", [id])
  expect rule_against(with_ben_out(), once) is none
    and rule_against(once, renamed(once, id, "Y", [id, "X"])) is none
  expect rule_against(with_ben_out(), renamed(once, id, "X", [])) == rule
  expect rule_against(once, renamed(once, id, "X", [])) == rule
  expect rule_against(once, renamed(once, id, "Y", [each(id, "X")])) == rule
}

test "nobody takes another's former name" {
  var saved = march()
  beat(edit saved, "ada", "ben")
  saved = renamed(saved, "ada", "Adah", ["ada"])
  expect rule_against(saved, with_barista(saved, each("cy", "di"), "ADA"))
    == "nobody takes another's former name"
  expect rule_against(saved, renamed(saved, "ada", "ADA", ["ada", "Adah"])) is none
}

// ## The draw

test "every draw is fair, and is final" {
  var played = march()
  beat(edit played, "ada", "ben", "Heart")
  fair = drawing(played, "ada", "cy", "Tulip")
  expect rule_against(played, fair) is none
  expect rule_against(played, fair, "jo") is not none
  expect rule_against(played, drawing(played, "ada", "ben", "Tulip")) is not none
  expect rule_against(played, drawing(played, "ada", "cy", each("Heart", "Swan"))) is not none
  expect rule_against(played, drawing(played, "nobody", "cy", "Tulip")) is not none
  expect rule_against(played, drawing(played, "cy", "nobody", "Tulip")) is not none
  expect rule_against(fair, drawing(played, "ben", "cy", "Tulip")) is not none
  expect rule_against(fair, drawing(played, "ada", "ben", "Tulip")) is not none
  expect rule_against(fair, drawing(played, "ada", "cy", "Rosetta")) is not none
}

test "a duel that's drawn ahead is a host's, is drawn by itself, and is final" {
  (ahead, rule) = (drawn_ahead(), "every draw is fair, and is final")
  [one, two] = ahead.duels else never
  expect rule_against(ahead, drawing(ahead, "ed", "flo", "Heart")) is none
  expect rule_against(Throwdown { ..ahead, duels: [] }, ahead) == rule

  redrawn = each(
    Duel { ..two, first: "ed" },
    Duel { ..two, second: "ed" },
    Duel { ..two, pattern: "Heart" },
  )
  expect rule_against(ahead, Throwdown { ..ahead, duels: [one, redrawn] }) == rule
  expect rule_against(ahead, Throwdown { ..ahead, duels: [two, one] }) == rule

  voting = Throwdown { ..ahead, votes: some([]) }
  expect rule_against(voting, drawing(voting, "ed", "flo", "Heart"), "jo")
    == "only its hosts can run a throwdown"
}

test "nobody is drawn ahead of someone who is owed a turn" {
  pours = each(1, 2)

  // With eight baristas, the pairs needn't wait to mix.
  var saved = with_barista(with_barista(drawn_ahead(), "gus", "gus"), "hal", "hal")
  for _ in 0..pours { beat(edit saved, "ed", "flo") }
  for _ in 0..2 { beat(edit saved, "gus", "hal") }
  expect rule_against(saved, drawing(saved, "ed", "flo", "Tulip"))
    == if pours == 1 { none } else { some("every draw is fair, and is final") }
}

test "of six, no pair is drawn while someone who has poured as little is in a duel" {
  var saved = drawn_ahead()
  beat(edit saved, "ed", "flo")
  expect rule_against(saved, drawing(saved, "ed", "flo", "Tulip"))
    == "every draw is fair, and is final"

  beat(edit saved, "ada", "ben")
  beat(edit saved, "cy", "di")
  expect rule_against(saved, drawing(saved, "ed", "flo", "Tulip")) is none
}

// ## The vote

test "a judge can only add their own vote" {
  expect rule_against(during(0), during(1), "jo") is none
  expect rule_against(during(0), during(1), each("kit", "hana")) is not none
  expect rule_against(during(0), during(2), "kit") is not none
  expect rule_against(during(1), during(0), each("jo", "hana")) is not none
  expect rule_against(march(), during(1)) == "a judge can only add their own vote"
  expect rule_against(
    Throwdown { ..during(0), judges: [] },
    Throwdown { ..during(1), judges: [] },
    "jo",
  ) is not none
}

test "a vote opens after the draw, and then stays open" {
  pouring = drawing(march(), "ada", "ben", "Heart")
  expect rule_against(pouring, during(0)) is none and rule_against(during(1), during(1)) is none
  expect rule_against(march(), during(0)) is not none
  expect rule_against(during(0), pouring, each("hana", "jo")) is not none

  // Other rules refuse these too.
  forfeited = Result { winner: "ada", loser: "ben", pattern: "Heart" }
  expect not rules.opens_vote_once(during(0), Throwdown { ..march(), results: [forfeited] })
  expect not rules.opens_vote_once(pouring, Throwdown {
    ..march(),
    results: [left_cup_wins("ben", "ada")],
  })

  expect not rules.adds_only_own_vote(pouring, during(1), "jo")
}

test "only the third judge can end a duel that's being judged" {
  forfeited = Result { winner: "ada", loser: "ben", pattern: "Heart" }
  judged = left_cup_wins("ben", "ada")
  expect rule_against(during(2), Throwdown { ..march(), results: [judged] }, "lou") is none
  expect rule_against(during(2), Throwdown { ..march(), results: [each(judged, forfeited)] })
    is not none
}

// ## The result

test "a result has the pattern that was drawn" {
  pattern: Pattern = each("Tulip", "Heart")
  over = Throwdown { ..march(), results: [Result { winner: "ada", loser: "ben", pattern }] }
  expect (rule_against(drawing(march(), "ada", "ben", "Tulip"), over) is none)
    == (pattern == "Tulip")
}

test "each duel costs exactly one life" {
  pouring = drawing(march(), "ada", "ben", "Heart")
  loss = Result { winner: "ada", loser: "ben", pattern: "Heart" }
  over = Throwdown { ..march(), results: [loss] }
  expect rule_against(pouring, over) is none
  expect rule_against(pouring, march()) is not none
  expect rule_against(pouring, Throwdown { ..march(), results: [loss, loss] }) is not none
  expect rule_against(pouring, Throwdown { ..march(), results: [Result { ..loss, loser: "cy" }] })
    is not none
  expect rule_against(pouring, Throwdown { ..march(), results: [Result { ..loss, winner: "cy" }] })
    is not none

  expect rule_against(march(), over) is not none and rule_against(over, march()) is not none
}

test "duels finish in the order that they were drawn" {
  ahead = drawn_ahead()
  [one, two] = ahead.duels else never
  over = Throwdown {
    ..ahead,
    duels: [two],
    results: [Result { winner: "ada", loser: "ben", pattern: "Heart" }],
  }

  expect rule_against(ahead, over) is none

  rule = "duels finish in order, and each costs exactly one life"
  expect rule_against(ahead, Throwdown { ..ahead, duels: [one] }) == rule
  expect rule_against(ahead, Throwdown { ..over, duels: [] }) == rule

  early = Result { winner: "cy", loser: "di", pattern: "Heart" }
  expect rule_against(ahead, Throwdown { ..over, results: [early] }) == rule
  expect rule_against(ahead, Throwdown { ..over, duels: [one], results: [early] }) is not none

  // The next duel's vote waits for the host.
  expect rule_against(ahead, Throwdown { ..over, votes: some([]) })
    == "a vote that has opened is left to the judges"
  expect rule_against(ahead, Throwdown { ..over, votes: during(1).votes })
    == "a judge can only add their own vote"
}

test "an earlier result isn't changed as a duel ends" {
  loss = Result { winner: "ada", loser: "ben", pattern: "Heart" }
  pouring = drawing(Throwdown { ..march(), results: [loss] }, "ada", "ben", "Heart")
  overturned = Result { ..loss, winner: "ben", loser: "ada" }
  expect rule_against(pouring, Throwdown { ..march(), results: [loss, loss] }) is none
  expect rule_against(pouring, Throwdown { ..march(), results: [overturned, loss] })
    == "duels finish in order, and each costs exactly one life"
}

test "nobody loses a fourth life" {
  var out = march()
  for _ in 0..3 { beat(edit out, "ada", "ben") }
  var overdrawn = copy out
  beat(edit overdrawn, "ada", "ben")
  expect rules.takes_no_fourth_life(march(), out)
  expect not rules.takes_no_fourth_life(out, each(overdrawn, drawing(out, "cy", "ben", "Tulip")))
}

// ## The sides

test "a duel has sides, and the winning cup's barista wins" {
  (winner, loser) = each(("ben", "ada"), ("ada", "ben"))
  over = Throwdown { ..march(), results: [left_cup_wins(winner, loser)] }
  expect (rule_against(during(2), over, "lou") is none) == (winner == "ben")

  rule = rule_against_edit(march(), "hana", :host, db => {
    db.throwdowns.put("march", drawing(march(), "ada", "ben", "Heart"))
    db.clear_cups("march")
  })

  expect rule == "a duel has sides, and the winning cup's barista wins"
}

test "a duel is decided by its own sides, and not the next one's" {
  (winner, loser) = each(("ben", "ada"), ("ada", "ben"))
  two = drawn_ahead().duels[1]
  voting = Throwdown { ..drawn_ahead(), votes: during(2).votes }
  over = Throwdown { ..voting, duels: [two], votes: none, results: [left_cup_wins(winner, loser)] }
  expect rules.follows_sides(voting, over, number => if number == 1 { :right } else { :left })
    == (winner == "ben")

  third = drawing(voting, "ed", "flo", "Heart")
  expect not rules.follows_sides(voting, third, number => if number < 3 { :left } else { none })
}

test "the cups don't change sides once a duel is drawn" {
  (number, rule) = (each(unnumbered, 1, 2), "the cups don't change sides once a duel is drawn")
  for (saved, drawn) in [(march(), 0), (during(1), 1)] {
    expect rule_against_edit(saved, "hana", :host, db => db.place_cups("march", number, :left))
      == if number > drawn { none } else { some(rule) }
  }
}

test "a duel that has sides of its own doesn't get those that an earlier release saved" {
  var db = State {}
  db.place_cups("march", unnumbered, :left)
  db.place_cups("march", 5, :right)
  expect db.first_cup("march", 4) == :left and db.first_cup("march", 5) == :right
}

test "a delete takes all of a throwdown's sides, and no other's" {
  var db = State {}
  for id in ["march", "march 2"] {
    for number in [unnumbered, 4, 5] { db.place_cups(id, number, :left) }
  }

  db.clear_cups("march")
  expect db.sides.size() == 3 and db.first_cup("march 2", 5) == :left
}
