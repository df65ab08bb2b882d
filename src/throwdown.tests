import time

// A throwdown hosted by Hana, in which each barista's id is their name.
pub fn contest_of(names: [Str]) -> Throwdown {
  date = time.Date.parse("2027-03-01") else panic("that's a date")
  var throwdown = Throwdown { details: Details { title: "March", date }, hosts: ["hana"] }
  for name in names {
    throwdown.baristas[name] = Barista { profile: Profile { name } }
  }

  throwdown
}

pub fn beat(edit throwdown: Throwdown, winner: Str, loser: Str, pattern: Str = "Heart") {
  throwdown.results.push(Result { winner, loser, pattern })
}

test "lives, pours, attempts and meetings are counted from the results" {
  var throwdown = contest_of(["ada", "ben", "cy"])
  beat(edit throwdown, "ada", "ben", "Heart")
  beat(edit throwdown, "cy", "ben", "Heart")
  beat(edit throwdown, "ben", "ada", "Tulip")

  expect ["ada", "ben", "cy"].map(id => throwdown.lives(id)) == [2, 1, 3]
  expect ["ada", "ben", "cy"].map(id => throwdown.pours(id)) == [2, 3, 1]
  expect ["ada", "ben", "cy"].map(id => throwdown.attempts(id, "Heart")) == [1, 2, 1]
  expect throwdown.meetings("ada", "ben") == 2 and throwdown.meetings("ada", "cy") == 0
}

test "the champion is the last one standing, once there has been a duel" {
  expect contest_of(["ada"]).champion() is none

  var throwdown = contest_of(["ada", "ben"])
  for _ in 0..3 {
    expect throwdown.champion() is none
    beat(edit throwdown, "ben", "ada")
  }

  expect throwdown.champion() == "ben"
}

test "at most three duels are unfinished, with nobody in two" {
  [a, b, c, d] = ["a", "b", "c", "d"].map(it => Duel {
    first: "{it}1",
    second: "{it}2",
    pattern: "Heart",
  }) else never

  expect Queue.of([a, b, c]) is not none
  expect Queue.of([a, b, c, d]) is none

  again = each("a1", "a2", "b1", "b2")
  expect Queue.of([a, b, each(Duel { ..c, first: again }, Duel { ..c, second: again })]) is none
}
