// A plain tally of one throwdown, written from README.md and NOTES.md alone. The server is sent
// random requests, most of them at the wrong moment, and has to refuse just the ones that the tally
// does.
import calls { Edit }
import random
import server/scenarios { anonymous, kill, start }
import ../share/contest { Side }
import ./ballot
import ./baristas
import ./board
import ./duels { Placing }
import ./evening { Evening }
import ./main { play }
import ./panel
import ./patterns
import ./people { invited }
import ./throwdown { Profile }

// A barista is known by their name, and a judge by their place in `Evening.judges`.
type Request =
  | sign_up(Text)
  | change_cafe(Text)
  | rename(Text, to: Text)
  | remove(Text)
  | withdraw(Text, was_warned: Bool)
  | bring_back(Text)
  | add_pattern(Text)
  | remove_pattern(Text)
  | seat(Int)
  | unseat(Int)
  | draw
  | open_voting
  | vote(Int, Side)
  | forfeit(Text)

data Entrant {
  name: Text,
  owns: List<Text> = [],  // every name that they've had since they were first drawn
  lives: Int = 3,
  poured: List<Text> = [],
  votes_for: Int = 0,
  votes_against: Int = 0,
  is_withdrawn: Bool = false,
  knockouts_seen: Int = 0,  // how many there had been when they withdrew
  place: Int? = none,       // the one that they were given as they were knocked out
}

data Win { winner: Text, loser: Text, pattern: Text }

data Bout {
  left: Text,
  right: Text,
  pattern: Text,
  is_placed: Bool = false,  // Until it's the oldest, `left` and `right` may be either way round.
  is_open: Bool = false,
  votes: Map<Int, Side> = Map(),
}

data Tally {
  entrants: List<Entrant>,
  patterns: List<Text> = ["heart", "tulip", "rosetta"],  // in lower case, as everywhere here
  panel: List<Int> = [0, 1, 2],
  bouts: List<Bout> = [],  // unfinished, oldest first
  results: List<Win> = [],
}

fn Tally.entrant(self, name: Str) -> Entrant? { @entrants.first_where(it => it.name == name) }

fn Tally.still_in(self) -> List<Entrant> {
  @entrants.filter(it => it.lives > 0 and not it.is_withdrawn)
}

fn Tally.knockouts(self) -> Int { @entrants.count(it => it.lives == 0) }
fn Tally.is_won(self) -> Bool { not @results.is_empty() and @still_in().size == 1 }
fn Bout.has(self, name: Str) -> Bool { @left == name or @right == name }
fn Tally.is_pouring(self, name: Str) -> Bool { @bouts.any(bout => bout.has(name)) }
fn Tally.has_voted(self, judge: Int) -> Bool { @bouts.first()?.votes.has(judge) == true }
fn Tally.waiting(self) -> List<Entrant> { @still_in().filter(it => not @is_pouring(it.name)) }

fn Tally.owed(self) -> List<Text> {
  most_poured = @waiting().map(it => it.poured.size).sorted().get(1) else return []
  @still_in()
    .filter(it => @is_pouring(it.name) and it.poured.size + 1 < most_poured)
    .map(it => it.name)
}

fn Tally.has_to_mix(self) -> Bool {
  new_pair = @waiting().map(it => it.poured.size).sorted()
  [4, 6].has(@still_in().size) and new_pair.size >= 2 and @entrants.any(it => {
    @is_pouring(it.name) and new_pair[..2].any(poured => it.poured.size + 1 <= poured)
  })
}

fn Tally.label(self, position: Int) -> Str {
  if @bouts[position].is_open { return "With the judges" }
  if @bouts[..position].all(bout => bout.is_open) { "At the machine" } else { "Up next" }
}

fn Tally.is_runner_up(self, name: Str) -> Bool {
  not @results.is_empty() and @still_in().size == 2 and @still_in().any(it => it.name == name)
}

fn Tally.is_free(self, name: Str, asker: Str = "") -> Bool {
  @entrants.all(it => {
    it.name == asker
      or (it.owns + [copy it.name]).all(taken => not taken.equals_no_case_ascii(name))
  })
}

fn Tally.may_come_or_go(self, name: Str) -> Bool {
  not @is_won() and not @is_pouring(name) and (@entrant(name)?.lives else 0) > 0
}

fn Tally.is_too_late(self, entrant: Entrant) -> Bool {
  entrant.is_withdrawn and @knockouts() > entrant.knockouts_seen
}

fn Tally.allows(self, request: Request) -> Bool {
  match request {
    :sign_up(name) => not @is_won() and @entrants.all(it => it.lives > 0) and @is_free(name)
    :rename(name, new_name) => @entrant(name) is not none
      and (new_name == name or (not @is_pouring(name) and @is_free(new_name, asker: name)))
    :change_cafe(name) => @entrant(name) is not none
    :remove(name) => not @is_won()
      and not @is_pouring(name)
      and not @is_runner_up(name)
      and @entrant(name)?.poured.is_empty() != false
    :withdraw(name, was_warned) => @may_come_or_go(name) and (was_warned or not @is_runner_up(name))
    :bring_back(name) => @may_come_or_go(name) and not @is_too_late(@entrant(name) else never)
    :add_pattern(pattern) => not @patterns.has(pattern.lower_ascii())
    :remove_pattern(_) => true
    :seat(judge) => @panel.has(judge) or @panel.size < 3
    :unseat(judge) => not @has_voted(judge)
    :draw => @bouts.size < 3
      and @waiting().size >= 2
      and @owed().is_empty()
      and not @has_to_mix()
      and @patterns.size >= 1
      and @panel.size == 3
    :open_voting => not @bouts.is_empty()
    :vote(judge, _) =>
      @bouts.first()?.is_open == true and @panel.has(judge) and not @has_voted(judge)
    :forfeit(name) => @bouts.first() is some(bout) and bout.has(name) and not bout.is_open
  }
}

// Follows a request that went through. It only asks the server for a draw, and for its sides.
fn Tally.follow(edit self, request: Request, evening: Evening) {
  match request {
    :sign_up(name) => @entrants.push(Entrant { name })
    :change_cafe(_) => {}
    :rename(name, new_name) => @rename(name, new_name)
    :remove(name) => @entrants.retain(it => it.name != name)
    :withdraw(name, _) | :bring_back(name) => {
      knockouts = @knockouts()
      for edit entrant in @entrants {
        if entrant.name != name { continue }
        if not entrant.is_withdrawn { entrant.knockouts_seen = knockouts }
        entrant.is_withdrawn = request is :withdraw(_, _)
      }
    }
    :add_pattern(pattern) => @patterns.push(pattern.lower_ascii())
    :remove_pattern(pattern) => @patterns.retain(it => it != pattern.lower_ascii())
    :seat(judge) => if not @panel.has(judge) { @panel.push(judge) }
    :unseat(judge) => @panel.retain(it => it != judge)
    :draw => {
      drawn = evening.board().duels[@bouts.size]
      [left, right] = drawn.baristas.map(row => row.name) else never
      bout = Bout { left, right, pattern: drawn.pattern.lower_ascii() }
      @expect_fair(bout)
      @bouts.push(bout)
      for edit entrant in @entrants {
        if entrant.name == bout.left or entrant.name == bout.right {
          entrant.owns.push(entrant.name)
        }
      }
    }
    :open_voting => @bouts[0].is_open = true
    :vote(judge, cup) => {
      @bouts[0].votes[judge] = cup
      bout = copy @bouts[0]
      for_left = bout.votes.count((_, chosen) => chosen is :left)
      if bout.votes.size == 3 {
        @end_bout(if for_left >= 2 { bout.right } else { bout.left })
      }
    }
    :forfeit(name) => @end_bout(name)
  }

  if @bouts.first()?.is_placed == false {
    Placing { left, right } = evening.placing()
    expect left != right and @bouts[0].has(left) and @bouts[0].has(right)
    @bouts[0] = Bout { ..@bouts[0], left, right, is_placed: true }
  }
}

fn Tally.rename(edit self, name: Str, new_name: Str) {
  for edit entrant in @entrants {
    if entrant.name != name { continue }
    entrant.name = new_name
    if not entrant.owns.is_empty() { entrant.owns.push(new_name) }
  }

  for edit win in @results {
    if win.winner == name { win.winner = new_name }
    if win.loser == name { win.loser = new_name }
  }
}

fn Tally.expect_fair(self, bout: Bout) {
  pair = @waiting().filter(it => bout.has(it.name))
  expect pair.map(it => it.poured.size).sorted()
    == @waiting().map(it => it.poured.size).sorted()[..2]

  poured = pair.flat_map(it => it.poured)
  fewest = @patterns.map(pattern => poured.count(it => it == pattern)).min()
  expect @patterns.has(bout.pattern) and poured.count(it => it == bout.pattern) == fewest
}

fn Tally.end_bout(edit self, loser: Str) {
  bout = @bouts.remove(0)
  winner = if loser == bout.left { bout.right } else { bout.left }
  @results.push(Win { winner, loser, pattern: bout.pattern })
  last_place = @still_in().size
  for edit entrant in @entrants {
    if entrant.name == winner or entrant.name == loser { entrant.poured.push(bout.pattern) }
    for _, cup in bout.votes {
      chosen = if cup is :left { bout.left } else { bout.right }
      if entrant.name == chosen { entrant.votes_for += 1 }
      if entrant.name != chosen and bout.has(entrant.name) { entrant.votes_against += 1 }
    }

    if entrant.name == loser { entrant.lives -= 1 }
    if entrant.name == loser and entrant.lives == 0 { entrant.place = last_place }
  }
}

fn Tally.expect_shown(self, evening: Evening) {
  shown = evening.board()
  expect shown.standings
      .map(row => (row.name, row.lives, row.pours, row.status is :withdrawn))
      .sorted()
    == @entrants.map(it => (it.name, it.lives, it.poured.size, it.is_withdrawn)).sorted()
  expect shown.standings.map(row => (row.name, row.total.received, row.total.cast)).sorted()
    == @entrants.map(it => (it.name, it.votes_for, it.votes_for + it.votes_against)).sorted()
  expect shown.standings.any(row => row.status is :champion) == @is_won()
  expect shown.judges.map(judge => (judge.id, judge.has_voted))
    == @panel.map(judge => (evening.judge_ids[judge], @has_voted(judge)))
  expect shown.duels.size == @bouts.size
  for i, bout in @bouts {
    duel = shown.duels[i]
    expect (duel.number, duel.pattern.lower_ascii()) == (@results.size + 1 + i, bout.pattern)
    expect duel.phase.label == @label(i) and duel.baristas.size == 2
    expect duel.baristas.all(row => bout.has(row.name) and row.status == :dueling(duel.phase))
  }

  desk = evening.desk()
  expect desk.placing == @bouts.first().map(bout => Placing { left: bout.left, right: bout.right })
  expect (desk.missing + desk.reasons_to_wait).is_empty() == @allows(:draw)
  expect @owed().all(name => desk.reasons_to_wait.any(reason => reason.contains(name)))
  expect desk.reasons_to_wait.any(reason => reason.contains("mix the pairs"))
    == (@has_to_mix() and @bouts.size < 3 and @owed().is_empty())

  // The harm to avoid: someone who is out drops below the place that they earned.
  for row in shown.standings {
    if @entrant(row.name)?.place is some(earned) {
      expect row.place is some(place) and place <= earned
    }
  }

  outcomes = anonymous().send(Server.board.results(evening.id)).reversed()
  expect outcomes.map(it => Win {
    winner: it.winner,
    loser: it.loser,
    pattern: it.pattern.lower_ascii(),
  }) == @results
}

// `number` is that of the duel on the sender's screen. The calls are written out, since they may
// name a barista who isn't there, which an Evening's steps don't allow.
fn send(evening: Evening, request: Request, number: Int) {
  (host, id) = (evening.host, evening.id)
  match request {
    :sign_up(name) => host.send(Server.baristas.sign_up(id, Profile { name }))
    :change_cafe(name) => save_profile(evening, name, Profile { name, cafe: "Kiln {number}" })
    :rename(name, new_name) => save_profile(evening, name, Profile { name: new_name })
    :remove(name) => host.send(Server.baristas.remove(id, id_of(evening, name)))
    :withdraw(name, warned) => host.send(Server.baristas.withdraw(id, id_of(evening, name), warned))
    :bring_back(name) => host.send(Server.baristas.bring_back(id, id_of(evening, name)))
    :add_pattern(pattern) => host.send(Server.patterns.add(id, pattern))
    :remove_pattern(pattern) => for listed in host.send(Server.patterns.list(id)) {
      if listed.equals_no_case_ascii(pattern) { host.send(Server.patterns.remove(id, listed)) }
    }
    :seat(judge) => host.send(Server.panel.seat(id, evening.judge_ids[judge]))
    :unseat(judge) => host.send(Server.panel.unseat(id, evening.judge_ids[judge]))
    :draw => host.send(Server.duels.draw(id, number))
    :open_voting => host.send(Server.duels.open_voting(id, number))
    :vote(judge, cup) => evening.judges[judge].send(Server.ballot.vote(id, number, cup))
    :forfeit(name) => host.send(Server.duels.forfeit(id, number, id_of(evening, name)))
  }
}

fn save_profile(evening: Evening, name: Str, profile: Profile) {
  (host, id) = (evening.host, evening.id)
  listed = host.send(Server.baristas.list(id)).all.first_where(it => it.profile.name == name)
  change = Edit.of(listed?.profile else Profile { name }, profile)
  _ = host.send(Server.baristas.rename(id, id_of(evening, name), change))
}

fn id_of(evening: Evening, name: Str) -> Text {
  evening.board().standings.first_where(row => row.name == name)?.id else "nobody"
}

// A broken rule or a panic is a 500, which doesn't count as a refusal.
fn goes_through(evening: Evening, request: Request, number: Int) -> Bool {
  send(evening, request, number) catch refusal {
    expect refusal.kind is :invalid | :forbidden | :not_found
    return false
  }

  true
}

fn any_name(edit rng: random.Rng) -> Text {
  name: Text = ["Ada", "Ben", "Cy", "Di", "Ed", "Flo", "Gus"][rng.below(7)]
  if rng.chance(0.2) { name.upper_ascii() } else { name }
}

// Most requests are about the duel, so that a run gets as far as knockouts and a champion.
fn any_request(edit rng: random.Rng, tally: Tally) -> Request {
  new_name = any_name(edit rng)
  name = tally.entrants.get(rng.below(tally.entrants.size + 1))?.name else any_name(edit rng)
  pattern: Text = ["Heart", "HEART", "Tulip", "tulip", "Rosetta"][rng.below(5)]
  judge = rng.below(4)
  match rng.below(44) {
    0..=1 => :sign_up(new_name)
    2 => :change_cafe(name)
    3 => :remove(name)
    4 => :withdraw(name, rng.chance(0.3))
    5..=6 => :bring_back(name)
    7..=8 => :add_pattern(pattern)
    9 => :remove_pattern(pattern)
    10..=13 => :seat(judge)
    14 => :unseat(judge)
    15..=19 => :draw
    20..=22 => :open_voting
    23..=26 => :forfeit(name)
    27..=30 => :rename(name, new_name)
    else => :vote(judge, if rng.chance(0.5) { :left } else { :right })
  }
}

fn compare_with_tally(names: [Str], seed: Int, steps: Int) {
  play(() => {
    var evening = Evening.prepare(names), rng = random.new(seed)
    (substitute, substitute_id) = invited("max")
    evening.judges.push(substitute)
    evening.judge_ids.push(substitute_id)

    var tally = Tally { entrants: names.map(name => Entrant { name }) }
    for step in 1..=steps {
      request = any_request(edit rng, tally)
      number = tally.results.size + 1 + if request is :draw { tally.bouts.size } else { 0 }
      if request is :draw | :open_voting | :vote(_, _) | :forfeit(_) and rng.chance(0.1) {
        expect not goes_through(evening, request, number + [-1, 1, 2][rng.below(3)])
      } else {
        is_allowed = tally.allows(request)
        expect (request, goes_through(evening, request, number)) == (request, is_allowed)
        if is_allowed { tally.follow(request, evening) }
      }

      if step % 100 == 0 {
        kill()
        start([])
      }

      tally.expect_shown(evening)
    }
  })
}

test "the server agrees with a plain tally, whatever it's asked and when" (seed: Int)
    with scenarios {
  set_time_limit(5m)
  compare_with_tally(["Ada", "Ben", "Cy"], seed, 600)
}

test "it agrees too with enough baristas for three duels at once" (seed: Int) with scenarios {
  set_time_limit(5m)
  compare_with_tally(["Ada", "Ben", "Cy", "Hal", "Ivy", "Jay"], seed, 400)
}
