// A throwdown that's ready for its first draw, and the steps by which every scene plays it. A scene
// writes out a call that has a step here only if someone else sends it, if it races another, if its
// whole reply is needed, or with a comment that says why.
import calls { Edit }
import server/scenarios { TestClient, anonymous }
import ../share/contest { Side }
import ./account { signed_in }
import ./ballot
import ./baristas
import ./board { Board }
import ./duels { Desk, Placing }
import ./panel
import ./patterns
import ./people { invited }
import ./standings { Standing }
import ./throwdown { Pattern, Profile }
import ./throwdowns { details_of }

const title = "March Throwdown"
pub const eight: [Str] = ["Ada", "Ben", "Cy", "Di", "Ed", "Flo", "Gus", "Hal"]

pub data Evening { id: Text, host: TestClient, judges: List<TestClient>, judge_ids: List<Text> }

pub fn Evening.prepare(names: [Str], judge_names: [Str] = ["jo", "kit", "lou"]) -> Evening {
  host = signed_in("admin")
  judges = judge_names.map(name => invited(name))
  judge_ids = judges.map(it => it.1)
  Evening { id: create(host), host, judges: judges.map(it => it.0), judge_ids }.lined_up(names)
}

// A new throwdown, with the same host and judges.
pub fn Evening.another(self, names: [Str]) -> Evening {
  Evening { ..self, id: create(@host) }.lined_up(names)
}

fn create(host: TestClient) -> Text { host.send(Server.throwdowns.create(details_of(title))) }

fn Evening.lined_up(take self, names: [Str]) -> Evening {
  for name in names { @sign_up(name) }
  for judge_id in @judge_ids { @seat(judge_id) }
  self
}

pub fn Evening.address(self, screen: Str) -> Text { "/throwdowns/{@id}/{screen}" }

// ## Looking

pub fn Evening.board(self) -> Board { anonymous().send(Server.board.now(@id)) }
pub fn Evening.desk(self) -> Desk { @host.send(Server.duels.desk(@id)) }

pub fn Evening.row_of(self, name: Str) -> Standing {
  @board().standings.first_where(row => row.name == name) else panic("nobody has that name")
}

pub fn Evening.total_lives(self) -> Int { @board().standings.sum(row => row.lives) }

// The names in an unfinished duel, in alphabetical order.
pub fn Evening.pair(self, number: Int) -> List<Text> {
  duel = @board().duels.first_where(it => it.number == number) else panic("that duel isn't on")
  duel.baristas.map(row => row.name).sorted()
}

pub fn Evening.placing(self) -> Placing { @desk().placing else panic("no duel is on") }

// The side on which the desk tells the host to put this barista's cup.
pub fn Evening.cup_of(self, name: Str) -> Side {
  placing = @placing()
  expect name == placing.left or name == placing.right
  if name == placing.left { :left } else { :right }
}

// ## Baristas

pub fn Evening.sign_up(self, name: Str, cafe: Str = "") {
  @host.send(Server.baristas.sign_up(@id, Profile { name, cafe }))
}

pub fn Evening.change_profile(self, name: Str, profile: Profile) {
  row = @row_of(name)
  change = Edit.of(Profile { name, cafe: row.cafe }, profile)
  saved = @host.send(Server.baristas.rename(@id, row.id, change))
  expect saved == profile
}

pub fn Evening.rename(self, name: Str, new_name: Str) {
  @change_profile(name, Profile { name: new_name, cafe: @row_of(name).cafe })
}

pub fn Evening.remove(self, name: Str) { @host.send(Server.baristas.remove(@id, @row_of(name).id)) }

// The host hasn't been warned that this would leave a champion.
pub fn Evening.withdraw(self, name: Str) {
  @host.send(Server.baristas.withdraw(@id, @row_of(name).id, false))
}

pub fn Evening.bring_back(self, name: Str) {
  @host.send(Server.baristas.bring_back(@id, @row_of(name).id))
}

// ## The rest of the line-up

pub fn Evening.retitle(self, new_title: Str) {
  _ = @host.send(Server.throwdowns.update(@id, Edit.of(details_of(title), details_of(new_title))))
}

pub fn Evening.seat(self, judge_id: Str) { @host.send(Server.panel.seat(@id, judge_id)) }
pub fn Evening.unseat(self, judge_id: Str) { @host.send(Server.panel.unseat(@id, judge_id)) }

pub fn Evening.patterns(self) -> List<Pattern> { @host.send(Server.patterns.list(@id)) }
pub fn Evening.add_pattern(self, pattern: Str) { @host.send(Server.patterns.add(@id, pattern)) }

pub fn Evening.remove_pattern(self, pattern: Str) {
  @host.send(Server.patterns.remove(@id, pattern))
}

// Leaves just these on the list.
pub fn Evening.set_patterns(self, wanted: [Str]) {
  for pattern in @patterns() { @remove_pattern(pattern) }
  for pattern in wanted { @add_pattern(pattern) }
}

// ## Duels

pub fn Evening.draw(self, number: Int) { @host.send(Server.duels.draw(@id, number)) }
pub fn Evening.open(self, number: Int) { @host.send(Server.duels.open_voting(@id, number)) }

pub fn Evening.draw_and_open(self, number: Int = 1) {
  @draw(number)
  @open(number)
}

pub fn Evening.forfeit(self, number: Int, name: Str) {
  @host.send(Server.duels.forfeit(@id, number, @row_of(name).id))
}

pub fn Evening.vote_as(self, judge: TestClient, number: Int, cup: Side) {
  judge.send(Server.ballot.vote(@id, number, cup))
}

// The first judge chooses the first of these cups, and so on.
pub fn Evening.vote(self, number: Int, cups: [Side]) {
  for i, cup in cups { @vote_as(@judges[i], number, cup) }
}

// Each judge chooses the cup of the barista who is named for them.
pub fn Evening.vote_for(self, number: Int, choices: [Str]) {
  @vote(number, choices.map(name => @cup_of(name)))
}

pub fn Evening.judge(self, number: Int, choices: [Str]) {
  @open(number)
  @vote_for(number, choices)
}

// Plays a duel, which the name that's earlier in the alphabet wins. The second judge disagrees.
pub fn Evening.play_duel(self, number: Int) {
  @draw_and_open(number)
  winning_cup = @cup_of(@pair(number)[0])
  @vote(number, [winning_cup, winning_cup.other(), winning_cup])
}

// Plays the next duel. `name` loses it if they're drawn, and otherwise whoever has more lives does.
pub fn Evening.play_against(self, name: Str, is_judged: Bool = false) {
  number = (@board().latest?.number else 0) + 1
  @draw(number)
  loser = @board().duels[0].baristas.max_by(row => (row.name == name, row.lives))?.name else never
  if is_judged {
    @open(number)
    winning_cup = @cup_of(loser).other()
    @vote(number, [winning_cup, winning_cup, winning_cup])
  } else {
    @forfeit(number, loser)
  }
}

pub fn Evening.knock_out(self, name: Str, is_judged: Bool = false) {
  while @row_of(name).lives > 0 { @play_against(name, is_judged) }
}
