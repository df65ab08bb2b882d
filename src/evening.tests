// A throwdown that's ready for its first draw, for scenes to play through.
import server/scenarios { TestClient, anonymous }
import ../share/contest { Side }
import ./account { signed_in }
import ./ballot
import ./baristas
import ./board { Board }
import ./duels { Placing }
import ./panel
import ./people { invited }
import ./standings { Standing }
import ./throwdown { Profile }
import ./throwdowns { details_of }

pub const eight: [Str] = ["Ada", "Ben", "Cy", "Di", "Ed", "Flo", "Gus", "Hal"]

pub data Evening { id: Text, host: TestClient, judges: List<TestClient>, judge_ids: List<Text> }

pub fn Evening.prepare(names: [Str], judge_names: [Str] = ["jo", "kit", "lou"]) -> Evening {
  host = signed_in("admin")
  judges = judge_names.map(name => invited(name))
  judge_ids = judges.map(it => it.1)
  Evening { id: set_up(host, names, judge_ids), host, judges: judges.map(it => it.0), judge_ids }
}

// A new throwdown, with the same host and judges.
pub fn Evening.another(self, names: [Str]) -> Evening {
  Evening { ..self, id: set_up(@host, names, @judge_ids) }
}

fn set_up(host: TestClient, names: [Str], judge_ids: [Text]) -> Text {
  id = host.send(Server.throwdowns.create(details_of("March Throwdown")))
  for name in names { host.send(Server.baristas.sign_up(id, Profile { name })) }
  for judge_id in judge_ids { host.send(Server.panel.seat(id, judge_id)) }
  id
}

pub fn Evening.address(self, screen: Str) -> Text { "/throwdowns/{@id}/{screen}" }

pub fn Evening.draw(self, number: Int) { @host.send(Server.duels.draw(@id, number)) }
pub fn Evening.open(self, number: Int) { @host.send(Server.duels.open_voting(@id, number)) }

pub fn Evening.draw_and_open(self, number: Int = 1) {
  @draw(number)
  @open(number)
}

pub fn Evening.forfeit(self, number: Int, name: Str) {
  @host.send(Server.duels.forfeit(@id, number, @row_of(name).id))
}

pub fn Evening.board(self) -> Board { anonymous().send(Server.board.now(@id)) }

pub fn Evening.row_of(self, name: Str) -> Standing {
  @board().standings.first_where(row => row.name == name) else panic("nobody has that name")
}

// The names in an unfinished duel, in alphabetical order.
pub fn Evening.pair(self, number: Int) -> List<Text> {
  duel = @board().duels.first_where(it => it.number == number) else panic("that duel isn't on")
  duel.baristas.map(row => row.name).sorted()
}

pub fn Evening.placing(self) -> Placing {
  @host.send(Server.duels.desk(@id)).placing else panic("no duel is on")
}

pub fn Evening.vote(self, number: Int, cups: [Side]) {
  for i, cup in cups { @judges[i].send(Server.ballot.vote(@id, number, cup)) }
}

// Opens the vote. Each judge then chooses the cup of the barista who is named for them.
pub fn Evening.judge(self, number: Int, choices: [Str]) {
  @open(number)
  left = @placing().left
  @vote(number, choices.map(name => if name == left { Side.left } else { Side.right }))
}

// Plays a duel, which the name that's earlier in the alphabet wins. The second judge disagrees.
pub fn Evening.play_duel(self, number: Int) {
  @draw_and_open(number)
  placing = @placing()
  winning_cup: Side = if placing.left < placing.right { :left } else { :right }
  @vote(number, [winning_cup, winning_cup.other(), winning_cup])
}
