// How each barista is doing, as spectators see it.
import ./throwdown { Throwdown }

pub type Status = waiting | at_machine | champion | withdrawn | out

pub data Standing {
  key id: Text,
  name: Text,
  cafe: Text,
  lives: Int,
  pours: Int,
  wins: Int,
  status: Status,
  place: Int?,  // for the champion, and those who are out
}

// Those with most lives come first, in the order that they signed up. Next are those who have
// withdrawn, and then those who are out, by how long they lasted.
pub fn of(throwdown: Throwdown) -> List<Standing> {
  (knocked_out, still_in, champion) =
    (knockouts(throwdown), throwdown.standing().size, throwdown.champion())
  rows = throwdown.baristas.map((id, barista) => Standing {
    id,
    name: barista.profile.name,
    cafe: barista.profile.cafe,
    lives: throwdown.lives(id),
    pours: throwdown.pours(id),
    wins: throwdown.results.count(past => past.winner == id),
    status: status_of(throwdown, id, is_champion: champion == id),
    place: if champion == id { 1 } else { knocked_out.find(id).map(later => still_in + later + 1) },
  })

  rows.sorted_by(
    row => (row.status is :out, row.status is :withdrawn, -row.lives, row.place else 0)
  )
}

// The ids of those who are out, with the latest first.
fn knockouts(throwdown: Throwdown) -> List<Text> {
  var ids = List<Text>()
  for past in reverse throwdown.results {
    if throwdown.lives(past.loser) <= 0 and not ids.has(past.loser) { ids.push(past.loser) }
  }

  ids
}

fn status_of(throwdown: Throwdown, id: Str, is_champion: Bool) -> Status {
  if is_champion { return :champion }
  if throwdown.lives(id) <= 0 { return :out }
  if throwdown.is_at_machine(id) { return :at_machine }
  if throwdown.is_standing(id) { :waiting } else { :withdrawn }
}
