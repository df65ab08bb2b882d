// The lives that each barista has left.
import icons { Icon }
import ../../share/contest { starting_lives }
import ../../src/standings { Standing, Status, VoteTotal }

pub fn lives_text(lives: Int) -> Text { "{lives.with_noun("life", "lives")} left" }

// This is none until one of the barista's duels has been judged.
pub fn total_text(total: VoteTotal) -> Text? {
  if total.cast == 0 { none } else { "{total.received} of {total.cast} votes" }
}

pub view Lives(left: Int) {
  <span class="lives" role="img" aria-label={lives_text(left)}>
    for life in 0..starting_lives {
      <span class="life" class.lost={life >= left}><Icon name={icons.heart}/></span>
    }
  </span>
}

pub view LivesWall(standings: List<Standing>, shows_totals: Bool = true) {
  live still_in = standings.count(row => row.status is not :out and row.status is not :withdrawn)

  if not standings.is_empty() {
    <div class="wall">
      <h2>"Lives remaining " <small>"{@still_in} of {standings.size} still in"</small></h2>
      <ol>
        for row in standings { <BaristaTile row={row} shows_total={shows_totals}/> }
      </ol>
    </div>
  }
}

view BaristaTile(row: Standing, shows_total: Bool) {
  <li class="tile is-{class_of(row.status)}">
    <strong>{row.name}</strong>
    <Lives left={row.lives}/>
    <small class="cafe">{row.cafe}</small>
    if shows_total and total_text(row.total) is some(total) { <small class="total">{total}</small> }
    <small class="doing">
      match row.status {
        :waiting => if row.pours == 0 { "Yet to pour" } else { "Won {row.wins} of {row.pours}" }
        :dueling(phase) => "{phase.label}"
        :champion => "Champion"
        :withdrawn => "Withdrawn"
        :out => if row.place is some(place) { "Out, {ordinal(place)} place" }
      }
    </small>
  </li>
}

table class_of(status: Status) -> Literal {
  :waiting               => "waiting"
  :dueling(:with_judges) => "with_judges"
  :dueling(:at_machine)  => "at_machine"
  :dueling(:up_next)     => "up_next"
  :champion              => "champion"
  :withdrawn             => "withdrawn"
  :out                   => "out"
}

fn ordinal(number: Int) -> Text {
  ending = match (number % 100, number % 10) {
    (11..=13, _) => "th"
    (_, 1) => "st"
    (_, 2) => "nd"
    (_, 3) => "rd"
    else => "th"
  }

  "{number}{ending}"
}

expect [1, 2, 3, 4, 11, 13, 22, 111].map(ordinal).join(" ")
  == "1st 2nd 3rd 4th 11th 13th 22nd 111th"
