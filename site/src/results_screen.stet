// Every duel so far, with how each judge voted.
import fields
import extra/data_table
import ../../share/contest { Side }
import ../../src/board { Outcome }
import ./latte { Latte }
import ./lives { Lives }
import ./throwdown_layout { ThrowdownLayout }

data ResultRow {
  number: Int,
  pattern: Text,
  winner: Text,
  loser: Text,
  lives_left: Int,
  score: Text = "Forfeit",
  verdict: Text = "",
  for_left: List<Text> = [],  // the names of the judges who chose each cup
  for_right: List<Text> = [],
}

ResultRow is fields.Fields

fn ResultRow.new(outcome: Outcome) -> ResultRow {
  Outcome { number, pattern, winner, loser, lives_left, reveal: shown } = outcome
  row = ResultRow { number, pattern, winner, loser, lives_left }
  card = shown else return row
  against = card.votes.count(vote => vote.cup != card.winning_cup)
  ResultRow {
    ..row,
    score: "{card.votes.size - against}–{against}",
    verdict: "The {card.winning_cup.name} cup",
    for_left: card.votes.filter(vote => vote.cup is :left).map(vote => vote.judge),
    for_right: card.votes.filter(vote => vote.cup is :right).map(vote => vote.judge),
  }
}

view ResultsScreen(id: Text) at "/throwdowns/{id}/results" in ThrowdownLayout {
  live outcomes = await Server.board.results(id)
  live columns = [
    data_table.column("number", "Duel", width: 90),
    data_table.column("pattern", "Pattern", filter: true),
    data_table.column("winner", "Winner"),
    data_table.column("loser", "Lost a life"),
    data_table.column("score", "Judges", cell_class: "wrap", also_shows: [
      "verdict", "for_left", "for_right",
    ]),
  ]
  live table = data_table.table(
    @outcomes.map(outcome => ResultRow(outcome)),
    row => "{row.number}",
    @columns,
    default_sort: "-number",
  )

  <data_table.DataTable table={@table} label="Results" empty="No duel has been decided yet.">
    view cell(row, field) { <ResultCell row={row} field={field}/> }
  </data_table.DataTable>
}

view ResultCell(row: ResultRow, field: Str) {
  <div class="cell">
    match field {
      "number" => "Duel {row.number}"
      "pattern" => { <Latte pattern={row.pattern}/> {row.pattern} }
      "winner" => <strong>{row.winner}</strong>
      "loser" => { {row.loser} <Lives left={row.lives_left}/> }
      else => <div class="votes">
        <div><strong>{row.score}</strong> " " <small class="muted">{row.verdict}</small></div>
        <Voters cup={:left} judges={row.for_left}/>
        <Voters cup={:right} judges={row.for_right}/>
      </div>
    }
  </div>
}

// A judge chooses their own name, so each is kept from changing the direction of the rest.
view Voters(cup: Side, judges: List<Text>) {
  if not judges.is_empty() {
    <div class="for-{cup.name}">
      <span class="muted">
        if cup is :left { "Left: " } else { "Right: " }
      </span>
      for i, judge in judges key i {
        if i > 0 { ", " }
        <bdi>{judge}</bdi>
      }
    </div>
  }
}
