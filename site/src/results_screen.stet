// Every duel so far, with how each judge voted.
import fields
import locale
import extra/data_table
import ../../src/board { Outcome }
import ./latte { Latte }
import ./lives { Lives }
import ./throwdown_layout { ThrowdownLayout }

data ResultRow {
  number: Int,
  pattern: Text,
  winner: Text,
  loser: Text,
  lives_left: Int,
  score: Text,
  detail: Text,
}

ResultRow is fields.Fields

fn ResultRow.new(outcome: Outcome) -> ResultRow {
  Outcome { number, pattern, winner, loser, lives_left, reveal: shown } = outcome
  row = ResultRow { number, pattern, winner, loser, lives_left, score: "Forfeit", detail: "" }
  card = shown else return row
  against = card.votes.filter(vote => vote.cup != card.winning_cup).map(vote => vote.judge)
  verdict = if against.is_empty() { "unanimous" } else { "{locale.list(against)} disagreed" }
  ResultRow {
    ..row,
    score: "{card.votes.size - against.size}–{against.size}",
    detail: "The {card.winning_cup.name} cup, {verdict}",
  }
}

view ResultsScreen(id: Text) at "/throwdowns/{id}/results" in ThrowdownLayout {
  live outcomes = await Server.board.results(id)
  live columns = [
    data_table.column("number", "Duel", width: 90),
    data_table.column("pattern", "Pattern", filter: true),
    data_table.column("winner", "Winner"),
    data_table.column("loser", "Lost a life"),
    data_table.column("score", "Judges", also_shows: ["detail"]),
  ]
  live table = data_table.table(
    @outcomes.map(outcome => ResultRow(outcome)),
    row => "{row.number}",
    @columns,
    default_sort: "-number",
  )

  <data_table.DataTable table={@table} label="Results" empty="No duel has been decided yet.">
    view cell(row, field) { <ResultCell row={row} field={field}/> }
  </data_table.DataTable>
}

view ResultCell(row: ResultRow, field: Str) {
  <span class="cell">
    match field {
      "number" => "Duel {row.number}"
      "pattern" => { <Latte pattern={row.pattern}/> {row.pattern} }
      "winner" => <strong>{row.winner}</strong>
      "loser" => { {row.loser} <Lives left={row.lives_left}/> }
      else => {
        <strong>{row.score}</strong> <small class="muted">{row.detail}</small>
      }
    }
  </span>
}
