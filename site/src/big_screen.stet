// The board alone, for a projector or a television. It shows nothing that a visitor can't see, even
// if a host is signed in.
import unicode/wrapping
import ../../src/board
import ../../src/standings { Standing }
import ../../src/throwdowns
import ./layout { Layout }
import ./lives { LivesWall }
import ./stage { Stage }

view BigScreen(id: Text) at "/screen/{id}" in Layout {
  live heading = await Server.throwdowns.heading(id)
  live now = await Server.board.now(id)

  // Nobody can scroll a projector, so the style sheet shrinks the tiles until this much fits.
  live wall = best_wall(@now.standings)

  <title>{@heading.details.title}</title>
  <main class="dark big-screen" class.crowded={@wall.columns > 2}>
    <h1><a href="/throwdowns/{id}/board">{@heading.details.title}</a></h1>
    <div class="spotlight"><Stage now={@now}/></div>
    <div class="field">
      <div class="fitted" style.--wall-width={@wall.width} style.--wall-height={@wall.height}>
        <LivesWall standings={@now.standings}/>
      </div>
    </div>
  </main>
}

// The room that the tiles need, in ems. These sizes follow lives.css, and include the gaps.
data Wall { columns: Int, width: F64, height: F64 }

const tile_width = 15.7
const heading_height = 3.5
const height_without_name = 3.6
const line_height = 1.32
const letters_per_line = 12

// The room that it gets is about square, so the best wall is the one whose longer side is shortest.
fn best_wall(standings: [Standing]) -> Wall {
  lines = standings.map(row => lines_for(row.name)).sorted().reversed()
  walls = List.filled_by(20, i => wall_of(lines, i + 2))
  walls.min_by(wall => max(wall.width, wall.height)) else panic("there are twenty to choose from")
}

// The tiles change places as lives are lost, so this supposes that each row has one of the longest
// names. `lines` has the longest first.
fn wall_of(lines: [Int], columns: Int) -> Wall {
  rows = lines[..lines.size.ceil_div(columns)]
  Wall {
    columns,
    width: F64(columns) * tile_width,
    height: heading_height + rows.sum(count => height_without_name + F64(count) * line_height),
  }
}

fn lines_for(name: Str) -> Int {
  wrapping
    .at_spaces(name, F64(letters_per_line), word => F64(word.char_count()))
    .sum(line => line.char_count().ceil_div(letters_per_line))
}
