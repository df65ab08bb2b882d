// The board alone, for a projector or a television. It shows nothing that a visitor can't see, even
// if a host is signed in.
import browser
import ../../src/board
import ../../src/throwdowns
import ./fitted { Fitted }
import ./layout { Layout }
import ./lives { LivesWall }
import ./stage { Stage }

// With more baristas than this, the tiles get more of the width than the stage does.
const most_in_two_columns = 16

// With more than this, the tiles are too small for their totals of votes.
const most_with_totals = 40

view BigScreen(id: Text) at "/screen/{id}" in Layout {
  live heading = await Server.throwdowns.heading(id)
  live now = await Server.board.now(id)
  live has_room_for_totals = @now.standings.size <= most_with_totals
  var home_page = ""

  task find_address { @home_page = window.location.origin }

  <title>{@heading.details.title}</title>
  <main class="dark big-screen" class.crowded={@now.standings.size > most_in_two_columns}>
    <div class="banner">
      <Fitted>
        <header>
          <h1><a href="/throwdowns/{id}/board">{@heading.details.title}</a></h1>
          <p class="follow">"Follow on your phone at " <strong>{@home_page}</strong></p>
        </header>
      </Fitted>
    </div>
    <div class="spotlight"><Fitted><Stage now={@now}/></Fitted></div>
    <div class="field">
      <Fitted><LivesWall standings={@now.standings} shows_totals={@has_room_for_totals}/></Fitted>
    </div>
  </main>
}
