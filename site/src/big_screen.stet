// The board alone, for a projector or a television. It shows nothing that a visitor can't see, even
// if a host is signed in.
import ../../src/board
import ../../src/throwdowns
import ./layout { Layout }
import ./lives { LivesWall }
import ./stage { Stage }

view BigScreen(id: Text) at "/screen/{id}" in Layout {
  live heading = await Server.throwdowns.heading(id)
  live now = await Server.board.now(id)

  // Nobody can scroll a projector, so a larger field gets smaller tiles.
  live crowd: HtmlName = match @now.standings.size {
    ..=16 => "small-field"
    ..=36 => "large-field"
    else => "huge-field"
  }

  <title>{@heading.details.title}</title>
  <main class="dark big-screen {@crowd}">
    <h1><a href="/throwdowns/{id}/board">{@heading.details.title}</a></h1>
    <div class="spotlight"><Stage now={@now}/></div>
    <div class="field"><LivesWall standings={@now.standings}/></div>
  </main>
}
