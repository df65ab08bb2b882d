// What spectators watch.
import icons { Icon }
import ../../src/board
import ./lives { LivesWall }
import ./stage { Stage }
import ./throwdown_layout { ThrowdownLayout }

view BoardScreen(id: Text) at "/throwdowns/{id}/board" in ThrowdownLayout {
  live now = await Server.board.now(id)

  <Stage now={@now}/>
  <LivesWall standings={@now.standings}/>
  <p class="wide-only">
    <a class="button ghost" href="/screen/{id}"><Icon name={icons.tv}/>"Show on a big screen"</a>
  </p>
}
