// What spectators watch.
import ../../src/board
import ./lives { LivesWall }
import ./stage { Stage }
import ./throwdown_layout { ThrowdownLayout }

view BoardScreen(id: Text) at "/throwdowns/{id}/board" in ThrowdownLayout {
  live now = await Server.board.now(id)

  <Stage now={@now}/>
  <LivesWall standings={@now.standings}/>
}
