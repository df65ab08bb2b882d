// Where a host gets a throwdown ready.
import ../../src/baristas
import ./barista_list { BaristaList }
import ./throwdown_layout { ThrowdownLayout }

view LineupScreen(id: Text) at "/throwdowns/{id}/lineup" in ThrowdownLayout {
  live entrants = await Server.baristas.list(id)

  <BaristaList id={id} entrants={@entrants}/>
}
