// Where a host gets a throwdown ready.
import ../../src/baristas
import ../../src/patterns
import ./barista_list { BaristaList }
import ./pattern_list { PatternList }
import ./throwdown_layout { ThrowdownLayout }

view LineupScreen(id: Text) at "/throwdowns/{id}/lineup" in ThrowdownLayout {
  live entrants = await Server.baristas.list(id)
  live listed = await Server.patterns.list(id)

  <div class="columns">
    <BaristaList id={id} entrants={@entrants}/>
    <div class="stack">
      <PatternList id={id} listed={@listed}/>
    </div>
  </div>
}
