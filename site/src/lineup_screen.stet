// Where a host gets a throwdown ready.
import ../../src/baristas
import ../../src/panel
import ../../src/patterns
import ../../src/people
import ../../src/throwdowns
import ./barista_list { BaristaList }
import ./details_card { DetailsCard }
import ./judge_list { JudgeList }
import ./pattern_list { PatternList }
import ./throwdown_layout { ThrowdownLayout }

view LineupScreen(id: Text) at "/throwdowns/{id}/lineup" in ThrowdownLayout {
  live entrants = await Server.baristas.list(id)
  live listed = await Server.patterns.list(id)
  live seating = await Server.panel.seating(id)
  live everyone = await Server.people.list()
  live summary = await Server.throwdowns.summary(id)
  live may_delete = await Server.throwdowns.may_delete(id)

  <div class="columns">
    <BaristaList id={id} entrants={@entrants}/>
    <div class="stack">
      <JudgeList id={id} seating={@seating} everyone={@everyone}/>
      <PatternList id={id} listed={@listed}/>
      <DetailsCard summary={@summary} may_delete={@may_delete}/>
    </div>
  </div>
}
