// Where a host runs the evening, one step at a time.
import icons { Icon }
import widgets/dialog
import widgets/menus
import ../../src/board { LiveDuel }
import ../../src/duels { Placing }
import ../../src/standings { Standing }
import ./lives { LivesWall }
import ./stage { Stage }
import ./throwdown_layout { ThrowdownLayout }

view DeskScreen(id: Text) at "/throwdowns/{id}/desk" in ThrowdownLayout {
  live desk = await Server.duels.desk(id)
  live now = @desk.board

  <div class="desk">
    <div class="card stack controls">
      if @now.duels.first() is some(duel) and @desk.placing is some(placing) {
        <RunDuel id={id} duel={duel} placing={placing} key={duel.number}/>
      } else if @now.standings.any(row => row.status is :champion) {
        <h2>"That's the throwdown"</h2>
        <p class="muted">"One barista is left standing. Hand over the trophy!"</p>
      } else {
        <DrawNext id={id} number={(@now.latest?.number else 0) + 1} missing={@desk.missing}/>
      }
    </div>
    <Stage now={@now}/>
  </div>
  <LivesWall standings={@now.standings}/>
}

view DrawNext(id: Text, number: Int, missing: List<Text>) {
  if missing.is_empty() {
    <h2>"Ready for duel {number}"</h2>
    <p class="muted">
      "The draw takes two of those who have poured least, and a pattern that they've attempted least. It can't be undone."
    </p>
    <button class="primary step" on.click={await Server.duels.draw(id, number)}>
      <Icon name={icons.dices}/>"Draw duel {number}"
    </button>
  } else {
    <h2>"Before you can draw"</h2>
    <ul class="missing">
      for task in missing { <li>{task}</li> }
    </ul>
    <a class="button primary step" href="/throwdowns/{id}/lineup">"Go to the line-up"</a>
  }
}

// The sides start out hidden, since a judge may be looking over the host's shoulder.
view RunDuel(id: Text, duel: LiveDuel, placing: Placing) {
  live is_voting_open = duel.phase is :with_judges
  var shows_sides = false

  action open_voting() {
    skip if running

    @shows_sides = false
    await Server.duels.open_voting(id, duel.number)
  }

  if @is_voting_open {
    <h2>"The judges are voting"</h2>
    <p class="muted">
      "If one of them can't, " <a href="/throwdowns/{id}/lineup">"swap in another"</a> "."
    </p>
  } else {
    <h2>"Place the cups"</h2>
    <p class="muted">"Carry them over so that the judges can't tell who poured which."</p>
  }
  if @shows_sides {
    <dl class="sides">
      <div><dt>"Judges' left"</dt><dd>{placing.left}</dd></div>
      <div><dt>"Judges' right"</dt><dd>{placing.right}</dd></div>
    </dl>
    if not @is_voting_open {
      <button class="primary step" on.click={open_voting()}>"Cups are down, open the vote"</button>
    }
  } else {
    <button class="step" class.primary={not @is_voting_open} on.click={@shows_sides = true}>
      <Icon name={icons.eye}/>"Show the sides"
    </button>
  }
  <div class="row">
    if not @is_voting_open { <ForfeitMenu id={id} duel={duel}/> }
    if @shows_sides {
      <button class="ghost end" on.click={@shows_sides = false}>
        <Icon name={icons.eye_off}/>"Hide the sides"
      </button>
    }
  </div>
}

view ForfeitMenu(id: Text, duel: LiveDuel) {
  action forfeit(number: Int, barista: Standing) {
    skip if running

    detail = "They lose a life, and the judges don't vote. It can't be undone."
    if await dialog.confirm(
      "Does {barista.name} forfeit?",
      detail: detail,
      accept: "Record the forfeit",
      is_destructive: true,
    ) {
      await Server.duels.forfeit(id, number, barista.id)
    }
  }

  <menus.Menu class="ghost">
    view label() { <Icon name={icons.flag}/>"Forfeit" }
    for barista in duel.baristas {
      <menus.MenuItem on.click={forfeit(duel.number, barista)}>
        "{barista.name} has no cup"
      </menus.MenuItem>
    }
  </menus.Menu>
}
