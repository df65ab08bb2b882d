// Where a host runs the evening, one step at a time.
import icons { Icon }
import widgets/dialog
import widgets/menus
import ../../src/board { LiveDuel }
import ../../src/duels { Desk, Placing }
import ../../src/standings { Standing }
import ./lives { LivesWall }
import ./stage { Stage }
import ./throwdown_layout { ThrowdownLayout }

view DeskScreen(id: Text) at "/throwdowns/{id}/desk" in ThrowdownLayout {
  live desk = await Server.duels.desk(id)
  live now = @desk.board

  <div class="desk">
    <div class="stack controls">
      if @now.duels.first() is some(duel) and @desk.placing is some(placing) {
        <div class="card stack">
          <RunDuel id={id} duel={duel} placing={placing} key={duel.number}/>
        </div>
      }
      <div class="card stack">
        if @now.standings.any(row => row.status is :champion) {
          <h2>"That's the throwdown"</h2>
          <p class="muted">"One barista is left standing. Hand over the trophy!"</p>
        } else {
          <DrawNext id={id} desk={@desk}/>
        }
      </div>
    </div>
    <Stage now={@now}/>
  </div>
  <LivesWall standings={@now.standings}/>
}

view DrawNext(id: Text, desk: Desk) {
  live number = (desk.board.latest?.number else 0) + desk.board.duels.size + 1
  live is_idle = desk.board.duels.is_empty()

  if not desk.reasons_to_wait.is_empty() {
    <h2>"Duel {@number} has to wait"</h2>
    <ul class="missing">
      for reason in desk.reasons_to_wait + desk.missing { <li>{reason}</li> }
    </ul>
  } else if not desk.missing.is_empty() {
    <h2>"Before you can draw"</h2>
    <ul class="missing">
      for task in desk.missing { <li>{task}</li> }
    </ul>
    <a class="button step" class.primary={@is_idle} href="/throwdowns/{id}/lineup">
      "Go to the line-up"
    </a>
  } else {
    <h2>"Ready for duel {@number}"</h2>
    <p class="muted">
      "The draw takes two of those who have poured least, and a pattern that they've attempted least. It can't be undone."
    </p>
    <button class="step" class.primary={@is_idle} on.click={await Server.duels.draw(id, @number)}>
      <Icon name={icons.dices}/>"Draw duel {@number}"
    </button>
  }
}

// The sides start out hidden, since a judge may be looking over the host's shoulder.
view RunDuel(id: Text, duel: LiveDuel, placing: Placing) {
  live is_voting_open = duel.phase is :with_judges
  var shows_sides = false

  action open_voting() {
    skip if running

    @shows_sides = false
    await Server.duels.open_voting(id, duel.number)
  }

  <p class="muted">"Duel {duel.number} · {duel.pattern}"</p>
  if @is_voting_open {
    <h2>"The judges are voting"</h2>
    <p class="muted">
      "If one of them can't, " <a href="/throwdowns/{id}/lineup">"swap in another"</a> "."
    </p>
  } else {
    <h2>"Place the cups"</h2>
    <p class="muted">"Carry them over so that the judges can't tell who poured which."</p>
  }
  if @shows_sides {
    <dl class="sides">
      <div><dt>"Judges' left"</dt><dd>{placing.left}</dd></div>
      <div><dt>"Judges' right"</dt><dd>{placing.right}</dd></div>
    </dl>
    if not @is_voting_open {
      <button class="primary step" on.click={open_voting()}>"Cups are down, open the vote"</button>
    }
  } else {
    <button class="step" class.primary={not @is_voting_open} on.click={@shows_sides = true}>
      <Icon name={icons.eye}/>"Show the sides"
    </button>
  }
  <div class="row">
    if not @is_voting_open { <ForfeitMenu id={id} duel={duel}/> }
    if @shows_sides {
      <button class="ghost end" on.click={@shows_sides = false}>
        <Icon name={icons.eye_off}/>"Hide the sides"
      </button>
    }
  </div>
}

view ForfeitMenu(id: Text, duel: LiveDuel) {
  action forfeit(number: Int, barista: Standing) {
    skip if running

    detail = "They lose a life, and the judges don't vote. It can't be undone."
    if await dialog.confirm(
      "Does {barista.name} forfeit?",
      detail: detail,
      accept: "Record the forfeit",
      is_destructive: true,
    ) {
      await Server.duels.forfeit(id, number, barista.id)
    }
  }

  <menus.Menu class="ghost">
    view label() { <Icon name={icons.flag}/>"Forfeit" }
    for barista in duel.baristas {
      <menus.MenuItem on.click={forfeit(duel.number, barista)}>
        "{barista.name} has no cup"
      </menus.MenuItem>
    }
  </menus.Menu>
}
