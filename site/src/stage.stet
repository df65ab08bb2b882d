// The dark panel that says what's happening now.
import icons { Icon }
import ../../share/contest { Side }
import ../../src/board { Board, LiveDuel, Outcome, Reveal }
import ../../src/panel { Judge }
import ../../src/standings { Standing }
import ./latte { Latte }
import ./lives { Lives, lives_text, total_text }

pub view Stage(now: Board) {
  live champion = now.standings.first_where(row => row.status is :champion)
  live result = result_to_show(now)

  <div class="stage" aria-live="polite">
    if @champion is some(champion) { <Champion champion={champion}/> }
    if @result is some(latest) { <Verdict outcome={latest} key={latest.number}/> }
    if not now.duels.is_empty() {
      // Only what's at the top of the stage is large.
      <div class="queue">
        for i, duel in now.duels {
          <DuelOn duel={duel} judges={now.judges} is_brief={i > 0 or @result is not none}/>
        }
      </div>
    } else if now.latest is none {
      <WarmingUp entrants={now.standings.size}/>
    }
  </div>
}

// The latest result alone, for a judge who has the next ballot.
pub view LatestResult(now: Board) {
  if result_to_show(now) is some(latest) {
    <div class="stage" aria-live="polite"><Verdict outcome={latest} key={latest.number}/></div>
  }
}

// There may be no gap between duels, so a result stays until the next vote opens.
fn result_to_show(now: Board) -> Outcome? {
  if now.duels.any(duel => duel.phase is :with_judges) { none } else { now.latest }
}

view WarmingUp(entrants: Int) {
  <div class="scene">
    <Latte pattern="Rosetta"/>
    <div class="words">
      <p class="eyebrow">"Before the first duel"</p>
      <h2>"The machine is warming up"</h2>
      <p class="aside">
        "{entrants.with_noun("barista has", "baristas have")} signed up. Lose three duels and you're out."
      </p>
    </div>
  </div>
}

// The names are one above the other, so that the layout can't be taken for the cups' sides.
view DuelOn(duel: LiveDuel, judges: List<Judge>, is_brief: Bool) {
  <div
    class="duel {if is_brief { "brief" } else { "scene" }}"
    class.up-next={duel.phase is :up_next}
  >
    <figure><Latte pattern={duel.pattern}/><figcaption>{duel.pattern}</figcaption></figure>
    <div class="words">
      <p class="eyebrow">"Duel {duel.number} · {duel.phase.label}"</p>
      for i, barista in duel.baristas {
        if i > 0 { <p class="versus">"versus"</p> }
        <div class="duelist">
          <h2>{barista.name}</h2>
          <p class="aside"><Lives left={barista.lives}/>{barista.cafe}</p>
        </div>
      }
      if duel.phase is :with_judges { <PanelProgress judges={judges}/> }
    </div>
  </div>
}

view PanelProgress(judges: List<Judge>) {
  <ul class="chips" aria-label="Judges">
    for judge in judges {
      <li class.done={judge.has_voted}>
        if judge.has_voted {
          <Icon name={icons.check}/>"{judge.name} has voted"
        } else {
          "{judge.name} is deciding"
        }
      </li>
    }
  </ul>
}

view Champion(champion: Standing) {
  <div class="champion">
    <Icon name={icons.trophy}/>
    <p class="eyebrow">"Champion"</p>
    <h2>{champion.name}</h2>
    <p class="aside">
      "Won {champion.wins} of {champion.pours}, with {lives_text(champion.lives)}"
    </p>
    if total_text(champion.total) is some(total) { <p class="aside total">{total}</p> }
  </div>
}

view Verdict(outcome: Outcome) {
  <div class="verdict">
    <p class="eyebrow">"Duel {outcome.number} · {outcome.pattern}"</p>
    if outcome.reveal is some(shown) {
      <div class="cups">
        for side in Side.all {
          <RevealedCup outcome={outcome} shown={shown} side={side}/>
        }
      </div>
    } else {
      <h2>"{outcome.winner} wins by forfeit"</h2>
    }
    <p class="cost">
      if outcome.lives_left == 0 {
        "{outcome.loser} is out."
      } else {
        "{outcome.loser} has {lives_text(outcome.lives_left)}."
      }
      <Lives left={outcome.lives_left}/>
    </p>
  </div>
}

view RevealedCup(outcome: Outcome, shown: Reveal, side: Side) {
  live has_won = side == shown.winning_cup
  live voters = shown.votes.filter(vote => vote.cup == side).map(vote => vote.judge)

  <div class="revealed on-{side.name}" class.won={@has_won}>
    <Latte pattern={outcome.pattern}/>
    <p class="aside">"The {side.name} cup · {@voters.size.with_noun("vote", "votes")}"</p>
    <h2>
      if @has_won { {outcome.winner} } else { {outcome.loser} }
    </h2>
    <ul class="chips" aria-label="Votes for the {side.name} cup">
      for i, voter in @voters key i { <li class.done={@has_won}>{voter}</li> }
    </ul>
  </div>
}
