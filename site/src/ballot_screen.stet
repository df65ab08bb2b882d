// Where a judge chooses the left cup or the right.
import icons { Icon }
import ../../share/contest { Side }
import ../../src/ballot { Ballot }
import ../../src/board
import ./latte { Latte }
import ./stage { LatestResult, Stage }
import ./throwdown_layout { ThrowdownLayout }

view BallotScreen(id: Text) at "/throwdowns/{id}/ballot" in ThrowdownLayout {
  live mine = await Server.ballot.mine(id)
  live now = await Server.board.now(id)

  if @mine is some(paper) {
    if not paper.is_open { <LatestResult now={@now}/> }
    <div class="card ballot">
      <p class="muted">"Duel {paper.number} · {paper.pattern}"</p>
      if paper.my_cup is some(cup) {
        <Voted cup={cup} votes_to_come={paper.votes_to_come}/>
      } else if paper.is_open {
        // The key keeps a choice that wasn't locked in from carrying over to the next duel.
        <Choice id={id} paper={paper} key={paper.number}/>
      } else {
        <Latte pattern={paper.pattern}/>
        <h2>"They're pouring. No peeking!"</h2>
        <p class="muted">"Your ballot opens here when both cups are on the table."</p>
      }
    </div>
  } else {
    <Stage now={@now}/>
    if @now.standings.any(row => row.status is :champion) {
      <p class="note muted">"That was the last duel. Thank you for judging."</p>
    } else {
      <p class="note muted">"Keep this screen open. Your ballot appears when a duel is drawn."</p>
    }
  }
}

// A vote is final, so it takes two presses.
view Choice(id: Text, paper: Ballot) {
  var chosen: Side? = none

  <h2>"Which is the better pour?"</h2>
  <div class="cups">
    for side in Side.all {
      <button class="plain pick" aria-pressed={@chosen == side} on.click={@chosen = side}>
        <Latte pattern={paper.pattern}/>
        match side {
          :left => "Left cup"
          :right => "Right cup"
        }
      </button>
    }
  </div>
  if @chosen is some(cup) {
    <button class="primary lock" on.click={await Server.ballot.vote(id, paper.number, cup)}>
      "Vote for the {cup.name} cup"
    </button>
  } else {
    <button class="lock" disabled>"Choose a cup"</button>
  }
  <p class="muted">"A vote can't be changed. You'll see who poured what once all three are in."</p>
}

view Voted(cup: Side, votes_to_come: Int) {
  <span class="sealed"><Icon name={icons.check}/></span>
  <h2 role="status">"You voted for the {cup.name} cup"</h2>
  <p class="muted">"Waiting for {votes_to_come.with_noun("more judge", "more judges")}."</p>
}
