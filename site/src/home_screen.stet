// The first screen says how the contest works, and lists the throwdowns.
import icons { Icon }
import locale
import router
import widgets/dialog
import ../../src/account
import ../../src/throwdowns { Listing }
import ./latte { Latte }
import ./layout { Field, Shell }

view HomeScreen() at "/" in Shell {
  live me = await Server.account.me()
  live listings = await Server.throwdowns.list()
  var is_creating = false

  <Hero/>
  <header>
    <h2>"Throwdowns"</h2>
    if @me?.is_host == true {
      <button class="primary" on.click={@is_creating = true}>
        <Icon name={icons.plus}/>"New throwdown"
      </button>
    }
  </header>
  if @listings.is_empty() {
    <p class="empty">"No throwdowns yet. When a host starts one, you can watch it here."</p>
  }
  <ul class="listings">
    for listing in @listings { <ListingCard listing={listing}/> }
  </ul>
  <HowItWorks/>
  if @is_creating { <NewThrowdown on.close={@is_creating = false}/> }
}

view Hero() {
  <div class="hero">
    <div>
      <h1>"Three Lives Latte Throwdown"</h1>
      <p>
        "No bracket. Keep pouring until you've lost three times. The last barista standing wins."
      </p>
    </div>
    <div class="flight">
      for pattern in ["Heart", "Rosetta", "Tulip"] key pattern { <Latte pattern={pattern}/> }
    </div>
  </div>
}

// A card leads to the screen that this person is likeliest to want.
view ListingCard(listing: Listing) {
  live screen = match (listing.part, listing.progress) {
    (_, :won(_)) => "board"
    (:judge, _) => "ballot"
    (:host, :signing_up) => "lineup"
    (:host, _) => "desk"
    else => "board"
  }

  <li class="card listing">
    <h3><a href="/throwdowns/{listing.id}/{@screen}">{listing.details.title}</a></h3>
    <p class="muted">
      "{locale.date(listing.details.date)} · {listing.entrants.with_noun("barista", "baristas")}"
    </p>
    <div class="row">
      match listing.progress {
        :signing_up => <span class="badge">"Signing up"</span>
        :under_way(still_in) => <span class="badge success">"Under way, {still_in} still in"</span>
        :won(champion) => <span class="winner"><Icon name={icons.trophy}/>"Won by {champion}"</span>
      }
      if listing.part is :judge and listing.progress is not :won(_) {
        <span class="badge primary">"You're judging"</span>
      }
    </div>
  </li>
}

view HowItWorks() {
  <section>
    <h2>"How it works"</h2>
    <ol class="steps">
      <li>
        <strong>"The draw"</strong>
        "Two of those who have poured least are called up, with a pattern that they've attempted least."
      </li>
      <li>
        <strong>"The blind vote"</strong>
        "Three judges each choose the left cup or the right. They learn who poured what only when all three have voted."
      </li>
      <li>
        <strong>"The life"</strong>
        "The cup with fewer votes costs its barista a life. Anyone who has one left goes back in the draw."
      </li>
    </ol>
  </section>
}

view NewThrowdown(on.close) {
  var today = locale.local_date(Clock.now())

  <dialog.Dialog aria-label="New throwdown" on.close={on.close()}>
    <h2>"New throwdown"</h2>
    // allow(unchecked-edit): it only suggests today's date.
    <form
      on.submit={
        id = await Server.throwdowns.create(form)
        form.reset()
        router.push("/throwdowns/{id}/lineup")
      }
    >
      <Field label="Name" name="title" placeholder="Thursday Night Throwdown" required autofocus/>
      <Field label="Date" name="date" type="date" value={@today} required/>
      <footer>
        <button type="button" on.click={on.close()}>"Cancel"</button>
        <button class="primary">"Create"</button>
      </footer>
    </form>
  </dialog.Dialog>
}
