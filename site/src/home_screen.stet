// The first screen says how the contest works, and lists the throwdowns.
import icons { Icon }
import locale
import router
import widgets/dialog
import ../../src/account
import ../../src/throwdowns { Listing }
import ./layout { Field, Shell }

view HomeScreen() at "/" in Shell {
  live me = await Server.account.me()
  live listings = await Server.throwdowns.list()
  var is_creating = false

  <header>
    <h2>"Throwdowns"</h2>
    if @me?.is_host == true {
      <button class="primary" on.click={@is_creating = true}>
        <Icon name={icons.plus}/>"New throwdown"
      </button>
    }
  </header>
  if @listings.is_empty() {
    <p class="empty">"No throwdowns yet. When a host starts one, you can watch it here."</p>
  }
  <ul class="listings">
    for listing in @listings { <ListingCard listing={listing}/> }
  </ul>
  if @is_creating { <NewThrowdown on.close={@is_creating = false}/> }
}

view ListingCard(listing: Listing) {
  <li class="card listing">
    <h3><a href="/throwdowns/{listing.id}/board">{listing.details.title}</a></h3>
    <p class="muted">{locale.date(listing.details.date)}</p>
  </li>
}

view NewThrowdown(on.close) {
  var today = locale.local_date(Clock.now())

  <dialog.Dialog aria-label="New throwdown" on.close={on.close()}>
    <h2>"New throwdown"</h2>
    // allow(unchecked-edit): it only suggests today's date.
    <form
      on.submit={
        id = await Server.throwdowns.create(form)
        form.reset()
        router.push("/throwdowns/{id}/lineup")
      }
    >
      <Field label="Name" name="title" placeholder="Thursday Night Throwdown" required autofocus/>
      <Field label="Date" name="date" type="date" value={@today} required/>
      <footer>
        <button type="button" on.click={on.close()}>"Cancel"</button>
        <button class="primary">"Create"</button>
      </footer>
    </form>
  </dialog.Dialog>
}
