// The baristas on the line-up screen.
import editing { Draft }
import icons { Icon }
import widgets/dialog
import widgets/menus
import ../../src/baristas { Entrant, Entrants }
import ./layout { Field }

pub view BaristaList(id: Text, entrants: Entrants) {
  <section class="card stack" aria-label="Baristas">
    <h2>"Baristas " <span class="badge">{entrants.all.size}</span></h2>
    if entrants.why_closed is some(reason) {
      <p class="muted">{reason}</p>
    } else {
      <SignUpForm id={id}/>
    }
    if entrants.all.is_empty() {
      <p class="empty">"Nobody has signed up yet. It takes two to duel."</p>
    }
    <ul class="list" tabindex="-1">
      for entrant in entrants.all {
        <EntrantRow id={id} entrant={entrant}/>
      }
    </ul>
  </section>
}

view SignUpForm(id: Text) {
  <form
    class="row"
    on.submit={
      await Server.baristas.sign_up(id, form)
      form.reset()
      Window.focus("new-barista")
    }
  >
    <div>
      <input
        id="new-barista"
        name="name"
        aria-label="Barista's name"
        placeholder="Name"
        autocomplete="off"
        required
      />
    </div>
    <div><input name="cafe" aria-label="Barista's café" placeholder="Café"/></div>
    <button class="primary">"Sign up"</button>
  </form>
}

view EntrantRow(id: Text, entrant: Entrant) {
  live name = entrant.profile.name
  var is_editing = false

  action withdraw() {
    skip if running

    is_warned = entrant.would_leave_champion
    detail = if is_warned {
      "That leaves one barista standing, who becomes the champion. It can't be undone."
    } else {
      "They won't be drawn again. You can bring them back only until the next knockout."
    }

    if await dialog.confirm("Withdraw {@name}?", detail: detail, accept: "Withdraw") {
      await Server.baristas.withdraw(id, entrant.id, is_warned)
    }
  }

  <li>
    <div>
      <span class="name">{@name}</span>
      <small>{entrant.profile.cafe}</small>
      if entrant.why_too_late is some(reason) { <small class="reason">{reason}</small> }
    </div>
    if entrant.is_withdrawn { <span class="badge">"Withdrawn"</span> }
    <menus.Menu class="ghost icon" aria-label="Change {@name}">
      view label() { <Icon name={icons.ellipsis}/> }
      <menus.MenuItem on.click={@is_editing = true}>"Rename"</menus.MenuItem>
      if entrant.may_bring_back {
        <menus.MenuItem on.click={await Server.baristas.bring_back(id, entrant.id)}>
          "Bring back"
        </menus.MenuItem>
      }
      if entrant.may_withdraw {
        <menus.MenuItem on.click={withdraw()}>"Withdraw…"</menus.MenuItem>
      }
      if entrant.may_remove {
        <menus.MenuItem on.click={await Server.baristas.remove(id, entrant.id)}>
          "Remove"
        </menus.MenuItem>
      }
    </menus.Menu>
    if @is_editing {
      <ProfileEditor id={id} entrant={entrant} on.close={@is_editing = false}/>
    }
  </li>
}

view ProfileEditor(id: Text, entrant: Entrant, on.close) {
  var draft = Draft.of(entrant.profile)

  <dialog.Dialog aria-label="Rename a barista" on.close={on.close()}>
    <h2>"Rename a barista"</h2>
    <form
      edits={edit @draft}
      key={entrant.id}
      on.submit={
        await Server.baristas.rename(id, entrant.id, form)
        on.close()
      }
    >
      <Field label="Name" value={edit @draft.name} required autofocus/>
      <Field label="Café" value={edit @draft.cafe}/>
      <footer>
        <button type="button" on.click={on.close()}>"Cancel"</button>
        <button class="primary">"Save"</button>
      </footer>
    </form>
  </dialog.Dialog>
}
