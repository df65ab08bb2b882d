// What the screens share.
import avatar { Avatar }
import icons { Icon }
import widgets/dialog
import widgets/menus
import widgets/toasts
import ../../src/account { Me }
import ./sign_in { SignInAgain }

// Goes around every screen.
pub view Layout(children: view()) {
  // Every screen follows the contest as it happens.
  task live { await Server.follow_changes() }

  <title>"Three Lives Latte Throwdown"</title>
  if Server.session_ended { <SignInAgain/> }

  // An invisible screen keeps its typing and its scroll position.
  <div class.signed-out={Server.session_ended}>children()</div>
  <dialog.ConfirmDialog/>
  <toasts.ToastList/>

  // The last title wins, and the screen's may be private.
  if Server.session_ended { <title>"Sign in again"</title> }
}

// Adds the bar along the top.
pub view Shell(children: view()) in Layout {
  live me = await Server.account.me()

  <div class="shell">
    <header>
      <Brand/>
      <div class="row end">
        if @me is some(me) {
          <AccountMenu me={me}/>
        } else {
          <a class="button ghost" href="/sign-in">"Judge or host? Sign in"</a>
        }
      </div>
    </header>
    <main class="flow">children()</main>
  </div>
}

// For a screen that's mostly one form.
pub view Narrow(children: view()) in Shell { <div class="stack one-column">children()</div> }

pub view Brand() {
  <a class="brand" href="/"><Icon name={icons.coffee}/>"Three Lives"</a>
}

view AccountMenu(me: Me) {
  <menus.Menu class="ghost" aria-label="Account menu">
    view label() {
      <Avatar name={me.name}/><span class="wide-only">{me.name}</span>
    }
    <menus.MenuLink href="/account">"Your account"</menus.MenuLink>
    if me.is_host { <menus.MenuLink href="/people">"People"</menus.MenuLink> }
    <menus.MenuItem on.click={Server.sign_out("/")}>"Sign out"</menus.MenuItem>
  </menus.Menu>
}

// An input and its label. If what's typed is refused, Stet puts the reason after the label, inside
// the div.
pub view Field(label: Str, ...input) {<div><label>{label} <input .../></label></div>}
