// The page. Each screen is a view with an address, in one of the files that's imported here.
import calls { CallError }
import router
import site
import ../../src/account
import ./layout { Shell }
import ./account_screen
import ./ballot_screen
import ./big_screen
import ./board_screen
import ./desk_screen
import ./home_screen
import ./lineup_screen
import ./people_screen
import ./reset_screens
import ./results_screen
import ./sign_in { SignInForm }

const config = site.Config {}

// A visitor is refused the query, and so gets the form below. Once signed in, they're sent home.
view SignInScreen() at "/sign-in" in Shell {
  live name = await Server.account.my_name()

  task go_home { router.replace("/") }

  <p role="status">"Welcome, {@name}."</p>
}

// This takes a screen's place if there's no such address, or if a query that the screen awaits is
// refused.
view ErrorPage(error: CallError) at else in Shell {
  // If a session has just ended, the layout is already offering a sign-in.
  if error.kind is :signed_out and not Server.session_ended {
    <SignInForm/>
  } else {
    <div class="empty">
      <h2>{error.message}</h2>
      <a href="/">"See all throwdowns"</a>
    </div>
  }
}
