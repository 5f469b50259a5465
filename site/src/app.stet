// The page. Each screen is a view with an address, in one of the files that's imported here.
import calls { CallError }
import router
import site
import ./layout { Shell }
import ./account_screen
import ./district_screen
import ./districts_screen
import ./overview_screen
import ./people_screen
import ./plan_screen
import ./reset_screens
import ./schedule_screen
import ./sign_in { SignInForm }
import ../../src/account

const config = site.Config {}

// Sends each person to the screen that they came for.
view Home() at "/" in Shell {
  live me = await Server.account.me_if_signed_in()

  task go_on { router.replace(home_for(@me)) }
}

fn home_for(me: account.Me?) -> Href {
  person = me else return "/schedule"
  if person.district_id is some(id) { "/districts/{id}" } else { "/overview" }
}

// Signing in loads this address again, and by then there's nothing to do here.
view SignInScreen() at "/sign-in" in Shell {
  live me = await Server.account.me_if_signed_in()

  task go_on {
    run while @me is not none

    router.replace("/")
  }

  <title>"Sign in"</title>
  if @me is none { <SignInForm/> }
}

// This takes a screen's place if there's no such address, or if a query that the screen awaits is
// refused.
view ErrorPage(error: CallError) at else in Shell {
  // If a session has just ended, the layout is already offering a sign-in.
  if error.kind is :signed_out and not Server.session_ended {
    <SignInForm/>
  } else {
    <h1>{error.message}</h1>
    <a href="/schedule">"See the agreed schedule"</a>
  }
}
