// The page. Each screen is a view with an address. To add one, write it in a file of its own and
// import that file here.
import calls { CallError }
import router
import ../../src/account
import ./layout { Layout, Shell }
import ./account_screen
import ./areas_screen
import ./directory_screen
import ./household_screen
import ./interview_screen
import ./people_screen
import ./plan_screen
import ./progress_screen
import ./reset_screens
import ./results_screen
import ./welcome { Welcome }

// This takes a screen's place if there's no such address, or if a query that the screen awaits is
// refused.
view ErrorPage(error: CallError) at else in Layout {
  // If a session has just ended, the layout is already offering a sign-in.
  if error.kind is :signed_out and not Server.session_ended {
    <Welcome/>
  } else {
    <main class="flow narrow">
      <h1>{error.message}</h1>
      <a href="/">"Go to the start"</a>
    </main>
  }
}

view Home() at "/" in Shell {
  live me = await Server.account.me()

  task go_to_first_screen {
    if @me.is_coordinator { router.replace("/progress") } else { router.replace("/visits") }
  }
}
