// The page. Each screen is a view with an address, in one of the files that's imported here.
import calls { CallError }
import site
import ./empty { Empty }
import ./layout { Layout }
import ./account_screen
import ./cow_screen
import ./cows_screen
import ./farms_screen
import ./look_back_screen
import ./moves_screen
import ./pen_screen
import ./people_screen
import ./report_screen
import ./reset_screens
import ./setup_screen
import ./visit_screen
import ./visits_screen
import ./welcome { Welcome }

const config = site.Config {}

// This takes a screen's place if there's no such address, or if a query that the screen awaits is
// refused.
view ErrorPage(error: CallError) at else in Layout {
  // If a session has just ended, the layout is already offering a sign-in.
  if error.kind is :signed_out and not Server.session_ended {
    <Welcome/>
  } else {
    <main class="flow narrow">
      <Empty title={error.message}><a class="button" href="/">"Go to your farms"</a></Empty>
    </main>
  }
}
