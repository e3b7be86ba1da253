// The page. Each screen is a view with an address, in one of the files that's imported here.
import calls { CallError }
import router
import site
import ../../src/account
import ./layout { Brand, Layout, Shell }
import ./account_screen
import ./donor_screen
import ./donors_screen
import ./gifts_screen
import ./import_screen
import ./overview_screen
import ./people_screen
import ./project_screen
import ./projects_screen
import ./releases_screen
import ./reports_screen
import ./reset_screens
import ./sign_in { Welcome }

const config = site.Config {}

// Sends each kind of person to their first screen.
view Home() at "/" in Shell {
  live me = await Server.account.me()

  task go_on {
    router.replace(if @me.is_staff { "/overview" } else { "/reports" })
  }
}

// This takes a screen's place if there's no such address, or if a query that the screen awaits is
// refused.
view ErrorPage(error: CallError) at else in Layout {
  // If a session has just ended, the layout is already offering a sign-in.
  if error.kind is :signed_out and not Server.session_ended {
    <Welcome/>
  } else {
    <main class="flow narrow">
      <Brand/>
      <h1>{error.message}</h1>
      <a href="/">"Go to your first page"</a>
    </main>
  }
}
