// The page. Each screen is a view with an address, in one of the files that's imported here.
import calls { CallError }
import site
import ./layout { Layout }
import ./account_screen
import ./book_screen
import ./people_screen
import ./reading_screen
import ./reset_screens
import ./shelf_screen
import ./studio/editor_screens
import ./studio/facts_screen
import ./studio/history_screen
import ./studio/rehearsal_screen
import ./studio/scene_screen
import ./studio/scenes_screen
import ./studio/serial_screen
import ./studio/waiting_screen
import ./welcome { Welcome }

const config = site.Config {}

// This takes a screen's place if there's no such address, or if a query that the screen awaits is
// refused.
view ErrorPage(error: CallError) at else in Layout {
  // If a session has just ended, the layout is already offering a sign-in.
  if error.kind is :signed_out and not Server.session_ended {
    <Welcome/>
  } else {
    <main class="flow narrow">
      <h1>{error.message}</h1>
      <a href="/">"Back to your story"</a>
    </main>
  }
}
