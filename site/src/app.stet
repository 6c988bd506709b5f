// The page. Each screen is a view with an address, in one of the files that's imported here.
import calls { CallError }
import site
import ./account_screen
import ./board_screen
import ./cargo_file_screen
import ./cargo_screen
import ./home_screen
import ./layout { Brand, Layout }
import ./my_boxes_screen
import ./notice_editor
import ./notice_screen
import ./overdue_screen
import ./people_screen
import ./reset_screens
import ./welcome { Welcome }

const config = site.Config {}

// This takes a screen's place if there's no such address, or if a query that the screen awaits is
// refused.
view ErrorPage(error: CallError) at else in Layout {
  // If a session has just ended, the layout is already offering a sign-in.
  if error.kind is :signed_out and not Server.session_ended {
    <Welcome/>
  } else {
    <main class="flow narrow">
      <Brand/>
      <h1>{error.message}</h1>
      <p><a href="/">"Go to the first screen"</a></p>
    </main>
  }
}
