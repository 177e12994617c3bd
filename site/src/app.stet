// The page. Each screen is a view with an address. To add one, write it in a file of its own and
// import that file here.
import calls { CallError }
import messages
import site
import ./layout { Layout, Lobby }
import ./account_screen
import ./board_screen
import ./follow_up_screen
import ./people_screen
import ./post_screen
import ./problem_screen
import ./reset_screens
import ./solved_screen
import ./welcome { Waiting, Welcome }

const config = site.Config {}

table Say | text: Literal? {
  go_home | `Go to the problems`
}

Say is translated

// This takes a screen's place if there's no such address, or if a query that the screen awaits is
// refused. In that case it's drawn inside the screen's shell, unless nobody is signed in.
view ErrorPage(error: CallError) at else in Layout {
  // If a session has just ended, the layout is already offering a sign-in.
  if error.kind is :signed_out and not Server.session_ended {
    <Lobby><Welcome/></Lobby>
  } else if error.code == "not_confirmed" {
    <Waiting/>
  } else {
    <main class="flow narrow">
      <h1>{error.message}</h1>
      <p><a href="/">{say(:go_home)}</a></p>
    </main>
  }
}
