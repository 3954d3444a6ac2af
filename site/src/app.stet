// The page. Each screen is a view with an address. To add one, write it in a file of its own and
// import that file here.
import calls { CallError }
import icons { Icon }
import site
import ./layout { Layout }
import ./account_screen
import ./calendar_screen
import ./day_screen
import ./office_screen
import ./people_screen
import ./reset_screens
import ./sign_in { SignInForm }
import ./suggestion_screen
import ./usage_screen

const config = site.Config {}

// This takes a screen's place if there's no such address, or if a query that the screen awaits is
// refused.
view ErrorPage(error: CallError) at else in Layout {
  <main class="flow narrow">
    // If a session has just ended, the layout is already offering a sign-in.
    if error.kind is :signed_out and not Server.session_ended {
      <SignInForm/>
    } else if error.code == "no_team" {
      <WaitingForTeam/>
    } else {
      <h1>{error.message}</h1>
      <a href="/">"Go to the calendar"</a>
    }
  </main>
}

view WaitingForTeam() {
  <div class="empty">
    <Icon name={icons.users}/>
    <h1>"You're not in a team yet"</h1>
    <p>"Ask the office manager to put you in one. You can book a desk as soon as they have."</p>
  </div>
}
