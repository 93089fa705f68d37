// The page. Each screen is a view with an address. To add one, write it in a file of its own and
// import that file here.
import calls { CallError }
import icons { Icon }
import site
import ./layout { Doorway, Layout }
import ./phone { BuiltInClock, PhoneClock }
import ./account_screen
import ./cheers_screen
import ./course_screen
import ./follow_screen
import ./home_screen
import ./log_screen
import ./new_race_screen
import ./overview_screen
import ./passes_screen
import ./people_screen
import ./preview_screen
import ./reset_screens
import ./stretches_screen
import ./server_clock
import ./sign_in { SignInForm }

with PhoneClock = BuiltInClock {}

// No screen goes by the phone's own date, which may be wrong. They get the time from
// server_clock.stet.
claim never uses PhoneClock.now except [server_clock.read_phone]
claim never uses Clock.now except [BuiltInClock.now]

// The page's settings, which an ordinary app leaves as they are.
const config = site.Config {}

// This takes a screen's place if there's no such address, or if a query that the screen awaits is
// refused.
view ErrorPage(error: CallError) at else in Layout {
  // If a session has just ended, the layout is already offering a sign-in.
  if error.kind is :signed_out and not Server.session_ended {
    <Doorway><SignInForm/></Doorway>
  } else {
    <div class="empty">
      <Icon name={icons.compass}/>
      <h1>"Off the course"</h1>
      <p>{error.message}</p>
      <a class="button" href="/">"Go to your races"</a>
    </div>
  }
}
