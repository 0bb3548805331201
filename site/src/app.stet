// The page. Each screen is a view with an address, in one of the files that's imported here.
import calls { CallError }
import icons { Icon }
import site
import widgets/dialog
import ../../src/schedules
import ./layout { Layout }
import ./account_screen
import ./disputes_screen
import ./edit_schedule_screen
import ./logbook_screen
import ./map_screen
import ./new_schedule_screen
import ./people_screen
import ./planner_screen
import ./report_screen
import ./reset_screens
import ./schedule_screen
import ./schedules_screen
import ./setup_screen
import ./sign_in { SignInForm }

const config = site.Config {}

// No screen gives up an approval unless the person has just said yes.
claim before Server.schedules.change(may_reopen: is_agreed) {
  not is_agreed or dialog.confirm returned true
}

claim before Server.schedules.reopen(_) { dialog.confirm returned true }
claim before Server.schedules.remove(_) { dialog.confirm returned true }

// This takes a screen's place if there's no such address, or if a query that the screen awaits is
// refused.
view ErrorPage(error: CallError) at else in Layout {
  // If a session has just ended, the layout is already offering a sign-in.
  if error.kind is :signed_out and not Server.session_ended {
    <Welcome/>
  } else if error.code == "waiting" {
    <WaitingRoom reason={error.message}/>
  } else {
    <main class="flow narrow">
      <h1>{error.message}</h1>
      <a href="/">"Go to the map"</a>
    </main>
  }
}

view Welcome() {
  <main class="welcome">
    <div class="stack">
      <p class="row primary"><Icon name={icons.fan}/>"Rough Running"</p>
      <h1>"Steer around the levels that shake"</h1>
      <p class="muted">
        "Pool your lab's smooth and rough runs, and find how two turbines can share a load without vibration."
      </p>
    </div>
    <SignInForm/>
  </main>
}

view WaitingRoom(reason: Str) {
  task live { await Server.follow_changes() }

  <main class="flow narrow">
    <h1>"You're on the list"</h1>
    <p>"{reason} This page will open as soon as they do."</p>
    <div class="row"><button on.click={Server.sign_out("/")}>"Sign out"</button></div>
  </main>
}
