// What the screens share.
import avatar { Avatar }
import icons { Icon }
import router
import widgets/dialog
import widgets/toasts
import widgets/tooltips
import ../../src/account
import ../../src/disputes
import ../../src/people
import ../../src/pressures
import ../../src/schedules
import ./screen_pressure { at_last_pressure, report_address }
import ./sign_in { SignInAgain }

// Goes around every screen.
pub view Layout(children: view()) {
  <title>"Rough Running"</title>
  if Server.session_ended { <SignInAgain/> }

  // An invisible screen keeps its typing and its scroll position.
  <div class.signed-out={Server.session_ended}>children()</div>
  <dialog.ConfirmDialog/>
  <toasts.ToastList/>
  <tooltips.Tooltips delay={50ms}/>

  // The last title wins, and the screen's may be private.
  if Server.session_ended { <title>"Sign in again"</title> }
}

// Goes around the screens that need no account.
pub view Doorway(children: view()) in Layout { <main class="flow narrow">children()</main> }

// Goes around the screens that need an account.
pub view Shell(children: view()) in Layout {
  live me = await Server.account.me()

  // Someone else's rough report has to reach a suggestion that's already on the screen.
  task live { await Server.follow_changes() }

  <div class="shell side">
    <header>
      <a class="brand" href="/"><Icon name={icons.fan}/>"Rough Running"</a>
      if @me.role is not :waiting { <Navigation is_leader={@me.role is :leader}/> }
      <div class="row account">
        <a class="row" href="/account" aria-label="Your account">
          <Avatar name={@me.name}/>
          <span class="wide-only">{@me.name}<small>{@me.role.label}</small></span>
        </a>
        <button class="ghost small" on.click={Server.sign_out("/")}>"Sign out"</button>
      </div>
    </header>
    <main class="flow">children()</main>
  </div>
}

view Navigation(is_leader: Bool) {
  live dispute_count = Server.disputes.count()
  live held_count = Server.schedules.held_count()
  live all_pressures = Server.pressures.list()

  <nav>
    <a href={at_last_pressure("/", @all_pressures)} aria-current={current("")}>
      <Icon name={icons.chart_column}/>"Map"
    </a>
    <a href={at_last_pressure("/share", @all_pressures)} aria-current={current("share")}>
      <Icon name={icons.scale}/>"Share"
    </a>
    <a href="/schedules" aria-current={current("schedules")}>
      <Icon name={icons.calendar_clock}/>
      "Schedules"
      <Count of={@held_count}/>
    </a>
    <a href={report_address()} aria-current={current("report")}>
      <Icon name={icons.clipboard_pen}/>"Report"
    </a>
    <a href="/logbook" aria-current={current("logbook")}><Icon name={icons.book_open}/>"Logbook"</a>
    <a href="/disputes" aria-current={current("disputes")}>
      <Icon name={icons.triangle_alert}/>
      "Disputes"
      <Count of={@dispute_count}/>
    </a>
    <a href="/lab" aria-current={current("lab")}><Icon name={icons.settings_2}/>"Setup"</a>
    if is_leader { <PeopleLink/> }
  </nav>
}

view PeopleLink() {
  live everyone = Server.people.list()

  <a href="/people" aria-current={current("people")}>
    <Icon name={icons.users}/>
    "People"
    <Count of={@everyone?.count(person => person.role is :waiting and not person.is_disabled)}/>
  </a>
}

// How many things a screen has that need attention.
view Count(of: Int?) {
  if of is some(count) and count > 0 { <span class="badge danger">"{count}"</span> }
}

// The `aria-current` of a link to the screens whose paths begin with `section`.
fn current(section: Str) -> Text? {
  if (router.segments().first() else "") == section { "page" } else { none }
}

// An input and its label. If what's typed is refused, Stet puts the reason after the label, inside
// the div.
pub view Field(label: Str, ...input) {<div><label>{label} <input .../></label></div>}

// A screen's title, with a line about it, and any controls that go beside those.
pub view Heading(title: Str, about: Str, children: view()) {
  <title>"{title} · Rough Running"</title>
  <header>
    <hgroup><h1>{title}</h1><p>{about}</p></hgroup>
    children()
  </header>
}

// Takes a screen's place until the lab has what that screen needs.
pub view NeedsSetup(what: Str) {
  <div class="empty">
    <p>"A lab leader has to list {what} first."</p>
    <a class="button" href="/lab">"Go to the lab's setup"</a>
  </div>
}

pub view SaveButtons(on.cancel) {
  <footer>
    <button type="button" on.click={on.cancel()}>"Cancel"</button>
    <button class="primary">"Save"</button>
  </footer>
}
