// Which pressure a screen is at. Four screens keep theirs in the address, as `pressure`.
// - Map and Share show the lowest while that's none, and pin it there once work begins.
// - Report and a new schedule save at it, so they wait for a choice, unless there's only one.
//
// Those four, and a schedule's own screen, also remember the pressure that they show. The
// navigation opens Map and Share at the last of these, but never Report.
import router
import ../../share/measures { Pressure }
import ../../src/pressures { ListedPressure }
import ./pressure_picker { PressurePicker }

// ## Map and Share

// `shown` is the pressure that the server last answered for.
pub view ViewedPressure(listed: [ListedPressure], shown: Pressure, edit chosen: Pressure?) {
  <PressurePicker listed={listed} chosen={shown} on.pick={@chosen = value}/>
  <RememberPressure shown={pinned(@chosen, shown)}/>
}

// The pressure to put in the address once work begins, so that listing a lower one can't change it.
// A choice comes first, since `shown` is still the old pressure until the server has answered.
pub fn pinned(chosen: Pressure?, shown: Pressure) -> Pressure? { chosen else shown }

// ## Report and a new schedule

// While this is drawn, a lab's only pressure is chosen. It goes in the address like any other
// choice, so that it stays if another is listed.
//
// The two screens differ in a lab that still lacks turbines. Report doesn't draw this until it has
// one, so a second pressure that's listed meanwhile leaves the choice to the engineer. A new
// schedule draws it from the start, and so keeps the first. Its pressure can be edited later, and
// a run's can't.
pub view ChooseOnlyPressure(listed: [ListedPressure], edit chosen: Pressure?) {
  task choose {
    run while @chosen is none and listed.size == 1

    @chosen = listed[0].kilopascals
  }
}

// ## The last pressure that this tab showed

// The server runs no tasks as it draws the first screen, so that screen's links go by its address.
var last_shown = named_in_address()

// This has to match the `at` of each screen that takes a `pressure`. Those screens say so too, and
// `stet test src/screen_pressure.tests --browser` checks it.
const paths_with_pressure: [Str] = ["/", "/share", "/report", "/schedules/new"]

fn named_in_address() -> Pressure? {
  if not paths_with_pressure.has("/{router.segments().join("/")}") { return none }
  Pressure.of(try router.query("pressure")?.to_int())
}

// A screen draws this if its pressure counts as the last one shown. None leaves that as it was.
pub view RememberPressure(shown: Pressure?) {
  task remember {
    restart on shown

    // If the first draw differed from the server's, a press from before it would be dropped.
    await next_draw()
    if shown is not none { @last_shown = shown }
  }
}

// ## The navigation's links

// With no pressure in its address, a screen opens at the lowest. `listed` is none until it has
// come.
pub fn at_last_pressure(path: Href, listed: List<ListedPressure>?) -> Href {
  pressure = @last_shown else return path
  is_removed = listed?.all(it => it.kilopascals != pressure) else false
  if is_removed { path } else { "{path}?pressure={pressure}" }
}

// A pressure that was looked at on another screen needn't be the one that a run was made at.
// Report's own choices stay, and with them what has been typed.
pub fn report_address() -> Href {
  is_showing = router.shown_url().starts_with("/report")  // and not just on its way
  if is_showing { router.with_current_query("/report") } else { "/report" }
}
