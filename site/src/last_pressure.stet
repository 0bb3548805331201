// The last pressure that this tab showed, at which the navigation opens Map and Share.
import router
import ../../share/measures { Pressure }

// The server runs no tasks as it draws the first screen, so that screen's links go by its address.
pub var last_shown = named_in_address()

fn named_in_address() -> Pressure? {
  if router.segments().join("/") is not "" | "share" | "report" | "schedules/new" { return none }
  Pressure.of(try router.query("pressure")?.to_int())
}

// A screen draws this if its pressure counts as the last one shown. None leaves that as it was.
pub view RememberPressure(shown: Pressure?) {
  task remember {
    restart on shown

    // If the first draw differed from the server's, a press from before it would be dropped.
    await next_draw()
    if shown is not none { @last_shown = shown }
  }
}
