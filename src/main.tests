// Scenes run the real main on a simulated network, disk and clock.
import test_tabs { css }
import server/scenarios
import ./busy_lab { open_busy_lab }
import ./schedules

// Starts the server and runs a scene. Put any settings that the server needs here, as in "LIMIT=5".
pub fn play(scene: fn()) {
  settings: [Str] = [
    "ADMIN_EMAIL=leader@example.com",
    "ADMIN_PASSWORD=a-password",
    "SMTP={scenarios.mail_relay_address("smtp")}",
    "MAIL_FROM=app@example.com",
    "SITE_URL=https://app.example",
  ]

  scenarios.run(main, settings: settings, scene)
}

test "every screen fits a phone" with scenarios, test_tabs {
  set_time_limit(2m)
  play(() => {
    (leader, _) = open_busy_lab()
    schedule = "/schedules/{leader.send(Server.schedules.list())[0].version.id}"
    tab = leader.open_tab("/")
    tab.resize(390, 800)
    for address in [
      "/", "/share?total=70", "/report", "/disputes", "/logbook", "/lab", "/people", "/account",
      "/schedules", "/schedules/new", schedule, "{schedule}/edit",
    ] {
      tab.visit(address)
      expect not tab.overflows_horizontally(css("html"))
    }
  })
}

test "the page survives a leader who presses things at random" with scenarios, test_tabs {
  set_time_limit(3m)
  play(
    () => open_busy_lab().0
      .open_tab(each("/", "/share?total=70", "/schedules"))
      .run_random_steps(40)
  )
}
