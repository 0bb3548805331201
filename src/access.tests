import server/access_test { Customer }
import server/scenarios { anonymous }
import server/two_worlds
import ../share/measures { Pressure }
import ./account { joined, signed_in }
import ./lab { open_lab, rough }
import ./main { play }
import ./people { invited }
import ./schedule_lab { day }
import ./schedules { ScheduleDetails }
import ./sweep_lab { paste, smooth_row, sweeps_of, taking_back }
import ./turbines { Details }
import ./pressures
import ./survey
import ./planner
import ./runs

// This finds each export by itself, and fails if someone can use one that isn't for their role.
// The lab's members all work on the same data, so that's shared among them. Sweeps aren't.
test "each route is only for the roles that may use it" with scenarios {
  set_time_limit(5m)
  access_test.run(play, set_up_users, [
    :shared("/_calls/account/join"),
    :shared("/_calls/reset/*"),
    :shared("/_calls/disputes/*"),
    :shared("/_calls/logbook/*"),
    :shared("/_calls/planner/*"),
    :shared("/_calls/pressures/*"),
    :shared("/_calls/runs/*"),
    :shared("/_calls/schedule_plans/*"),
    :shared("/_calls/schedules/*"),
    :shared("/_calls/survey/*"),
    :shared("/_calls/turbines/*"),
  ])
}

// This plays a scene twice, changing only a secret, and fails if any route then sends an outsider
// something different.
test "only a leader can tell what someone's email address is" with scenarios {
  set_time_limit(5m)
  two_worlds.run(play, worlds => {
    (leader, (bo, _)) = (signed_in("leader"), invited("bo"))
    _ = worlds.secretly_either(
      owner: leader,
      outsiders: [bo, anonymous()],
      () => leader.post_call(Server.people.invite("Ann", "ann@example.com", :engineer)),
      () => leader.post_call(Server.people.invite("Ann", "amy@example.com", :engineer)),
    )

    // The test can't make up a schedule by itself.
    leader.send(Server.pressures.add(200, ""))
    _ = bo.send(Server.schedules.add(resting(200)))
  })
}

test "someone who hasn't been let in can't tell what has been reported" with scenarios {
  set_time_limit(5m)
  two_worlds.run(play, worlds => {
    (lab, newcomer) = (open_lab(), joined("wyn"))
    _ = worlds.secretly(
      owner: lab.ann,
      outsiders: [newcomer, anonymous()],
      () => lab.ann.post_call(rough(lab.francis, 15)),
    )

    // These take too many arguments for the test to try each combination by itself.
    for outsider in [newcomer, anonymous()] {
      expect outsider.send(Server.runs.at_level(lab.francis, 200, 15)) fails _
      expect outsider.send(Server.schedules.add(day(lab))) fails _
    }
  })
}

fn resting(pressure: Pressure) -> ScheduleDetails {
  ScheduleDetails { name: "Rest", pressure, turbine_ids: [], steps: "0,60" }
}

// What a role may use is listed after `except`, so that a route that's added later is refused too.
const not_for_newcomers = """
  /_calls/* except /_calls/account/* /_calls/reset/* /_calls/session /_calls/sign_out
  """

const not_for_engineers = """
  /_calls/pressures/* /_calls/turbines/* except /_calls/pressures/list /_calls/turbines/list
  """

// This is called for each of two engineers, on one server.
fn set_up_users(name: Str) -> Customer {
  (leader, (engineer, _)) = (signed_in("leader"), invited(name))
  (newcomer, signed_out) = (joined("new-{name}"), joined("old-{name}"))
  expect signed_out.post("/_calls/sign_out", "").status() == 204
  (leaver, leaver_id) = invited("left-{name}", :leader)

  // The test lets a leaver use what's shared, which here is the whole lab.
  (disabled, disabled_id) = invited("gone-{name}", :leader)
  leader.send(Server.people.set_disabled(disabled_id, true))

  // The test can't guess a listed pressure, so this shows it calls that work.
  pressure = Pressure.of(200 + name.size) else panic("a name is short")
  leader.send(Server.pressures.add(pressure, ""))
  turbine_id = leader.send(Server.turbines.add(Details { name, lowest: 1, highest: 20 }))
  for member in [copy engineer, copy leaver] {
    member.send(rough(turbine_id, 15, pressure: pressure))
    _ = member.send(Server.survey.at_pressure(pressure))
    _ = member.send(Server.planner.plan(pressure, [turbine_id], 20))
    _ = member.send(Server.planner.outlook(pressure, [turbine_id]))
  }

  _ = engineer.send(Server.schedules.add(resting(pressure)))
  for _ in 0..2 { engineer.send(paste(turbine_id, [smooth_row(14)], pressure)) }
  _ = engineer.send(taking_back(sweeps_of(engineer, turbine_id, pressure)[0]))

  Customer {
    people: [copy engineer],
    staff: [copy leader],
    staff_only: ["/_calls/people/*"],
    refused: [
      (signed_out, "/_calls/account/me"),
      (newcomer, not_for_newcomers),
      (disabled, not_for_newcomers),
      (engineer, not_for_engineers),
    ],
    leavers: [(leaver, leader.new_call(Server.people.set_disabled(leaver_id, true)))],
  }
}
