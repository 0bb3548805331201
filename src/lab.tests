// The lab that most scenes start from.
import calls { ExportCall, Seen }
import server/scenarios { TestClient }
import ../share/measures { Efficiency, Measurement, Power, Pressure, Smoothness }
import ./account { signed_in }
import ./people { invited }
import ./runs { Action, RunVersion, ShownRun }
import ./turbines { Details }
import ./planner
import ./pressures

// A leader, two engineers, and the ids of two turbines. The lab studies 200 and 300 kPa.
pub data Lab { leader: TestClient, ann: TestClient, bo: TestClient, francis: Text, kaplan: Text }

pub fn open_lab() -> Lab {
  leader = signed_in("leader")
  leader.send(Server.pressures.add(200, "Dry season"))
  leader.send(Server.pressures.add(300, ""))
  Lab {
    francis: leader.send(Server.turbines.add(Details { name: "Francis", lowest: 10, highest: 20 })),
    kaplan: leader.send(Server.turbines.add(Details { name: "Kaplan", lowest: 5, highest: 15 })),
    ann: invited("ann").0,
    bo: invited("bo").0,
    leader,
  }
}

pub fn smooth(
  turbine_id: Str,
  power: Power,
  efficiency: Efficiency = 90,
  pressure: Pressure = 200,
) -> ExportCall<()> {
  Server.runs.report(turbine_id, pressure, Measurement { power, efficiency, smoothness: :smooth })
}

pub fn rough(
  turbine_id: Str,
  power: Power,
  efficiency: Efficiency = 90,
  pressure: Pressure = 200,
) -> ExportCall<()> {
  Server.runs.report(turbine_id, pressure, Measurement { power, efficiency, smoothness: :rough })
}

// The runs at a level at 200 kPa, newest first.
pub fn runs_at(member: TestClient, turbine_id: Str, power: Power) -> List<ShownRun> {
  member.send(Server.runs.at_level(turbine_id, 200, power))
}

pub fn decision(action: Action, run: ShownRun, reason: Str = "A loose sensor") -> ExportCall<()> {
  version = RunVersion { id: run.id, decision_count: run.decisions.size }
  Server.runs.decide(Seen.of(version), action, reason)
}

pub fn remove_pressure(lab: Lab, pressure: Pressure) {
  listed = lab.leader.send(Server.pressures.list()).first_where(it => it.kilopascals == pressure)
    else panic("it's listed")
  lab.leader.send(Server.pressures.remove(Seen.of(listed)))
}

// What Share suggests, as in "Francis 12 + Kaplan 7 at 84.94".
pub fn suggested(lab: Lab, total: Int, pressure: Pressure = 200, without: List<Text> = []) -> Text {
  pair = lab.bo.send(Server.planner.plan(pressure, without, total))?.best else return "no pair"
  shares = [pair.first, pair.second].map(it => "{it.turbine} {it.level.power}")
  "{shares.join(" + ")} at {pair.efficiency}"
}
