import calls { Edit }
import server/scenarios
import ./lab { decision, Lab, open_lab, rough, runs_at, smooth }
import ./main { play }
import ./turbines { Details }

with scenarios

// At 200 kPa, 25 kW can be shared as 15 + 10, which is rough, or as 12 + 13 or 20 + 5.
fn tested_lab() -> Lab {
  lab = open_lab()
  for run in [
    smooth(lab.francis, 12, 80),
    smooth(lab.francis, 15, 95),
    smooth(lab.francis, 20, 90),
    smooth(lab.kaplan, 5, 60),
    smooth(lab.kaplan, 10, 92),
    smooth(lab.kaplan, 13, 91),
    smooth(lab.francis, 18, 99, pressure: 300),
    smooth(lab.kaplan, 7, 99, pressure: 300),
  ] {
    lab.ann.send(run)
  }

  lab.bo.send(rough(lab.francis, 15, 95))
  lab
}

fn suggested(lab: Lab, total: Int, pressure: Pressure = 200, without: List<Text> = []) -> Text {
  best = lab.ann.send(Server.planner.plan(pressure, without, total))?.best else return "none"
  Sharing { first, second, .. } = best
  "{first.turbine} {first.level.power} + {second.turbine} {second.level.power}"
}

test "a suggestion uses only what was tested at the chosen pressure" {
  play(() => {
    lab = tested_lab()
    expect suggested(lab, 25) == "Francis 12 + Kaplan 13"
    expect suggested(lab, 25, pressure: 300) == "Francis 18 + Kaplan 7"

    // Francis at 18 and Kaplan at 5 have both been tested, but at different pressures.
    expect suggested(lab, 23, pressure: each(200, 300)) == "none"
    expect suggested(lab, each(-1, 0, Int.max_value())) == "none"
  })
}

test "a rough report keeps a level out of suggestions for just as long as it stands" {
  play(() => {
    lab = tested_lab()
    lab.leader.send(decision(:dismiss, runs_at(lab.leader, lab.francis, 15)[0]))
    expect suggested(lab, 25) == "Francis 15 + Kaplan 10"
    lab.leader.send(decision(:restore, runs_at(lab.leader, lab.francis, 15)[0]))
    expect suggested(lab, 25) == "Francis 12 + Kaplan 13"
  })
}

test "a turbine that's left out, or is out of service, is in no pair" {
  play(() => {
    lab = tested_lab()
    pelton = Details { name: "Pelton", lowest: 1, highest: 9 }
    id = lab.leader.send(Server.turbines.add(pelton))
    lab.ann.send(smooth(id, 5, 90))
    expect suggested(lab, 25) == "Francis 20 + Pelton 5"
    expect suggested(lab, 25, without: [id]) == "Francis 12 + Kaplan 13"

    retired = Details { ..pelton, is_in_service: false }
    _ = lab.leader.send(Server.turbines.change(id, Edit.of(pelton, retired)))
    expect suggested(lab, 25) == "Francis 12 + Kaplan 13"
  })
}
