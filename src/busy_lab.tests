// A lab with a season's work in it, for trying the layout and for taking screenshots.
import server/scenarios { TestClient }
import ../share/measures { Efficiency, Measurement, Percent, Smoothness }
import ./account { signed_in }
import ./pressures
import ./runs
import ./people { invited }
import ./schedules { ScheduleDetails }
import ./turbines { Details }

// Returns its leader and one of its engineers.
pub fn open_busy_lab() -> (TestClient, TestClient) {
  (leader, ines, tomas) = (signed_in("leader"), invited("Ines").0, invited("Tomas").0)
  leader.send(Server.pressures.add(200, "Dry season"))
  leader.send(Server.pressures.add(300, "Rated head"))
  leader.send(Server.pressures.add(380, "Flood"))
  for details in [
    Details { name: "Francis F1", description: "13 blades, rig A", lowest: 20, highest: 60 },
    Details { name: "Francis F2", description: "Splitter blades, rig A", lowest: 30, highest: 75 },
    Details { name: "Kaplan K1", description: "5 blades, rig B", lowest: 8, highest: 36 },
  ] {
    id = leader.send(Server.turbines.add(details))
    for pressure in [200, 300] {
      ines.send(Server.runs.report_sweep(id, pressure, sweep(details, pressure)))
    }

    note = "Knocking in the draft tube, about twice a second"
    knock = Measurement { power: details.lowest + 16, efficiency: 88.4, smoothness: :rough, note }
    tomas.send(Server.runs.report(id, 200, knock))
  }

  _ = ines.send(Server.schedules.add(ScheduleDetails {
    name: "Weekday, dry season",
    pressure: 200,
    turbine_ids: ines.send(Server.turbines.list()).map(it => it.id),
    steps: "40,120\n52,60\n70,90\n95,120\n120,60\n0,30\n88,120\n29,60\n61,180",
  }))

  (leader, ines)
}

// Efficiency peaks at four fifths of the range, and the rough zone rises with the pressure.
fn sweep(turbine: Details, pressure: Int) -> List<Measurement> {
  var found = List<Measurement>()
  for power in turbine.lowest..=turbine.highest {
    load = 100 * (power - turbine.lowest) / (turbine.highest - turbine.lowest)
    if power % 7 == 3 or 86 < load < 97 or 3 < load < 10 { continue }
    hundredths = 9_400 - turbine.lowest * 4 - (load - 80) * (load - 80) / 4
    efficiency = Efficiency.of(Percent.units(hundredths)) else panic("that's under 100%")
    is_rough = pressure / 20 <= load <= pressure / 20 + 22
    found.push(Measurement {
      power,
      efficiency,
      smoothness: if is_rough { :rough } else { :smooth },
    })
  }

  found
}
