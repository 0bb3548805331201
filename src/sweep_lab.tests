// The lab that the scenes about sweeps start from.
import calls { ExportCall, Seen }
import server/scenarios { TestClient }
import ../share/measures { Efficiency, Measurement, Power, Pressure }
import ./lab { Lab, open_lab, smooth }
import ./runs
import ./survey
import ./sweeps { ShownSweep }

pub fn smooth_row(power: Power, efficiency: Efficiency = 90) -> Measurement {
  Measurement { power, efficiency, smoothness: :smooth }
}

pub fn rough_row(power: Power) -> Measurement {
  Measurement { power, efficiency: 90, smoothness: :rough }
}

pub fn first_rows() -> List<Measurement> { [smooth_row(7, 95), smooth_row(10), smooth_row(12)] }

// Bo has reported one run at each of seven levels, and Ann has then pasted `first_rows`.
pub fn open_pasted_lab() -> Lab {
  lab = open_lab()
  for run in [
    smooth(lab.francis, 12, 80), smooth(lab.francis, 16, 90), smooth(lab.francis, 18, 90),
    smooth(lab.kaplan, 6, 90), smooth(lab.kaplan, 8, 90), smooth(lab.kaplan, 10, 80),
    smooth(lab.kaplan, 12, 80),
  ] {
    lab.bo.send(run)
  }

  lab.ann.send(paste(lab.kaplan, first_rows()))
  lab
}

pub fn paste(turbine_id: Str, rows: [Measurement], pressure: Pressure = 200) -> ExportCall<()> {
  Server.runs.report_sweep(turbine_id, pressure, rows)
}

pub fn sweeps_of(
  member: TestClient,
  turbine_id: Str,
  pressure: Pressure = 200,
) -> List<ShownSweep> {
  member.send(Server.sweeps.own(turbine_id, pressure))
}

// How many of each sweep's runs stand, as in "1 of 3".
pub fn standing(member: TestClient, turbine_id: Str, pressure: Pressure = 200) -> List<Text> {
  sweeps_of(member, turbine_id, pressure).map(it => "{it.standing_count} of {it.run_count}")
}

pub fn taking_back(sweep: ShownSweep, reason: Str = "") -> ExportCall<Int> {
  Server.sweeps.take_back(Seen.of(sweep.version), reason)
}

// Kaplan's tested levels at 200 kPa, as in "6 at 90.00, 9 rough".
pub fn kaplan_levels(lab: Lab) -> Text {
  map = lab.bo.send(Server.survey.at_pressure(200)) else panic("it's a listed pressure")
  map.turbines[1].levels
    .map(it => if it.smoothness is :rough {
      "{it.power} rough"
    } else {
      "{it.power} at {it.efficiency}"
    })
    .join(", ")
}
