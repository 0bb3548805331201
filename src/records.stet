// The rows that the server saves.
import unicode
import ../share/measures { Efficiency, Power, Pressure, Remark, Smoothness }
import ../share/steps { Step, Steps }

pub type UserName = Text
  where not it.is_blank() and it.char_count() <= 100, "Enter a name of up to 100 characters."

pub type TurbineName = Text
  where not it.is_blank() and it.char_count() <= 40, "Enter a name of up to 40 characters."

// What the lab calls a pressure, such as "Dry season". It may be empty.
pub type PressureLabel = Text where it.char_count() <= 40, "Keep this to 40 characters."

// Each whole kilowatt from `lowest` to `highest` is one of its levels.
pub data Turbine {
  name: TurbineName,
  description: Remark = "",
  lowest: Power,
  highest: Power,
  is_in_service: Bool = true,
} where lowest <= highest

pub fn Turbine.name_key(self) -> Text { unicode.name_key(@name) }

pub fn Turbine.has_level(self, power: Int) -> Bool { @lowest <= power <= @highest }

// What an engineer said about a run. It never changes.
pub data Report {
  author_id: Text,
  reported_at: Moment,
  turbine_id: Text,
  pressure: Pressure,
  power: Power,
  efficiency: Efficiency,
  smoothness: Smoothness,
  note: Remark = "",
  sweep_id: Text? = none,  // The runs of one paste share this, and no other has it.
}

pub type Action = withdraw | dismiss | restore
pub data Decision { action: Action, by_id: Text, at: Moment, reason: Remark }

// A report, and what has been decided about it since, oldest first.
pub data Run { report: Report, decisions: List<Decision> = [] }

pub type Status = standing | withdrawn | dismissed

pub fn Run.status(self) -> Status {
  // The rules, the map and the planner all rely on this, so only its own claims would notice a
  // slip.
  claim (result is :standing)
    == (@decisions.is_empty() or @decisions[@decisions.size - 1].action is :restore)
  claim (result is :withdrawn)
    == (not @decisions.is_empty() and @decisions[@decisions.size - 1].action is :withdraw)

  match @decisions.last()?.action {
    none | some(:restore) => :standing
    some(:withdraw) => :withdrawn
    some(:dismiss) => :dismissed
  }
}

pub fn Run.stands(self) -> Bool { @status() is :standing }

pub type ScheduleName = Text where not it.is_blank(), "Enter a name."

// A turbine at a power.
pub data Setting { turbine_id: Text, power: Power }
pub data FixedPair { first: Setting, second: Setting }

// `pairs` has one for each step, or none for a rest.
pub data Approval { by_id: Text, at: Moment, pairs: List<FixedPair?> }

// It's a draft unless it has an approval.
pub data Schedule {
  author_id: Text,
  revision: Int = 0,  // Each change adds 1, so a screen is known to be outdated even after an undo.
  name: ScheduleName,
  pressure: Pressure,
  turbine_ids: List<Text>,  // those that were ticked, some of which may have been removed since
  steps: Steps,
  approval: Approval? = none,
} where approval_fits(approval, turbine_ids, steps)

fn approval_fits(approval: Approval?, turbine_ids: [Text], steps: [Step]) -> Bool {
  pairs = approval?.pairs else return true
  pairs.size == steps.size
    and every i in 0..steps.size { supplies(pairs[i], turbine_ids, steps[i].total) }
}

fn supplies(fixed: FixedPair?, turbine_ids: [Text], total: Int) -> Bool {
  FixedPair { first, second } = fixed else return total == 0
  first.power + second.power == total
    and first.turbine_id != second.turbine_id
    and turbine_ids.has(first.turbine_id)
    and turbine_ids.has(second.turbine_id)
}
