// An approved schedule is on hold while one of its pairs can't be run. That's never saved, but is
// worked out from the runs and the turbines each time, so it ends as soon as its cause does.
import ../share/measures { Power, Pressure, Smoothness }
import ./findings { levels_at }
import ./levels { Level }
import ./records { FixedPair, Setting, Turbine }
import ./state { Member, State }

pub type Cause = out_of_service | rough | untested

// Why one of a pair's levels can't be run.
pub data Hold { turbine: Text, power: Power, cause: Cause }

// The tested levels at one pressure.
pub type Tested = Map<Setting, Level>

pub fn by_setting(levels: [Level]) -> Tested { Map.of(levels, level => (setting_of(level), level)) }

pub fn setting_of(level: Level) -> Setting {
  Setting { turbine_id: level.turbine_id, power: level.power }
}

pub fn holds_on(turbines: Map<Text, Turbine>, tested: Tested, pair: FixedPair) -> List<Hold> {
  [pair.first, pair.second].filter_map(setting => hold_on(turbines, tested, setting))
}

fn hold_on(turbines: Map<Text, Turbine>, tested: Tested, setting: Setting) -> Hold? {
  turbine = turbines.get(setting.turbine_id) else panic("it has had a run, so it can't be removed")
  cause = try cause_of_hold(turbine.is_in_service, tested.get(setting)?.smoothness)
  Hold { turbine: turbine.name, power: setting.power, cause }
}

table cause_of_hold(is_in_service: Bool, smoothness: Smoothness?) -> Cause? {
  false | _             => :out_of_service
  true  | none          => :untested
  true  | some(:rough)  => :rough
  true  | some(:smooth) => none
}

// Every screen counts these, so it plans nothing, and reads each pressure's runs at most once.
pub fn held_ids(db: State, member: Member) -> Set<Text> {
  turbines = db.all_turbines(member)
  var held = Set<Text>(), tested_at = Map<Pressure, Tested>()
  for id, schedule in db.all_schedules(member) {
    approval = schedule.approval else continue
    pressure = schedule.pressure
    if not tested_at.has(pressure) {
      tested_at[pressure] = by_setting(levels_at(db, member, pressure))
    }

    if approval.pairs.any(
      it => it is some(pair) and not holds_on(turbines, tested_at[pressure], pair).is_empty()
    ) {
      held.add(id)
    }
  }

  held
}
