// An approved schedule is on hold while one of its pairs can't be run. That's never saved, but is
// worked out from the runs and the turbines each time, so it ends as soon as its cause does.
import ../share/measures { Power, Pressure, Smoothness }
import ./findings { is_safe, levels_at }
import ./levels { Level, setting_of }
import ./records { FixedPair, Schedule, Setting, Turbine }
import ./state { Member, State }

pub type Cause = out_of_service | rough | untested

// Why one of a pair's levels can't be run.
pub data Hold { turbine: Text, power: Power, cause: Cause }

// The tested levels at one pressure.
pub type Tested = Map<Setting, Level>

// Its turbine is in service, and it's smooth now.
pub spec fn is_runnable(db: State, pressure: Pressure, setting: Setting) -> Bool {
  db.listed_turbine(setting.turbine_id)?.is_in_service == true
    and is_safe(db, pressure, setting.turbine_id, setting.power)
}

pub spec fn holds_up(db: State, pressure: Pressure, fixed: FixedPair?) -> Bool {
  fixed is some(pair)
    and not (is_runnable(db, pressure, pair.first) and is_runnable(db, pressure, pair.second))
}

pub spec fn is_on_hold(db: State, schedule: Schedule) -> Bool {
  schedule.approval is some(approval)
    and any fixed in approval.pairs { holds_up(db, schedule.pressure, fixed) }
}

pub spec fn are_tested(db: State, pressure: Pressure, tested: Tested) -> Bool {
  every setting: Setting {
    (tested.get(setting)?.smoothness == :smooth)
        == is_safe(db, pressure, setting.turbine_id, setting.power)
      and if tested.get(setting) is some(level) { setting_of(level) == setting }
  }
}

pub fn tested_at(db: State, member: Member, pressure: Pressure) -> Tested {
  claim are_tested(db, pressure, result)

  Map.of(levels_at(db, member, pressure), level => (setting_of(level), level))
}

pub fn holds_on(turbines: Map<Text, Turbine>, tested: Tested, pair: FixedPair) -> List<Hold> {
  [pair.first, pair.second].filter_map(setting => hold_on(turbines, tested, setting))
}

fn hold_on(turbines: Map<Text, Turbine>, tested: Tested, setting: Setting) -> Hold? {
  turbine = turbines.get(setting.turbine_id) else panic("it has had a run, so it can't be removed")
  cause = try cause_of_hold(turbine.is_in_service, tested.get(setting)?.smoothness)
  Hold { turbine: turbine.name, power: setting.power, cause }
}

table cause_of_hold(is_in_service: Bool, smoothness: Smoothness?) -> Cause? {
  false | _             => :out_of_service
  true  | none          => :untested
  true  | some(:rough)  => :rough
  true  | some(:smooth) => none
}

// Every screen counts these, so it plans nothing, and reads each pressure's runs at most once.
pub fn held_ids(db: State, member: Member) -> Set<Text> {
  claim every id: Text {
    result.has(id) == (db.saved_schedule(id) is some(schedule) and is_on_hold(db, schedule))
  }

  turbines = db.all_turbines(member)
  schedules = db.all_schedules(member)
  var held = Set<Text>(), by_pressure = Map<Pressure, Tested>()
  for id, schedule in schedules {
    invariant every at, tested in by_pressure { are_tested(db, at, tested) }
    invariant every other in held { schedules.has(other) and not _rest.has(other) }
    invariant every other, done in schedules {
      _rest.has(other) or held.has(other) == is_on_hold(db, done)
    }

    if schedule.approval is none { continue }
    pressure = schedule.pressure
    if not by_pressure.has(pressure) { by_pressure[pressure] = tested_at(db, member, pressure) }
    if is_held(db, turbines, by_pressure[pressure], schedule) { held.add(id) }
  }

  held
}

fn is_held(db: State, turbines: Map<Text, Turbine>, tested: Tested, schedule: Schedule) -> Bool {
  proved require are_tested(db, schedule.pressure, tested)
  proved require every id: Text { turbines.get(id) == db.listed_turbine(id) }
  claim result == is_on_hold(db, schedule)

  approval = schedule.approval else return false
  approval.pairs.any(it => it is some(pair) and not holds_on(turbines, tested, pair).is_empty())
}
