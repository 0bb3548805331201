// Who may see and do what. Reading any of the lab's rows takes a Member, and changing its lists
// takes a Leader. Only this module can make either, so an export can't skip the check.
part of state

// A caller who has been let in, as an engineer or a leader.
pub check Member { pub readonly id: Text, pub readonly is_leader: Bool }

pub check Leader {}

pub fn as_member(user: User) -> Member {
  claim succeeds == (user.role >= Role.engineer.rank())

  if user.role < Role.engineer.rank() {
    fail calls.forbidden("A lab leader has to let you in before you can see the lab's work.")
      .with_code("waiting")
  }

  Member { id: user.id, is_leader: user.role >= Role.leader.rank() }
}

pub fn as_leader(user: User) -> Leader {
  claim succeeds == (user.role >= Role.leader.rank())

  if user.role < Role.leader.rank() { fail calls.forbidden("Only a lab leader can do that.") }
  Leader {}
}

// ## Turbines

// By id, in the order that they were listed.
pub fn State.all_turbines(self, _member: Member) -> Map<Text, Turbine> { @turbines.all().to_map() }

pub fn State.turbine(self, _member: Member, id: Str) -> Turbine {
  @turbines.get(id) else fail calls.not_found("That turbine isn't on the lab's list any more.")
}

pub fn State.save_turbine(edit self, _leader: Leader, id: Str, take turbine: Turbine) {
  if @turbines.find(it => it.name, turbine.name_key()) is some((other_id, _)) and other_id != id {
    fail calls.invalid("Another turbine has that name.", field: "name")
  }

  @turbines.put(id, turbine)
}

pub fn State.remove_turbine(edit self, _leader: Leader, id: Str) { @turbines.remove(id) }

// ## Pressures

// Each one's label, from the lowest pressure to the highest.
pub fn State.all_pressures(self, _member: Member) -> Map<Pressure, PressureLabel> {
  @pressures.all().to_map()
}

pub fn State.pressure_label(self, _member: Member, pressure: Pressure) -> PressureLabel {
  @pressures.get(pressure) else fail calls.not_found("The lab isn't studying {pressure} kPa.")
}

pub fn State.save_pressure(
  edit self,
  _leader: Leader,
  pressure: Pressure,
  take label: PressureLabel,
) {
  @pressures.put(pressure, label)
}

pub fn State.remove_pressure(edit self, _leader: Leader, pressure: Pressure) {
  @pressures.remove(pressure)
}
