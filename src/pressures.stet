// The list of water pressures to be studied, which leaders keep.
import calls { Edit, Seen }
import server/backend { User }
import ../share/measures { Pressure }
import ./records
import ./state { as_leader, as_member, State }

pub type PressureLabel = records.PressureLabel

pub data ListedPressure { key kilopascals: Pressure, label: PressureLabel }

export query list(user: User, db: State) -> List<ListedPressure> {
  db.all_pressures(as_member(user))
    .map((kilopascals, label) => ListedPressure { kilopascals, label })
}

export mutation add(user: User, edit db: State, pressure: Pressure, label: PressureLabel) {
  leader = as_leader(user)
  if db.all_pressures(as_member(user)).has(pressure) {
    fail calls.invalid("{pressure} kPa is already on the list.", field: "pressure")
  }

  db.save_pressure(leader, pressure, label)
}

export mutation relabel(
  user: User,
  edit db: State,
  pressure: Pressure,
  label: Edit<PressureLabel>,
) -> PressureLabel {
  leader = as_leader(user)
  new_label = label.over(db.pressure_label(as_member(user), pressure))
  db.save_pressure(leader, pressure, new_label)
  new_label
}

export mutation remove(user: User, edit db: State, seen: Seen<ListedPressure>) {
  leader = as_leader(user)
  kilopascals = seen.value.kilopascals
  label = db.pressure_label(as_member(user), kilopascals)
  seen.check_unchanged(ListedPressure { kilopascals, label })
  db.remove_pressure(leader, kilopascals)
}
