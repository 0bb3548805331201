// The list of test turbines, which leaders keep.
import calls { Edit, Seen }
import unicode
import server/backend { Tx, User }
import ../share/measures { Power, Remark }
import ./records { Turbine, TurbineName }
import ./state { as_leader, as_member, State }

// What a leader types about a turbine.
pub data Details {
  name: TurbineName,
  description: Remark = "",
  lowest: Power,
  highest: Power,
  is_in_service: Bool = true,
}

pub data ListedTurbine { key id: Text, details: Details }

pub fn Details.new(turbine: Turbine) -> Details {
  Turbine { name, description, lowest, highest, is_in_service } = turbine
  Details { name, description, lowest, highest, is_in_service }
}

fn Details.to_turbine(self) -> Turbine {
  Details { description, lowest, highest, is_in_service, .. } = self
  name = TurbineName.of(unicode.trim(@name)) else fail calls.invalid("Enter a name.", field: "name")
  if highest < lowest {
    fail calls.invalid("The highest power can't be below the lowest.", field: "highest")
  }

  Turbine { name, description, lowest, highest, is_in_service }
}

export query list(user: User, db: State) -> List<ListedTurbine> {
  db.all_turbines(as_member(user))
    .map((id, turbine) => ListedTurbine { id, details: Details(turbine) })
}

// Returns the new turbine's id.
export mutation add(user: User, edit db: State, edit tx: Tx, details: Details) -> Text {
  leader = as_leader(user)
  id = tx.new_id()
  db.save_turbine(leader, id, details.to_turbine())
  id
}

export mutation change(user: User, edit db: State, id: Text, details: Edit<Details>) -> Details {
  leader = as_leader(user)
  changed = details.over(Details(db.turbine(as_member(user), id))).to_turbine()
  db.save_turbine(leader, id, changed)
  Details(changed)
}

export mutation remove(user: User, edit db: State, seen: Seen<ListedTurbine>) {
  leader = as_leader(user)
  id = seen.value.id
  seen.check_unchanged(ListedTurbine { id, details: Details(db.turbine(as_member(user), id)) })
  db.remove_turbine(leader, id)
}
