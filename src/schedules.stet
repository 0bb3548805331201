// The list of schedules, which any member adds to.
import calls { Edit, Seen }
import unicode
import server/backend { Tx, User }
import ../share/measures { Pressure }
import ../share/steps { read_steps, Steps, write_steps }
import ./account { name_of }
import ./records { Schedule, ScheduleName }
import ./state { as_member, Member, State }

// What a member types about a schedule. `steps` has one to a line.
pub data ScheduleDetails {
  name: ScheduleName,
  pressure: Pressure,
  turbine_ids: List<Text>,
  steps: Text,
}

// An edit is refused if its revision is outdated, even if the details are still the same.
pub data Editable { revision: Int, details: ScheduleDetails }

pub data ScheduleVersion { id: Text, revision: Int }

pub data ListedSchedule {
  version: ScheduleVersion,
  name: Text,
  author: Text,
  pressure: Pressure,
  may_change: Bool,  // whether this member may
}

pub fn listed_schedule(db: State, member: Member, id: Str, schedule: Schedule) -> ListedSchedule {
  ListedSchedule {
    version: ScheduleVersion { id, revision: schedule.revision },
    name: schedule.name,
    author: name_of(db, schedule.author_id),
    pressure: schedule.pressure,
    may_change: member.may_change(schedule),
  }
}

// The newest comes first.
export query list(user: User, db: State) -> List<ListedSchedule> {
  member = as_member(user)
  db.all_schedules(member)
    .map((id, schedule) => listed_schedule(db, member, id, schedule))
    .reversed()
}

export query editable(user: User, db: State, id: Text) -> Editable {
  to_edit(db, as_member(user), id)
}

// Returns the new schedule's id.
export mutation add(user: User, edit db: State, edit tx: Tx, details: ScheduleDetails) -> Text {
  member = as_member(user)
  id = tx.new_id()
  db.add_schedule(member, id, details.to_schedule(db, member))
  id
}

export mutation change(user: User, edit db: State, id: Text, edited: Edit<Editable>) -> Editable {
  member = as_member(user)
  changed = edited.over(to_edit(db, member, id)).details.to_schedule(db, member)
  db.replace_schedule(member, id, changed)
  to_edit(db, member, id)
}

export mutation remove(user: User, edit db: State, seen: Seen<ScheduleVersion>) {
  member = as_member(user)
  id = seen.value.id
  seen.check_unchanged(ScheduleVersion { id, revision: db.schedule_to_change(member, id).revision })
  db.remove_schedule(member, id)
}

fn to_edit(db: State, member: Member, id: Str) -> Editable {
  Schedule { revision, name, pressure, turbine_ids, steps, .. } = db.schedule_to_change(member, id)
  Editable {
    revision,
    details: ScheduleDetails {
      name,
      pressure,
      turbine_ids: still_listed(db, member, turbine_ids),
      steps: write_steps(steps),
    },
  }
}

fn ScheduleDetails.to_schedule(self, db: State, author: Member) -> Schedule {
  name = ScheduleName.of(unicode.trim(@name)) else fail calls.invalid("Enter a name.")
  typed = read_steps(@steps)
  if typed.problems.first() is some(problem) { fail calls.invalid("{problem}") }
  Schedule {
    author_id: author.id,
    name,
    pressure: @pressure,
    turbine_ids: still_listed(db, author, @turbine_ids),
    steps: Steps.of(typed.steps) else fail calls.invalid("Enter at least one step."),
  }
}

fn still_listed(db: State, member: Member, turbine_ids: [Text]) -> List<Text> {
  db.all_turbines(member).keys().filter(id => turbine_ids.has(id))
}
