// The list of schedules, which any member adds to.
import calls { Edit, Seen }
import unicode
import server/backend { Tx, User }
import ../share/measures { Pressure }
import ../share/steps { read_steps, Steps, write_steps }
import ./account { name_of }
import ./holds { held_ids, is_on_hold }
import ./records { Schedule, ScheduleName }
import ./state { as_member, Member, State }

// What a member types about a schedule. `steps` has one to a line.
pub data ScheduleDetails {
  name: ScheduleName,
  pressure: Pressure,
  turbine_ids: List<Text>,
  steps: Text,
}

// An edit is refused if its revision is outdated, even if the details are still the same.
pub data Editable { revision: Int, approved_by: Text?, details: ScheduleDetails }

pub data ScheduleVersion { id: Text, revision: Int }

pub table Stage | label: Str {
  draft         | "Draft"
  approved      | "Approved"
  on_hold       | "On hold"
}

pub data ListedSchedule {
  version: ScheduleVersion,
  stage: Stage,
  name: Text,
  author: Text,
  pressure: Pressure,
  may_change: Bool,  // whether this member may
}

pub spec fn is_stage_of(db: State, schedule: Schedule, stage: Stage) -> Bool {
  (stage is :draft) == (schedule.approval is none)
    and (stage is :on_hold) == is_on_hold(db, schedule)
}

pub fn listed_schedule(
  db: State,
  member: Member,
  id: Str,
  schedule: Schedule,
  is_held: Bool,
) -> ListedSchedule {
  ListedSchedule {
    version: ScheduleVersion { id, revision: schedule.revision },
    stage: if schedule.approval is none { :draft } else if is_held { :on_hold } else { :approved },
    name: schedule.name,
    author: name_of(db, schedule.author_id),
    pressure: schedule.pressure,
    may_change: member.may_change(schedule),
  }
}

// The newest comes first.
export query list(user: User, db: State) -> List<ListedSchedule> {
  // Nobody is told that a schedule is approved while it shouldn't be followed.
  claim if succeeds {
    every listed in result {
      db.saved_schedule(listed.version.id) is some(schedule)
        and is_stage_of(db, schedule, listed.stage)
    }
  }

  member = as_member(user)
  held = held_ids(db, member)
  db.all_schedules(member)
    .map((id, schedule) => listed_schedule(db, member, id, schedule, held.has(id)))
    .reversed()
}

export query held_count(user: User, db: State) -> Int { held_ids(db, as_member(user)).size }

export query editable(user: User, db: State, id: Text) -> Editable {
  to_edit(db, as_member(user), id)
}

// Returns the new schedule's id.
export mutation add(user: User, edit db: State, edit tx: Tx, details: ScheduleDetails) -> Text {
  member = as_member(user)
  id = tx.new_id()
  db.add_schedule(member, id, details.to_schedule(db, member))
  id
}

// Whether saving these details would make an approved schedule a draft. The page then asks first.
export query would_reopen(user: User, db: State, id: Text, details: ScheduleDetails) -> Bool {
  member = as_member(user)
  schedule = db.schedule_to_change(member, id)
  schedule.approval is not none and differs(db, member, schedule, details.to_schedule(db, member))
}

// `may_reopen` says that the person has agreed to make an approved schedule a draft.
export mutation change(
  user: User,
  edit db: State,
  id: Text,
  edited: Edit<Editable>,
  may_reopen: Bool = false,
) -> Editable {
  // An approval is only lost by agreement, and never to an edit of some other revision.
  claim if succeeds and (old db).saved_schedule(id)?.approval is not none and not may_reopen {
    identical(db.saved_schedule(id), (old db).saved_schedule(id))
  }

  claim every was: Editable {
    every now: Editable {
      if succeeds and identical(edited, Edit.of(was, now)) {
        (old db).saved_schedule(id)?.revision == was.revision
      }
    }
  }

  // A save that alters nothing costs no approval, and outdates nobody's screen.
  claim if succeeds {
    (old db).saved_schedule(id) is some(earlier)
      and db.saved_schedule(id) is some(later)
      and (identical(later, earlier) or not reads_the_same(db, earlier, later))
  }

  member = as_member(user)
  changed = edited.over(to_edit(db, member, id)).details.to_schedule(db, member)
  schedule = db.schedule_to_change(member, id)
  if differs(db, member, schedule, changed) {
    if schedule.approval is not none and not may_reopen {
      fail calls.invalid("That schedule is approved, and a change would make it a draft again.")
    }

    db.replace_schedule(member, id, changed)
  }

  to_edit(db, member, id)
}

fn differs(db: State, member: Member, saved: Schedule, typed: Schedule) -> Bool {
  typed.name != saved.name
    or typed.pressure != saved.pressure
    or typed.steps != saved.steps
    or db.all_turbines(member)
      .any((id, _) => typed.turbine_ids.has(id) != saved.turbine_ids.has(id))
}

spec fn reads_the_same(db: State, a: Schedule, b: Schedule) -> Bool {
  a.name == b.name and a.pressure == b.pressure and a.steps == b.steps and every id: Text {
    if db.listed_turbine(id) is not none { a.turbine_ids.has(id) == b.turbine_ids.has(id) }
  }
}

export mutation reopen(user: User, edit db: State, seen: Seen<ScheduleVersion>) {
  member = as_member(user)
  schedule = as_seen(db, member, seen)
  if schedule.approval is none { fail calls.invalid("That schedule is already a draft.") }
  db.replace_schedule(member, seen.value.id, schedule)
}

export mutation remove(user: User, edit db: State, seen: Seen<ScheduleVersion>) {
  member = as_member(user)
  _ = as_seen(db, member, seen)
  db.remove_schedule(member, seen.value.id)
}

fn as_seen(db: State, member: Member, seen: Seen<ScheduleVersion>) -> Schedule {
  id = seen.value.id
  schedule = db.schedule_to_change(member, id)
  seen.check_unchanged(ScheduleVersion { id, revision: schedule.revision })
  schedule
}

fn to_edit(db: State, member: Member, id: Str) -> Editable {
  Schedule { revision, name, pressure, turbine_ids, steps, approval, .. } =
    db.schedule_to_change(member, id)
  Editable {
    revision,
    approved_by: approval.map(it => name_of(db, it.by_id)),
    details: ScheduleDetails {
      name,
      pressure,
      turbine_ids: still_listed(db, member, turbine_ids),
      steps: write_steps(steps),
    },
  }
}

fn ScheduleDetails.to_schedule(self, db: State, author: Member) -> Schedule {
  name = ScheduleName.of(unicode.trim(@name)) else fail calls.invalid("Enter a name.")
  typed = read_steps(@steps)
  if typed.problems.first() is some(problem) { fail calls.invalid("{problem}") }
  Schedule {
    author_id: author.id,
    name,
    pressure: @pressure,
    turbine_ids: still_listed(db, author, @turbine_ids),
    steps: Steps.of(typed.steps) else fail calls.invalid("Enter at least one step."),
  }
}

fn still_listed(db: State, member: Member, turbine_ids: [Text]) -> List<Text> {
  db.all_turbines(member).keys().filter(id => turbine_ids.has(id))
}
