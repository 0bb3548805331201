// Who may see and do what. In rows.stet, reading any of the lab's rows takes a Member, and changing
// its lists takes a Leader. Only this module can make either, so an export can't skip the check.
part of state

// A caller who has been let in, as an engineer or a leader.
pub check Member { pub readonly id: Text, pub readonly is_leader: Bool }

pub check Leader {}

pub fn as_member(user: User) -> Member {
  claim succeeds == (user.role >= Role.engineer.rank())

  if user.role < Role.engineer.rank() {
    fail calls.forbidden("A lab leader has to let you in before you can see the lab's work.")
      .with_code("waiting")
  }

  Member { id: user.id, is_leader: user.role >= Role.leader.rank() }
}

pub fn as_leader(user: User) -> Leader {
  claim succeeds == (user.role >= Role.leader.rank())

  if user.role < Role.leader.rank() { fail calls.forbidden("Only a lab leader can do that.") }
  Leader {}
}

// ## Runs and sweeps

// Returns why the member may not do this to the run, or none if they may. The page offers only what
// this allows.
pub fn Member.refusal(self, action: Action, run: Run) -> Str? {
  // The rules would all hold if everything were refused, so this says what's always allowed.
  claim if @is_leader and action is :dismiss and run.stands() { result is none }

  is_author = run.report.author_id == @id
  decision_rules(action, run.status(), run.report.smoothness, is_author, @is_leader)
}

// The first row that matches wins.
table decision_rules(
  action: Action,
  status: Status,
  smoothness: Smoothness,
  is_author: Bool,
  is_leader: Bool,
) -> Str? {
  :restore              | :withdrawn               | _      | _     | _     => "A withdrawal is final. Its author can report the run afresh."
  :dismiss or :restore  | _                        | _      | _     | false => "Only a lab leader can do that."
  :restore              | :standing                | _      | _     | _     => "That run already stands."
  :withdraw or :dismiss | :withdrawn or :dismissed | _      | _     | _     => "That run has already been set aside."
  :withdraw             | _                        | :rough | _     | _     => "A rough report stands until a leader dismisses it."
  :withdraw             | _                        | _      | false | _     => "You can only withdraw your own run."
  _                     | _                        | _      | _     | _     => none
}

// Not even a leader takes back someone else's sweep.
fn Member.may_take_back(self, sweep: [(Text, Run)]) -> Bool {
  sweep.all(row => row.1.report.author_id == @id)
}

// ## Schedules

pub fn Member.may_change(self, schedule: Schedule) -> Bool {
  @is_leader or schedule.author_id == @id
}

pub fn State.schedule_to_change(self, member: Member, id: Str) -> Schedule {
  schedule = @schedule(member, id)
  if not member.may_change(schedule) {
    fail calls.forbidden("Only its author or a lab leader can change a schedule.")
  }

  schedule
}

pub fn Member.may_approve(self, schedule: Schedule) -> Bool {
  @is_leader and schedule.approval is none
}

pub fn State.draft_to_approve(self, member: Member, id: Str) -> Schedule {
  schedule = @schedule(member, id)
  if not member.may_approve(schedule) {
    fail calls.forbidden(
      if member.is_leader {
        "That schedule is already approved."
      } else {
        "Only a lab leader can do that."
      }
    )
  }

  schedule
}
