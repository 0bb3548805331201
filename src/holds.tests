// Approving a schedule, and what puts it on hold.
import calls { Edit, Seen }
import server/scenarios { kill, start }
import ./lab { decision, Lab, rough, runs_at, smooth }
import ./main { play }
import ./people { invited }
import ./schedule_lab {
  add_day, approval, figure_words, new_steps, open_tested_lab, plan_words, reopening,
  set_in_service, shown,
}
import ./schedules { Editable, ScheduleDetails }

with scenarios

const approved_day = "Approved: F12 + K6, F12 + K10, F12 + K6"

// Of a lab's only schedule. Its screen, the list and the count have to agree.
fn stage_and_pairs(lab: Lab, id: Str) -> Text {
  schedule = shown(lab.bo, id)
  is_held = schedule.listed.stage is :on_hold
  expect lab.bo.send(Server.schedules.list()) == [schedule.listed]
  expect lab.bo.send(Server.schedules.held_count()) == if is_held { 1 } else { 0 }
  expect (schedule.course is none) == is_held
  "{schedule.listed.stage.label}: {plan_words(schedule)}"
}

test "a draft with a gap can't be approved, but one with a rest can" {
  play(() => {
    (lab, _) = open_tested_lab()
    id = add_day(lab, "18,60\n19,30\n40,30\n18,60")
    expect lab.leader.send(approval(lab, id)) fails e
      and e.message == "A schedule with a gap can't be approved."
    _ = lab.ann.send(new_steps(lab.ann, id, "0,30\n18,60"))
    lab.leader.send(approval(lab, id))
    expect stage_and_pairs(lab, id) == "Approved: rest, F12 + K6"
  })
}

test "a leader approves only the steps and pairs that they saw" {
  play(() => {
    (lab, _) = open_tested_lab()
    id = add_day(lab)
    before_report = approval(lab, id)
    lab.bo.send(rough(lab.kaplan, 10))
    expect lab.leader.send(before_report) fails e and e.code == "changed_elsewhere"

    before_edit = approval(lab, id)
    _ = lab.ann.send(new_steps(lab.ann, id, "18,60\n22,90\n18,60"))
    expect lab.leader.send(before_edit) fails e and e.code == "changed_elsewhere"

    // A run that only changes the figures doesn't stop it.
    current = approval(lab, id)
    lab.bo.send(smooth(lab.francis, 12, 70))
    lab.leader.send(current)
    expect stage_and_pairs(lab, id) == "Approved: F12 + K6, F16 + K6, F12 + K6"
  })
}

test "the same pairs at another pressure aren't the ones that were seen" {
  play(() => {
    (lab, _) = open_tested_lab()
    for run in [smooth(lab.francis, 12, pressure: 300), smooth(lab.kaplan, 6, pressure: 300)] {
      lab.bo.send(run)
    }

    id = add_day(lab, "18,60")
    (at_200, was) = (approval(lab, id), lab.ann.send(Server.schedules.editable(id)))
    now = Editable { ..was, details: ScheduleDetails { ..was.details, pressure: 300 } }
    _ = lab.ann.send(Server.schedules.change(id, Edit.of(was, now)))
    expect lab.leader.send(at_200) fails e and e.code == "changed_elsewhere"
    expect stage_and_pairs(lab, id) == "Draft: F12 + K6"
  })
}

test "approved pairs stay put, and are on hold just while they can't be run" {
  play(() => {
    (lab, pelton) = open_tested_lab()
    id = add_day(lab)
    lab.leader.send(approval(lab, id))
    lab.bo.send(smooth(lab.francis, 10, 95))
    expect stage_and_pairs(lab, id) == approved_day
    kill()
    start([])
    expect stage_and_pairs(lab, id) == approved_day

    lab.bo.send(rough(lab.kaplan, 10))
    expect stage_and_pairs(lab, id) == "On hold: F12 + K6, K10 rough, F12 + K6"
    lab.leader.send(decision(:dismiss, runs_at(lab.bo, lab.kaplan, 10)[0]))
    expect stage_and_pairs(lab, id) == approved_day

    set_in_service(lab, lab.kaplan, false)
    expect stage_and_pairs(lab, id)
      == "On hold: K6 out_of_service, K10 out_of_service, K6 out_of_service"
    set_in_service(lab, lab.kaplan, true)
    lab.leader.send(decision(:dismiss, runs_at(lab.bo, lab.kaplan, 10)[1]))
    expect stage_and_pairs(lab, id) == "On hold: F12 + K6, K10 untested, F12 + K6"
    lab.leader.send(decision(:restore, runs_at(lab.bo, lab.kaplan, 10)[1]))

    // Neither of these is one of its levels.
    set_in_service(lab, pelton, false)
    lab.bo.send(rough(lab.kaplan, 10, pressure: 300))
    expect stage_and_pairs(lab, id) == approved_day

    lab.ann.send(reopening(lab, id))
    expect stage_and_pairs(lab, id) == "Draft: F10 + K8, F10 + K12, F10 + K8"
    expect figure_words(shown(lab.bo, id).course?.figures) == "0, 2 and 90.12%"
  })
}

test "an approved schedule's moves and figures follow the runs" {
  play(() => {
    (lab, _) = open_tested_lab()
    id = add_day(lab)
    lab.leader.send(approval(lab, id))
    for run in [rough(lab.kaplan, 7), smooth(lab.francis, 12, 100)] { lab.bo.send(run) }
    expect stage_and_pairs(lab, id) == approved_day

    // 58 kW, over 3 × 13.333 + 2 × 6.667 + 12.5.
    schedule = shown(lab.bo, id)
    expect figure_words(schedule.course?.figures) == "2, 2 and 88.10%"
    expect schedule.by_suggestions is none
  })
}

test "only a leader approves, once, and an edit by its author makes it a draft" {
  play(() => {
    ((lab, _), (deputy, _)) = (open_tested_lab(), invited("deputy", :leader))
    id = add_day(lab)
    (approving, edit_of_draft) = (approval(lab, id), new_steps(lab.ann, id, "20,60"))
    expect shown(lab.ann, id).proposal is none
    expect lab.ann.send(approving) fails e and e.kind is :forbidden
    deputy.send(approving)
    expect lab.leader.send(approving) fails e and e.message == "That schedule is already approved."
    expect shown(lab.bo, id).approval?.by == "deputy"

    expect lab.bo.send(reopening(lab, id)) fails e and e.kind is :forbidden
    expect lab.ann.send(edit_of_draft) fails e and e.code == "changed_elsewhere"
    expect lab.ann.send(new_steps(lab.ann, id, "20,60", may_reopen: false)) fails e
      and e.message == "That schedule is approved, and a change would make it a draft again."
    expect stage_and_pairs(lab, id) == approved_day
    _ = lab.ann.send(new_steps(lab.ann, id, "18,60\n22,90\n18,60"))
    expect stage_and_pairs(lab, id) == "Draft: F12 + K6, F12 + K10, F12 + K6"
  })
}

test "a late request to reopen or delete doesn't undo a newer approval" {
  play(() => {
    (lab, _) = open_tested_lab()
    id = add_day(lab)
    expect lab.ann.send(reopening(lab, id)) fails e
      and e.message == "That schedule is already a draft."
    lab.leader.send(approval(lab, id))
    late =
      each(reopening(lab, id), Server.schedules.remove(Seen.of(shown(lab.ann, id).listed.version)))
    lab.leader.send(reopening(lab, id))
    lab.leader.send(approval(lab, id))
    expect lab.ann.send(late) fails e and e.code == "changed_elsewhere"
    expect stage_and_pairs(lab, id) == approved_day
  })
}

test "each schedule is held by its own pairs, at its own pressure" {
  play(() => {
    (lab, _) = open_tested_lab()
    for run in [smooth(lab.francis, 12, pressure: 300), smooth(lab.kaplan, 6, pressure: 300)] {
      lab.bo.send(run)
    }

    for id in [
      add_day(lab),
      add_day(lab, "18,60", 300),
      add_day(lab, "30,60"),
      add_day(lab, "18,1"),
    ] {
      lab.leader.send(approval(lab, id))
    }

    _ = add_day(lab)
    lab.bo.send(rough(lab.kaplan, 6))
    expect lab.bo.send(Server.schedules.list()).map(it => it.stage)
      == [:draft, :on_hold, :approved, :approved, :on_hold]
    expect lab.bo.send(Server.schedules.held_count()) == 2
  })
}
