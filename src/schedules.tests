import server/scenarios { anonymous }
import ./account { joined }
import ./lab { Lab, open_lab }
import ./main { play }
import ./pressures { ListedPressure }
import ./schedule_lab { add_day, day, day_steps, new_steps }
import ./turbines { Details }

with scenarios

fn saved(lab: Lab, id: Str) -> ScheduleDetails {
  lab.ann.send(Server.schedules.editable(id)).details
}

fn newest(lab: Lab) -> Seen<ScheduleVersion> {
  Seen.of(lab.bo.send(Server.schedules.list())[0].version)
}

test "every member sees a schedule, and only its author or a leader changes it" {
  play(() => {
    lab = open_lab()
    id = add_day(lab)
    for outsider in [anonymous(), joined("wyn")] {
      expect outsider.send(Server.schedules.list()) fails _
      expect outsider.send(Server.schedules.editable(id)) fails _
    }

    expect lab.bo.send(Server.schedules.list()).map(it => "{it.name} {it.author} {it.may_change}")
      == ["Day ann false"]
    expect lab.bo.send(new_steps(lab.ann, id, "1,1")) fails e and e.kind is :forbidden
    expect lab.bo.send(Server.schedules.remove(newest(lab))) fails e and e.kind is :forbidden

    allowed = each(copy lab.ann, copy lab.leader)
    _ = allowed.send(new_steps(allowed, id, "18;60\n\n22;90"))
    expect saved(lab, id) == day(lab, "18, 60\n22, 90")
    allowed.send(Server.schedules.remove(newest(lab)))
    expect lab.bo.send(Server.schedules.list()).is_empty()
  })
}

test "a change from an outdated screen is refused, even if the steps have been put back" {
  play(() => {
    lab = open_lab()
    id = add_day(lab)
    (late_edit, late_removal) =
      (new_steps(lab.leader, id, "1,1"), Server.schedules.remove(newest(lab)))
    for steps in ["18,60\n22,90\n18,60", day_steps] {
      _ = lab.ann.send(new_steps(lab.ann, id, steps))
      expect lab.leader.send(late_edit) fails e and e.code == "changed_elsewhere"
      expect lab.leader.send(late_removal) fails e and e.code == "changed_elsewhere"
    }
  })
}

test "nothing is saved with a bad row, no steps, too many or an unlisted pressure" {
  play(() => {
    lab = open_lab()
    id = add_day(lab, "18,60\n".repeat(96))
    for (steps, why) in [
      ("18,60\n18,60,5", "Row 2: give just a total in kW, and then its minutes."),
      (" \n", "Enter at least one step."),
      ("18,60\n".repeat(97), "Row 97: a schedule has up to 96 steps."),
    ] {
      expect add_day(lab, steps) fails e and e.message == why
      expect lab.ann.send(new_steps(lab.ann, id, steps)) fails e and e.message == why
    }

    expect add_day(lab, pressure: 250) fails e and e.message == "The lab isn't studying 250 kPa."
    expect lab.bo.send(Server.schedules.list()).size == 1
    expect saved(lab, id).steps.lines().size == 96
  })
}

test "a pressure can't be removed until its schedule is deleted" {
  play(() => {
    lab = open_lab()
    _ = add_day(lab, pressure: 300)
    removal = Server.pressures.remove(Seen.of(ListedPressure { kilopascals: 300, label: "" }))
    expect lab.leader.send(removal) fails e
      and e.message == "300 kPa has a schedule, so it has to stay on the list."
    lab.ann.send(Server.schedules.remove(newest(lab)))
    lab.leader.send(removal)
  })
}

test "a turbine that's listed later isn't ticked, and a removed one drops out" {
  play(() => {
    lab = open_lab()
    id = add_day(lab)
    lab.leader.send(Server.turbines.remove(Seen.of(lab.leader.send(Server.turbines.list())[0])))
    _ = lab.leader.send(Server.turbines.add(Details { name: "Francis", lowest: 10, highest: 20 }))
    expect saved(lab, id).turbine_ids == [lab.kaplan]
    expect saved(lab, add_day(lab)).turbine_ids == [lab.kaplan]
  })
}
