import server/scenarios { anonymous }
import ./account { joined }
import ./lab { rough }
import ./main { play }
import ./schedule_lab {
  add_day, day, figure_words, open_tested_lab, plan_words, set_in_service, shown,
}
import ./schedules { ScheduleDetails }

with scenarios

test "a step's pair may be less efficient than Share's suggestion, to stay clear of rough levels" {
  play(() => {
    (lab, pelton) = open_tested_lab()
    id = add_day(lab)
    draft = shown(lab.bo, id)
    expect plan_words(draft) == "F12 + K6, F12 + K10, F12 + K6"
    expect figure_words(draft.course?.figures) == "0, 2 and 81.88%"
    expect (draft.course?.moves else []).map(move => move.shifts.sum(it => it.untested_count))
      == [3, 2, 2, 3]
    expect figure_words(draft.by_suggestions) == "4, 2 and 85.57%"

    best = lab.bo.send(Server.planner.plan(200, [pelton], 22))?.best else panic("there's a pair")
    expect best.first.level.power == 16 and best.second.level.power == 6
    expect shown(each(anonymous(), joined("wyn")), id) fails _
  })
}

test "a rest stops the turbines" {
  play(() => {
    (lab, _) = open_tested_lab()
    draft = shown(lab.bo, add_day(lab, "22,30\n28,60\n0,15\n22,30"))
    expect plan_words(draft) == "F16 + K6, F18 + K10, rest, F12 + K10"
    expect figure_words(draft.course?.figures) == "4, 4 and 85.51%"
    expect (draft.course?.moves else []).map(
      move => move.shifts.flat_map(it => it.rough.map(power => "{it.turbine} {power}")).join(", ")
    ) == ["Francis 13, Francis 14", "", "Francis 13, Francis 14", "", ""]
    expect figure_words(draft.by_suggestions) == "8, 4 and 87.80%"
  })
}

test "with three turbines, the minutes decide, and a tie goes to the pair that Share lists first" {
  play(() => {
    (lab, pelton) = open_tested_lab()
    (steps, pairs, figures) = each(
      ("18,60\n20,10", "F12 + P6, F12 + P8", "0, 2 and 83.72%"),
      ("18,10\n20,60", "F12 + K6, F12 + K8", "0, 2 and 83.64%"),
    )
    details = ScheduleDetails { ..day(lab, steps), turbine_ids: [pelton, lab.kaplan, lab.francis] }
    draft = shown(lab.bo, lab.ann.send(Server.schedules.add(details)))
    expect plan_words(draft) == pairs and figure_words(draft.course?.figures) == figures
  })
}

test "a gap stops the turbines, and has its reason and the nearest totals" {
  play(() => {
    (lab, _) = open_tested_lab()
    draft = shown(lab.bo, add_day(lab, "18,60\n19,30\n40,30\n18,60"))
    expect plan_words(draft)
      == "F12 + K6, only_rough_pairs between 18 and 20, no_tested_pair between 30 and 0, F12 + K6"
    expect figure_words(draft.course?.figures) == "0, 4 and 83.08%"
    expect plan_words(shown(lab.bo, add_day(lab, "1,1\n0,1\n2000,1")))
      == "no_tested_pair between 0 and 18, rest, no_tested_pair between 30 and 0"

    elsewhere = shown(lab.bo, add_day(lab, pressure: 300))
    gap = Outcome.gap(Gap { reason: :no_tested_pair, below: none, above: none })
    expect elsewhere.steps.map(it => it.outcome) == [gap, gap, gap]
    expect figure_words(elsewhere.course?.figures) == "0, 0 and none"
  })
}

test "a draft follows the runs, and leaves out a turbine that's out of service" {
  play(() => {
    (lab, _) = open_tested_lab()
    id = add_day(lab)
    lab.bo.send(rough(lab.kaplan, 10))
    expect plan_words(shown(lab.bo, id)) == "F12 + K6, F16 + K6, F12 + K6"
    expect figure_words(shown(lab.bo, id).course?.figures) == "4, 2 and 85.57%"

    set_in_service(lab, lab.kaplan, false)
    expect shown(lab.bo, id).steps.all(it => it.outcome is :gap(_))
  })
}
