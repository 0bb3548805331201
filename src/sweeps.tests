import server/scenarios { anonymous, wait }
import ./account { joined }
import ./lab { decision, runs_at, smooth }
import ./main { play }
import ./sweep_lab { first_rows, open_pasted_lab, paste, smooth_row, standing, sweeps_of }

with scenarios

test "a sweep is listed only for its author, at its turbine and its pressure" {
  play(() => {
    lab = open_pasted_lab()
    expect standing(lab.ann, lab.kaplan) == ["3 of 3"]
    expect standing(lab.ann, lab.francis).is_empty()
    expect standing(lab.ann, lab.kaplan, 300).is_empty()
    expect standing(lab.bo, lab.kaplan).is_empty() and standing(lab.leader, lab.kaplan).is_empty()
    for outsider in [joined("wyn"), anonymous()] {
      expect outsider.send(Server.sweeps.own(lab.kaplan, 200)) fails _
    }
  })
}

test "every paste is a sweep of its own, and a run that's entered by itself is in none" {
  play(() => {
    lab = open_pasted_lab()
    lab.ann.send(paste(lab.kaplan, first_rows()))
    lab.ann.send(smooth(lab.kaplan, 7))
    wait(1h)
    lab.ann.send(paste(lab.kaplan, [smooth_row(9)]))
    expect standing(lab.ann, lab.kaplan) == ["1 of 1", "3 of 3", "3 of 3"]
    expect sweeps_of(lab.ann, lab.kaplan).map(it => it.saved_at)
      == (runs_at(lab.bo, lab.kaplan, 9) + runs_at(lab.bo, lab.kaplan, 10)[..2]).map(
        it => it.reported_at
      )
  })
}

test "a sweep's count of standing runs follows each decision on them" {
  play(() => {
    lab = open_pasted_lab()
    lab.ann.send(decision(:withdraw, runs_at(lab.ann, lab.kaplan, 10)[0]))
    lab.leader.send(decision(:dismiss, runs_at(lab.ann, lab.kaplan, 12)[0]))
    expect standing(lab.ann, lab.kaplan) == ["1 of 3"]
    lab.leader.send(decision(:restore, runs_at(lab.ann, lab.kaplan, 12)[0]))
    expect standing(lab.ann, lab.kaplan) == ["2 of 3"]
  })
}
