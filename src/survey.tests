import server/scenarios
import ./account { signed_in }
import ./lab { open_lab, rough, smooth }
import ./main { play }

with scenarios

fn counts(found: Survey?) -> List<Text> {
  survey = found else return []
  survey.turbines.flat_map(turbine => turbine.levels.map(level => {
    "{turbine.details.name} {level.power}: {level.smooth_count} smooth, {level.rough_count} rough"
  }))
}

test "a survey pools everyone's runs at one pressure, which is the lowest unless it's named" {
  play(() => {
    expect signed_in("leader").send(Server.survey.at_pressure(none)) is none
    lab = open_lab()
    for engineer in [lab.ann, lab.bo] { engineer.send(smooth(lab.francis, 12)) }
    lab.bo.send(rough(lab.francis, 12))
    lab.bo.send(smooth(lab.kaplan, 12, pressure: 300))

    expect counts(lab.ann.send(Server.survey.at_pressure(none)))
      == ["Francis 12: 2 smooth, 1 rough"]
    expect counts(lab.ann.send(Server.survey.at_pressure(300))) == ["Kaplan 12: 1 smooth, 0 rough"]
    expect lab.ann.send(Server.survey.at_pressure(250)) fails e and e.kind is :not_found
  })
}
