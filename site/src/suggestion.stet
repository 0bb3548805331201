// The answer to a request: the pair to run, or why there's none.
import router
import ../../share/measures { Pressure }
import ../../src/planner { Answer, Share }
import ../../src/survey { TurbineSurvey }
import ./level_links { describe, level_address, ShareLink }
import ./level_strip { LevelStrip }
import ./turbine_chart { shared_scale }

pub view Suggestion(answer: Answer, turbines: [TurbineSurvey], children: view()) {
  <article class="card suggestion" class.refused={answer.best is none}>
    if answer.best is some(best) {
      <header role="status">
        <hgroup>
          <h2>"Run {describe(best.first)} and {describe(best.second)}"</h2>
          <p>{comparison(answer)}</p>
        </hgroup>
        <p class="figure"><strong>"{best.efficiency}%"</strong>" efficient together"</p>
      </header>
      <div class="shares">
        <ShareChart share={best.first} pressure={answer.pressure} turbines={turbines}/>
        <ShareChart share={best.second} pressure={answer.pressure} turbines={turbines}/>
      </div>
    } else {
      <hgroup role="status">
        <h2>"No smooth pair supplies {answer.total} kW at {answer.pressure} kPa"</h2>
        <p>{why_not(answer)}</p>
      </hgroup>
      children()
    }
  </article>
}

fn comparison(answer: Answer) -> Text {
  request = "for {answer.total} kW at {answer.pressure} kPa"
  smooth_count = answer.checked.count(pair => pair.smoothness is :smooth)
  if smooth_count == 1 {
    "The only smooth pair {request}."
  } else {
    "The best of {smooth_count} smooth pairs {request}."
  }
}

fn why_not(answer: Answer) -> Text {
  match answer.checked.size {
    0 => "No two tested levels add up to that."
    1 => "One pair of tested levels adds up to that, but it has a rough level."
    else =>
      "{answer.checked.size} pairs of tested levels add up to that, but each has a rough level."
  }
}

// Shows where a share falls among its turbine's levels, and so how near it is to a rough one.
view ShareChart(share: Share, pressure: Pressure, turbines: [TurbineSurvey]) {
  level = share.level
  turbine = turbines.first_where(it => it.id == level.turbine_id) else return

  <div class="share">
    <p>
      <ShareLink share={share} pressure={pressure}/>
      <span class="muted">
        " · {level.efficiency}% over {level.smooth_count.with_noun("run", "runs")}"
      </span>
    </p>
    <LevelStrip
      name={share.turbine}
      turbine={turbine.details}
      levels={turbine.levels}
      scale={shared_scale([turbine])}
      chosen={level.power}
      on.pick={router.push(level_address(pressure, turbine.id, value))}
    />
  </div>
}
