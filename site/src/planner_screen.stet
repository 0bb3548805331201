// Where someone asks for a total, and sees how two turbines could supply it.
import ../../share/measures { Pressure }
import ../../src/planner
import ../../src/pressures
import ../../src/survey { TurbineSurvey }
import ./checked_pairs { CheckedPairs }
import ./layout { Heading, NeedsSetup, Shell }
import ./screen_pressure { pinned, ViewedPressure }
import ./suggestion { Suggestion }
import ./totals_chart { NearestTotals, NextTests, TotalsChart }

// The whole request is in the address, so that a link to it can be passed on. `without` has the ids
// of the turbines to leave out, with spaces between them.
// screen_pressure.stet says what `pressure` does, and has to list this screen's path.
view PlannerScreen(
  edit pressure: Pressure? = none,
  edit total: Int? = none,
  edit without: Text = "",
) at "/share" in Shell {
  live all_pressures = await Server.pressures.list()
  live surveyed = await Server.survey.at_pressure(@pressure)
  live answered = await Server.planner.plan(@pressure, ids_in(@without), @total)
  live outlook = await Server.planner.outlook(@pressure, ids_in(@without))

  task pin_pressure {
    run while @total is not none

    if @surveyed is some(shown) { @pressure = pinned(@pressure, shown.pressure) }
  }

  <Heading
    title="Share a load"
    about="Find the most efficient way for two turbines to supply a total without shaking."
  >
    if @surveyed is some(shown) {
      <ViewedPressure listed={@all_pressures} shown={shown.pressure} chosen={edit @pressure}/>
    }
  </Heading>
  if @surveyed is some(shown) and shown.turbines.size >= 2 {
    <div class="request">
      <label class="total">
        "Total power (kW)"
        <input type="number" min="2" step="1" value={edit @total} autofocus/>
      </label>
      <TurbineChoices turbines={shown.turbines} without={edit @without}/>
    </div>
    if @answered is some(answer) {
      <Suggestion answer={answer} turbines={shown.turbines}>
        <NearestTotals totals={@outlook.totals} wanted={answer.total} on.pick={@total = value}/>
      </Suggestion>
    } else {
      <p class="empty no-request">
        "Enter a whole number of kilowatts, or choose a total from the chart."
      </p>
    }
    <TotalsChart totals={@outlook.totals} chosen={@answered?.total} on.pick={@total = value}/>
    <NextTests picks={@outlook.next_tests} pressure={shown.pressure}/>
    if @answered is some(answer) and not answer.checked.is_empty() {
      <CheckedPairs answer={answer}/>
    }
  } else {
    <NeedsSetup what="two turbines and a water pressure"/>
  }
}

fn ids_in(text: Str) -> List<Text> {
  text.split(' ').list().filter(id => id != "").map(id => Text(id))
}

view TurbineChoices(turbines: [TurbineSurvey], edit without: Text) {
  fn choose(id: Str, is_used: Bool) {
    var left_out = ids_in(@without).filter(other => other != id)
    if not is_used { left_out.push(id) }
    @without = left_out.join(" ")
  }

  <fieldset class="choices">
    <legend>"Turbines to choose from"</legend>
    for turbine in turbines {
      is_in_service = turbine.details.is_in_service
      <label>
        <input
          type="checkbox"
          checked={is_in_service and not ids_in(@without).has(turbine.id)}
          disabled={not is_in_service}
          on.change={choose(turbine.id, checked)}
        />
        {turbine.details.name}
        if not is_in_service { " (out of service)" }
      </label>
    }
  </fieldset>
}
