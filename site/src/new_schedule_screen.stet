// The screen on which a member adds a schedule.
import editing { Draft }
import router
import ../../share/measures { Pressure }
import ../../src/pressures { ListedPressure }
import ../../src/schedules { ScheduleDetails }
import ../../src/turbines { ListedTurbine }
import ./kept_typing { new_record }
import ./layout { Heading, NeedsSetup, Shell }
import ./schedule_fields { ScheduleFields }
import ./screen_pressure { ChooseOnlyPressure, RememberPressure }

// screen_pressure.stet says what `pressure` does, and has to list this screen's path.
view NewScheduleScreen(edit pressure: Pressure? = none) at "/schedules/new" in Shell {
  live all_pressures = await Server.pressures.list()
  live all_turbines = await Server.turbines.list()

  <ChooseOnlyPressure listed={@all_pressures} chosen={edit @pressure}/>
  <Heading title="New schedule" about="It starts as a draft, whose plan follows the lab's runs."/>
  if @all_turbines.size < 2 or @all_pressures.is_empty() {
    <NeedsSetup what="two turbines and a water pressure"/>
  } else {
    <RememberPressure shown={@pressure}/>
    <NewScheduleForm pressures={@all_pressures} turbines={@all_turbines} pressure={edit @pressure}/>
  }
}

view NewScheduleForm(
  pressures: [ListedPressure],
  turbines: [ListedTurbine],
  edit pressure: Pressure?,
) {
  var in_service = turbines.filter(it => it.details.is_in_service).map(it => it.id)
  var draft = Draft<ScheduleDetails>.blank().preset((edit new) => {
    new.turbine_ids.set(@in_service)
    if @pressure is some(chosen) { new.pressure.set(chosen) }
  })

  fn choose_pressure(picked: Pressure) {
    @draft.pressure.set(picked)
    @pressure = picked
  }

  <form
    class="entry schedule-form"
    edits={edit @draft}
    key={new_record}
    on.submit={
      id = await Server.schedules.add(form)
      router.replace("/schedules/{id}")
    }
  >
    <ScheduleFields
      draft={edit @draft}
      pressures={pressures}
      turbines={turbines}
      on.pick={choose_pressure(value)}
      on.cancel={router.push("/schedules")}
    />
  </form>
}
