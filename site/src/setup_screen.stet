// What the lab is studying. Everyone can read it, and leaders change it.
import calls
import icons { Icon }
import widgets/dialog
import ../../src/account
import ../../src/pressures { ListedPressure }
import ../../src/turbines { ListedTurbine }
import ./layout { Heading, Shell }
import ./pressure_forms { EditPressureDialog, NewPressureDialog }
import ./turbine_forms { EditTurbineDialog, NewTurbineDialog }

view SetupScreen() at "/lab" in Shell {
  live me = await Server.account.me()
  live all_turbines = await Server.turbines.list()
  live all_pressures = await Server.pressures.list()

  <Heading
    title="Lab setup"
    about="The turbines and the water pressures that are being studied. Leaders keep these lists."
  />
  <TurbineList listed={@all_turbines} may_edit={@me.role is :leader}/>
  <PressureList listed={@all_pressures} may_edit={@me.role is :leader}/>
}

view TurbineList(listed: [ListedTurbine], may_edit: Bool) {
  var is_adding = false

  <section class="turbines">
    <header>
      <h2>"Turbines"</h2>
      if may_edit {
        <button on.click={@is_adding = true}><Icon name={icons.plus}/>"Add a turbine"</button>
      }
    </header>
    if listed.is_empty() { <p class="empty">"No turbines have been listed yet."</p> }
    <ul class="list" tabindex="-1">
      for turbine in listed { <TurbineRow turbine={turbine} may_edit={may_edit}/> }
    </ul>
    if @is_adding { <NewTurbineDialog on.close={@is_adding = false}/> }
  </section>
}

view TurbineRow(turbine: ListedTurbine, may_edit: Bool) {
  live details = turbine.details
  live decision = calls.deciding_on(turbine)
  var is_editing = false

  <li>
    <div>
      {@details.name}
      if not @details.description.is_blank() { <small>{@details.description}</small> }
    </div>
    <span class="facts row">
      if not @details.is_in_service { <span class="badge">"Out of service"</span> }
      <span class="number muted">"{@details.lowest} to {@details.highest} kW"</span>
    </span>
    if may_edit {
      <RowButtons
        name={@details.name}
        on.edit={@is_editing = true}
        on.remove={await Server.turbines.remove(@decision.seen)}
      />
    }
    if @is_editing {
      <EditTurbineDialog turbine={turbine} on.close={@is_editing = false}/>
    }
  </li>
}

view PressureList(listed: [ListedPressure], may_edit: Bool) {
  var is_adding = false

  <section class="pressures">
    <header>
      <h2>"Pressures"</h2>
      if may_edit {
        <button on.click={@is_adding = true}><Icon name={icons.plus}/>"Add a pressure"</button>
      }
    </header>
    if listed.is_empty() { <p class="empty">"No pressures have been listed yet."</p> }
    <ul class="list" tabindex="-1">
      for pressure in listed { <PressureRow pressure={pressure} may_edit={may_edit}/> }
    </ul>
    if @is_adding { <NewPressureDialog on.close={@is_adding = false}/> }
  </section>
}

const kilopascals_per_meter_of_water = 9.80665

view PressureRow(pressure: ListedPressure, may_edit: Bool) {
  live head = F64(pressure.kilopascals) / kilopascals_per_meter_of_water
  live decision = calls.deciding_on(pressure)
  var is_editing = false

  <li>
    <div>
      "{pressure.kilopascals} kPa"
      if not pressure.label.is_blank() { <small>{pressure.label}</small> }
    </div>
    <span class="facts number muted">"{@head.to_fixed(1)} m of head"</span>
    if may_edit {
      <RowButtons
        name="{pressure.kilopascals} kPa"
        on.edit={@is_editing = true}
        on.remove={await Server.pressures.remove(@decision.seen)}
      />
    }
    if @is_editing {
      <EditPressureDialog pressure={pressure} on.close={@is_editing = false}/>
    }
  </li>
}

view RowButtons(name: Str, on.edit, on.remove) {
  <button class="ghost icon" aria-label="Edit {name}" on.click={on.edit()}>
    <Icon name={icons.pencil}/>
  </button>
  <button
    class="ghost icon"
    aria-label="Remove {name}"
    on.click={
      if await dialog.confirm("Remove {name}?", accept: "Remove", is_destructive: true) {
        await on.remove()
      }
    }
  >
    <Icon name={icons.trash_2}/>
  </button>
}
