// What the lab is studying. Everyone can read it, and leaders change it.
import icons { Icon }
import ../../src/account
import ../../src/turbines { ListedTurbine }
import ./layout { Shell }
import ./turbine_forms { NewTurbineDialog }

view SetupScreen() at "/" in Shell {
  live me = await Server.account.me()
  live all_turbines = await Server.turbines.list()
  live is_leader = @me.role is :leader
  var is_adding = false

  <title>"Lab setup"</title>
  <header>
    <hgroup>
      <h1>"Lab setup"</h1>
      <p>
        "The turbines and the water pressures that are being studied. Leaders keep these lists."
      </p>
    </hgroup>
  </header>
  <section class="turbines">
    <header>
      <h2>"Turbines"</h2>
      if @is_leader {
        <button on.click={@is_adding = true}><Icon name={icons.plus}/>"Add a turbine"</button>
      }
    </header>
    if @all_turbines.is_empty() { <p class="empty">"No turbines have been listed yet."</p> }
    <ul class="list" tabindex="-1">
      for turbine in @all_turbines { <TurbineRow turbine={turbine}/> }
    </ul>
  </section>
  if @is_adding { <NewTurbineDialog on.close={@is_adding = false}/> }
}

view TurbineRow(turbine: ListedTurbine) {
  live details = turbine.details

  <li>
    <div>
      {@details.name}
      if not @details.description.is_blank() { <small>{@details.description}</small> }
    </div>
    if not @details.is_in_service { <span class="badge">"Out of service"</span> }
    <span class="number muted">"{@details.lowest} to {@details.highest} kW"</span>
  </li>
}
