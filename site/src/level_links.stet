// Links to a level's panel on the map.
import ../../share/measures { Pressure }
import ../../src/planner { Share }

// These are the parameters of MapScreen.
pub fn level_address(pressure: Pressure, turbine_id: Str, power: Int) -> Href {
  "/?pressure={pressure}&turbine={turbine_id}&power={power}"
}

pub fn describe(share: Share) -> Text { "{share.turbine} at {share.level.power} kW" }

pub view ShareLink(share: Share, pressure: Pressure) {
  live is_rough = share.level.smoothness is :rough

  <a
    class.rough-text={@is_rough}
    href={level_address(pressure, share.level.turbine_id, share.level.power)}
  >
    {describe(share)}
    if @is_rough { " (rough)" }
  </a>
}
