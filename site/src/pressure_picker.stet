// A button for each listed pressure. screen_pressure.stet says which one a screen is at.
import ../../share/measures { Pressure }
import ../../src/pressures { ListedPressure }

pub view PressurePicker(listed: [ListedPressure], chosen: Pressure?, on.pick: Pressure) {
  <div class="segmented pressure-picker" role="group" aria-label="Water pressure">
    for pressure in listed {
      <button
        type="button"
        aria-label="{pressure.kilopascals} kPa"
        aria-pressed={pressure.kilopascals == chosen}
        on.click={on.pick(pressure.kilopascals)}
      >
        "{pressure.kilopascals} kPa"
        if not pressure.label.is_blank() { <small class="wide-only">{pressure.label}</small> }
      </button>
    }
  </div>
}
