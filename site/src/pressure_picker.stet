import ../../share/measures { Pressure }
import ../../src/pressures { ListedPressure }

pub view PressurePicker(listed: [ListedPressure], chosen: Pressure?, on.pick: Pressure) {
  <div class="segmented pressure-picker" role="group" aria-label="Water pressure">
    for pressure in listed {
      <button
        type="button"
        aria-label="{pressure.kilopascals} kPa"
        aria-pressed={pressure.kilopascals == chosen}
        on.click={on.pick(pressure.kilopascals)}
      >
        "{pressure.kilopascals} kPa"
        if not pressure.label.is_blank() { <small class="wide-only">{pressure.label}</small> }
      </button>
    }
  </div>
}

// The pressure to put in the address once work begins, so that listing a lower one can't change it.
// A choice comes first, since `shown` is still the old pressure until the server has answered.
pub fn pinned(chosen: Pressure?, shown: Pressure) -> Pressure? { chosen else shown }

// Takes a screen's place until the lab has what that screen needs.
pub view NeedsSetup(what: Str) {
  <div class="empty">
    <p>"A lab leader has to list {what} first."</p>
    <a class="button" href="/lab">"Go to the lab's setup"</a>
  </div>
}
