// The fields of a report, apart from where the run was made.
import ../../share/measures { Smoothness }
import ./layout { Field }

// Neither choice is ticked at first, so that nobody reports a run as smooth by default.
pub view RunFields() {
  <div class="field-row">
    <Field
      label="Efficiency (%)"
      name="efficiency"
      inputmode="decimal"
      required
      autocomplete="off"
    />
    <fieldset name="smoothness" class="choices">
      <legend>"How did it run?"</legend>
      for choice in Smoothness.all key choice {
        <label>
          <input type="radio" name="smoothness" value={choice.name} required/>{choice.label}
        </label>
      }
    </fieldset>
  </div>
  <Field
    label="Note"
    name="note"
    placeholder="Optional, such as what you heard"
    autocomplete="off"
  />
  <p class="muted hint">"Only a leader can take a rough report off the map."</p>
}
