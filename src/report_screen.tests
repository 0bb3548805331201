// What an engineer has typed is the only copy of a run until it's saved.
import test_tabs { BrowserTab, css, role }
import server/scenarios { wait }
import ./lab { Lab, open_lab, smooth }
import ./main { play }

with scenarios, test_tabs

table Form | title: Str                 | field: Str {
  one_run  | "One run"                  | "Note"
  sweep    | "Paste from a spreadsheet" | "Rows"
}

// Each control on the screen that neither saves nor cancels, and what can happen from outside.
type Detour =
  | other_tab
  | level
  | other_pressure
  | other_turbine
  | no_turbine
  | map
  | reload
  | colleague

fn take_detour(lab: Lab, tab: BrowserTab, detour: Detour) {
  match detour {
    :other_tab => for form in Form.all { tab.click(form.title) }
    :level => {
      tab.click("Francis, 12 kW: untested")
      tab.click("Close")
    }
    :other_pressure => for pressure in ["300 kPa", "200 kPa"] { tab.click(pressure) }
    :other_turbine => for name in ["Kaplan", "Francis"] { tab.type("Turbine", name) }
    :no_turbine => for name in ["Choose one", "Francis"] { tab.type("Turbine", name) }
    :map => {
      tab.click(role(:link, "Map"))
      tab.back()
    }
    :reload => tab.reload()
    :colleague => lab.bo.send(smooth(lab.francis, 15))
  }

  wait(5s)
}

test "after any detour, what was typed is still in its field or is quoted in a notice" {
  set_time_limit(3m)
  play(() => {
    (lab, form, typed) = (open_lab(), each(Form.all), "12,81,rough")
    tab = lab.ann.open_tab("/report?turbine={lab.francis}&pressure=200")
    tab.click(form.title)
    tab.type(form.field, typed)
    take_detour(lab, tab, each(Detour.all))
    tab.click(form.title)
    expect tab.value(form.field) == typed or tab.has_text(css("body"), "You had typed: “{typed}”")
  })
}
