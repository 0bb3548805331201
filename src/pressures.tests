import test_tabs { BrowserTab, css }
import server/scenarios
import ./account { signed_in }
import ./main { play }

with scenarios, test_tabs

pub fn add_pressure_by_form(tab: BrowserTab, pressure: Str, label: Str) {
  tab.click("Add a pressure")
  tab.type("Pressure (kPa)", pressure)
  tab.type("Label", label)
  tab.click("Save")
}

test "a leader lists pressures, which are shown in order with their heads" {
  play(() => {
    tab = signed_in("leader").open_tab("/lab")
    add_pressure_by_form(tab, "1000", "Flood")
    add_pressure_by_form(tab, "200", "")
    expect tab.texts(css(".pressures li > div:first-child")) == ["200 kPa", "1000 kPa Flood"]
    expect tab.texts(css(".pressures .facts")) == ["20.4 m of head", "102.0 m of head"]

    tab.click("Edit 200 kPa")
    tab.type("Label", "Dry season")
    tab.click("Save")
    tab.click("Remove 1000 kPa")
    tab.click("Remove")
    expect tab.texts(css(".pressures li > div:first-child")) == ["200 kPa Dry season"]

    add_pressure_by_form(tab, "200", "Again")
    expect tab.is_visible("200 kPa is already on the list.")
  })
}
