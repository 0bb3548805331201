// README.md's example, press by press, and the limits that it gives on reading an efficiency.
import test_tabs { BrowserTab, css, open_tab }
import server/scenarios
import ./account { sign_in_by_form }
import ./browsing { go }
import ./lab { open_lab, runs_at }
import ./main { play }
import ./pressures { add_pressure_by_form }
import ./report_screen { type_run }
import ./turbines { add_turbine_by_form }

with scenarios, test_tabs

fn suggestion_for_22(tab: BrowserTab) -> List<Text> {
  go(tab, "Share")
  tab.type("Total power (kW)", "22")
  tab.texts(css(".suggestion h2, .figure strong"))
}

test "an empty lab gets to a suggested pair, which one rough report changes" {
  play(() => {
    tab = open_tab("/")
    sign_in_by_form(tab, "leader", "a-password")
    go(tab, "Setup")
    add_turbine_by_form(tab, "Francis", "10", "20")
    add_turbine_by_form(tab, "Kaplan", "5", "15")
    add_pressure_by_form(tab, "200", "")

    go(tab, "Report")
    tab.type("Turbine", "Francis")
    tab.click("Paste from a spreadsheet")
    tab.paste("Rows", "12,80,smooth\n16,90,smooth")
    tab.click("Report for Francis at 200 kPa")
    tab.type("Turbine", "Kaplan")
    tab.paste("Rows", "6,90,smooth\n10,80,smooth")
    tab.click("Report for Kaplan at 200 kPa")
    best: List<Text> = ["Run Francis at 16 kW and Kaplan at 6 kW", "90.00%"]
    expect suggestion_for_22(tab) == best and tab.is_visible("26 kW: supplied at 85.87%")

    go(tab, "Report")
    tab.type("Turbine", "Francis")
    type_run(tab, "16", "90", "Rough")
    tab.click("Report for Francis at 200 kPa")
    expect suggestion_for_22(tab) == ["Run Francis at 12 kW and Kaplan at 10 kW", "80.00%"]
    expect tab.is_visible("26 kW: only rough pairs")

    tab.click(css("nav a[href='/disputes']"))
    tab.click("Dismiss Lab leader's rough run")
    tab.type("Reason", "A loose sensor")
    tab.click(css("dialog button", text: "Dismiss"))
    expect suggestion_for_22(tab) == best
  })
}

test "a column called Effective head is saved as the efficiency, and one run's 0.88 is 0.88%" {
  play(() => {
    lab = open_lab()
    tab = lab.ann.open_tab("/report?pressure=200&turbine={lab.francis}")
    type_run(tab, "12", "0.88", "Smooth")
    tab.click("Report for Francis at 200 kPa")
    tab.click("Paste from a spreadsheet")
    tab.paste("Rows", "Power (kW),Effective head (m),Running\n12,45,smooth")
    tab.click("Report for Francis at 200 kPa")
    expect runs_at(lab.bo, lab.francis, 12).map(run => "{run.efficiency}") == ["45.00", "0.88"]
  })
}
