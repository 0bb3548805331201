import test_tabs { BrowserTab, css }
import server/scenarios
import ./account { signed_in }
import ./main { play }
import ./people { invited }

with scenarios

pub fn add_turbine_by_form(tab: BrowserTab, name: Str, lowest: Str, highest: Str) {
  tab.click("Add a turbine")
  tab.type("Name", name)
  tab.type("Lowest power (kW)", lowest)
  tab.type("Highest power (kW)", highest)
  tab.click("Save")
}

test "a leader lists turbines, and an engineer can only read the list" with test_tabs {
  play(() => {
    office = signed_in("leader").open_tab("/lab")
    add_turbine_by_form(office, "Kaplan", "5", "15")
    add_turbine_by_form(office, " Francis ", "10", "20")

    (ann, _) = invited("ann")
    tab = ann.open_tab("/lab")
    expect tab.texts(css(".turbines li")) == ["Kaplan 5 to 15 kW", "Francis 10 to 20 kW"]
    expect office.is_visible("Add a turbine") and not tab.is_visible("Add a turbine")
    expect ann.send(Server.turbines.add(Details { name: "Mine", lowest: 1, highest: 2 })) fails e
      and e.message == "Only a lab leader can do that."
  })
}

test "a name that's taken and a range that's upside down are explained" with test_tabs {
  play(() => {
    tab = signed_in("leader").open_tab("/lab")
    add_turbine_by_form(tab, "Francis", "10", "20")
    add_turbine_by_form(tab, "FRANCIS", "10", "9")
    expect tab.is_visible("The highest power can't be below the lowest.")
    tab.type("Highest power (kW)", "10")
    tab.click("Save")
    expect tab.is_visible("Another turbine has that name.") and tab.value("Name") == "FRANCIS"
  })
}

test "a leader edits a turbine, and then removes it" with test_tabs {
  play(() => {
    tab = signed_in("leader").open_tab("/lab")
    add_turbine_by_form(tab, "Francis", "10", "20")
    tab.click("Edit Francis")
    tab.type("Highest power (kW)", "25")
    tab.click("In service, so it can be suggested")
    tab.click("Save")
    expect tab.texts(css(".turbines .facts")) == ["Out of service 10 to 25 kW"]

    tab.click("Remove Francis")
    tab.click("Remove")
    expect tab.is_visible("No turbines have been listed yet.")
  })
}

test "a leader whose screen is out of date can't undo or remove another's edit" {
  play(() => {
    (leader, (deputy, _)) = (signed_in("leader"), invited("deputy", :leader))
    details = Details { name: "Francis", lowest: 10, highest: 20 }
    id = leader.send(Server.turbines.add(details))
    _ = deputy.send(Server.turbines.change(id, Edit.of(details, Details { ..details, lowest: 5 })))

    renaming = Server.turbines.change(id, Edit.of(details, Details { ..details, name: "F1" }))
    expect leader.send(renaming) fails e and e.code == "changed_elsewhere"
    removing = Server.turbines.remove(Seen.of(ListedTurbine { id, details }))
    expect leader.send(removing) fails e and e.code == "changed_elsewhere"
  })
}
