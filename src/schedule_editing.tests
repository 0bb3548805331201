// The Edit screen never costs a schedule its approval unnoticed.
import test_tabs { BrowserTab, css, role }
import server/scenarios { wait }
import ./lab { Lab }
import ./main { play }
import ./schedule_lab { add_day, approval, open_tested_lab, plan_words, reopening, shown }

with scenarios, test_tabs

const day_pairs = "F12 + K6, F12 + K10, F12 + K6"

// As in "Day, Draft: F12 + K6".
fn summary(lab: Lab, id: Str) -> Text {
  schedule = shown(lab.bo, id)
  "{schedule.listed.name}, {schedule.listed.stage.label}: {plan_words(schedule)}"
}

// Says yes to anything that's asked.
fn save(tab: BrowserTab) {
  tab.click("Save")
  if tab.is_visible("Make it a draft") { tab.click("Make it a draft") }
}

fn is_told(tab: BrowserTab) -> Bool { tab.has_text(css("main form"), "has changed since") }

fn is_quoted(tab: BrowserTab, typed: Str) -> Bool {
  tab.has_text(css("#notices"), "You had typed: “{typed}”")
}

// ## An outdated screen

test "an edit is stopped once by an approval that came before anything was typed" {
  play(() => {
    (lab, _) = open_tested_lab()
    id = add_day(lab)
    tab = lab.ann.open_tab("/schedules/{id}/edit")
    lab.leader.send(approval(lab, id))
    is_reopened = each(false, true)
    if is_reopened { lab.leader.send(reopening(lab, id)) }
    wait(5s)

    tab.type("Name", "Night")
    save(tab)
    expect summary(lab, id) == "Day, {if is_reopened { "Draft" } else { "Approved" }}: {day_pairs}"
    expect is_told(tab) and tab.value("Name") == "Night"
    save(tab)
    expect summary(lab, id) == "Night, Draft: {day_pairs}"
  })
}

test "steps that were typed before an approval are only quoted after Back or a reload" {
  play(() => {
    (lab, _) = open_tested_lab()
    id = add_day(lab)
    tab = lab.ann.open_tab("/schedules/{id}/edit")
    tab.type("Steps", "22,90")
    has_left = each(true, false)
    if has_left { tab.click(role(:link, "Map")) }
    lab.leader.send(approval(lab, id))
    if has_left { tab.back() } else { tab.reload() }

    expect tab.value("Steps") == "18, 60\n22, 60\n18, 60" and is_quoted(tab, "22,90")
    expect summary(lab, id) == "Day, Approved: {day_pairs}"
  })
}
