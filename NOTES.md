# Notes

## Rules that always hold
A run *stands* unless it has been withdrawn or dismissed.

Who may do what:
- A visitor, or someone who has joined and is waiting to be let in, sees nothing of the lab and changes nothing in it.
- An engineer sees all of the lab's turbines, pressures, runs and schedules, reports runs, adds schedules, and may withdraw a smooth run of their own.
- Only its author takes a sweep back, and never from an outdated screen. Not even a leader takes back someone else's.
- A leader does all that an engineer does. Only a leader lists turbines and pressures, dismisses or restores a run, approves a schedule, lets people in, and sees their email addresses.
- Only its author or a leader edits, reopens or deletes a schedule, and never from an outdated screen.

Runs:
- One rough report stands against any number of smooth ones, until a leader dismisses it. Not even its author can take it back, by itself or with its sweep.
- Taking a sweep back changes no run outside that sweep.
- A run that is withdrawn never stands again. Only a dismissed run can be restored.
- A member's report at a listed level and pressure is accepted, and saved as it was sent.
- Report saves a run only at a pressure that was chosen for it, or that was the lab's only one.
- What's typed on Report and not yet reported is always kept or quoted.
- Nobody reports a run under someone else's account.
- A pasted row is never left out with no problem shown.
- A pasted figure is saved as it's written, or a problem is shown and nothing is saved. Nothing is converted.
- A run is never edited or deleted, and nor is the record of who withdrew, dismissed or restored it.
- Every run is on a listed turbine, at a listed pressure. A standing run is within its turbine's range.

Suggestions:
- A suggested pair is on two different turbines, and uses only levels that were tested at the chosen pressure and are smooth there. One turbine never carries the whole load.
- Its whole-number powers add up exactly to the request.
- A pair is suggested whenever there's a smooth one, and no smooth pair for that request is more efficient.
- The name beside a level is that of its own turbine.
- The chart shows a total as a gap exactly when no smooth pair adds up to it.

Schedules:
- Every pair that a schedule offers, draft or approved, adds up exactly to its step, on two ticked turbines in service, at levels that are smooth now at its pressure.
- No plan passes fewer rough levels than a draft's.
- Approved pairs never change until the schedule is a draft again.
- An approval is never lost to a save from an outdated screen, or without the person agreeing to that.
- Every schedule is at a listed pressure.
- No schedule blocks a report, a decision on a run, or a change to a turbine.

## Other rules that you'd notice
- Powers are whole kilowatts from 1 to 1,000 for a turbine, pressures are whole kilopascals from 1 to 20,000, and efficiencies run from 0.01% to 100%.
- A level's efficiency is the mean of its standing runs, to the nearest 0.01%.
- A pair's efficiency is the power that it gives, divided by the water power that it takes. That isn't the mean of its two efficiencies.
- A level where no run stands is untested. So dismissing its only report, a rough one, doesn't make it smooth.
- A turbine's levels are all the whole kilowatts in its range. Nothing is inferred about a level from its neighbors, or from another pressure.
- No two turbines have the same name, whatever its case. Two people may, and runs show only the name.
- There's no limit on a lab's turbines, or on a member's runs or calls.
- A turbine or a pressure that has runs can't be removed, and nor can a pressure that has a schedule. A leader can take a turbine out of service, which keeps it on the map and open to reports, but out of every pair.
- Dismissing or restoring a run takes a reason, which the whole lab can read. A leader may dismiss a smooth run too, or one of their own.
- A run's last decision says whether it stands. So one that an earlier release restored after a withdrawal still stands, and can be dismissed, restored or withdrawn like any other.
- A run keeps standing when its author leaves the lab.
- The navigation opens Map and Share at the last pressure that this browser tab showed on Map, Share, Report, a new schedule or a schedule's own screen. Other screens, Edit among them, leave it as it was, and so do those two forms until one is chosen. If there's none, or it's no longer listed, they open at the lowest. A reload may forget it, and an address that names a pressure wins.
- On Map and Share, opening a level or asking for a total keeps them at their pressure, whatever is listed later.
- Report opens with no pressure chosen, unless its address names one or the lab lists only one. Until there is one, it asks for it, and has no levels and no forms. The choice then stays, whatever is listed later.
- Of equally efficient pairs, the one that's suggested is on the turbine that was listed first, at its lowest power.
- The planner offers up to three untested levels to try next: those that would close the most gaps, leaving out any whose nearest tested levels on both sides are rough.
- What's typed on the Report screen stays through a change of tab, turbine or pressure, and while a level is open. After a link to another screen and back, Back or a reload, what was typed under each tab is put back or quoted once the same turbine and pressure are chosen, whichever tab was showing. What has been reported doesn't come back.
- A run that's typed in a level's panel on Report is quoted in a notice when that level is left, and never moves to another. If the whole screen was left, the notice comes once the same turbine and pressure are showing again.
- A pasted sweep has up to 1,000 runs, and is saved whole or not at all.
- Each pasted line is one run. So a note that spans lines is a problem, a smooth run can't have a cell that just says "rough", and no note can have a figure and then a verdict, as in "87, rough".
- The first pasted line is a heading if it begins with "Power", and has no digit and no cell that just says "smooth" or "rough". Its first cell has to be just "Power", or end in "kW", "kW)" or "kW]". Any second cell, even an empty one, has to begin with "Eff". Case doesn't matter, and any other heading is a problem on row 1.
- A pasted efficiency above 0 and up to 1 is a problem unless it has a % sign, since it may be a fraction. The forms for one run name their unit, and take it as a percentage.
- A search of the logbook has up to 500 characters, and its filters up to 16,000 bytes, which is some 400 turbines.
- The chart of totals runs from the least to the most that two of the chosen turbines' ranges could give.

Of taking a sweep back:
- Every paste is a sweep of its own, even if it has one row or repeats another. A run that was entered by itself is in none, and nor is one that was saved before sweeps were recorded.
- Under the form for pasting, Report lists the person's own sweeps for the chosen turbine and pressure, newest first. Each shows when it was saved, how many runs it had and how many still stand, and stays listed once it's taken back.
- Taking one back withdraws all its standing smooth runs together, each with the person, the time and the reason, which may be empty. A message says how many. A run that was set aside stays as it is, and a dismissed one can still be restored.
- Its rough reports still stand, even if its author is a leader. The list, the confirmation and the message say how many.
- A sweep has a "Take back" button just while one of its smooth runs stands. Otherwise a request is refused.
- The confirmation names the turbine and the pressure, and says how many runs will go. It's refused if any of the sweep's runs has been withdrawn, dismissed or restored since it showed that, even if that has been undone.

Of schedules:
- A schedule has a name, a pressure, ticked turbines and 1 to 96 steps. Its name can be any that isn't blank, even another's.
- A new one has no pressure chosen, unless its address names one or the lab lists only one, and can't be saved until it has. It starts with the turbines in service ticked.
- A turbine that's listed later isn't ticked, and a removed one drops out. One that's out of service can be ticked, but is in no pair until it's back.
- Each line is one step: a total of 0 to 2,000 whole kW, and then 1 to 1,440 whole minutes. Tabs, semicolons, bars or commas separate them, the same on every line. A blank line is skipped. Any other, even a heading, is a problem on its row, and nothing is saved.
- A total of 0 is a rest. Any other step gets a smooth pair that Share would list for it, or else is a gap, which shows why, and the nearest totals below and above that a pair can supply. All turbines are stopped, at 0 kW, in a rest or a gap, and before and after the schedule.
- A move passes every level strictly between a turbine's old power and its new. It names the rough ones, and counts the untested ones within the turbines' ranges.
- A draft's plan follows the runs. It has the fewest rough levels passed, counting each time, then the fewest starts, then the least water, and then, at the first step that differs, the pair that Share lists first.
- A step's water is each level's power divided by its efficiency, to the nearest watt with halves up, times its minutes. A plan's efficiency is all the energy given over all that water, to the nearest 0.01%. With no pair, it has none.
- A draft also gives its figures for taking Share's suggestion at every step.
- A leader can approve a draft that has no gap, unless its steps or pairs differ from those they saw. Pairs at another pressure count as different. An approved schedule's moves and figures still follow the runs.
- Reopening a schedule, or saving a change to it, makes it a draft again. If it's approved, on hold or not, Edit says by whom, and a change asks first, as Reopen does. Declining saves nothing, and keeps the typing.
- Saving the same name, pressure, ticks and steps leaves a schedule just as it is, and asks nothing. Spaces round the name, and how the steps are spaced or separated, make no difference.
- A screen is outdated once the schedule has been edited, approved or reopened, even if that has been undone, and whether or not anything had been typed. Its next save is stopped, and keeps the typing. Only then does the form show what has changed, and it can be saved again.
- Typing that was left on Edit is only quoted, and isn't put back, if the schedule has changed since that screen was opened.
- An approved schedule is on hold while one of its levels isn't smooth, or one of its pairs' turbines is out of service. Those steps then give the reasons in place of a pair, and it has no chart, moves or figures. It's approved again once the cause has gone. The navigation counts those on hold.
