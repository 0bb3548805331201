# Notes

## Rules that always hold
A run *stands* unless it has been withdrawn or dismissed.

Who may do what:
- A visitor, or someone who has joined and is waiting to be let in, sees nothing of the lab and changes nothing in it.
- An engineer sees all of the lab's turbines, pressures, runs and schedules, reports runs and adds schedules under their own account, and may withdraw a smooth run of their own.
- A leader does all that an engineer does. Only a leader lists turbines and pressures, dismisses or restores a run, approves a schedule, lets people in, and sees their email addresses.
- Only its author takes a sweep back. Only its author or a leader edits, reopens or deletes a schedule.
- No run, sweep or schedule is changed from an outdated screen. That's one from before any decision on the run or on one of the sweep's runs, or before the schedule was edited, approved or reopened, even if that has been undone. Approve is only outdated if the pressure, the steps or the pairs differ from those that the leader saw. An outdated Edit screen has its next save stopped, whether or not anything had been typed. Only then does its form show what has changed, and it can be saved again.

Runs:
- One rough report stands against any number of smooth ones, until a leader dismisses it. Not even its author can take it back, by itself or with its sweep.
- A run is never edited or deleted, and nor is the record of who withdrew, dismissed or restored it.
- A run that is withdrawn never stands again. Only a dismissed run can be restored.
- Taking a sweep back changes no run outside that sweep.
- Every run is on a listed turbine, at a listed pressure. A standing run is within its turbine's range.
- A member's report at a listed level and pressure is accepted, and saved as it was sent.
- Each pasted row is saved as it's written, or else a problem is shown and nothing is saved. None is left out or converted.
- Only the person changes the pressure that they're working at. Report and a new schedule save nothing until one is pressed, is named in the address, or is the lab's only one, which Report only chooses once there's a turbine. Until then Report has no levels and no forms. That choice stays, whatever is listed later, and so does the pressure on Map or Share once a level is opened or a total is asked for.
- What's typed on Report and not yet reported is always kept or quoted in a notice, whichever tab is showing. It stays through a change of tab, turbine or pressure, and while a level is open, and it doesn't come back once it's reported. Typing never moves to another level or revision: it's quoted when a level's panel is left, or on coming back to Edit after the schedule has changed. A save on Edit that's stopped or declined keeps it.

Suggestions:
- A suggested pair is on two different turbines, at levels that are smooth at the chosen pressure, and its powers add up exactly to the request.
- A pair is suggested whenever there's a smooth one, and none is more efficient. The chart shows a total as a gap exactly when there's none.
- The name beside a level is that of its own turbine.

Schedules:
- Every pair that a schedule offers, draft or approved, adds up exactly to its step, on two ticked turbines in service, at levels that are smooth now at its pressure.
- No plan passes fewer rough levels than a draft's.
- Approved pairs never change until the schedule is a draft again, and an approval is never lost without the person agreeing to that.
- Every schedule is at a listed pressure, so a pressure that has one can't be removed. It blocks no report, decision on a run, or change to a turbine.

## Other rules that you'd notice
Of the lab and its runs:
- Powers are whole kilowatts from 1 to 1,000 for a turbine, pressures are whole kilopascals from 1 to 20,000, and efficiencies run from 0.01% to 100%.
- Turbines' names have to differ by more than their case.
- A turbine or a pressure that has runs can't be removed. A turbine that's out of service stays on the map and open to reports.
- A level where no run stands is untested, so dismissing its only report doesn't make it smooth. Nothing is inferred from its neighbors, or from another pressure.
- Dismissing or restoring a run takes a reason, which the whole lab can read. A leader may dismiss a smooth run too, or one of their own.
- A run's last decision says whether it stands, even if an earlier release restored it after a withdrawal. It keeps standing when its author leaves the lab.
- A search of the logbook has up to 500 characters, and its filters up to 16,000 bytes, which is some 400 turbines.

Of Map and Share:
- The navigation opens them at the last pressure that this browser tab showed on Map, Share, Report, a new schedule or a schedule's own screen. If there's none, or it's no longer listed, they open at the lowest, as the logo's link always does. A reload may forget it, and an address that names a pressure wins.
- A level's efficiency is the mean of its standing runs, to the nearest 0.01%. A pair's is the power that it gives, divided by the water power that it takes.
- Of equally efficient pairs, the one that's suggested is on the turbine that was listed first, at its lowest power.
- The chart of totals runs from the least to the most that two of the chosen turbines' ranges could give.
- Share offers up to three untested levels to try next: those that would close the most gaps, leaving out any whose nearest tested levels on both sides are rough.

Of sweeps:
- Every paste is a sweep of its own, of up to 1,000 runs. A run that was entered by itself is in none, and nor is one that was saved before sweeps were recorded.
- Each pasted line is one run. So a note that spans lines is a problem, a smooth run can't have a cell that just says "rough", and no note can have a figure and then a verdict, as in "87, rough".
- The first pasted line is a heading if it begins with "Power", and has no digit and no cell that just says "smooth" or "rough". It's a problem unless its first cell is just "Power" or ends in "kW", "kW)" or "kW]", and any second cell, even an empty one, begins with "Eff". Case doesn't matter.
- Report lists the person's own sweeps for the chosen turbine and pressure, newest first, even once they're taken back. Each shows when it was saved, how many runs it had and how many still stand.
- A sweep can be taken back just while one of its smooth runs stands. That withdraws them all, each with the person, the time and a reason that may be empty. The confirmation names the turbine and the pressure. It and the message afterward say how many runs go, and they and the list say how many rough reports stay.

Of schedules:
- A schedule has a name, a pressure, ticked turbines and 1 to 96 steps. Its name can be any that isn't blank, even another's.
- A new one starts with the turbines in service ticked. One that's listed later isn't ticked, and a removed one drops out. One that's out of service can be ticked, but is in no pair until it's back.
- Each line is one step: a total of 0 to 2,000 whole kW, and then 1 to 1,440 whole minutes. Tabs, semicolons, bars or commas separate them, the same on every line. A blank line is skipped. Any other, even a heading, is a problem on its row, and nothing is saved.
- A total of 0 is a rest. Any other step that no smooth pair can supply is a gap, which shows why, and the nearest totals below and above that one can. All turbines are stopped, at 0 kW, in a rest or a gap, and before and after the schedule.
- A move passes every level strictly between a turbine's old power and its new. It names the rough ones, and counts the untested ones within the turbines' ranges.
- A draft's plan follows the runs. It has the fewest rough levels passed, counting each time, then the fewest starts, then the least water, and then, at the first step that differs, the pair that Share lists first. It also gives its figures for taking Share's suggestion at every step.
- A step's water is each level's power divided by its efficiency, to the nearest watt with halves up, times its minutes. A plan's efficiency is all the energy given over all that water, to the nearest 0.01%. With no pair, it has none.
- A draft that has a gap can't be approved. An approved schedule's moves and figures still follow the runs.
- Reopening a schedule, or saving a change to it, makes it a draft again. Edit says who approved it. Spaces round the name, and how the steps are spaced or separated, aren't a change, and a save with no change asks nothing.
- While a schedule is on hold, the steps that can't be run give the reasons in place of a pair, and it has no chart, moves or figures. It's approved again once the cause has gone. The navigation counts those on hold.
