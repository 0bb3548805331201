# Notes

## Open questions for the owner
None.

## Rules that always hold
A run *stands* unless it has been withdrawn or dismissed.

Who may do what:
- A visitor, or someone who has joined and is waiting to be let in, sees nothing of the lab and changes nothing in it.
- An engineer sees all of the lab's turbines, pressures and runs, reports runs, and may withdraw a smooth run of their own.
- A leader does all that an engineer does. Only a leader lists turbines and pressures, dismisses or restores a run, lets people in, and sees their email addresses.

Runs:
- One rough report stands against any number of smooth ones, until a leader dismisses it. Not even its author can take it back.
- A run that is withdrawn never stands again. Only a dismissed run can be restored.
- A member's report at a listed level and pressure is accepted, and saved as it was sent.
- Report saves a run only at a pressure that was chosen for it, or that was the lab's only one.
- Nobody reports a run under someone else's account.
- A pasted row is never left out with no problem shown.
- A pasted figure is saved as it's written, or a problem is shown and nothing is saved. Nothing is converted.
- A run is never edited or deleted, and nor is the record of who withdrew, dismissed or restored it.
- Every run is on a listed turbine, at a listed pressure. A standing run is within its turbine's range.

Suggestions:
- A suggested pair is on two different turbines, and uses only levels that were tested at the chosen pressure and are smooth there. One turbine never carries the whole load.
- Its whole-number powers add up exactly to the request.
- A pair is suggested whenever there's a smooth one, and no smooth pair for that request is more efficient.
- The name beside a level is that of its own turbine.
- The chart shows a total as a gap exactly when no smooth pair adds up to it.

## Other rules that you'd notice
- Powers are whole kilowatts from 1 to 1,000 for a turbine, pressures are whole kilopascals from 1 to 20,000, and efficiencies run from 0.01% to 100%.
- A level's efficiency is the mean of its standing runs, to the nearest 0.01%.
- A pair's efficiency is the power that it gives, divided by the water power that it takes. That isn't the mean of its two efficiencies.
- A level where no run stands is untested. So dismissing its only report, a rough one, doesn't make it smooth.
- A turbine's levels are all the whole kilowatts in its range. Nothing is inferred about a level from its neighbors, or from another pressure.
- No two turbines have the same name, whatever its case. Two people may, and runs show only the name.
- There's no limit on a lab's turbines, or on a member's runs or calls.
- A turbine or a pressure that has runs can't be removed. A leader can take a turbine out of service, which keeps it on the map and open to reports, but out of every pair.
- Dismissing or restoring a run takes a reason, which the whole lab can read. A leader may dismiss a smooth run too, or one of their own.
- A run's last decision says whether it stands. So one that an earlier release restored after a withdrawal still stands, and can be dismissed, restored or withdrawn like any other.
- A run keeps standing when its author leaves the lab.
- Map and Share show the last screen's pressure, or else the lowest, until another is chosen. Opening a level or asking for a total keeps them at their pressure, whatever is listed later.
- Report opens with no pressure chosen, unless its address names one or the lab lists only one. Until there is one, it asks for it, and has no levels and no forms. The choice then stays, whatever is listed later.
- Of equally efficient pairs, the one that's suggested is on the turbine that was listed first, at its lowest power.
- The planner offers up to three untested levels to try next: those that would close the most gaps, leaving out any whose nearest tested levels on both sides are rough.
- What's typed on the Report screen stays through a change of tab, turbine or pressure, and while a level is open. After a link to another screen and back, it's put back or quoted once the same turbine and pressure are chosen.
- A pasted sweep has up to 1,000 runs, and is saved whole or not at all.
- Each pasted line is one run. So a note that spans lines is a problem, a smooth run can't have a cell that just says "rough", and no note can have a figure and then a verdict, as in "87, rough".
- The first pasted line is a heading if it begins with "Power", and has no digit and no cell that just says "smooth" or "rough". Its first cell has to be just "Power", or end in "kW", "kW)" or "kW]". Any second cell, even an empty one, has to begin with "Eff". Case doesn't matter, and any other heading is a problem on row 1.
- A pasted efficiency above 0 and up to 1 is a problem unless it has a % sign, since it may be a fraction. The forms for one run name their unit, and take it as a percentage.
- A search of the logbook has up to 500 characters, and its filters up to 16,000 bytes, which is some 400 turbines.
- The chart of totals runs from the least to the most that two of the chosen turbines' ranges could give.
