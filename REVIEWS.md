# Reviews

## 2027-01-09, at 615fbc1
One bug was found.

### Bug: an edit screen that was opened before an approval undoes it, with no warning
**Input:**
1. An engineer opens Edit on their draft, which has Francis and Kaplan at 200 kPa and the steps `18,60`, `22,60` and `18,60`. They don't type anything yet.
2. A leader approves it, with the pairs F12 + K6, F12 + K10 and F12 + K6. Five seconds pass, and nothing changes on the engineer's screen.
3. The engineer changes its name to "Night", and presses Save once.

**Right answer:** the save is stopped, the engineer is told that the schedule has changed, and it stays approved. NOTES.md says that a schedule is never edited "from an outdated screen", and that a screen is outdated once the schedule has been approved. The program does just that if they type the name before step 2.

**What it did:** it saved the edit, and the approval and its fixed pairs were lost. Nothing told the engineer that there had been one, before or after. Pressing Save with nothing typed does the same. With smooth runs at F10 and F12, both at 99%, reported after step 2, the pairs became F10 + K8, F10 + K12 and F10 + K8.

This was seen in scenes that start from `open_tested_lab()` and `add_day`. The lost approval was also seen on the built server, in Chromium.

### For the owner to decide
Each of these was seen, and could hurt a user. None breaks a written rule.
- **A heading can name another quantity.** The paste `Power (kW),Effective head (m),Running` and then `9,45,smooth` saves an efficiency of 45%, with no problem shown. NOTES.md only asks that the second cell begin with "Eff".
- **Swapped columns are saved if there's no heading.** On a turbine of 20 to 100 kW, `88,40,rough`, meant as 88% at 40 kW, makes 88 kW rough and leaves 40 kW as it was.
- **A rough run can hide in a note.** `9,90,smooth,ok 11 80 rough` saves one smooth run, and nothing at 11 kW.
- **Taking a sweep back leaves its rough reports,** as the open question in NOTES.md says. The author is told, but a sweep that was pasted in the wrong place keeps those levels out of every pair until a leader dismisses each report.
- **The form for one run takes `0.88` as 0.88%,** though a paste refuses that as a likely fraction. It then counts toward the level's mean.
- **A pasted note's punctuation can change.** `9,90,smooth,1,500 rpm` saves the note "1, 500 rpm", and a run can't be edited.
- **A step with no minutes can be misread.** `1,200` is 1 kW for 200 minutes, and `18,5` is 18 kW for 5 minutes.
- **A late press on People undoes a newer change.** A "Let in" that took 8 s to arrive turned someone who had just been made a leader into an engineer.
- **Two people can have the same name,** and runs show nothing else to tell them apart.
- **"Worth testing next" understates its later cards,** which leave out the gaps that an earlier card would close and don't say so. With one turbine smooth at 10 to 12 kW and another untested at 5 to 7 kW, the card for 7 kW says "closes 2 gaps: 18–19 kW", though it closes 17 kW too.
- **Very large labs are slow, as README.md says.** A rough report waited 8 s behind an approval, on six turbines with 250 rough bands each. With 32,000 tested levels, Share's chart took 14 s and a request for a total failed for lack of memory. The server stayed up, and no report was lost.

### What else was tried, and was right
- 300 random labs on the built server, with many ties, extreme efficiencies and sweeps taken back. Share's pair, and each draft's pairs, figures and untested counts, matched a separate search of every plan in exact fractions.
- A visitor, someone who is waiting, another engineer and a leader, each taking back a sweep that isn't theirs. Inviting an address that's in use, and deleting an account that's in use.
- Lost, late and repeated requests for a paste and for taking it back, a double click, and a dismissal while the confirmation is open. Approving or deleting a schedule that changed while it was shown.
- A rough report reaching an approved schedule in a hidden tab, and after a restart. An offline page says that it's out of date.
- A sweep of 1,000 runs with 300 emoji in each note, taken back with as long a reason, and then the server killed and restarted.
- Odd figures, separators, line endings, totals and logbook queries. Typing through a reload, a link and Back.
- In Chromium: six turbines of 1,000 levels, pastes of 1,000 rows, a level with 1,000 runs, and some 5,800 disputes. None took over 5 s.

## 2027-01-09, a second review, at 3cf6657
This looked where the review above didn't. It found one new bug, and another way into the one above, which is still there.

### Bug: Report loses what's typed under the tab that isn't showing, with no warning
**Input:**
1. On Report, choose Francis and 200 kPa. Under "Paste from a spreadsheet", type the rows `12,81,rough` and `13,88,smooth`, and don't report them yet.
2. Press "One run". Reporting a run there makes no difference.
3. Press Map in the navigation, and then Report. Choose Francis and 200 kPa again, and open "Paste from a spreadsheet".

**Right answer:** the rows are back in their field, or are quoted in a notice. NOTES.md says that what's typed on Report stays through a change of tab, and that "after a link to another screen and back, it's put back or quoted once the same turbine and pressure are chosen". They are quoted if step 2 is left out.

**What it did:** the field was empty, and there was no notice, before leaving or after. The rows were lost, and 12 kW was still untested. Coming back by Back, or reloading after step 2, does the same. So does the other way round: a run that's typed under "One run" is lost if the tab for pasting is showing. If both have typing, only the one that was showing is quoted, so the notice looks complete.

This was seen in scenes that start from `open_lab()`, and on the built server in Chromium.

### Another way into the bug above: an edit that was typed before the approval can undo it too
**Input:** type new steps on a draft's Edit screen, and press Map. A leader approves the draft. Press Back, which puts the typed steps back, and press Save once.

**Right answer:** the save is stopped, as it is for someone who stays on the screen, since the edit was made before the approval.

**What it did:** it saved the edit, and the approval was lost, with nothing to say that there had been one. Reloading the Edit screen after the approval does the same. This was seen in scenes, and in Chromium.

### For the owner to decide
Each of these was seen, and could hurt a user. None plainly breaks a written rule.
- **Share opens at the wrong pressure for a schedule.** From a schedule at 300 kPa that has a gap, Share in the navigation shows 200 kPa, with its own pairs and gaps. So does going from Share at 300 kPa to Logbook and back to Share. NOTES.md says "the last screen's pressure", but not whether a schedule's counts.
- **An approved schedule stays "Approved" when a level that it passes turns rough.** Its count of rough levels passed went from 0 to 2. That's as NOTES.md says, but it shows only on the schedule's own screen.
- **The Edit screen doesn't say that a schedule is approved.** Save with nothing changed drops the approval, and doesn't ask first as Reopen does. It only says that the schedule will be "planned afresh as a draft".
- **A run that's typed in a level's panel on Report is dropped with no notice** by "Higher level", Escape or Close. On Map, each of those quotes it.
- **Two turbines can look the same.** "Unit 1" is accepted beside the same name with two spaces, and the map shows both as "Unit 1". A no-break space or a zero-width one is accepted too.
- **The logbook stops working at about 400,000 runs.** Its first page, a search and the download all fail for lack of memory, and runs can't be deleted. The map and Share's chart still answer. README.md's limits don't give this.
- **A long turbine name makes Report wider than a phone.** "Francis model turbine, north test hall" makes it 404 pixels wide.

### What else was tried, and was right
- Data from two earlier releases, which opened with the same runs, suggestion and approval. Going back to those releases, a second server on the same folder, and a journal that was cut short, altered or missing were each refused.
- Invitations that were sent again, deleted, disabled or expired, and an invited person who tries to join or resets their password. Mailed links under several settings.
- A session that ends with a run typed, and then the same person or another signs in. Back after signing out, and a leader who is demoted while on People.
- Figures with commas and points in the forms, in English and German browsers. Typing a total on a slow network, and typing while a report is being saved.
- Typing on Report while its turbine or pressure is removed, or the network is down. Typing in a schedule's form through a reload, Back and the schedule's deletion. Two leaders editing one turbine.
- Paging the checked pairs as the total changes. Logbook searches with accents and quotes, and notes that look like formulas in the download.
- A schedule of 96 steps on a phone and in print. With 200,000 runs, no query that was tried took over 0.2 s.
