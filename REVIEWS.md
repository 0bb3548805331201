# Reviews

## 2027-01-09, at 615fbc1
One bug was found.

### Bug: an edit screen that was opened before an approval undoes it, with no warning
**Input:**
1. An engineer opens Edit on their draft, which has Francis and Kaplan at 200 kPa and the steps `18,60`, `22,60` and `18,60`. They don't type anything yet.
2. A leader approves it, with the pairs F12 + K6, F12 + K10 and F12 + K6. Five seconds pass, and nothing changes on the engineer's screen.
3. The engineer changes its name to "Night", and presses Save once.

**Right answer:** the save is stopped, the engineer is told that the schedule has changed, and it stays approved. NOTES.md says that a schedule is never edited "from an outdated screen", and that a screen is outdated once the schedule has been approved. The program does just that if they type the name before step 2.

**What it did:** it saved the edit, and the approval and its fixed pairs were lost. Nothing told the engineer that there had been one, before or after. Pressing Save with nothing typed does the same. With smooth runs at F10 and F12, both at 99%, reported after step 2, the pairs became F10 + K8, F10 + K12 and F10 + K8.

This was seen in scenes that start from `open_tested_lab()` and `add_day`. The lost approval was also seen on the built server, in Chromium.

### For the owner to decide
Each of these was seen, and could hurt a user. None breaks a written rule.
- **A heading can name another quantity.** The paste `Power (kW),Effective head (m),Running` and then `9,45,smooth` saves an efficiency of 45%, with no problem shown. NOTES.md only asks that the second cell begin with "Eff".
- **Swapped columns are saved if there's no heading.** On a turbine of 20 to 100 kW, `88,40,rough`, meant as 88% at 40 kW, makes 88 kW rough and leaves 40 kW as it was.
- **A rough run can hide in a note.** `9,90,smooth,ok 11 80 rough` saves one smooth run, and nothing at 11 kW.
- **Taking a sweep back leaves its rough reports,** as the open question in NOTES.md says. The author is told, but a sweep that was pasted in the wrong place keeps those levels out of every pair until a leader dismisses each report.
- **The form for one run takes `0.88` as 0.88%,** though a paste refuses that as a likely fraction. It then counts toward the level's mean.
- **A pasted note's punctuation can change.** `9,90,smooth,1,500 rpm` saves the note "1, 500 rpm", and a run can't be edited.
- **A step with no minutes can be misread.** `1,200` is 1 kW for 200 minutes, and `18,5` is 18 kW for 5 minutes.
- **A late press on People undoes a newer change.** A "Let in" that took 8 s to arrive turned someone who had just been made a leader into an engineer.
- **Two people can have the same name,** and runs show nothing else to tell them apart.
- **"Worth testing next" understates its later cards,** which leave out the gaps that an earlier card would close and don't say so. With one turbine smooth at 10 to 12 kW and another untested at 5 to 7 kW, the card for 7 kW says "closes 2 gaps: 18–19 kW", though it closes 17 kW too.
- **Very large labs are slow, as README.md says.** A rough report waited 8 s behind an approval, on six turbines with 250 rough bands each. With 32,000 tested levels, Share's chart took 14 s and a request for a total failed for lack of memory. The server stayed up, and no report was lost.

### What else was tried, and was right
- 300 random labs on the built server, with many ties, extreme efficiencies and sweeps taken back. Share's pair, and each draft's pairs, figures and untested counts, matched a separate search of every plan in exact fractions.
- A visitor, someone who is waiting, another engineer and a leader, each taking back a sweep that isn't theirs. Inviting an address that's in use, and deleting an account that's in use.
- Lost, late and repeated requests for a paste and for taking it back, a double click, and a dismissal while the confirmation is open. Approving or deleting a schedule that changed while it was shown.
- A rough report reaching an approved schedule in a hidden tab, and after a restart. An offline page says that it's out of date.
- A sweep of 1,000 runs with 300 emoji in each note, taken back with as long a reason, and then the server killed and restarted.
- Odd figures, separators, line endings, totals and logbook queries. Typing through a reload, a link and Back.
- In Chromium: six turbines of 1,000 levels, pastes of 1,000 rows, a level with 1,000 runs, and some 5,800 disputes. None took over 5 s.
