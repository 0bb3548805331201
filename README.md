# Rough Running

Water turbines can shake badly at certain power levels. In this web app, a lab's engineers pool their smooth and rough runs, and it finds how two turbines could share a load without vibration.

- **Map** draws every turbine's smooth, rough and untested levels at a pressure. Each level opens to show its runs.
- **Share** takes a total, and gives the most efficient smooth pair and every pair that it checked. It charts the totals that no pair can supply, and says which tests would close the most gaps.
- **Schedules** plans up to 96 loads in a row, choosing the pairs that pass the fewest rough levels on the way. A leader approves a plan to fix its pairs, and it's on hold while one of them can't be run. Editing it asks before making it a draft again.
- **Report** takes one run, or a sweep that's pasted from a spreadsheet, once a turbine and a pressure have been chosen. Its author can take a sweep's smooth runs back in one go. **Logbook** has every run, to search or download.
- **Disputes** lists the rough reports that stand against smooth ones, for a leader to look into.
- In **Setup** and **People**, leaders list the turbines and pressures, and let people in. A leader can demote or disable any other.

NOTES.md has the rules.

## Limits
- If a pasted sweep has no heading, its order and units are taken on trust: power in kW, efficiency in percent, smooth or rough, and any note.
- Taking a sweep back leaves its rough reports, which a leader has to dismiss one at a time.
- A run that's written into a note with only spaces, as in "13 87 rough", is just a note.
- Two people may have the same name. Runs show only the name, and only the People screen has their addresses.
- Unreported typing is kept by the browser, for up to a day or until its author signs out. After Report is left, it only shows again at the same turbine and pressure. A notice quotes the text, but not the choice of smooth or rough.
- A lab's size isn't capped, and Share's work grows with the square of the number of tested levels at one pressure. It gets slow at about 10,000. These were measured on turbines that each had 1,000:

  | Tested levels | The chart | A request for a total |
  |-:|-:|-|
  | 6,000 | 0.5 s | 0.1 s, with 6 MB of checked pairs |
  | 10,000 | 1.4 s | 0.2 s, with 17 MB |
  | 20,000 | 6 s | 0.9 s, with 73 MB |
  | 32,000 | 15 s | fails for lack of memory |
- A draft is planned afresh whenever it's shown, and again as it's approved. Other saves wait for an approval. The work grows with the square of the number of ticked turbines, and of the number of separate rough bands on each. These were measured with 96 steps near 1,000 kW, where there are the most pairs, on turbines that each had 1,000 tested levels:

  | Turbines | Rough bands on each | Showing a draft | With a gap | Approving it |
  |-:|-:|-:|-:|-:|
  | 6 | 4 | 0.8 s | 1.8 s | 0.4 s |
  | 6 | 30 | 1.8 s | 2.6 s | 1.6 s |
  | 6 | 100 | 10 s | 10 s | 9 s |
  | 6 | 150 | 20 s | 21 s | fails after 10 s |
  | 6 | 250 | fails after 30 s | fails | |
  | 10 | 4 | 2.5 s | 5 s | 1.7 s |
  | 15 | 4 | 9 s | 15 s | 5 s |
  | 20 | 4 | 19 s | fails after 30 s | fails after 10 s |

  An approved schedule, the list and the count of holds plan nothing, and took up to 0.05 s. So a draft that's too slow to show can still be edited or deleted from the list.

## Starting it

    ADMIN_EMAIL=you@example.com ADMIN_PASSWORD=a-long-password stet run --watch

Open http://127.0.0.1:8081, sign in as that leader, and list two turbines and a pressure in Setup. Others create an account and wait to be let in, or you invite them. `stet run` prints the mail that they'd get. The server also starts with no settings, but then has no leader to let anyone in.

`stet prove` checks the proofs, and `stet test --scripts` runs the tests, which need Node 22.15 or later, Chromium and Python 3. Run `stet accept` after changing a saved type.

## What's proved
A run *stands* unless it has been withdrawn or dismissed. A *member* is an engineer or a leader, and not someone who is waiting to be let in. The limits of all these proofs are at the end of this section.

Of every change that the server can make:
- A rough report stands until a leader dismisses it. All that an engineer can do to a saved run is withdraw a smooth one of their own.
- A withdrawn run stays withdrawn.
- Only a member reports a run, and only under their own account.
- A run and its history are never edited or deleted.
- Only a leader changes the lists of turbines and pressures. No change leaves a run without its turbine or its pressure, or a standing run outside its turbine's range.
- Only a member adds a schedule, under their own account, and only they or a leader changes or deletes it. No change leaves a schedule without its pressure.
- Only a leader approves a schedule, in their own name. It then can't change without losing its approval, though its author or a leader can still make it a draft or delete it.

Of reporting and deciding:
- A report or a sweep is accepted exactly when it's from a member, and each run is at a level and a pressure that the lab lists. Its runs are then saved just as they were sent, repeats included, and no other run is added or lost.
- A request to withdraw, dismiss or restore a run is accepted exactly when NOTES.md allows it and the request is up to date. It takes effect on that run, and on no other.
- A paste's runs are all saved in one sweep, and a run that's entered by itself is in none. That no two pastes share a sweep is only tested.
- A request to take a sweep back is accepted exactly when it's from the member who pasted it, one of its smooth runs stands, and the request is up to date.
- Each of the sweep's standing smooth runs is then withdrawn, with the person, the time and the reason, and the reply says how many. No run outside the sweep changes, and nor does a rough report or a run that no longer stands.

Of Map, Share and Disputes:
- Every member gets the map, Share's answer and its chart at any listed pressure, and nobody else does.
- The map has every listed turbine, with its name and range. A level is rough exactly when a rough report stands there, and smooth exactly when a smooth run stands and no rough one does. Its counts and its mean efficiency are those of its standing runs.
- A suggested pair is on two turbines that are in service and ticked, and adds up exactly to the request. Both its levels are smooth at the chosen pressure.
- A pair is suggested whenever there is such a pair. None is more efficient, going by each level's mean efficiency to the nearest 0.01%.
- The list of checked pairs has every pair of tested levels on those turbines that adds up to the request, and no other. Each is rightly called smooth or rough. Its efficiency is right, and so is the suggestion's.
- The chart has every total that two of those turbines' ranges could give, and a gap exactly where there's no smooth pair.
- The name beside a level is that of its own turbine, in a suggestion, a checked pair, a test to try next and a dispute. A test to try is within its turbine's range.
- A dispute lists only rough reports that stand at its level and pressure.

Of a schedule:
- Every member can open any schedule's plan, which has the steps that were saved, and nobody else can.
- Every pair that it offers, draft or approved, adds up exactly to its step. It's on two ticked turbines in service, under their own names, at levels that are smooth now at the schedule's saved pressure. That the schedule is labeled with that pressure, and with its own name, is only tested.
- A draft has a pair for every step that a smooth pair can supply, and any other step above 0 kW is a gap. No other choice of pairs passes fewer rough levels, and the total that it gives for those is right. Which rough levels each move names is only tested.
- An approval fixes just the pressure, the steps and the pairs that are in the leader's request.
- An approved step is held exactly when one of its levels isn't smooth, or one of its turbines is out of service. Otherwise it shows its approved pair, or its rest.
- A schedule is on hold exactly when one of its steps is held, both in the list and on its own screen. It then has no chart, moves or figures.

Of editing a schedule:
- An edit is only accepted if it names the schedule's present revision. That the Edit screen names the one that the person knew of is only tested.
- An edit leaves an approved schedule just as it is, unless the request says that making it a draft was agreed to.
- The page only says so, or reopens or deletes a schedule, after a yes in a confirmation. What that confirmation asks is only tested.
- If an edit leaves the name, the pressure, the ticks of listed turbines and the steps the same, the whole schedule stays the same, with any approval. That steps which are only spaced or separated differently read as the same is only tested.

Of pasted rows and typed steps, only this much:
- Unless a problem is shown, a paste gives at least as many runs as it has lines with a digit, and just as many rough runs as it has lines with a cell that says "rough".
- A line only gives a run of 1% or less if its efficiency ends in a % sign.
- A schedule gets one step or one problem for each line that isn't blank.

The rest of reading them is only tested. That includes splitting a line into cells, reading its figures, checking a heading, accepting a good line and noticing a second run on the same line.

Where the proofs stop:
- Apart from those on pasting, typing and confirmations, they run from the saved rows to the server's reply, and take Stet's store and sign-in on trust. What else the page sends, and what it draws, is only tested.
- So "up to date" means that a request rightly says how many decisions its run or sweep has had. That any request matches what the person saw on their screen is only tested.
- They don't cover a call that panics, or runs out of time or memory, which gets an error and saves nothing.
- The rules about changes don't cover data that another release saved. When it starts, the server only checks that each run has its turbine, level and pressure, and each schedule its pressure.

## What's checked on every change, but not proved
- No two turbines have the same name.
- Only a leader sets someone else's name.
- An approval has a pair for each step but the rests, which adds up to it on two ticked turbines. What's proved of an approved schedule relies on this check.

## What's only tested
- Which of two equally efficient pairs is suggested, the order of the turbines and of the checked pairs, the reason for a gap, the heights of the chart's bars, that the chart is no wider than it needs to be, that every dispute is listed with all its reports, and which tests to try next. src/model.tests compares these, and the proved answers too, with a plain model on generated labs.
- Which of the plans that pass the fewest rough levels is chosen: by starts, by water and then by Share's order. src/smoothest.tests compares that with trying every plan, on generated labs.
- A schedule's moves, its chart, its other figures, a gap's reason and nearest totals, the reason for a hold, the navigation's count, and that the list has every schedule.
- That a schedule is saved as it was typed, that a change from an outdated screen is refused and an allowed one accepted, that a change makes it a draft, and that no schedule blocks a change to a turbine. src/edit_schedule_screen.tests draws histories of the Edit screen, and checks when it stops a save. It also tries each kind of edit, and checks when it asks.
- The logbook, the list of a level's runs, what's shown of each run, and that a leader's changes to the lists are saved as they were typed.
- That strangers and people who are waiting see nothing in any other reply or in a refusal, and that only leaders manage accounts. The lab's tables are private to one module, whose readers all take a `Member`, which only someone who has been let in can get.
- The list of a person's own sweeps, with its order and its counts.
- That a refused sweep saves none of its runs. Races, lost replies, old screens, crashes and restarts are in src/together.tests.
- That Report saves a run only at a pressure that was chosen or was the lab's only one, that a screen keeps its pressure, and that the navigation opens Map and Share at the last one shown.
- That Report keeps or quotes what's typed under either tab or in a level's panel. This rests on Stet's own keeping of typing, and src/report_screen.tests draws series of steps to check it.
- That a paste with a problem isn't sent, and that Restore isn't offered for a withdrawn run.
- The rest of the page, including its charts. Its tests compare figures with answers that were worked out by hand.

test/large_lab.py has 6,000 tested levels at each of two pressures, 16,000 disputes and schedules of 96 steps, edits an approved one, and takes back a sweep of 1,000 runs. It requires every query to answer or refuse within 10 s, even if an argument is enormous.

## Finding your way
src/ is the server. Start at state.stet, which has the tables and their rules, and access.stet, which says who may do what. levels.stet, pairs.stet and totals.stet are the arithmetic. findings.stet ties the levels to the saved runs, and planner.stet joins them all up. For schedules, smoothest.stet chooses the pairs, moves.stet says what they pass, holds.stet finds the holds, and schedule_plans.stet joins those up. sweeps.stet lists sweeps and takes them back. site/ is the page, which starts in site/src/app.stet. share/ has the units that both use, and reads a schedule's steps.

The page uses Stet's look, data table, dialogs, tabs, toasts and tooltips. Stet has no chart, so site/src/strip.stet and schedule_chart.stet draw those. A wide one scrolls, and doesn't use extra/zoomable, which is for pictures and takes the arrow keys that move among a chart's cells here. A schedule's steps are in a data table, but the schedules themselves and a person's sweeps are plain lists like Setup's, since they have no columns to sort or compare. Report doesn't use drafts.Autosave, whose drafts belong to a screen's path, and so would bring a run back at another turbine or pressure.

## Putting it online
Stet's pages are experimental, and `stet doc KNOWN.pages` lists their known bugs.

For a hosting service, run `stet release --verify --target x86_64-linux-gnu` and then `stet deploy docker`, which adds a Dockerfile and out/backup. Ship everything in out/, and give it these settings. `stet doc DEPLOY BACKUPS` has the rest.
- HOST=0.0.0.0 serves other machines, and PORT is 8080 by default. HOSTS lists the names that people call it by, separated by commas, such as notes.example.com or a router's nas.lan or nas.fritz.box. The server refuses any other, apart from an address or a local name such as localhost.
- STET_BEHIND_PROXY=https says that a proxy in front of it handles TLS. With no proxy, as on a local network, set it to `none`. Passwords and cookies then travel unencrypted.
- DATA is the folder that it saves in, which has to be on a disk that lasts. After the first start, set DATA_THERE=1, so that it won't start empty if that disk is missing. Back it up with `out/backup --from FOLDER --to NEW_FOLDER`, and never with cp.
- ADMIN_EMAIL and ADMIN_PASSWORD add a lab leader, who is called ADMIN_NAME if you set that. Use an address that's yours, since its mail can reset the password. If no leader can sign in, a new address adds another.
- SMTP is the mail relay's HOST:PORT, and SMTP_LOGIN is user:password@HOST if it needs a login. MAIL_FROM is the sender's address, and SITE_URL is where a mail's links lead.
