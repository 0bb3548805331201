# Rough Running

Water turbines can shake badly at certain power levels. In this web app, a lab's engineers report which of their test runs were smooth and which were rough. Ask it for a total power, and it finds the most efficient way for two turbines to supply that without shaking.

## From an empty lab to a suggested pair
Start the server in this folder. These settings give the lab its first leader, without whom nobody can be let in.

    ADMIN_EMAIL=you@example.com ADMIN_PASSWORD=a-long-password stet run --watch

1. Open http://127.0.0.1:8081, and sign in with that address and password.
2. In **Setup**, add a turbine called Francis that runs from 10 to 20 kW, and one called Kaplan that runs from 5 to 15 kW. Then add a pressure of 200 kPa.
3. In **Report**, choose Francis, and press "Paste from a spreadsheet". Paste these rows, and press "Report for Francis at 200 kPa". Each row is one run, with its power in kW and its efficiency in percent.

       12,80,smooth
       16,90,smooth

4. Choose Kaplan, and report these in the same way.

       6,90,smooth
       10,80,smooth

5. In **Share**, type a total of 22. It says "Run Francis at 16 kW and Kaplan at 6 kW", which is 90.00% efficient.

Now suppose that Francis shakes at 16 kW.

6. In **Report**, choose Francis. Under "One run", enter 16 kW and 90%, choose Rough, and report it.
7. Ask **Share** for 22 again. It now says "Run Francis at 12 kW and Kaplan at 10 kW", which is only 80.00% efficient. Its chart shows that no smooth pair can supply 26 kW any more.

That one rough report stands against any number of smooth ones. **Disputes** lists each such clash, and if a leader dismisses the report there, the first suggestion comes back.

## What else it does
- **Report** lists your own pastes, each of which is called a *sweep*. You can take a sweep's smooth runs back in one go.
- **Map** draws each turbine's smooth, rough and untested levels at one pressure. A *level* is one whole number of kW, and opens to show its runs.
- **Schedules** plans a series of loads, choosing the pairs that pass the fewest rough levels on the way. A schedule is a draft until a leader approves it, which fixes its pairs.
- **Logbook** has every run, to search or download.
- **People** is where a leader invites engineers, or lets in those who have created an account. `stet run` prints the mail that they'd get. A leader can demote or disable any other.

NOTES.md has the rest of the rules.

## What's proved
A run *stands* unless it has been withdrawn or dismissed. A *member* is an engineer or a leader.

No change that the server can make breaks these rules:
- A rough report stands until a leader dismisses it. All that an engineer can do to a saved run is withdraw a smooth one of their own, and a withdrawn run stays withdrawn.
- Only a member adds a run or a schedule, under their own account. A run and its history are never edited or deleted.
- Only a leader changes the lists of turbines and pressures. No run loses its turbine or its pressure, no standing run is left outside its turbine's range, and no schedule loses its pressure.
- Only its author or a leader changes or deletes a schedule. Only a leader approves one, in their own name, and it then can't change without losing that approval.

These are proved of reporting:
- A run or a sweep is accepted exactly when it's from a member, at levels and a pressure that the lab lists. It's saved just as it was sent, and no other run is added or lost.
- A request to withdraw, dismiss or restore a run, or to take a sweep back, is accepted exactly when NOTES.md allows it and the request is up to date. It changes just that run, or just that sweep's standing smooth runs.
- Unless a problem is shown, a paste gives at least as many runs as it has lines with a digit, and as many rough runs as it has lines with a cell that says "rough". It only gives an efficiency of 1% or less if that has a % sign.

These are proved of Map, Share and Disputes:
- Every member gets the map, Share's answer and its chart at any listed pressure, and nobody else does.
- The map has every turbine. A level is rough exactly when a rough report stands there, and smooth exactly when a smooth run stands and no rough one does. Its counts and its mean efficiency are those of its standing runs.
- A suggested pair adds up exactly to the request, on two ticked turbines in service, at levels that are smooth at the chosen pressure. There's a suggestion whenever there's such a pair, and none is more efficient.
- The checked pairs are just the pairs of tested levels on those turbines that add up to the request, each with the right verdict and efficiency. The chart has every total that two of their ranges could give, and a gap exactly where there's no smooth pair.
- The name beside a level is that of its own turbine. A test to try next is within its turbine's range, and a dispute lists only rough reports that stand at its level and pressure.

These are proved of a schedule:
- Every member can open it, and nobody else can. It has the steps that were saved, and each typed line that isn't blank gives one step or one problem.
- Every pair that it offers adds up exactly to its step, on two ticked turbines in service, at levels that are smooth now at its pressure.
- A draft has a pair for every step that a smooth pair can supply. No other choice of pairs passes fewer rough levels, and the total that it gives for those is right.
- An approval fixes just the pressure, the steps and the pairs in the leader's request. The schedule is then on hold exactly when one of those levels isn't smooth, or one of those turbines is out of service.
- An edit is only accepted if it names the present revision, and one that alters nothing changes nothing. It only undoes an approval if the request says that this was agreed to. The page only says so, or reopens or deletes a schedule, after a yes in a confirmation.

Apart from those on pasting, typing and confirmations, the proofs run from the saved rows to the server's reply, and take Stet's store and sign-in on trust. They don't cover a call that panics or runs out of time or memory, which saves nothing. Nor do they cover data that another release saved, though the server checks at its start that each run has its turbine, level and pressure, and each schedule its pressure.

Three more rules are checked on every change, but aren't proved. No two turbines have the same name, and only a leader sets someone else's name. An approval has a pair for each step but the rests, which adds up to it on two ticked turbines, and the proofs about an approved schedule rely on that.

## What's only tested
Everything else is only tested, including these:
- The page draws the server's answers rightly, and sends what the person saw and chose. That covers a screen's pressure, the keeping of typing, what a confirmation asks, and whether a screen is outdated.
- Pasted rows and typed steps are split into cells and read rightly, and a heading is checked.
- Ties go the right way, lists are in order, every dispute is listed, each gap has the right reason, and the best tests to try next are offered. src/model.tests compares these with a plain model.
- Of the plans that pass the fewest rough levels, the right one is chosen. src/smoothest.tests compares that with trying every plan.
- A schedule is saved as it was typed, and has the right name, moves, chart, other figures and reasons for a hold.
- The logbook, a level's runs and a person's sweeps are listed rightly, and no two pastes share a sweep.
- Outsiders learn nothing from any other reply, and only leaders manage accounts.
- A sweep is saved whole or not at all, and races, lost replies and crashes do no harm.
- Every query answers or refuses within 10 s on the large lab in test/large_lab.py, which has 6,000 tested levels at each of two pressures.

## Limits
- If a pasted sweep has no heading, its order and units are taken on trust: power in kW, efficiency in percent, smooth or rough, and any note.
- A heading's second cell only has to begin with "Eff", so "Effective head (m)" passes, and that column is saved as the efficiency.
- The forms for one run take 0.88 as 0.88%.
- Taking a sweep back leaves its rough reports, which a leader has to dismiss one at a time.
- A run that's written into a note with only spaces, as in "13 87 rough", is just a note.
- Two people may have the same name. Runs show only the name, and only the People screen has their addresses.
- Unreported typing is kept by the browser, for up to a day or until its author signs out. After Report is left, it only shows again at the same turbine and pressure. A notice quotes the text, but not the choice of smooth or rough.
- The logbook answered with 400,000 runs, and failed for lack of memory with 450,000.
- Neither a lab's size nor a member's calls are capped. Share's work grows with the square of the number of tested levels at one pressure. It gets slow at about 10,000. These were measured on turbines that each had 1,000:

  | Tested levels | The chart | A request for a total |
  |-:|-:|-|
  | 6,000 | 0.5 s | 0.1 s, with 6 MB of checked pairs |
  | 10,000 | 1.4 s | 0.2 s, with 17 MB |
  | 20,000 | 6 s | 0.9 s, with 73 MB |
  | 32,000 | 15 s | fails for lack of memory |
- A draft is planned afresh whenever it's shown, and again as it's approved. Other saves wait for an approval. The work grows with the square of the number of ticked turbines, and of the number of separate rough bands on each. These were measured with 96 steps near 1,000 kW, where there are the most pairs, on turbines that each had 1,000 tested levels:

  | Turbines | Rough bands on each | Showing a draft | With a gap | Approving it |
  |-:|-:|-:|-:|-:|
  | 6 | 4 | 0.8 s | 1.8 s | 0.4 s |
  | 6 | 30 | 1.8 s | 2.6 s | 1.6 s |
  | 6 | 100 | 10 s | 10 s | 9 s |
  | 6 | 150 | 20 s | 21 s | fails after 10 s |
  | 6 | 250 | fails after 30 s | fails | |
  | 10 | 4 | 2.5 s | 5 s | 1.7 s |
  | 15 | 4 | 9 s | 15 s | 5 s |
  | 20 | 4 | 19 s | fails after 30 s | fails after 10 s |

  An approved schedule, the list and the count of holds plan nothing, and took up to 0.05 s. So a draft that's too slow to show can still be edited or deleted from the list.

## Finding your way
`stet prove` checks the proofs, and `stet test --scripts` runs the tests, which need Node 22.15 or later, Chromium and Python 3. One more test only runs with `stet test src/screen_pressure.tests --browser`. Run `stet accept` after changing a saved type.

The server is in src/. Start at state.stet, which has the tables and their rules, and access.stet, which says who may do what. planner.stet answers Share, and schedule_plans.stet plans a schedule. The page is in site/src/, where app.stet imports each screen. There, screen_pressure.stet says which pressure a screen is at, and kept_typing.stet says how typing is kept. share/ has what both sides use.

A module's tests are beside it. Those of Map, Report and the schedules' screens need the server, so they're in src/, named after their screens. The other screens are tested with the module that answers them, as Share is in planner.tests. The helpers are in browsing.tests and the files that end in lab.tests.

The page uses Stet's look, data table, dialogs, tabs, toasts and tooltips. It draws its own charts, and leaves out extra/zoomable, which would take the arrow keys that move among their cells. The schedules and a person's sweeps are plain lists, since they have no columns to compare. Report leaves out drafts.Autosave, which would bring a run back at another turbine or pressure.

## Putting it online
Stet's pages are experimental, and `stet doc KNOWN.pages` lists their known bugs.

For a hosting service, run `stet release --verify --target x86_64-linux-gnu` and then `stet deploy docker`, which adds a Dockerfile and out/backup. Ship everything in out/, and give it these settings. `stet doc DEPLOY BACKUPS` has the rest.
- HOST=0.0.0.0 serves other machines, and PORT is 8080 by default. HOSTS lists the names that people call it by, separated by commas, such as notes.example.com or a router's nas.lan or nas.fritz.box. The server refuses any other, apart from an address or a local name such as localhost.
- STET_BEHIND_PROXY=https says that a proxy in front of it handles TLS. With no proxy, as on a local network, set it to `none`. Passwords and cookies then travel unencrypted.
- DATA is the folder that it saves in, which has to be on a disk that lasts. After the first start, set DATA_THERE=1, so that it won't start empty if that disk is missing. Back it up with `out/backup --from FOLDER --to NEW_FOLDER`, and never with cp.
- ADMIN_EMAIL and ADMIN_PASSWORD add a lab leader, who is called ADMIN_NAME if you set that. Use an address that's yours, since its mail can reset the password. If no leader can sign in, a new address adds another.
- SMTP is the mail relay's HOST:PORT, and SMTP_LOGIN is user:password@HOST if it needs a login. MAIL_FROM is the sender's address, and SITE_URL is where a mail's links lead.
