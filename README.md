# Rough Running

Water turbines can shake badly at certain power levels. In this web app, a lab's engineers pool their smooth and rough runs, and it finds how two turbines could share a load without vibration.

- **Map** draws every turbine's smooth, rough and untested levels at a pressure. Each level opens to show its runs.
- **Share** takes a total, and gives the most efficient smooth pair and every pair that it checked. It charts the totals that no pair can supply, and says which tests would close the most gaps.
- **Report** takes one run, or a sweep that's pasted from a spreadsheet. **Logbook** has them all, to search or download.
- **Disputes** lists the rough reports that stand against smooth ones, for a leader to look into.
- In **Setup** and **People**, leaders list the turbines and pressures, and let people in. A leader can demote or disable any other.

NOTES.md has the rules, and the questions that the brief left open.

## Starting it

    ADMIN_EMAIL=you@example.com ADMIN_PASSWORD=a-long-password stet run --watch

Open http://127.0.0.1:8081, sign in as that leader, and list two turbines and a pressure in Setup. Others create an account and wait to be let in, or you invite them. `stet run` prints the mail that they'd get. The server also starts with no settings, but then has no leader to let anyone in.

`stet prove` checks the proofs, and `stet test --scripts` runs the tests, which need Node 22.15 or later, Chromium and Python 3. Run `stet accept` after changing a saved type.

## What's proved
Of every change that the server can make:
- A rough report stands until a leader dismisses it. An engineer can do nothing to a saved run but withdraw a smooth one of their own.
- Only someone who has been let in reports a run, and only under their own account.
- A run and its history are never edited or deleted.
- Only a leader changes the lists of turbines and pressures. No change leaves a run without its turbine or its pressure, or a standing run outside its turbine's range.

Of the answers that it works out:
- A suggested pair is on two turbines, and adds up exactly to the request. At the chosen pressure, each of its levels has a saved smooth run that stands, and no rough report that does. This is proved from the saved rows to the server's reply.
- A level is rough exactly when one of its standing runs is, and no tested level is left out.
- Among the levels that it's given, the search finds a smooth pair whenever there is one, and no other takes less water for that total. On the same levels, the chart has a gap exactly where there's no smooth pair.

The proofs take Stet's store and sign-in on trust.

## What's only tested
- Choosing which levels go to the search and the chart (those of turbines that are in service and ticked), and the chart's range.
- A level's mean efficiency, the percentage that's shown for a pair, the order of the checked pairs, the reason for a gap, and the tests to try next.
- That strangers and people who are waiting see nothing, and that only leaders manage accounts. The lab's tables are private to one module, whose readers all take a `Member`, which only someone who has been let in can get.
- Races, lost replies, old screens, crashes and restarts, in src/together.tests.
- All of the page, including its charts, and the reading of pasted rows. Its tests compare figures with answers that were worked out by hand.

The chart's work grows with the square of the number of tested levels at one pressure. test/large_lab.py has 6,000, where it took 0.4 s.

## Finding your way
src/ is the server. Start at state.stet, which has the tables and their rules, and access.stet, which says who may do what. levels.stet, pairs.stet and totals.stet are the arithmetic, and planner.stet joins them up. site/ is the page, which starts in site/src/app.stet. share/ has the units that both use.

The page uses Stet's look, data table, dialogs, tabs, toasts and tooltips. Stet has no chart, so site/src/strip.stet draws those. A wide one scrolls, and doesn't use extra/zoomable, which is for pictures and takes the arrow keys that move among a chart's cells here.

## Putting it online
Stet's pages are experimental, and `stet doc KNOWN.pages` lists their known bugs.

For a hosting service, run `stet release --verify --target x86_64-linux-gnu` and then `stet deploy docker`, which adds a Dockerfile and out/backup. Ship everything in out/, and give it these settings. `stet doc DEPLOY BACKUPS` has the rest.
- HOST=0.0.0.0 serves other machines, and PORT is 8080 by default. HOSTS lists the names that people call it by, separated by commas, such as notes.example.com or a router's nas.lan or nas.fritz.box. The server refuses any other, apart from an address or a local name such as localhost.
- STET_BEHIND_PROXY=https says that a proxy in front of it handles TLS. With no proxy, as on a local network, set it to `none`. Passwords and cookies then travel unencrypted.
- DATA is the folder that it saves in, which has to be on a disk that lasts. After the first start, set DATA_THERE=1, so that it won't start empty if that disk is missing. Back it up with `out/backup --from FOLDER --to NEW_FOLDER`, and never with cp.
- ADMIN_EMAIL and ADMIN_PASSWORD add a lab leader, who is called ADMIN_NAME if you set that. Use an address that's yours, since its mail can reset the password. If no leader can sign in, a new address adds another.
- SMTP is the mail relay's HOST:PORT, and SMTP_LOGIN is user:password@HOST if it needs a login. MAIL_FROM is the sender's address, and SITE_URL is where a mail's links lead.
