# Like for Like Shifts

A contest between fast-food crews in which Friday dinner only plays Friday dinner. Shift leaders enter their orders served and remade, and a manager verifies them. Every two verified shifts by different crews, at the same restaurant and time of the week, are then a match, and the lower share of remakes wins. Crews can follow their winning percentage down to each rival, each slot, each shift and each match.

NOTES.md has the rules, who may do what, and the questions that the brief leaves open.

## Starting it

    ADMIN_EMAIL=you@example.com ADMIN_PASSWORD=… stet run --watch

Open http://127.0.0.1:8081 and sign in as that admin. Add a restaurant, and under Team add its crews and invite a manager and the leaders. People only join by invitation, and `stet run` prints each mail in place of sending it. The server also starts with no settings, but then nobody can sign in. Any admin can demote or disable any other.

`stet prove --thorough` and `stet test --thorough --scripts` check it. They need Node 22.15 or later, and Python 3.9 or later for one script.

## What's proved
For any list of shifts (src/contest.stet, src/fairness.stet and share/records.stet):
- Two shifts are a match just when both are verified, their crews differ, and their restaurant, weekday and part of the day are the same. The lower share wins, with no rounding.
- A shift's record and a crew's count exactly those matches, so a shift with no rival adds nothing.
- The winning share is wins plus half the draws, out of the matches, and places go by that exact share.
- One side's win is the other's loss, a shift with no remakes never loses, and multiplying a shift's orders and remakes alike changes no result.

For every mutation (`State.rules` in src/state.stet), where an admin counts as every restaurant's manager:
- Only a crew's leader enters or edits its figures, and an edit cancels verification.
- Only the restaurant's manager verifies a shift or sends it back, and whoever last entered the figures can't verify them.
- Only a manager can remove a shift that has ever been verified.
- No shift is entered for a date after today at its restaurant. Working out that date from the time zone is only tested.
- Only a manager changes their restaurant's crews and who is in them, and only an admin sets up a restaurant.

Queries can only look inside a saved shift through one function. That's proved never to give anyone but an admin another restaurant's shift, or to give a crew a rival's unverified one.

The store checks on every change that it's recorded in the shift's history, and that no crew has two shifts at once.

## What's only tested
- That the right shifts are gathered for a month, a slot or a pair of crews, and all that the screens show, including how percentages are rounded. The page tests read back a contest that was worked out by hand (src/small_contest.tests).
- That the mutations accept what they should, save what was typed, and explain their refusals.
- That a manager can't verify figures which changed after they saw them. Races, lost replies, crashes and restarts are tested too.
- Signing in, invitations, giving roles, and keeping email addresses, histories and other restaurants' crews from those who shouldn't see them.
- Five years of one restaurant's shifts, through the built server (test/five_years.py). The standings then took about 0.1 s. They're worked out at each request, and that time grows with the square of the shifts in a slot.

## Finding your way
- src/ is the server. Start with state.stet for the data, access.stet for who may do what, and contest.stet for the matches.
- site/ is the page, which starts in site/src/app.stet. share/ has what both sides use.
- The page uses Stet's look, data tables, dialogs, menus, toasts, tooltips and combobox. Three things that look like tables aren't extra/data_table, since there's nothing in them to sort, filter or page: the standings, the week's grid and the manager's tickets. The period is a select and not tabs, since the months keep adding up.

## Putting it online
Stet's pages are experimental.

For a hosting service, run `stet release --verify --target x86_64-linux-gnu` and then `stet deploy docker`, which adds a Dockerfile and out/backup. Ship everything in out/, and give it these settings. `stet doc DEPLOY BACKUPS` has the rest.
- HOST=0.0.0.0 serves other machines, and PORT is 8080 by default. HOSTS lists the names that people call it by, separated by commas, such as notes.example.com or a router's nas.lan or nas.fritz.box. The server refuses any other, apart from an address or a local name such as localhost.
- STET_BEHIND_PROXY=https says that a proxy in front of it handles TLS. With no proxy, as on a local network, set it to `none`. Passwords and cookies then travel unencrypted.
- DATA is the folder that it saves in, which has to be on a disk that lasts. After the first start, set DATA_THERE=1, so that it won't start empty if that disk is missing. Back it up with `out/backup --from FOLDER --to NEW_FOLDER`, and never with cp.
- ADMIN_EMAIL and ADMIN_PASSWORD add an admin. Use an address that's yours, since its mail can reset the password. If no admin can sign in, a new address adds another.
- SMTP is the mail relay's HOST:PORT, and SMTP_LOGIN is user:password@HOST if it needs a login. MAIL_FROM is the sender's address, and SITE_URL is where a mail's links lead.
