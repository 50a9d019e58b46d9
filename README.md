# Like for Like Shifts

This web app runs a contest between fast-food crews, in which Friday dinner only plays Friday dinner, so working the rush is no disadvantage. Shift leaders enter their orders served and remade, and a manager verifies them. Every two verified shifts by different crews, at the same restaurant and time of the week, are then a match, and the lower share of remakes wins. Crews can follow their winning percentage down to each match.

## From an empty server to a first match
Start the server in this folder. It saves its data in data/, and prints each mail in place of sending it.

    ADMIN_EMAIL=admin@example.com ADMIN_PASSWORD=a-long-password stet run

1. Open http://127.0.0.1:8080, and sign in with that address and password. An admin can do all that a manager can.
2. Press **Add a restaurant**, name it Harbor Road, and press **Save**. Open it, and go to **Team**.
3. Use **Add a crew** to add the Reds, and then the Blues.
4. Use **Invite someone** to invite Rae, at rae@example.com, as a shift leader of the Reds. Invite Ben, at ben@example.com, as a shift leader of the Blues. The server prints a link for each.
5. Open Rae's link in a private window, choose a password, and sign in as her. Under **Shifts**, enter dinner on Jan 1, 2027, with 200 orders served and 4 remade.
6. Do the same with Ben's link, and enter dinner on Dec 25, 2026, with 100 served and 3 remade. Both dates are Fridays.
7. Back in the admin's window, go to **Verify**, and press **Verify** on each of the two tickets.
8. Go to **Standings**. The Reds are first with 100.0%, and the Blues have 0.0%. The Reds remade more orders, but their 2% beats the Blues' 3%.

## Running a contest
A manager who doubts a shift sends it back with a note. A leader can edit a shift, which takes it out of the contest until a manager verifies it again, or puts back the figures that were last verified.

A late night belongs to the date on which it began. So until 08:00 at the restaurant the form offers the day before, and then it moves on, unless someone has begun to fill it in.

A manager can divide the contest into rounds. Each has its dates, and a least number of shifts that have to play a match for a crew to have a place. A round lists its gaps, which are the times at which no crew has a shift. They're only a reminder, and don't stop it from closing. Once it's over and all its shifts are verified, a manager closes it, which names its winners and locks its dates for good.

NOTES.md has all the rules, and says who may see and do what. The numbers below are those of its rules.

## What's proved
`stet prove --thorough` checks the proofs, and `stet test --thorough --scripts` runs the tests. They need Node 22.15 and Python 3.9, or later ones.

The proofs are about what the server is sent and what it answers. They rely on three things that are only tested: what the page then shows, who can be made a leader or a manager, and the restaurant's clock. If the clock were wrong, a round could close early, a shift could be dated in the future, or the gaps could be miscounted.

**The contest is scored fairly** (src/fairness.stet and src/true_results.stet).
- Two shifts are a match just when rule 1 says so, and the lower share wins, with no rounding. Records, winning percentages and places come from exactly those matches (1, 2, 3).
- One crew's wins against another are that one's losses, and multiplying a shift's orders and remakes alike changes no result (4, 5).
- Everyone at a restaurant is sent the same records and places, from exactly its verified shifts in the period. The standings have each crew once, best first, and a closed round's have just those with a shift in it.
- A crew's rivals and shifts, and a shift's matches, are the true ones, and add up to the record beside them. A slot's results come from just its own shifts.
- A crew has a place in a round just when enough of its shifts have played a match. The least number changes no record, and doesn't apply to a slot, a month or all time (18).

**No change breaks these rules,** even through a mutation that's added later (src/state_rules.stet).
- Only a crew's leader enters or edits its figures, a shift never moves to another crew, and an edit cancels verification. The only other change to its figures is to put back those that were last verified, and only verifying changes which those are (6, 9).
- Only the restaurant's manager verifies a shift, puts it back or sends it back. No account verifies or puts back one that it has had a hand in (7, 8).
- Nobody removes a verified shift, and only a manager removes one that was ever verified or sent back (10).
- No shift is entered at, or edited into, a time that another holds. None is given a date that hasn't begun, or a short year (11, 12).
- Each change to a shift is truly recorded, and its history is never rewritten (13).
- Entering a shift never takes a crew above 200 that aren't verified (16).
- Only an admin sets up a restaurant. Only its manager changes its crews, who is in them, and its rounds, of which no two share a date (17).
- A round only closes once it's over, with no shift unverified that's dated in it or was last verified in it. It and its shifts then never change (19, 21).

**Each change does what was asked** (src/promises.stet and src/round_promises.stet).
- Entering, editing, removing, verifying, putting back and sending back are each accepted just when the rules allow, and change no other shift.
- The figures that are saved are the ones that were sent. Those that are verified or put back are the ones that the manager's request says they saw (6, 9).
- If a manager could make a shift's last verified figures count again, they still can after anything that a leader does to the shifts, and after any closing (9). It takes a manager with no hand in the shift, and a date that rule 12 allows.
- Setting up or changing a round saves the terms that were sent. No change to a round alters a shift, or another round.
- A round only closes with the terms, records and places that the manager's request says they saw, and the winners that it saves are exactly the crews in first place (20). No later change to the data alters that result (21).

**The gaps are the true ones** (src/true_gaps.stet).
- Everyone at a round's restaurant, and nobody else, is sent the number and the list of gaps that are left by the shifts that they may see. No time that has a shift is listed for a manager (22, 23).

**Hidden shifts stay hidden** (src/visibility.stet and src/privacy.stet).
- Someone can read just the shifts that the table in NOTES.md allows, and a history only if it's their own crew's or they manage it (14, 15).
- No answer or refusal depends on a hidden shift or history, or on whether there is one. That's proved for the thirteen queries and eight mutations that reach the shifts today.

### Where the proofs stop
- They trust sign-in to say who is calling, the store to keep its rows and indexes, and the calendar to give a date's weekday and number.
- They say nothing of timing, or of a call that panics. Putting back would panic if a history lacked the step that entered its figures, and that it never does is only tested.
- The compiler checks that only verifying and putting back save a verified shift, and that routes only reach the shifts through the functions that src/main.stet lists. Code that's written to get round those checks could pass them.
- A closed round's records and places are worked out afresh each time, so a release that changed the scoring would alter them.

## What's checked on every call
- The store refuses a change that would give a crew two shifts at once (11), give a restaurant, a crew or a round another's name, or let someone below a manager set another person's name.
- A shift's figures and a round's terms are checked against their limits as the request is read (12, 17).

## What's only tested
- All that the page does is only tested. That includes the date on the form, rounded percentages, stopping a press after someone else's change (24), and where a note is shown (25). The tests read back a contest and a round that were worked out by hand, and src/first_match.tests follows the example above.
- So are signing in, invitations, and keeping email addresses and other restaurants' crews and rounds hidden. src/access.tests and src/privacy.tests find each export by themselves, so they also try one that's added later.
- That a rival isn't told who entered or verified a shift is only tested, and so is which leader is named on figures that are put back.
- That a closing, or a change to a restaurant, a crew or a round, is accepted whenever the rules allow is only tested, as are which names count as the same and the search of time zones.
- The log, the manager's queue, the shifts that stop a closing, the latest shifts, and the lists of months, slots and rounds with their winners' names are only tested. So are today's round, a slot's average orders, all wording, and every order but that of the placed crews in the main standings and of the gaps.
- Races, lost replies, crashes and restarts are tested in simulations, and src/races.tests compares calls that arrive together with a plain model.
- test/five_years.py puts five years of shifts through the built server, and checks the standings, the gaps and a closing against its own sums.

## Limits
**Trust**
- Managers are trusted. One who invites a second address of their own as a leader can verify its figures, and a shift that they remove takes its history with it. Any admin can demote or disable any other.
- Nothing limits the number of calls or invitations, or how far back a shift goes.
- A manager isn't told that an invitation bounced.
- A rival can tell from a verified shift's id when it was entered.

**Dates, rounds and gaps**
- A form that has been begun keeps its date, even through a reload, but a late night that's begun after 08:00 needs its date changed by hand.
- A round doesn't wait for a sent-back shift that has never been verified and has been moved out of it. The manager still has its ticket and note.
- The gaps miss a shift that's left out if another crew worked at that time.
- The app doesn't know opening hours, so a time when the restaurant was shut is a gap too.
- A leader or a member may see more gaps than a manager, since a rival's shift is hidden from them until it's verified.

**Names**
- Spacing that nobody can see doesn't make a name different, but look-alike letters do, such as a Latin and a Cyrillic A. Names that were already saved stay, even if they clash.
- A name can look blank, such as one soft hyphen.

**Stopping Verify or Put back after someone else's change (24)**
- The app can't know what's been read. It stops one press, however many changes there were, and the next one counts. Two presses within half a second are one.
- It goes by what has reached the screen. A change that hasn't, as on a bad connection, only stops the press if it has left that very shift with other figures or another status. One that's undone before the screen hears of it stops nothing.
- Opening a screen, reloading it or coming back to it starts afresh.
- A manager's own actions on that screen stop nothing, but those in another tab or on another device count as someone else's.
- On a shift's own screen only that shift counts, and not its rivals. Renaming a crew changes no shift.
- Send back and Remove each ask first, and are only stopped by a change to their own shift.
- It's the page that keeps this rule, so a script that calls the server isn't held to it.

**Speed**
- With five years of one restaurant's shifts, the standings and a closing each take about 0.1 s. That grows with the square of the shifts in a slot. The gaps take about 0.02 s, even in a round of a thousand years.
- The server runs each open screen's queries again after anyone's save, and an open screen of gaps is worked out every two seconds.

## Finding your way
- src/ is the server. Start with state.stet for the data, access.stet for who may do what, contest.stet for the matches, closing.stet for a round's result, and gaps.stet for what's missing from it.
- site/ is the page, which starts in site/src/app.stet, and share/ has what both sides use. `stet run --watch` serves the page at port 8081, and takes each edit while it's open.
- The page uses Stet's look, data tables, dialogs, menus, toasts, tooltips and combobox. The standings, the week's grid and the manager's tickets aren't extra/data_table, since there's nothing in them to sort, filter or page. The period is a select and not tabs, since the months and rounds keep adding up. The form for a new shift doesn't use drafts.Autosave, which would hold its figures back after 08:00 until they're asked for, and keep them on a shared device through a sign-out.

## Putting it online
Stet's pages are experimental.

For a hosting service, run `stet release --verify --target x86_64-linux-gnu` and then `stet deploy docker`, which adds a Dockerfile and out/backup. Ship everything in out/, and give it these settings. `stet doc DEPLOY BACKUPS` has the rest.
- HOST=0.0.0.0 serves other machines, and PORT is 8080 by default. HOSTS lists the names that people call it by, separated by commas, such as notes.example.com or a router's nas.lan or nas.fritz.box. The server refuses any other, apart from an address or a local name such as localhost.
- STET_BEHIND_PROXY=https says that a proxy in front of it handles TLS. With no proxy, as on a local network, set it to `none`. Passwords and cookies then travel unencrypted.
- DATA is the folder that it saves in, which has to be on a disk that lasts. After the first start, set DATA_THERE=1, so that it won't start empty if that disk is missing. Back it up with `out/backup --from FOLDER --to NEW_FOLDER`, and never with cp.
- A release from before rounds refuses data that has them, so back up before you upgrade.
- ADMIN_EMAIL and ADMIN_PASSWORD add an admin, without whom nobody can sign in to a new server. Use an address that's yours, since its mail can reset the password. If no admin can sign in, a new address adds another.
- SMTP is the mail relay's HOST:PORT, and SMTP_LOGIN is user:password@HOST if it needs a login. MAIL_FROM is the sender's address, and SITE_URL is where a mail's links lead.
