# Like for Like Shifts

A contest between fast-food crews in which Friday dinner only plays Friday dinner. Shift leaders enter their orders served and remade, and a manager verifies them. Every two verified shifts by different crews, at the same restaurant and time of the week, are then a match, and the lower share of remakes wins. Crews can follow their winning percentage down to each rival, each slot, each shift and each match.

An edit takes a shift out of the contest, but a manager can put back the figures that were last verified. A shift that's sent back keeps its note in sight until it's next verified, and only a manager can remove it. A crew that has 200 shifts waiting or sent back can't enter another until a manager verifies or removes some. Managers are trusted. One who invites a second address of their own as a leader can verify its figures, and a shift that they remove takes its history with it. There's no further limit on calls, on invitations or on how far back a shift goes.

A late night belongs to the date on which it began, so until 08:00 at the restaurant the form offers the day before. A form that has been begun keeps its date, even through a reload, but a late night that's begun after 08:00 needs its date changed by hand.

The contest can be played in rounds, which a manager sets up under Rounds. Each has its dates, and a least number of shifts that have to play a match for a crew to have a place. The standings open on today's round. Once a round is over and all its shifts are verified, a manager closes it, which names its winners and locks its dates for good.

Each round has a screen of its gaps, which are the dates and parts of the day at which no crew has a shift. The app doesn't know opening hours, so all four parts of every day count, even when the restaurant was shut. A manager sees the true gaps, and is told how many there are before closing. A leader or a member may see more, since a rival's shift is hidden from them until it's verified.

Once someone else adds, removes or changes a shift on a manager's open screen, their next press of Verify or Put back there changes nothing, and says why. Pressing again works. The rule has these limits:
- The app can't know what's been read. It stops one press, however many changes there were, and the next one counts whether or not the manager has looked. Two presses within half a second are one press.
- It goes by what has reached the screen. A change that hasn't, as on a bad connection, only stops the press if it has left that very shift with other figures or another status. One that's made and undone before the screen hears of it stops nothing.
- Opening a screen, reloading it or coming back to it starts afresh.
- A manager's own actions on that screen stop nothing, but those in another tab or on another device count as someone else's.
- On a shift's own screen only that shift counts, and not the rivals in its matches. Renaming a crew changes no shift.
- Send back and Remove each ask first, and are only stopped by a change to their own shift.
- It's the page that keeps this rule, so a script that calls the server isn't held to it.

Spacing that nobody can see doesn't make a crew's, a round's or a restaurant's name different, so "A Team" with a doubled or a zero-width space is refused beside "A Team". Look-alike letters from different alphabets stay different, such as a Latin and a Cyrillic A, so two names can still be made to look the same. Names that were already saved stay, even if they clash.

The gaps miss a shift that's left out if another crew worked at that time. A manager isn't told that an invitation bounced. A name can look blank, such as one soft hyphen. A round doesn't wait for a sent-back shift that has never been verified and has been moved out of it, though the manager still has its ticket and note.

NOTES.md has the rules, and who may do what.

## Starting it

    ADMIN_EMAIL=you@example.com ADMIN_PASSWORD=… stet run --watch

Open http://127.0.0.1:8081 and sign in as that admin. Add a restaurant, and under Team add its crews and invite a manager and the leaders. People only join by invitation, and `stet run` prints each mail in place of sending it. The server also starts with no settings, but then nobody can sign in. Any admin can demote or disable any other.

`stet prove --thorough` and `stet test --thorough --scripts` check it. They need Node 22.15 or later, and Python 3.9 or later for one script.

## What's proved
The numbers are those of the rules in NOTES.md. An admin counts as every restaurant's manager.

Three things that these rules rely on are only tested:
- **The restaurant's clock.** The proofs take the app's word for today's date, and for whether a date is over. If it got those wrong, a round could close early, a shift could be dated in the future, or the gaps could be miscounted.
- **Roles.** The proofs say what a leader or a manager may do, and not who can be made one.
- **The page.** The proofs cover what the server is sent and what it answers, and not what's then shown.

**The contest,** for any list of shifts (src/contest.stet, src/fairness.stet and share/records.stet):
- Two shifts are a match just when both are verified, their crews differ, and their restaurant, weekday and part of the day are the same. The lower share wins, with no rounding (1, 2).
- Each shift's record, and each crew's, is made up of exactly those matches, so a shift with no rival adds nothing (3).
- The winning percentage is wins plus half the draws, out of the matches, and places go by its exact value. A crew with no matches has neither (2, 3).
- One crew's wins against another are that one's losses, a shift with no remakes never loses, and multiplying a shift's orders and remakes alike changes no result (4, 5).

**What a crew is sent** (src/true_results.stet, and the claims on the queries):
- The shifts that count are exactly the restaurant's verified ones, for all time, for the month or for the round. Everyone who works there is answered, and they all get the same records and places.
- The standings have each crew once, best first, with its own record and place. A closed round's have just the crews with a shift in it.
- In a round, a crew has a place just when the least number of its shifts have each played a match, and is told how many more it needs. One with too few pushes nobody down. The least number changes no record, and doesn't apply to a slot, a month or all time (18).
- A crew's own screen is sent each of its shifts that count, and each rival that it has met, with the right records. Both lists add up to the crew's record.
- A shift's matches are exactly those that it played, with the rival's figures and the right result, and they add up to the record beside them.
- Each slot's records, places, leaders and share of remakes come from just that slot's shifts.

**Every change,** even by a mutation that's added later (src/state_rules.stet, and `State.invariants` in src/state.stet):
- Only a crew's leader enters or edits its figures, a shift never moves to another crew, and an edit cancels verification. The only other change to a shift's figures is to put back those that were last verified, which verifies it (6, 9).
- Only the restaurant's manager verifies a shift, puts it back or sends it back, and nobody verifies or puts back one that their account has ever entered, edited or stood by (7, 8).
- Only a manager can remove a shift that has ever been verified or sent back, and only verifying changes which figures were last verified (9, 10).
- An edited shift holds the time at which it was last verified, until it's verified again or removed. Its crew can't enter or move another shift there (11).
- Entering a shift never takes a crew above 200 that aren't verified (16).
- No shift is entered, edited or put back with a date after today at its restaurant, or before the year 1000 (12).
- Each change to a shift adds one step to its history, with who made it, when, and the figures and status that it left. No step is made up or altered, or removed while the shift is kept (13).
- Only a manager changes their restaurant's crews and who is in them, and only an admin sets up a restaurant. A shift's crew is always at its restaurant.
- Only its restaurant's manager sets up, changes, removes or closes a round, and no two of a restaurant's rounds share a date (17).
- A round only closes once its last date is over, and never while a shift that isn't verified is dated in it, or was last verified in it (19).
- A closed round is never changed or removed, and nor is a shift that's dated in it. No shift is entered in it or moved into it (21).

**The six ways to change a shift** (src/promises.stet):
- The figures that are verified are the ones that the manager's request says they saw (6). The compiler checks that only verifying and putting back save a verified shift, and that no route makes up what was seen with `Seen.of`. Code that's written to get round those checks could pass them.
- Putting back saves the figures that were last verified, and only if the request says that the manager saw both those and the shift as it stands (9).
- If a manager could make a shift's last verified figures count again, they still can after anything that a leader enters, edits or removes, and after any round is closed (9). It takes a manager with no hand in the shift, and a date that rule 12 allows.
- Entering, editing, removing, verifying, putting back and sending back are each accepted just when the rules allow, and change no other shift. Entering and editing save the figures that were sent, and refuse a second shift at the same time (11).

**Rounds** (src/round_promises.stet):
- Setting up or changing a round saves the terms that were sent. Setting up, changing, removing or closing one changes no shift and no other round.
- A round only closes if its terms, and the record and place of each crew that has played, are the ones that the manager's request says they saw. The winners that are saved are exactly the crews in first place (20). Naming them afterwards, in the standings and the list of rounds, is only tested.
- No later change to the data alters a closed round's shifts, records, places or saved winners, even when crews are added, renamed or removed (21). Its records and places are worked out afresh each time, so a release that changed the scoring would alter them.

**Gaps** (src/true_gaps.stet, and the claims in src/gaps.stet):
- Everyone who works at a round's restaurant is sent its gaps, and nobody else is (14).
- A manager is sent the true number of gaps on the round's dates that are over, and no time is listed for them that has a shift, verified or not (22, 23).
- The list has just the dates with gaps, latest first, each with exactly its missing parts. It stops at 100, and says that there are earlier ones just when there are (23).
- A leader or a member is sent the same, but worked out from just the shifts that they may see (23).
- Gaps change no record, place or winner, since those come from the verified shifts alone. That they don't stop a closing is only tested.

**Who sees a shift** (14, 15):
- Someone can read just the shifts that the table in NOTES.md allows, and a history only if it's their own crew's or they manage it (src/visibility.stet). Listing them in the log and the manager's queue is only tested.
- No answer or refusal depends on a shift or a history that's hidden from the caller, or on whether there is one. That's proved for the thirteen queries and eight mutations in src/privacy.stet, which today are all that reach the shifts. The proof treats all of a verified shift as visible, so hiding who entered or verified it from a rival is only tested. A rival can tell from its id when it was entered.
- The compiler checks that a route can only read, count or search the shifts through the eight access functions that src/main.stet lists, each of which claims what it gives.

### Where the proofs stop
- They trust sign-in to say who is calling, the store to keep its rows and indexes as it says, and the calendar to give a date's weekday and to number its days.
- They say nothing of a call that panics, or of timing. Putting back would panic if a shift's history lacked the step that entered its verified figures, and that it never does is only tested. After anyone's save, the server runs each open screen's queries again. It only sends the answers that have changed, but that work takes time.

## What's checked at run time
- The store refuses any change that would give a crew two shifts at once (11), or give a restaurant, a crew or a round another's name, or let someone below a manager set another person's name.
- A request's figures are checked as they're read: at least one order served, and no more remade than served (12). So are a round's terms: dates in order with four-digit years, and a least number from 1 to 999 (17).

## What's only tested
- All that the page does, including how percentages are rounded, the number of gaps in the confirmation for closing, and that Verify, Put back and Close send what's on the screen. The page tests read back a contest and a round that were worked out by hand (src/small_contest.tests and src/february_cup.tests).
- That someone else's change stops the next Verify or Put back (24). src/shift_watch.tests tries that on both screens with generated changes, and on a bad network.
- Which note is shown with a shift, and where (25). src/managers_notes.tests tries that with generated changes. That a rival is never sent one is proved.
- Which names count as the same, and the search of time zones. src/names.tests tries both with generated spacing.
- Which date the form offers, which is tried for a year at a time in generated time zones, that figures which come back to it keep their date (src/new_shift_form.tests), and which leader is named on figures that are put back.
- That a round is accepted, changed, removed or closed whenever the rules allow. Which round is today's, the list of rounds with their winners' names, the list of shifts that stop a closing, and the order of the crews that have no place.
- Which shifts are the latest, the list of months, the list of the week's slots, a slot's average orders, the figures and buttons in the log and on a shift's own screen, the log's filters, the manager's queue, how a history is put into words, the wording of refusals, and the order of every list but the main standings and the gaps.
- Calls that arrive together. src/races.tests sends three at a time, in 200 generated runs of each test, and compares what becomes of a shift with a plain model. src/round_races.tests races a closing with each kind of change to its round. Lost replies, crashes and restarts are tested too.
- Signing in, invitations, giving roles, that changes to crews and restaurants are accepted, and keeping email addresses and other restaurants' crews and rounds from those who shouldn't see them. src/access.tests and src/privacy.tests find each export by themselves, so they also try one that's added later.
- Five years of one restaurant's shifts, through the built server (test/five_years.py), with a full queue, and with all of one crew's results moved and put back. It then closes a round of all five years, after 260 weekly ones. The standings and the closing each took about 0.1 s. The standings are worked out at each request, and that time grows with the square of the shifts in a slot. The gaps took about 0.02 s, even in a round of a thousand years, and an open screen of them is worked out again every two seconds. The same script checks that a long argument slows none of the queries that it lists.

## Finding your way
- src/ is the server. Start with state.stet for the data, access.stet for who may do what, contest.stet for the matches, closing.stet for a round's result, and gaps.stet for what's missing from it.
- site/ is the page, which starts in site/src/app.stet. share/ has what both sides use.
- The page uses Stet's look, data tables, dialogs, menus, toasts, tooltips and combobox. Three things that look like tables aren't extra/data_table, since there's nothing in them to sort, filter or page: the standings, the week's grid and the manager's tickets. The period is a select and not tabs, since the months and rounds keep adding up. The form for a new shift doesn't use drafts.Autosave, which would hold its figures back after 08:00 until they're asked for, and keep them on a shared device through a sign-out.

## Putting it online
Stet's pages are experimental.

For a hosting service, run `stet release --verify --target x86_64-linux-gnu` and then `stet deploy docker`, which adds a Dockerfile and out/backup. Ship everything in out/, and give it these settings. `stet doc DEPLOY BACKUPS` has the rest.
- HOST=0.0.0.0 serves other machines, and PORT is 8080 by default. HOSTS lists the names that people call it by, separated by commas, such as notes.example.com or a router's nas.lan or nas.fritz.box. The server refuses any other, apart from an address or a local name such as localhost.
- STET_BEHIND_PROXY=https says that a proxy in front of it handles TLS. With no proxy, as on a local network, set it to `none`. Passwords and cookies then travel unencrypted.
- DATA is the folder that it saves in, which has to be on a disk that lasts. After the first start, set DATA_THERE=1, so that it won't start empty if that disk is missing. Back it up with `out/backup --from FOLDER --to NEW_FOLDER`, and never with cp.
- A release from before rounds refuses data that has them, so back up before you upgrade.
- ADMIN_EMAIL and ADMIN_PASSWORD add an admin. Use an address that's yours, since its mail can reset the password. If no admin can sign in, a new address adds another.
- SMTP is the mail relay's HOST:PORT, and SMTP_LOGIN is user:password@HOST if it needs a login. MAIL_FROM is the sender's address, and SITE_URL is where a mail's links lead.
