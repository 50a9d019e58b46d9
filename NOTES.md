# Notes

## Rules that must always hold
### The contest
1. Two shifts are a match just when both are verified, their crews differ, and they were worked at the same restaurant, on the same day of the week and in the same part of the day. So a shift counts in nobody's record until it's verified. The 28 slots are breakfast, lunch, dinner and late night on each day of the week, and the day comes from the shift's date.
2. The lower share of remakes wins, however small the difference. Nothing is rounded before it's compared, and that goes for the crews' places too. Equal shares are a draw, which is half a win: the winning percentage is (wins + half the draws) ÷ matches.
3. A shift with no rival is neither a win nor a loss. A crew with no matches has no percentage and no place.
4. One crew's win is always another's loss.
5. Being busy is no disadvantage: twice the orders with twice the remakes has the same results.

### Shifts
Rule 21, on closed rounds, comes before all that these let a leader or a manager do.

6. Only a crew's own leader enters or edits its figures, and a shift never moves to another crew. An edit cancels verification, so the figures that count are the very ones that the leader entered, and that a manager saw and verified.
7. Only a manager of its restaurant verifies a shift or sends it back.
8. Nobody verifies a shift that they have ever entered, edited or stood by, even after a promotion or someone else's edit.
9. A leader can't make a bad result vanish. Whatever they do, a manager can make a shift that was verified count again as it was, by putting back the figures that were last verified. A manager never chooses other figures. Putting back is verifying, so rules 7 and 8 apply to it, and it isn't having a hand in the shift. It's refused if the shift or those figures have changed since the manager saw them, or if it would break rule 11 or 12.
10. Nobody removes a shift while it's verified, so a manager has to send it back first. A manager can remove any other. A leader can only remove one of their own crew's that has never been verified or sent back.
11. A crew has one shift for each date and part of the day, so nothing is counted twice. An edited shift also holds the date and part of the day at which it was last verified, until it's verified again or removed. Its crew can't enter or move another shift there.
12. A shift has at least one order served, no more remade than served, and a date that has begun at its restaurant, with a four-digit year.
13. Each change to a shift is recorded, with who made it, for as long as the shift is kept.

### Who may see and do what
| Who | Sees | Does |
|-|-|-|
| A visitor | The sign-in form | Nothing. People join by invitation |
| A crew member | Their restaurant's standings, rounds and verified shifts, and all of their own crew's shifts | Nothing more |
| A shift leader | The same | Enters, edits and removes their own crew's shifts |
| A manager | All of their restaurant's shifts, and its people's email addresses | Verifies, sends back, puts back and removes its shifts. Runs its rounds and its crews, and invites, moves and disables their members and leaders |
| An admin | What a manager does, at every restaurant | What a manager does, at every restaurant. Adds restaurants, managers and admins |

14. Nobody but an admin sees anything of another restaurant, not even whether a round exists, except that a manager who invites an address may learn that it has an account or an invitation. They learn nothing more about it.
15. A rival crew never sees a shift that isn't verified, a manager's note, or a shift's history. It doesn't even learn that a shift has been entered until that's verified.

### The manager's queue
16. Entering a shift never takes a crew above 200 that are waiting or sent back, though an edit or a sending back may.

### Rounds
17. Only its restaurant's manager sets up, changes, removes or closes a round. A round has a first and a last date, which are both in it, are in order and have four-digit years, and a least number of shifts from 1 to 999. No two of a restaurant's rounds share a date.
18. A round compares only the shifts that are dated in it. A crew has a place in its standings just when the least number of its shifts, or more, have each played a match in it. A crew with fewer keeps its record, and pushes nobody down a place.
19. A round can be closed from 08:00 at its restaurant on the day after its last date. It never closes while a shift that's waiting or sent back is dated in it, or was last verified with a date in it. Only a manager is shown those shifts.
20. Closing is refused if the round, or any crew's record or place in it, has changed since the manager saw them. Its winners are all the crews in first place, and there are none if no crew is placed.
21. A closed round's shifts, records, places and winners never change. Nobody, not even an admin, reopens, changes or removes it, even if it was closed by mistake. Nobody enters a shift in its dates, moves one into it, or saves, sends back or removes one that's in it. Each refusal names the round.

### Gaps
22. A gap is a date in a round, and a part of the day, at which no crew at its restaurant has a shift. A shift goes by the date and part of the day that it has now, verified or not. A date only has gaps from 08:00 at the restaurant on the next day.
23. Each person is shown exactly the gaps that are left by the shifts that they may see, so a manager is shown the true ones. All of them are counted. The list has the latest 100 dates that have any, and says if there are earlier ones.

### Checking figures
24. Once someone else adds, removes or changes a shift on a manager's open screen, their next press of Verify or Put back there changes nothing, and says why. Pressing again works. README.md gives this rule's limits.
25. Until a shift is next verified or put back, its ticket, its own screen and its Edit form show its latest note, with the figures, date and part of the day that were sent back. That goes for a note that arrives while the form is open. After that the note is only in the history.

## Other rules
### Shifts
- A shift can have up to 99,999 orders, which is only there to catch a slip of the finger.
- Figures that come back to the form for a new shift after Back keep their date, as they do after a reload. If their tab was closed and the date on offer has since moved on, they're only quoted in a notice.
- Saving a verified shift unchanged isn't an edit, and it stays verified. Saving one that was sent back asks the manager to look again, changed or not.
- A manager has to say why when they send a shift back. The Shifts screen shows that note to the crew's leaders, until one of them saves the shift.
- Figures that are put back are shown as entered by the leader who first entered them, and not by the last to edit the shift.
- In older data, a crew may already have another shift at a held time. That one can be corrected where it is, but has to be moved or removed before the figures can be put back. If two shifts hold one time, the leader can move neither there, and a manager can put back either.

### People, crews and names
- Each person works at one restaurant, and members and leaders are in one crew. A crew may have several leaders. Its shifts stay with it when people move or leave.
- A crew can only be removed while it has no people and no shifts. A restaurant is never removed.
- No two restaurants share a name, and nor do two crews or two rounds at one restaurant. Case makes no difference. Any run of spaces, tabs or line breaks counts as one space, or as nothing at either end, and zero-width and other control characters count as nothing. The search of time zones treats spacing the same way.
- A name is saved as it was typed. One that clashes in older data can stay while anything else is changed, or be changed to one that's free.

### Standings and rounds
- Percentages are rounded only to be shown. A match shows as many decimals as it takes to tell its two shares apart, and nothing shows as 0% or 100% unless it is.
- Crews with exactly the same percentage share a place.
- The standings open on the round that has today's date at the restaurant, which changes at midnight, or else on all time. Every other screen opens on all time, unless its link names a period.
- Crews with too few shifts for a round are listed by how many more they need, and then by name.
- A closed round shows its crews under their present names.
- Renaming a crew, or adding or removing one that has no matches, doesn't stop a manager's closing. Nor does a verified shift that has no rival.
- The confirmation for closing gives the number of gaps as it was when the manager pressed Close this round.

### Requests
- A request of over 64 KiB is refused. The page never needs one, short of closing a round in which some 600 crews have played.
