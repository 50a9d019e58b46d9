# Reviews

## 2027-01-08, at 3fae557
I found no bug. Some gaps could hurt a user, and they're listed below for the owner to decide.

### What I tried
- **The rules, through the built server.** About 20,000 random changes to shifts and rounds at 30 restaurants, with kills and restarts, were compared with a separate model in exact fractions. Each acceptance and refusal agreed, and so did the rounds' records, places, winners and gaps, the queues, the log and the histories.
- **Two callers at once, and repeats.** In 150 races of two closings, an edit and a new shift, either one closing was accepted or both changes were. A second Verify was refused.
- **Strangers and odd input.** A visitor, a leader, another restaurant's manager and a request from another site were refused what isn't theirs. I also tried odd names, addresses, time zones, numbers and page numbers, the years 1000 and 9999, and a member's address as ADMIN_EMAIL.
- **The data folder.** It works through a link, and a second server waits for it. A log that's cut short gets a warning or is refused.
- **The page.** I read back tables while sorting, paging and changing the period, and followed the gaps from 1 date to over 100. I reloaded a form, left one open for days, moved its leader to another crew, and changed a shift under an open dialog. I also ran 3,600 random steps in Chromium, and looked at ten screens at a phone's width.

### For the owner to decide
I saw each of these, and the worst is first.

1. **One crew's shift hides another's missing one.** The Reds enter all four parts of a one-day round, and the Blues enter nothing. The manager is told that there are no gaps. That's what the ticket asks. But if crews ever work at the same time, a leader can still leave out a bad shift unseen.
2. **A leader can get round the warning that figures have changed.** Mia has Ben's 9 of 100 open under Verify, and looks away to check the register. If Ben edits it to 0 of 100, her press is stopped. If he removes it and enters 0 of 100 instead, the new ticket takes the same spot, and her press three seconds later verifies it. Only a press just as it appears is stopped. The new figures are on her screen, but nothing says that they've changed, and the history has no trace of the 9.
3. **A late night can slip into the next day.** At 07:55 on Tuesday, Rae types in Monday's late night. The page is reloaded at 08:05. Her figures come back, but the date is now Tuesday, with no notice. It's accepted as Tuesday's late night, which hasn't begun, and if it's verified it plays in the wrong slot. NOTES.md allows both the new date and the early entry.
4. **A manager can make up a result, or erase one.** Mia invited a second address as the Blues' leader, entered 0 of 100 with it, and verified that. She then sent it back and removed it, and not even an admin could see that it had existed. NOTES.md says that managers are trusted.
5. **A crew can be shown a gap that's already filled,** while a rival's shift is waiting or sent back. This is the open question in NOTES.md.
6. **Old standings are costly.** With five years of shifts, the all-time standings took 0.3 s if two crews work each time, 0.8 s with four and 2.6 s with eight. With one crew at each time and 30 of those screens open, each save at *another* restaurant cost about 4 s of processor time. That restaurant wasn't kept waiting, on eight cores.

### Smaller things
- After a period is chosen, the standings show the last one's figures under the new name until the answer comes, with no sign that they're loading.
- A rival can work out when a verified shift was first entered, from the id in its link. Rule 15 hides the history, which has that time.
- A search for the time zone "New York " finds nothing, because of the space at its end.
- A crew's name of 40 wide letters with no space runs off its own screen, and off a shift's screen on a phone.

## 2027-01-08, at 0f3ef63
I looked where the review above didn't, and found no bug. There are six more things for the owner to decide.

### What I tried
- **Accounts, through the built server.** In 140 races, two admins demoted or disabled each other, an invitation was accepted as it was withdrawn, or a crew was removed as someone was invited to it. Just one side won each time. I also tried changing one's own role, a reset link across a disabling, guessing passwords, and restarting with a demoted or invited address as ADMIN_EMAIL.
- **Mail, through a relay.** A refused address and a slow one held up no other. Invitations that were queued while the relay was down arrived after a kill, and worked. A withdrawn one wasn't sent.
- **An upgrade.** Data from the release at 8f35097 kept its standings, sessions and invitation. An old edit that clashed with another shift could be sorted out, and its round closed. A page that was open during an upgrade saved its form, and asked to be reloaded. The old release then refused the data that had a round, and did it no harm.
- **Storage.** While writes failed, shifts were refused, and just the accepted ones were there after a restart. DATA_THERE stops an empty start. With 30,000 edits to one shift, the queue and its history each took under 0.1 s.
- **A shared device, in scenes.** One leader's typing never reached the next to sign in. Open screens lost what they should when a manager was demoted, or a rival's shift was edited. I also tried Back under an open dialog, saving offline, editing as the round closed, and odd links and numbers.
- **Chromium, with real keys and clicks.** I tried six pairs of language and time zone, short, long and impossible dates, ten windows at once, Back after signing out, plain HTTP under a local name, and typing a note while the queue changed.

I couldn't try backups, since this copy of Stet can't run `stet deploy docker`, which makes out/backup.

### For the owner to decide
I saw each of these, and the worst is first.

1. **A leader can drop a shift that the manager has caught.** Rae enters 2 of 100, and Mia sends it back with "The register says 20". Rae removes it, which takes the note and the history too. Mia's screen says "You're all caught up". The Blues worked at that time as well, so no gap appears. Rule 10 only protects a shift that has been verified.
2. **Verify can move under the manager's pointer.** This goes further than item 2 above. In both cases the new figures were on Mia's screen for three seconds, and her press wasn't stopped.
   - She's about to verify the Reds' dinner of Dec 20, when Ben enters 0 of 100 for Dec 19. His ticket takes that spot, and she verifies it instead. A toast then names his shift.
   - She's about to press Send back on Ben's verified 3 of 100, when he edits it to 0 of 100. A notice of the edit appears, and Verify takes that button's spot. Her press verifies the 0, so the 3 can no longer be put back.
3. **A crew that lost every match can win a round.** The least number is 2. The Reds' two shifts both lose to the Blues' only one. The round closes with "Winner: Reds" at 0.0%, over the Blues at 100.0%. Rules 18 and 20 ask for that.
4. **Renaming crews changes who a closed round says has won.** The Reds won, and Mia then swapped the two crews' names and colors. The round's winner is now given as the Blues, with no sign of the change. NOTES.md says that a closed round uses present names, and the same crew is still the winner underneath.
5. **A manager's note can be cleared unread.** Rae has Edit open when Mia sends the shift back with "Served is wrong". On a phone the dialog covers the note. Rae saves a change to Remade, which isn't stopped, and the note is then only in the history. The ticket comes back with no sign that it was ever sent back, so another manager could verify it.
6. **A manager isn't told that an invitation bounced.** When the relay refused an address, the person stayed "Invited", and sending a new link succeeded too. Only the server's log says that the mail was refused.
