# Reviews

## 2027-01-08, at 3fae557
I found no bug. Some gaps could hurt a user, and they're listed below for the owner to decide.

### What I tried
- **The rules, through the built server.** About 20,000 random changes to shifts and rounds at 30 restaurants, with kills and restarts, were compared with a separate model in exact fractions. Each acceptance and refusal agreed, and so did the rounds' records, places, winners and gaps, the queues, the log and the histories.
- **Two callers at once, and repeats.** In 150 races of two closings, an edit and a new shift, either one closing was accepted or both changes were. A second Verify was refused.
- **Strangers and odd input.** A visitor, a leader, another restaurant's manager and a request from another site were refused what isn't theirs. I also tried odd names, addresses, time zones, numbers and page numbers, the years 1000 and 9999, and a member's address as ADMIN_EMAIL.
- **The data folder.** It works through a link, and a second server waits for it. A log that's cut short gets a warning or is refused.
- **The page.** I read back tables while sorting, paging and changing the period, and followed the gaps from 1 date to over 100. I reloaded a form, left one open for days, moved its leader to another crew, and changed a shift under an open dialog. I also ran 3,600 random steps in Chromium, and looked at ten screens at a phone's width.

### For the owner to decide
I saw each of these, and the worst is first.

1. **One crew's shift hides another's missing one.** The Reds enter all four parts of a one-day round, and the Blues enter nothing. The manager is told that there are no gaps. That's what the ticket asks. But if crews ever work at the same time, a leader can still leave out a bad shift unseen.
2. **A leader can get round the warning that figures have changed.** Mia has Ben's 9 of 100 open under Verify, and looks away to check the register. If Ben edits it to 0 of 100, her press is stopped. If he removes it and enters 0 of 100 instead, the new ticket takes the same spot, and her press three seconds later verifies it. Only a press just as it appears is stopped. The new figures are on her screen, but nothing says that they've changed, and the history has no trace of the 9.
3. **A late night can slip into the next day.** At 07:55 on Tuesday, Rae types in Monday's late night. The page is reloaded at 08:05. Her figures come back, but the date is now Tuesday, with no notice. It's accepted as Tuesday's late night, which hasn't begun, and if it's verified it plays in the wrong slot. NOTES.md allows both the new date and the early entry.
4. **A manager can make up a result, or erase one.** Mia invited a second address as the Blues' leader, entered 0 of 100 with it, and verified that. She then sent it back and removed it, and not even an admin could see that it had existed. NOTES.md says that managers are trusted.
5. **A crew can be shown a gap that's already filled,** while a rival's shift is waiting or sent back. This is the open question in NOTES.md.
6. **Old standings are costly.** With five years of shifts, the all-time standings took 0.3 s if two crews work each time, 0.8 s with four and 2.6 s with eight. With one crew at each time and 30 of those screens open, each save at *another* restaurant cost about 4 s of processor time. That restaurant wasn't kept waiting, on eight cores.

### Smaller things
- After a period is chosen, the standings show the last one's figures under the new name until the answer comes, with no sign that they're loading.
- A rival can work out when a verified shift was first entered, from the id in its link. Rule 15 hides the history, which has that time.
- A search for the time zone "New York " finds nothing, because of the space at its end.
- A crew's name of 40 wide letters with no space runs off its own screen, and off a shift's screen on a phone.
