# Reviews

## 2027-01-09, at f8bcbf9
**Tried on the built server,** with a mail relay that can refuse: 1,200 random plans and answers against a separate model of the schedule, with four kills and restarts; strangers and another district's officer; eight answers at once; blank reasons; and twelve refused addresses among good ones. **Tried on the page:** odd lengths, paces, minutes and dates; two organizers who change, remove or reorder the same rows; old drafts; odd street names in the search and the spreadsheet; closures over midnight; a phone; and 500 and 501 segments. All of that worked, but for what follows.

Each case begins from the race in src/helpers.tests, which both districts have accepted: High St (Old Town, 2.3 km), Quay (Harbor, 4.1 km) and Mill Lane (Old Town, 3.6 km), from 09:00 on 2027-05-02, at paces of 3:00 and 8:00. Otto is Old Town's officer, and Hal is Harbor's.

### Bugs, worst first
**1. Where the course uses a street twice, much more of it can be closed than was accepted for those hours.**
- Input: save High St 0.3 km with its own clearing of 60, Quay 36.895 km, and High St again for the last 5 km. Both accept, so Old Town has accepted 0.3 km for 09:00–10:03, and 5 km for 10:51–14:38. Then make the first High St 5 km, blank its clearing, and make the last 0.3 km. Save, and let Hal accept.
- Right answer: Old Town is asked again, and the 5 km waits. It accepted only 0.3 km before 10:51, and NOTES.md says that "visitors never see more of a street closed, or closed for longer, than its district accepted".
- What it did: the preview said "Old Town: Stays agreed", and Otto got no mail. Visitors saw High St, km 0–5, closed 09:00–09:40, under "Every district has agreed".
- This does meet NOTES.md's other rule, that a street's length is the sum of its segments, which is 5.3 km both times. So the two rules disagree here, and a fix has to keep "splitting a street asks nobody".

**2. The search misses a street that's typed just as it's shown.**
- Input: in the plan, type `Mill  Lane` with two spaces, and let Otto accept. A visitor sees "Mill Lane", and searches for that.
- Right answer: Mill Lane, 09:19–10:20. Nothing shows a visitor the second space, and they'd take their street to be open.
- What it did: "Every district has agreed. These are all the closures." and "Showing 0 of 3 agreed closures."

**3. An officer is told "Another day" when the day hasn't changed, and isn't told what grew.**
- Input: move the race to 2028-05-07, make High St 2 km, and let Otto accept. Then make the start 10:00 and High St 2.3 km, and open Otto's screen. It's the same with 2027-05-09.
- Right answer: High St was accepted as 2 km, 09:00–09:16, and is now 0.3 km longer and reopens 1 h 3 min later. README.md says that officers "are shown just what grew", and the race is still on the day that he accepted.
- What it did: "Outside what was accepted" gave last year's "09:00 (May 2, 2027)–09:19 (May 2, 2027)", no lengths, and "Another day". Mill Lane, in the next row, was compared with this year's. The chart and the consent were right.

### For the owner to decide
README.md or NOTES.md names each of these, so they aren't counted as bugs. Each was tried, and could hurt someone.
1. **Should a closure that has grown stay on the schedule?** Starting at 09:01 takes all three streets off it, and leaves just the warning, with no search or spreadsheet. TICKET.md asks that they stay. This is the open question in NOTES.md.
2. **Should a mail be given up with no sign of it?** With the relay answering "mailbox full" for one minute, Olga invited a second "Hal" to Harbor, and Otto objected. Hal was never told of the newcomer, nor Olga of the objection, and the invitation never came. Yet NOTES.md says that an officer "is always mailed when someone joins".
3. **Should a lost invitation be sent again?** Eve was invited to a district that was waiting, while mail was down for 80 hours. She got nothing once it was back, even after the start was moved. Her district's screen has "Invite again", but an organizer has to think of it.
4. **Should officers be told when an old acceptance comes back into use?** Move the race to May 9, let both accept, and move it back to May 2. It's published as agreed and nobody is mailed, so the districts still expect May 9. And while a district is off the course, its officer can't take an acceptance back.
5. **Should the plan allow for a change of the clocks?** A 42.195 km race from 22:00 on 2027-03-27 reopens its last street at 03:38. Europe's clocks go forward that night, so the last runner is on it until 04:38.
6. **Should an acceptance from before lengths were saved cover any length?** One for Quay covers 6.5 km, or more, so long as the times fit.
