# Reviews
Bugs 1 to 5 have since been fixed. The owner settled question 1, so that a closure that has grown waits for its answer, and asked for no change on the others.

## 2027-01-09, at f8bcbf9
**Tried on the built server,** with a mail relay that can refuse: 1,200 random plans and answers against a separate model of the schedule, with four kills and restarts; strangers and another district's officer; eight answers at once; blank reasons; and twelve refused addresses among good ones. **Tried on the page:** odd lengths, paces, minutes and dates; two organizers who change, remove or reorder the same rows; old drafts; odd street names in the search and the spreadsheet; closures over midnight; a phone; and 500 and 501 segments. All of that worked, but for what follows.

Each case begins from the race in src/helpers.tests, which both districts have accepted: High St (Old Town, 2.3 km), Quay (Harbor, 4.1 km) and Mill Lane (Old Town, 3.6 km), from 09:00 on 2027-05-02, at paces of 3:00 and 8:00. Otto is Old Town's officer, and Hal is Harbor's.

### Bugs, worst first
**1. Where the course uses a street twice, much more of it can be closed than was accepted for those hours.**
- Input: save High St 0.3 km with its own clearing of 60, Quay 36.895 km, and High St again for the last 5 km. Both accept, so Old Town has accepted 0.3 km for 09:00–10:03, and 5 km for 10:51–14:38. Then make the first High St 5 km, blank its clearing, and make the last 0.3 km. Save, and let Hal accept.
- Right answer: Old Town is asked again, and the 5 km waits. It accepted only 0.3 km before 10:51, and NOTES.md says that "visitors never see more of a street closed, or closed for longer, than its district accepted".
- What it did: the preview said "Old Town: Stays agreed", and Otto got no mail. Visitors saw High St, km 0–5, closed 09:00–09:40, under "Every district has agreed".
- This does meet NOTES.md's other rule, that a street's length is the sum of its segments, which is 5.3 km both times. So the two rules disagree here, and a fix has to keep "splitting a street asks nobody".

**2. The search misses a street that's typed just as it's shown.**
- Input: in the plan, type `Mill  Lane` with two spaces, and let Otto accept. A visitor sees "Mill Lane", and searches for that.
- Right answer: Mill Lane, 09:19–10:20. Nothing shows a visitor the second space, and they'd take their street to be open.
- What it did: "Every district has agreed. These are all the closures." and "Showing 0 of 3 agreed closures."

**3. An officer is told "Another day" when the day hasn't changed, and isn't told what grew.**
- Input: move the race to 2028-05-07, make High St 2 km, and let Otto accept. Then make the start 10:00 and High St 2.3 km, and open Otto's screen. It's the same with 2027-05-09.
- Right answer: High St was accepted as 2 km, 09:00–09:16, and is now 0.3 km longer and reopens 1 h 3 min later. README.md says that officers "are shown just what grew", and the race is still on the day that he accepted.
- What it did: "Outside what was accepted" gave last year's "09:00 (May 2, 2027)–09:19 (May 2, 2027)", no lengths, and "Another day". Mill Lane, in the next row, was compared with this year's. The chart and the consent were right.

### For the owner to decide
README.md or NOTES.md names each of these, so they aren't counted as bugs. Each was tried, and could hurt someone.
1. **Should a closure that has grown stay on the schedule?** Starting at 09:01 takes all three streets off it, and leaves just the warning, with no search or spreadsheet. TICKET.md asks that they stay. This is the open question in NOTES.md.
2. **Should a mail be given up with no sign of it?** With the relay answering "mailbox full" for one minute, Olga invited a second "Hal" to Harbor, and Otto objected. Hal was never told of the newcomer, nor Olga of the objection, and the invitation never came. Yet NOTES.md says that an officer "is always mailed when someone joins".
3. **Should a lost invitation be sent again?** Eve was invited to a district that was waiting, while mail was down for 80 hours. She got nothing once it was back, even after the start was moved. Her district's screen has "Invite again", but an organizer has to think of it.
4. **Should officers be told when an old acceptance comes back into use?** Move the race to May 9, let both accept, and move it back to May 2. It's published as agreed and nobody is mailed, so the districts still expect May 9. And while a district is off the course, its officer can't take an acceptance back.
5. **Should the plan allow for a change of the clocks?** A 42.195 km race from 22:00 on 2027-03-27 reopens its last street at 03:38. Europe's clocks go forward that night, so the last runner is on it until 04:38.
6. **Should an acceptance from before lengths were saved cover any length?** One for Quay covers 6.5 km, or more, so long as the times fit.

## 2027-01-09, a second review, at 33eb489
This looked where the first didn't. Its cases begin from the same race, where Olga is an organizer, and its numbers go on from the first's.

**Tried on the built server, in Chromium:** an upgrade from the first release (bbb4787), with answers, waiting mail and open pages; a second server on the same data; plain HTTP on a local network, from the invitation to an acceptance; seven forms of SITE_URL; odd addresses; two admins who remove each other at once; unsaved plans in two tabs, and beside another organizer's save; lengths in German, French and Arabic browsers; dragging and double clicks; a half-typed objection while the plan changes; a visitor's page through a restart; printing; Hebrew names on a phone; and the page with 500 segments and 60 acceptances, which loads in under 2 s. **Tried in scenes:** accents, ß and curly quotes in the search; two organizers who both enter the first plan; and a race on 9999-12-31. All of that worked, but for what follows.

### Bugs, worst first
**4. An organizer can answer in a district's name, and its officer is neither mailed nor shown the address.**
- Input: Otto objects. Olga adds a district `Old  Town`, with two spaces, and invites a second address of her own to it, under the name "otto". She moves High St and Mill Lane to it, saves, and accepts from that address.
- Right answer: the second "Old Town" is refused, as `old town` is, or else Otto is told. README.md says of an organizer's second address, "They can't hide it, though: the history gives each officer's address, and the district's officers who have a password are mailed."
- What it did: visitors saw both streets under "Old Town", and "Every district has agreed". Otto got no mail, and his overview said "Old Town, Agreed, otto". He's refused the history that has the address. His own said only that the course no longer runs through the district, and the Districts screen listed two Old Towns.
- It works with no odd spelling too, if Olga first renames the real district. Otto's history then has the renaming, but he still gets no mail and no address.

**5. An unsaved plan can't be got back once another organizer has changed a different field in one of its rows.**
- Input: under Plan, Olga makes High St 2 km, moves it after Quay, removes Mill Lane, and adds Park Road, 1 km. She opens the Overview without saving. Another organizer gives High St a set-up of 5, and saves. Olga goes back to Plan.
- Right answer: Quay, High St (2 km, set-up 5) and Park Road. NOTES.md says that an unsaved plan stays "until they save or discard it", and the two changes don't clash. If she stays on the Plan screen, just that is saved.
- What it did: the form had none of her changes. It said "These couldn't be put back", and offered only Discard. That list isn't enough to type them again: it leaves out the move, says "You removed a row" without saying which, and gives "Length 2: 2", though row 2 is now Quay.
- The same happens at a reload if she has changed a wave's pace and someone else has renamed that wave. So in a race with one wave, that one edit costs her the changes to the course as well.

### For the owner to decide
Each was tried, and could hurt someone. NOTES.md names the first three.

7. **Should two streets be closed together that were only accepted one in place of the other?** Mill Lane is replaced by Abbey Road, and Otto accepts. Nothing tells him that Mill Lane stays accepted. A plan with 1.8 km of each is then published as agreed, with no mail, and both are closed from 09:24 to 10:06. One may be the way around the other.
8. **Should a district that's still being asked be mailed when race day moves?** While Old Town was asked, the race was brought forward from May 2 to April 4. Hal, who had agreed, was mailed. Otto wasn't, though he now has four weeks less to answer.
9. **Should every message be a mail?** An officer may write without limit. Hal's 1,000 messages sent each organizer 1,000 mails in 13 s, which could use up the relay's allowance and so lose other mail (question 2).
10. **Should a printed search say what was searched for?** With "q" in the search, the paper has Quay alone, under a green "These are all the closures." The search box isn't printed, and only a gray "Showing 1 of 3 agreed closures" says otherwise.
