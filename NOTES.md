# Notes

## Open questions
None.

## Rules that must always hold
### Who may see and do what
| | Sees | Does |
|-|-|-|
| A visitor, or an officer who has no district | The race's name and date, and the agreed schedule | Nothing |
| An officer | That, the waves and the barrier times, the whole course with each district's standing, officers' names, accepted closures and number of answers, and their own district's history | Accepts or objects for their own district, and writes in its history |
| An organizer | Everything | Edits the plan and the districts, invites and appoints officers, and writes in any district's history, but never answers for one |
| An admin | Everything | What an organizer does, and gives out roles |

- Nobody sees or does more than their row says. So only a district's own officer answers for it, and only organizers change the plan, the districts and who their officers are.
- An objection always has a reason, which only that district's officers and the organizers can read.
- No visitor, and no officer of another district, is sent an officer's address.

### Closures and consent
- A segment's runners' time is from when the first runner of any wave enters it until the last of any wave leaves it, rounded outward to whole minutes, however long the gaps between waves. No runner is ever on an open street.
- A segment has one closure, which is its set-up time, its runners' time and its clearing time, and not a minute more. A district answers for all of it.
- A closure counts as accepted only if one that its district accepted for that street holds all its times, and it passes the rule on length below. A district is agreed exactly while all its closures count as accepted, so it's asked again only when one doesn't.
- A district consents to a street's length, which is the sum of its segments that have that name. One meter more than was accepted is too much.
  - The acceptance that holds a closure's times has to be for at least the street's present length.
  - At each of the closure's minutes, the street's closures that pass that test must add up to no more than one acceptance had for that minute. Two acceptances' lengths never add up, but each minute may go by another. A street is closed in the minute that it closes, and not in the one that it reopens.
  - Within those limits, a street can be shortened, split or grown back.
  - An acceptance from before each segment's length was saved allows its whole street's length throughout its times. One from before any lengths were saved goes by its times alone, and an old objection goes by just the lengths that it was saved with.
- A district's closures change when a street, a time or a segment's length does. Any other change to the plan is no change for it: there's no mail and no entry in its history, an objection stands, and an open screen can still answer.
- An officer only ever accepts the times and lengths that they were shown, and never answers from a screen that's older than their district's latest answer.
- Every answer is in its district's history, and nobody can change or remove it.
- Nobody answers for a race that's over, or plans one for a day that has passed or is after 2999.

### Visitors
- Visitors see just the closures of the present plan that count as accepted, whole, in course order and at their present times. So they never see more of a street closed than was accepted for that minute. They're sent nothing about waves or barrier times, and can't tell a district that's asked from one that objects.
- Visitors are never told that the schedule is complete while a district on the course hasn't agreed. A warning names each such district, even after the race, and each heading that it has is marked "More to come". One with no closure to list has no heading. The spreadsheet ends with a row for each of them, which has no times.

### Districts
- Every segment is in a district that exists.
- No district is given a name that differs from another's only in capitals, or in the kind or number of its spaces. Those that an earlier release named alike can keep their names, but any change has to make one unlike the others.

### Mail to officers
- When a district is newly asked, each of its officers is mailed a request for an answer. They get one, and no more while it's still being asked. It's tried until it's sent or the answer is no longer wanted, even if the relay refuses it. A race that's over asks nobody.
- An officer who has a password is sent one mail when someone joins their district, with the newcomer's name and address. They're sent one when it's renamed, if only by a capital, with both names, and one when they lose it. Who gets these and what they say is settled at that moment, so they're sent even if their reader has since been disabled or has left. But like every mail other than a request, they're given up if the relay refuses them, or after three days, and nobody is told of that.

## Other rules
### The plan
- A server plans one marathon. For next year's, change the date, and every district is asked again, even one that never answered.
- Waves may be in any order, and two may have the same name. Each has a name of up to 40 characters, a start on race day, and 0 to 120 whole minutes that its last runner needs to cross the start line.
- A new plan begins with one wave, "Everyone". A plan from before there were waves has that one wave too, with 0 for all the new minutes.
- The race's set-up and clearing times are whole minutes from 0 to 720, and are 0 in a new plan. A segment's own move with it. Blank means the race's, and 0 means none.
- The preview shows no times while a wave or one of the race's barrier times is blank or wrong, or race day is after 2999.
- An organizer's unsaved plan stays on their device, even through a sign-out, until they save or discard it. It goes back into the form beside whatever others have saved since. If both changed one field, Save asks which to keep.

### Answers
- Any change to a street's name asks again, even if only a capital or a space inside it differs.
- Acceptances last, even while a district is off the course. So a plan that goes back to closures that were accepted is agreed and published with no mail, unless an officer has taken them back.
- An objection stands until the district accepts, or its closures change. If they change to ones that it accepted before, it's agreed again, and otherwise it's asked again. If they come back to the very ones that it objected to, and it hasn't answered since, the objection stands again.
- Organizers get a mail for each objection, and a message in a history is announced to the other side. No mail has a reason or a message in it.

### Officers and districts
- There's no signing up. An invitation lasts a week. Inviting or appointing someone who has no password yet sends a new one, which ends the old. One also follows a request for an answer, once that has been sent.
- A district may have several officers, and any of them answers for it. An officer has one district. They lose it if they're removed, or if their account is disabled or becomes an organizer's. An answer stays with the district when its officer leaves.
- A district can be removed only if it's off the course, has no officer and has never answered.

### What the screens show
- A closure may begin on the day before the race, or end after race day. Such a time carries its day. In the history, "the day before" goes by the race day that the answer was for, even if the race has since moved.
- The overview's "Start" is the earliest wave's, and its paces are the fastest and the slowest of any wave. "Last street reopens" is the latest reopening, which needn't be at the finish.
- The overview and a district's screen list the waves. For each closure, a district's screen gives the runners' time, and the waves that are first in and last out.
- The organizers' and officers' charts draw barrier time thinner than the runners' time, in the same colors.
- "Outside what was accepted" compares a closure with one acceptance. It prefers one for the same day, then one that overlaps it in time, and then one that's long enough. It gives both lengths where the street is longer, where more of it is closed at once than was accepted, or where a segment that's outside its times is also longer than all that was accepted at once then. The chart then draws none of that closure as accepted.
- A closure is called "another day" only if that's true of every acceptance of its street: both of its ends have moved to earlier days, or both to later ones, and it's 12 hours or more outside what was accepted. So a set-up that reaches into the day before just "closes earlier".
- The search ignores capitals and accents, and any run of spaces, of any kind, matches any other. It doesn't narrow the spreadsheet.
- A district's screen shows organizers each officer's address, and marks those who have no password yet.
- The history gives each street's whole length as it was in each answer. It gives the address beside an officer's name, in each answer, message, appointment and removal, even if the invitation is deleted. Entries from before addresses were saved have none, and nor does an organizer's name.
