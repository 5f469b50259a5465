# Notes

## Open questions
None.

## Rules that must always hold
Who may see and do what:

| | Sees | Does |
|-|-|-|
| A visitor | The race's name and date, and the agreed schedule | Nothing |
| An officer | That, the waves and the barrier times, the whole course with each district's standing, officers' names, accepted closures and number of answers, and their own district's history | Accepts or objects for their own district, and writes in its history |
| An organizer | Everything | Edits the plan and the districts, invites and appoints officers, and writes in any district's history |
| An admin | Everything | What an organizer does, and gives out roles |

An officer who has no district sees only what a visitor does.

- A segment's runners' time is from when the first runner of any wave enters it until the last of any wave leaves it, rounded outward to whole minutes. No runner of any wave is ever on an open street.
- A segment has one closure, which is its set-up time, its runners' time and its clearing time, and not a minute more. A district answers for all of it.
- Only a district's own officer answers for it. An organizer never does.
- An officer only ever accepts the times and lengths that they were shown, and never answers from a screen that's older than their district's latest answer.
- An objection always has a reason, which only that district's officers and the organizers can read.
- A district counts as agreed only while each of its closures is within one that it has accepted for that street. That one acceptance has to hold its times, and be for at least the street's present length. And at each of its minutes, the street's closures that pass that test must add up to no more than one of the district's answers accepted for that minute.
- A district that has agreed is asked again only if a closure, with its barrier time, falls outside what it accepted.
- A change that leaves a district's closures as they were is no change for it, whatever happens to the waves or the minutes. There's no mail and no entry in its history, an objection stands, and an open screen can still answer.
- Visitors get whole closures, and are sent nothing about waves or barrier times.
- At no minute do visitors see more of a street closed than its district accepted for that minute. An acceptance from before each segment's length was saved allows its whole street's length throughout its times, and one from before any lengths were saved goes by its times alone.
- Visitors are never told that the schedule is complete while a district on the course hasn't agreed.
- A street that stays on the schedule is no answer. It makes no difference to who is agreed, asked or mailed.
- Only organizers change the plan, the districts and who their officers are.
- An officer who has a password is always mailed when someone joins their district, when it's renamed, or when they lose it.
- No district is given a name that differs from another's only in capitals, or in the kind or number of its spaces.
- Every officer whose district is newly asked is mailed a way to answer.
- No visitor, and no officer of another district, is sent an officer's address. Mail about a newcomer goes by who the district's officers were at the appointment.
- Every segment is in a district that exists.
- Every answer is in its district's history, and nobody can change or remove it.
- Nobody answers for a race that's over, or plans one for a day that has passed or is after 2999.

## Other rules
- A server plans one marathon. For next year's, change the date, and every district is asked again, even one that never answered.
- Times are those on the town's clocks, and ignore a change of the clocks during the race.
- A race is over at noon UTC on the next day.
- A plan has 1 to 20 waves, in any order. Each has a name of up to 40 characters, a start on race day, a fastest and a slowest pace, and 0 to 120 whole minutes that its last runner needs to cross the start line. Two may have the same name.
- A new plan begins with one wave, "Everyone". A plan from before there were waves has that one wave too, with 0 for all the new minutes.
- The race's set-up and clearing times are whole minutes from 0 to 720, and are 0 in a new plan. A segment may have its own of either, which moves with it. Blank means the race's, and 0 means none.
- A segment stays closed between waves, however long the gap.
- A closure may begin on the day before the race, or end after race day. Such a time carries its day. In the history, "the day before" goes by the race day that the answer was for, even if the race has since moved.
- The preview shows no times while a wave or one of the race's barrier times is blank or wrong, or race day is after 2999.
- The overview's "Start" is the earliest wave's, and its paces are the fastest and the slowest of any wave. "Last street reopens" is the latest reopening, which needn't be at the finish.
- The overview and a district's screen list the waves. For each closure, a district's screen gives the runners' time, and the waves that are first in and last out. Those go by exact times, before rounding, and in an exact tie it's the wave that's listed first.
- The organizers' and officers' charts draw barrier time thinner than the runners' time, in the same colors.
- A street's length is the sum of the district's segments that have its name. One meter more than was accepted asks again. Shortening a street, splitting it or growing it back asks nobody, so long as no minute has more of it closed than was accepted.
- A street is closed from the minute that it closes, and not in the minute that it reopens. Two answers' lengths never add up, but each minute may go by another answer.
- A change of a segment's length is a change of its closures: in the preview, the mail and the history, for whether an objection stands, and for whether a screen is too old to answer from. An old objection goes by just the lengths that it was saved with.
- "Outside what was accepted" compares a closure with one acceptance. It prefers one for the same day, then one that overlaps it in time, and then one that's long enough. It gives both lengths where the street is longer, where more of it is closed at once than was accepted, or where a segment that's outside its times is also longer than all that was accepted at once then. The chart then draws none of that closure as accepted. The history gives each street's whole length as it was in each answer.
- A closure is called "another day" only if that's true of every acceptance of its street: both of its ends have moved to earlier days, or both to later ones, and it's 12 hours or more outside what was accepted. So a set-up that reaches into the day before just "closes earlier".
- Any change to a street's name asks again, even if only a capital or a space inside it differs.
- Acceptances add up, and last while a district is off the course. So a plan that goes back to closures that were accepted is agreed and published with no mail, unless an officer has taken them back.
- Visitors see each closure of the present plan that's within one that its district has accepted, in course order and at its present times. That holds while the district is asked again, or objects to a change, and they can't tell which it is. Search, "Closed at", printing and the spreadsheet treat all of those closures alike.
- The search ignores capitals and accents, and any run of spaces, of any kind, matches any other.
- A street that's new to its district waits for the answer, and so does a closure that has grown. Each of a street's segments goes by its own times, but if the street is longer than was accepted, they all wait. So do all that are closed at a minute when too much of it is. If an officer takes back what was accepted, all the district's streets go.
- A warning names each district on the course that hasn't agreed, and each of its headings is marked "More to come", even after the race. One with no closure to list has no heading. The spreadsheet ends with a row for each of those districts, which has no times.
- There's no signing up. Organizers invite the officers. An invitation lasts a week. Inviting or appointing someone who has no password yet sends a new one, which ends the old. So does a saved plan that newly asks their district: the invitation follows the request, once that has been sent.
- A district's screen shows organizers each officer's address. It marks those who have no password yet, with a button that invites them again.
- A district may have several officers, and any of them answers for it. An officer has one district. They lose it if their account is disabled, or becomes an organizer's. An answer stays with the district when its officer leaves.
- An objection stands until the district accepts, or its closures change. If they change to ones that it accepted before, it's agreed again, and otherwise it's asked again. If they come back to the very ones that it objected to, and it hasn't answered since, the objection stands again.
- An officer may object after accepting, which takes back all that the district has accepted.
- An organizer's unsaved plan stays on their device, even through a sign-out, until they save or discard it. Whenever it isn't in the form, the Plan screen shows all of it, with its waves and segments in order.
- The history gives the address beside an officer's name, in each answer, message, appointment and removal. It stays even if the invitation is deleted. Entries from before addresses were saved have none, and nor does an organizer's name.
- An officer may write without limit.
- A history is shown 50 entries at a time, newest first.
- Districts that an earlier release let have like names keep them. Saving such a name unchanged works, and any change has to make it unlike the others.
- A district can be removed only if it's off the course, has no officer and has never answered.
- Officers get one mail when their district is newly asked, and none for further changes while it's still being asked. A race that's over asks nobody. Organizers get one for each objection. A message in a history is announced to the other side. No mail has a reason or a message in it.
- When someone is appointed, each of the district's other officers who has a password gets one mail, which names the district, the newcomer and their address. An officer who has a password gets one when they're removed, disabled or promoted, and one with both names when their district's name changes, if only by a capital. Who gets these, and what they say, is settled at that moment. They're sent even if their reader has since been disabled, or has left for another district.
- A mail that asks for an answer is tried until it's sent or the answer is no longer wanted, even if the relay refuses it. An invitation, or mail about an objection, a message, a renaming or a change of officers, is given up after three days, or when it's refused.
