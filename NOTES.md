# Notes

## Rules that must always hold
1. A candidate gets every interview they need, on one day and with qualified interviewers, or no booking at all. The interviews never overlap, and are back to back unless the request has `breaks` or `lunch`.
2. A candidate never meets the same interviewer twice.
3. Nobody is in two interviews at once, or is given a time when they aren't free. A candidate is available for their pauses too.
4. A confirmed booking never moves, and counts toward its week's limits.
5. Nobody exceeds their weekly limit.
6. Everyone the old scheduler could book, under the same settings, is still booked.
7. Every interviewer who isn't free for a confirmed interview is pointed out, and nobody who is free.
8. A day starts on a multiple of `start_every_minutes`, unless it keeps the date and all the times of its booking in the request.
9. The fault that's given for a refused confirmed day is really in that day.
10. Every reason and obstacle under "Not booked" is true of the request and the bookings, and a failure that's shown as certain names no skill that isn't to blame.
11. Every unconfirmed day, whether new, moved or kept, has its stages in order, lowest first.
12. Every unconfirmed day has exactly the breaks and lunch that README.md describes, and no pause at its start or end.
13. A candidate never loses their times to an interviewer's absence while stand-ins are left free for them.
14. At any effort, nobody is left out whose interviews can be staffed in the old scheduler's order, at an allowed start, beside everyone else's final days.

## Other rules

### Booking
- The old scheduler first keeps each unconfirmed booking that still works, in arrival order, so those candidates may be moved but are never dropped. It takes anyone else's interviews by stage, and as listed within a stage.
- When not everyone fits, those whom the old scheduler books come first, then those who can keep their times with stand-ins, then any others who were given stand-ins, and then the rest. Each group goes in arrival order, even where leaving out one would make room for two who came later.
- A booking from the request is only revised or withdrawn if it doesn't fit beside everyone else's final days. The number of moves has no limit, and isn't always the fewest possible.
- An unconfirmed booking may start at any minute. While those times suit the candidate, the search may give them those times, with the same interviewers or others.
- Among idle interviewers, the search prefers the one with the most room left that week. It doesn't even out the old scheduler's loads for their own sake.
- The same request and effort always give the same report.

### Stand-ins
An offered day that needs stand-ins keeps its times, or gets them back in the final schedule, if rearranging just the new and rebooked days frees some, with everyone still booked. It gets the best people whom those days can spare. Days are served in arrival order, and the other offered days that keep their times are taken as they end up.
- **The best people** keep the most holders in their seats. Each seat is then served in order of time, and then as listed, with the best person who lets the later seats be filled. That's its holder, and after them the stand-in with the most room, or the first listed in a tie. A stand-in takes the same place in the panel.
- **Room** is what's left by the confirmed days, the bookings that still work and the earlier days with stand-ins. Each counts as it ends up, but one that has lost its times still counts as it was offered or first given stand-ins. In the final schedule, that only affects who is preferred: anyone whom those days leave no time or room is chosen last.
- **Nobody changes seats** to let someone else stand in, unless they can't take their own seat or the other days can't spare them for it.
- **Bookings that still work don't give way** to stand-ins. To fit one more candidate in, a day with stand-ins is only disturbed if no other way is found, and gets other interviewers before it's moved.
- **A booking gets none** if it breaks rule 11 or 12, has a panel of the wrong size or names someone twice.

### Reports
- An interviewer isn't free for a confirmed interview exactly when some minute of it is outside their working hours, or inside one of their busy times, on that date. A busy time that only touches its start or end is no clash, and candidates' availability plays no part.
- In the text, a pause is `lunch` if at least lunch's `minutes` of it lie inside `within`, and otherwise `break`.
- Three reasons for a failure go by the candidate's availability alone, once their periods that touch or overlap on one date are joined. They name no skill, and are certain.
  - "Never available for long enough" means that no period is as long as their interviews, without pauses.
  - "Available for long enough, but not from a multiple of start_every_minutes" means that one is, but rule 8 allows no day in any, even without pauses.
  - "Available for the interviews, but not with their breaks" means that rule 8 allows a day only when `breaks` and `lunch` are left out. That day may be their own booking at an odd start.
- Any other failure names several skills if it takes them together to block the day. Where either of two would block it alone, it names the one that fewer people have.
- Under a failure, each qualified interviewer gets the first obstacle that leaves them no time for the interview: their `hours` and `busy` alone, then their confirmed interviews, then their weekly limit, then other candidates. A skill's lines come in that order. Only periods as long as all the candidate's interviews, without pauses, are considered, and an obstacle doesn't say which it's about.

### Refusals
- A request is refused if it has an unknown field, a person with a skill that isn't among the interviews, a booking for an unknown candidate, an interview that someone lists twice, or two interviews, interviewers or candidates whose names differ only in case or outer spaces. Everywhere else, a name has to be spelled exactly as it's listed.
- `stage`, `breaks` and `lunch` may be left out, but like other fields may not be null.
- A bad, missing or unknown field of an interview or a booking is reported with that interview's or candidate's name. Input that isn't JSON at all gets just a line and a column.
- A refused confirmed day is blamed on its first fault. Its sessions are taken in order of start, and as listed in a tie, passing over any that the candidate doesn't need. In each, the length comes first, then the panel's size, and then each member as listed, who may be unknown or unqualified. With no such fault, if the day has each needed interview once, the first two of those that overlap are named, even if it has an extra one. Otherwise the message gives the rule that's broken.
