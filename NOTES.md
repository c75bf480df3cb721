# Notes

## Open questions
- **Does an offered day that has lost its times still count against a stand-in's room?** It does, as it was offered or first given stand-ins, since that's "the usual rule". In the final schedule, that only affects who is preferred, and never who is able.
- **Is an overlap named in a confirmed day that also has an interview its candidate doesn't need?** It is, if it's between two that they need. The extra one is passed over, as it is for other faults.

## Rules that must always hold
1. A candidate gets every interview they need, on one day and with qualified interviewers, or no booking at all. The interviews never overlap, and are back to back unless the request has `breaks` or `lunch`.
2. A candidate never meets the same interviewer twice.
3. Nobody is in two interviews at once, or is given a time when they aren't free. A candidate is available for their pauses too.
4. A confirmed booking never moves, and counts toward its week's limits.
5. Nobody exceeds their weekly limit.
6. Everyone the old scheduler could book, under the same settings, is still booked.
7. Every interviewer who isn't free for a confirmed interview is pointed out, and nobody who is free.
8. A day starts on a multiple of `start_every_minutes`, unless it keeps the date and all the times of its booking in the request.
9. The fault that's given for a refused confirmed day is really in that day.
10. Every reason and obstacle under "Not booked" is true of the request and the bookings.
11. Every unconfirmed day, whether new, moved or kept, has its stages in order, lowest first.
12. Every unconfirmed day has exactly these pauses, and none at its start or end:
    - A break just before any interview that would take the candidate past `after_minutes` of interviews since the day began, or since their last pause.
    - Lunch, exactly when the day with its breaks alone would cover all of `within`. It directly follows the first interview that ends at or after `within` opens, in place of any break there, and is over by the time `within` closes.
13. A candidate never loses their times to an interviewer's absence while stand-ins are left free for them.
14. Stand-ins change nothing in a request with no booking that needs one.
15. At any effort, nobody is left out whose interviews can be staffed in the old scheduler's order, at an allowed start, beside everyone else's final days.
16. A failure that's shown as certain names no skill that isn't to blame.

## Other rules
- If confirmed bookings themselves break a rule, say by putting someone over a weekly limit, the request is refused with the reason. Calendars are the exception: a confirmed interview is often in the calendar already, so the booking stays.
- A refused confirmed day is blamed on its first fault. Its sessions are taken in order of start, and as listed in a tie, passing over any that the candidate doesn't need. In each, the length comes first, then the panel's size, and then each member as listed, who may be unknown or unqualified. With no such fault, if the day has each needed interview once, the first two of those that overlap are named. Otherwise the message gives the rule that's broken, and only asks for "back to back" if the request has neither `breaks` nor `lunch`.
- An interviewer isn't free for a confirmed interview exactly when some minute of it is outside their working hours, or inside one of their busy times, on that date. A busy time that only touches its start or end is no clash, and candidates' availability plays no part.
- A panel is one interview's staff. An interview needs one interviewer unless it asks for more, and everyone on it must have its skill.
- A weekly limit counts interviews, not hours, from Monday to Sunday.
- When not everyone fits, those whom the old scheduler books come first, then those who can keep their times with stand-ins, then any others who were given stand-ins, and then the rest. Each group goes in arrival order, even where leaving out one would make room for two who came later.
- All times are on one local clock, with no time zones, and no day runs past midnight.
- A confirmed day is exempt from rules 11 and 12. If the request has `breaks` or `lunch`, its pauses may have any length.
- A pause takes no interviewer's time, and counts toward no limit.
- In the text, a pause is `lunch` if at least lunch's `minutes` of it lie inside `within`, and otherwise `break`.
- The old scheduler takes a candidate's interviews by stage, and as listed within a stage.
- The old scheduler keeps each unconfirmed booking that still works, in arrival order, before it books anyone else. So those candidates may be moved, but are never dropped.
- An unconfirmed booking may start at any minute. While those times suit the candidate, the search may give them those times, with the same interviewers or others.
- An unconfirmed booking needs stand-ins if it stops working only because people can't take their seats: they aren't listed, qualified or free, or have no room that week. It keeps its date, its times and everyone else, and is `revised`. Confirmed days get none.
- A stand-in is qualified, free, has room that week and has no other seat in that day, though they may have lost one. The one with the most room is chosen, or the first listed in a tie, and takes the same place in the panel. Days are filled in arrival order, and seats in order of time, and then as listed. "The most room" gives way to a later seat's only stand-in.
- When stand-ins are chosen, time and room are what's left by the confirmed days, the bookings that still work, and the earlier days that have stand-ins, even if one of those is later moved. Those that keep their times count as they end up. Anyone whom only the final days leave free is chosen last.
- Someone whom the old scheduler books outranks a stand-in. The day that needed the stand-in is then moved, or withdrawn if the old scheduler doesn't book it and nothing fits both.
- Days that a run adds or books again give way to stand-ins, but bookings that still work don't. To fit one more candidate in, a day with stand-ins gets other interviewers if that's enough, and otherwise may be moved.
- In the final schedule, a booking that needs stand-ins gets its times back if rearranging just the new and rebooked days frees some, with everyone still booked. It keeps as many people in their seats as those days allow, and each other seat gets the best stand-in whom they can spare. In a tie, the earlier seat is served first. Other offered days that keep their times are taken as they end up, and `--effort` limits the search for each day.
- Nobody changes seats in an offered day to let someone else stand in, unless the other days can't spare them for their own.
- Any other unconfirmed booking that no longer works is booked again, or else reported as withdrawn. That includes one that breaks rule 11 or 12, has a panel of the wrong size, or names someone twice.
- A misspelled skill or interviewer in an unconfirmed booking isn't refused. The booking just no longer works.
- A candidate may have an interviewer's name, and may then be booked with that interviewer.
- A booking from the request is only revised or withdrawn if it doesn't fit beside everyone else's final days. The number of moves has no limit, and isn't always the fewest possible.
- Among idle interviewers, the search prefers the one with the most room left that week. It doesn't even out the old scheduler's loads for their own sake.
- A candidate is "never available for long enough" if no period is as long as their whole day, once those on one date that touch or overlap are joined. If one is, but rule 8 allows no day in any, they're "available for long enough, but not from a multiple of start_every_minutes". Neither names a skill, and both are certain.
- A candidate is "available for the interviews, but not with their breaks" if rule 8 allows them a day only when `breaks` and `lunch` are left out, interviewers aside. That day may be their own booking at an odd start. This names no skill and is certain, but a very long day may get a failure that's in doubt instead. The two reasons above go by the length of the interviews alone.
- A failure names several skills if it takes them together to block the day. Where either of two would block it alone, it names the one that fewer people have.
- A failure in doubt says that a higher effort "may name fewer skills" if no day fits for certain, and otherwise that it "may find a day". In JSON, both just have `is_certain` false.
- Under a failure, each qualified interviewer gets the first obstacle that leaves them no time for the interview: their `hours` and `busy` alone, then their confirmed interviews, then their weekly limit, then other candidates. A skill's lines come in that order. Only periods as long as all the candidate's interviews, without pauses, are considered, and an obstacle doesn't say which it's about.
- A request is refused if it has an unknown field or skill, a booking for an unknown candidate, an interview that someone lists twice, or two interviews, interviewers or candidates whose names differ only in case or outer spaces. Everywhere else, a name has to be spelled exactly as it's listed.
- `stage`, `breaks` and `lunch` may be left out, but like other fields may not be null.
- A bad, missing or unknown field of an interview or a booking is reported with that interview's or candidate's name. Input that isn't JSON at all gets just a line and a column.
- The same request and effort always give the same report.
