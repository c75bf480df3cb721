# Notes

## Open questions
- **What if confirmed bookings break a rule themselves,** say by putting someone over a weekly limit? They can't move and the rule can't bend, so the request is refused with the reason. Calendars are the exception: a confirmed interview is often in the calendar already, so the booking stays.
- **Is a panel one interview's staff, or the whole day's?** Both work. An interview needs one interviewer unless it asks for more, and everyone on it must have its skill.
- **What does a weekly limit count?** Interviews, not hours, from Monday to Sunday. Confirmed ones count.
- **Who wins when not everyone fits?** Those whom the old scheduler books, and then the rest in arrival order, even where leaving out one would make room for two who came later.

## Rules that must always hold
1. A candidate gets every interview they need, back to back on one day and with qualified interviewers, or no booking at all.
2. A candidate never meets the same interviewer twice.
3. Nobody is in two interviews at once, or is given a time when they aren't free.
4. A confirmed booking never moves.
5. Nobody exceeds their weekly limit.
6. Everyone the old scheduler could book is still booked.
