# Reviews

## 2027-01-08, at 33c137a
Three bugs, and six things for the owner to decide.

**Tried,** on the built program:
- 11,000 small drawn requests, most with a booking that needs stand-ins, against a new scheduler that tries everything (56 were too large for it to finish). No run failed, and nobody who was certainly left out could have been booked.
- Up to 5,000 candidates, with every interviewer replaced, with 1,000 stand-ins wanted by new days, and with a year of calendars. The slowest took about 40 seconds. 2,000 who all fit take 30 seconds with a year of busy times.
- Reports fed back in, odd names and panels, malformed bookings, the first and last dates, input that's empty, doubled or cut short, a full disk, and running through a link. Nothing was wrong.

### Bug 1: a candidate loses their date to a new day that could give way
```json
{"interviews": {"coding": {"minutes": 60}, "design": {"minutes": 60}, "security": {"minutes": 60}},
 "interviewers": [
  {"name": "Bo", "skills": ["coding"], "weekly_limit": 5, "hours": ["Mon-Fri 09:00-17:00"]},
  {"name": "Cy", "skills": ["design"], "weekly_limit": 5, "hours": ["Mon-Fri 09:00-17:00"]},
  {"name": "Di", "skills": ["security"], "weekly_limit": 5, "hours": ["Mon 10:00-11:00"]}],
 "candidates": [
  {"name": "Jo", "needs": ["coding"], "available": ["2027-01-11 09:00-11:00"]},
  {"name": "Lee", "needs": ["coding", "design"], "available": ["2027-01-11 10:00-12:00", "2027-01-12 09:00-11:00"]},
  {"name": "Kim", "needs": ["coding"], "available": ["2027-01-11 09:00-10:00", "2027-01-13 09:00-10:00"]},
  {"name": "Max", "needs": ["design", "security"], "available": ["2027-01-11 10:00-12:00"]}],
 "bookings": {
  "Lee": {"confirmed": false, "date": "2027-01-11", "sessions": [
   {"skill": "coding", "time": "10:00-11:00", "panel": ["Ada"]},
   {"skill": "design", "time": "11:00-12:00", "panel": ["Cy"]}]},
  "Kim": {"confirmed": false, "date": "2027-01-11", "sessions": [
   {"skill": "coding", "time": "09:00-10:00", "panel": ["Ada"]}]}}}
```
- **Right answer:** Kim keeps Monday 09:00, with Bo standing in for Ada, and Jo's new day is at 10:00. Lee goes to Tuesday to fit Max in. The ticket says that "days that this run adds or books again give way", and that nobody loses their times while a stand-in is left free. README.md's exceptions don't apply: Jo has somewhere else to go, and moving Kim fits nobody in. Given those four days as bookings, the program keeps them all.
- **What it did:** it moved Kim to Wednesday, gave Jo Monday 09:00 with Bo, and left Bo idle at 10:00. `--effort 100` does the same. Nine drawn requests also cost a day its times when it could have kept them, with the same candidates booked.

### Bug 2: a failure blames a skill that isn't short, and shows no doubt
```json
{"interviews": {"coding": {"minutes": 60}, "intro": {"minutes": 30}, "values": {"minutes": 60, "panel_size": 2}},
 "start_every_minutes": 30,
 "interviewers": [
  {"name": "Ada", "skills": ["coding"], "weekly_limit": 2, "hours": ["Mon 09:00-13:00"]},
  {"name": "Bo", "skills": ["values"], "weekly_limit": 3, "hours": ["Mon 09:00-10:30"]},
  {"name": "Cy", "skills": ["values", "coding"], "weekly_limit": 3, "hours": ["Mon 11:00-13:00"]},
  {"name": "Di", "skills": ["values"], "weekly_limit": 1, "hours": ["Mon 09:00-13:00"]},
  {"name": "Ed", "skills": ["coding", "values"], "weekly_limit": 3, "hours": ["Mon 11:00-13:00"]},
  {"name": "Flo", "skills": ["intro"], "weekly_limit": 9, "hours": ["Mon"]},
  {"name": "Gus", "skills": ["values"], "weekly_limit": 1, "hours": ["Mon 09:00-10:00", "Mon 11:00-13:00"]}],
 "candidates": [
  {"name": "Jo", "needs": ["values", "coding"], "available": ["2027-01-11 10:30-13:30"]},
  {"name": "Kim", "needs": ["values"], "available": ["2027-01-11 10:00-12:30"]},
  {"name": "Lee", "needs": ["coding", "values"], "available": ["2027-01-11 09:00-11:00"]},
  {"name": "Max", "needs": ["coding"], "available": ["2027-01-11 10:00-13:00"]},
  {"name": "Noor", "needs": ["intro", "coding"], "available": ["2027-01-11 10:30-12:30"]}]}
```
- **Right answer:** "Noor: short of interviewers for coding", or else a warning that the search stopped early. Flo is free all day, and nobody else needs an intro. NOTES.md has a failure name several skills only if it takes them together to block the day, and README.md allows a wrong skill only where the report says that it's in doubt.
- **What it did:** it printed "Noor: short of interviewers for intro and coding together" with no warning, and `is_certain` is true in JSON. `--effort 10` names coding alone. Drawn requests of seven candidates or fewer had a needless skill in a certain failure 38 times.

### Bug 3: when the best stand-in is needed elsewhere, the next best isn't chosen
```json
{"interviews": {"coding": {"minutes": 60}, "design": {"minutes": 60}},
 "interviewers": [
  {"name": "Bo", "skills": ["coding", "design"], "weekly_limit": 9, "hours": ["Mon-Fri 09:00-17:00"]},
  {"name": "Cy", "skills": ["coding"], "weekly_limit": 5, "hours": ["Mon-Fri 09:00-17:00"]},
  {"name": "Di", "skills": ["coding"], "weekly_limit": 5, "hours": ["Mon-Fri 09:00-17:00"]},
  {"name": "Ed", "skills": ["coding"], "weekly_limit": 5, "hours": ["Mon-Fri 09:00-17:00"]}],
 "candidates": [
  {"name": "Kim", "needs": ["coding"], "available": ["2027-01-11 09:00-17:00"]},
  {"name": "Jo", "needs": ["design"], "available": ["2027-01-11 14:00-15:00"]}],
 "bookings": {"Kim": {"confirmed": false, "date": "2027-01-11", "sessions": [
  {"skill": "coding", "time": "14:00-15:00", "panel": ["Ada"]}]}}}
```
- **Right answer:** Cy stands in for Ada. Jo can't do without Bo, and Cy, Di and Ed tie. The ticket, README.md and NOTES.md all choose the first listed in a tie.
- **What it did:** it chose Ed.
- **"The most room" is missed too.** Take Ed out, give Cy a limit of 3 and Di a limit of 2, and add two candidates who need coding on `2027-01-12 09:00-17:00`. New days don't count against a stand-in's room, so Cy has the most, but Di is chosen.

### For the owner to decide
README.md or NOTES.md allows each of these, but each could hurt someone.
1. **Should the report say when `--effort` cost a candidate their times?** It doesn't. In a very tight request of 400 candidates, with 280 offered days and 5 of 80 interviewers gone, 107 lost their times by default, and 89 with `--effort 20`. Both runs booked 380.
2. **Should a stand-in be taken from a later offered day?** Kim (coding at 09:00) and Lee (design at 09:00 with Bo, then coding) both lose Ada. Bo has the most room, so he stands in for Kim, and Lee loses 09:00, since only Bo does design. Cy and Di were idle, and could have let both keep their times.
3. **Should an offered day be withdrawn for someone who came later and has no offer?** Kim can only come at 09:10-10:10, was offered that, and loses Ada. Bo could stand in, but the old scheduler gives him to Jo at 09:00, so Kim is withdrawn. This is the first open question in NOTES.md.
4. **Should a booking that still works get the care that a day with stand-ins does?** In 21 drawn requests, one was given other times to fit a candidate in, when all of them could have stayed. In 5, one was moved, once to another date, although the final days left people free to take it at its own times.
5. **Should the report tell a swapped name from a new time?** Both are `revised`, so a recruiter has to compare it with the request to see whom to ask about another day.
6. **Should past dates be refused?** A candidate who was available on 2027-01-04 and 2027-01-12 was booked on the 4th, four days ago, with no warning.

A day of 15 interviews with no room for its breaks was reported as short of interviewers, and in doubt. The owner has already allowed that.
