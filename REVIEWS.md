# Reviews
Of the bugs below, only the panic when Python dies is still open. The owner has settled the questions, and NOTES.md has the answers.

## 2027-01-08, at e0618b5
Three more bugs, and four more things for the owner to decide. The code hasn't changed since the review below, so its bugs are still open too.

**Tried,** on the built program:
- 18,000 small drawn requests with stages, breaks, lunch, confirmed days, odd starts and the turn of a week or a year, against a new scheduler that tries everything (30 were too large for it to finish). No day, reason or obstacle was wrong, and nobody who was left out could have been booked. Those that need no stand-in got the same report as from 5ce93c6, before stand-ins.
- 20,000 more, to see who keeps their seat when a day with stand-ins meets a new one. Besides bug 1 here, 22 such days lost their times where rearranging the new days would have done, as in the earlier review's first bug.
- 5,000 lone candidates with up to nine interviews, panels of up to eight and calendars full of meetings.
- Eight fortnights of five runs each, with arrivals, confirmations and absences between runs. Up to 1,000 candidates who are free for a month, up to 300 who are free for a quarter, and starts at any minute. The slowest took 105 seconds, with 294 left out.
- An empty or misleading environment, Python files in the working folder, closed streams, a file saved on Windows, 24 runs at once, and killing either process during a run.

### Bug 1: someone who could stay on a day with a stand-in loses their seat to a new day
```json
{"interviews": {"values": {"minutes": 60, "panel_size": 2}, "design": {"minutes": 60}},
 "interviewers": [
  {"name": "Cy", "skills": ["values", "design"], "weekly_limit": 5, "hours": ["Mon-Fri 09:00-17:00"]},
  {"name": "Bo", "skills": ["values", "design"], "weekly_limit": 5, "hours": ["Mon-Fri 09:00-17:00"]},
  {"name": "Di", "skills": ["values"], "weekly_limit": 5, "hours": ["Mon-Fri 09:00-17:00"]}],
 "candidates": [
  {"name": "Kim", "needs": ["values"], "available": ["2027-01-11 09:00-17:00"]},
  {"name": "Jo", "needs": ["design"], "available": ["2027-01-11 14:00-15:00"]}],
 "bookings": {"Kim": {"confirmed": false, "date": "2027-01-11", "sessions": [
  {"skill": "values", "time": "14:00-15:00", "panel": ["Ada", "Bo"]}]}}}
```
- **Right answer:** Kim has Di and Bo, and Jo has Cy. Only Ada has gone. The ticket says that "everyone else on the day stays", and that new days give way "by going to other times or interviewers". Jo needs Cy or Bo, so the best stand-in has to yield, as it already does when a new day can't do without them. The old scheduler books both candidates, so no change here fits one more in.
- **What it did:** Kim has Cy and Di, and Bo is taken off for Jo's new day. So both names change where one would do. `--effort 100` does the same, but listing Bo before Cy gives the right answer.
- Five drawn requests did this with nobody more booked than by the old scheduler. In 53 other days, a seat was lost as more were fitted in, although rearranging just the new days and that day's stand-ins would have done.

### Bug 2: a lone candidate with an easy day is left out, and more interviewers make it worse
This prints the request. Every calendar is empty, except that all the coders but Ada are away that day.
```python
import json, sys
def person(name, skills, limit=5, busy=[]):
    return {"name": name, "skills": skills, "weekly_limit": limit, "hours": ["Mon-Fri 09:00-17:00"], "busy": busy}
size, needs = int(sys.argv[1]), ["design", *sys.argv[2:], "values", "coding"]
staff = [person("Ada", ["design", "coding"], limit=6), person("Bo", ["design"])]
for skill in needs[1:]:
    staff += [person(f"{skill}{n}", [skill], busy=["2027-01-11"] * (skill == "coding")) for n in range(size)]
print(json.dumps({
    "interviews": {skill: {"minutes": 60, "panel_size": 1 + (skill == "values")} for skill in needs},
    "interviewers": staff,
    "candidates": [{"name": "Kim", "needs": needs, "available": ["2027-01-11 09:00-17:00"]}]}))
```
- **Right answer:** with the arguments `15 security manager`, Kim is booked, with Bo for design and Ada for coding. Any order and anyone for the other seats will do, and there's nobody to move. This is just the first-come mistake that SPEC.md has the search undo. README.md lets a search stop in doubt, but no owner would accept that here.
- **What it did:** "Booked 0 of 1 candidate", and "Kim: short of interviewers for design, security, manager, values and coding together", with the warning that the search stopped early. With 12 people for each skill, or with Ada's limit *lowered* to 5, Kim is booked.
- **A higher effort soon stops helping.** `30 security manager` fails at `--effort 20`, and `50 security manager` at `--effort 200`. `60 security manager research` still fails after 100 seconds at `--effort 30000`, although with Ada's limit at 5 it takes a tenth of a second.
- It isn't only this shape. Of 2,000 drawn lone candidates who each had a day, 88 were left out in doubt. They had six to nine interviews, with panels of up to four.

### Bug 3: if Python dies, the program panics with an exit code that README.md doesn't have
- **Input:** `crowded(3000, 400, 4)` from test/make_request.py. Kill the program's Python process with signal 9 a second into the run, as a machine that's short of memory would. Or else run it with `STET_FOREIGN_MB=40`.
- **Right answer:** exit 1 and "the old scheduler failed", since README.md gives "1 if Python or the search went wrong".
- **What it did:** exit 101, with "Panic at std/foreign.stet:193" and a stack trace. It printed no report, so the harm is small.

### For the owner to decide
1. **Should a slip of the pen in an unconfirmed booking be refused?** Kim is offered coding at 14:00 with Ada. If the booking spells it `codng`, Kim is moved to 09:00. If it spells her `ada`, and Bo has more room, he replaces her although she's free. Either way the report just says `revised`. NOTES.md refuses a request with "an unknown field or skill", but also books again any booking that no longer works.
2. **Should a candidate be allowed an interviewer's name?** An employee who applies for another job is booked to interview herself, with no warning: rename Lee to Ada in examples/week.json.
3. **Should there be a limit on how many offered days are moved?** In one run of an ordinary fortnight, with 200 candidates and 80 interviewers, 39 of the 69 offers that still worked got other times, 12 of them on another date, to book 14 more than the old scheduler. The summary gives the gain, but not that cost.
4. **Should a refusal still ask for a day that's "back to back" when pauses are allowed?** Add `lunch` to examples/week.json, and move Jo's confirmed values to 09:30-10:00. The message says that Jo needs each interview "back to back", and not that two of them overlap.

## 2027-01-08, at 33c137a
Three bugs, and six things for the owner to decide.

**Tried,** on the built program:
- 11,000 small drawn requests, most with a booking that needs stand-ins, against a new scheduler that tries everything (56 were too large for it to finish). No run failed, and nobody who was certainly left out could have been booked.
- Up to 5,000 candidates, with every interviewer replaced, with 1,000 stand-ins wanted by new days, and with a year of calendars. The slowest took about 40 seconds. 2,000 who all fit take 30 seconds with a year of busy times.
- Reports fed back in, odd names and panels, malformed bookings, the first and last dates, input that's empty, doubled or cut short, a full disk, and running through a link. Nothing was wrong.

### Bug 1: a candidate loses their date to a new day that could give way
```json
{"interviews": {"coding": {"minutes": 60}, "design": {"minutes": 60}, "security": {"minutes": 60}},
 "interviewers": [
  {"name": "Bo", "skills": ["coding"], "weekly_limit": 5, "hours": ["Mon-Fri 09:00-17:00"]},
  {"name": "Cy", "skills": ["design"], "weekly_limit": 5, "hours": ["Mon-Fri 09:00-17:00"]},
  {"name": "Di", "skills": ["security"], "weekly_limit": 5, "hours": ["Mon 10:00-11:00"]}],
 "candidates": [
  {"name": "Jo", "needs": ["coding"], "available": ["2027-01-11 09:00-11:00"]},
  {"name": "Lee", "needs": ["coding", "design"], "available": ["2027-01-11 10:00-12:00", "2027-01-12 09:00-11:00"]},
  {"name": "Kim", "needs": ["coding"], "available": ["2027-01-11 09:00-10:00", "2027-01-13 09:00-10:00"]},
  {"name": "Max", "needs": ["design", "security"], "available": ["2027-01-11 10:00-12:00"]}],
 "bookings": {
  "Lee": {"confirmed": false, "date": "2027-01-11", "sessions": [
   {"skill": "coding", "time": "10:00-11:00", "panel": ["Ada"]},
   {"skill": "design", "time": "11:00-12:00", "panel": ["Cy"]}]},
  "Kim": {"confirmed": false, "date": "2027-01-11", "sessions": [
   {"skill": "coding", "time": "09:00-10:00", "panel": ["Ada"]}]}}}
```
- **Right answer:** Kim keeps Monday 09:00, with Bo standing in for Ada, and Jo's new day is at 10:00. Lee goes to Tuesday to fit Max in. The ticket says that "days that this run adds or books again give way", and that nobody loses their times while a stand-in is left free. README.md's exceptions don't apply: Jo has somewhere else to go, and moving Kim fits nobody in. Given those four days as bookings, the program keeps them all.
- **What it did:** it moved Kim to Wednesday, gave Jo Monday 09:00 with Bo, and left Bo idle at 10:00. `--effort 100` does the same. Nine drawn requests also cost a day its times when it could have kept them, with the same candidates booked.

### Bug 2: a failure blames a skill that isn't short, and shows no doubt
```json
{"interviews": {"coding": {"minutes": 60}, "intro": {"minutes": 30}, "values": {"minutes": 60, "panel_size": 2}},
 "start_every_minutes": 30,
 "interviewers": [
  {"name": "Ada", "skills": ["coding"], "weekly_limit": 2, "hours": ["Mon 09:00-13:00"]},
  {"name": "Bo", "skills": ["values"], "weekly_limit": 3, "hours": ["Mon 09:00-10:30"]},
  {"name": "Cy", "skills": ["values", "coding"], "weekly_limit": 3, "hours": ["Mon 11:00-13:00"]},
  {"name": "Di", "skills": ["values"], "weekly_limit": 1, "hours": ["Mon 09:00-13:00"]},
  {"name": "Ed", "skills": ["coding", "values"], "weekly_limit": 3, "hours": ["Mon 11:00-13:00"]},
  {"name": "Flo", "skills": ["intro"], "weekly_limit": 9, "hours": ["Mon"]},
  {"name": "Gus", "skills": ["values"], "weekly_limit": 1, "hours": ["Mon 09:00-10:00", "Mon 11:00-13:00"]}],
 "candidates": [
  {"name": "Jo", "needs": ["values", "coding"], "available": ["2027-01-11 10:30-13:30"]},
  {"name": "Kim", "needs": ["values"], "available": ["2027-01-11 10:00-12:30"]},
  {"name": "Lee", "needs": ["coding", "values"], "available": ["2027-01-11 09:00-11:00"]},
  {"name": "Max", "needs": ["coding"], "available": ["2027-01-11 10:00-13:00"]},
  {"name": "Noor", "needs": ["intro", "coding"], "available": ["2027-01-11 10:30-12:30"]}]}
```
- **Right answer:** "Noor: short of interviewers for coding", or else a warning that the search stopped early. Flo is free all day, and nobody else needs an intro. NOTES.md has a failure name several skills only if it takes them together to block the day, and README.md allows a wrong skill only where the report says that it's in doubt.
- **What it did:** it printed "Noor: short of interviewers for intro and coding together" with no warning, and `is_certain` is true in JSON. `--effort 10` names coding alone. Drawn requests of seven candidates or fewer had a needless skill in a certain failure 38 times.

### Bug 3: when the best stand-in is needed elsewhere, the next best isn't chosen
```json
{"interviews": {"coding": {"minutes": 60}, "design": {"minutes": 60}},
 "interviewers": [
  {"name": "Bo", "skills": ["coding", "design"], "weekly_limit": 9, "hours": ["Mon-Fri 09:00-17:00"]},
  {"name": "Cy", "skills": ["coding"], "weekly_limit": 5, "hours": ["Mon-Fri 09:00-17:00"]},
  {"name": "Di", "skills": ["coding"], "weekly_limit": 5, "hours": ["Mon-Fri 09:00-17:00"]},
  {"name": "Ed", "skills": ["coding"], "weekly_limit": 5, "hours": ["Mon-Fri 09:00-17:00"]}],
 "candidates": [
  {"name": "Kim", "needs": ["coding"], "available": ["2027-01-11 09:00-17:00"]},
  {"name": "Jo", "needs": ["design"], "available": ["2027-01-11 14:00-15:00"]}],
 "bookings": {"Kim": {"confirmed": false, "date": "2027-01-11", "sessions": [
  {"skill": "coding", "time": "14:00-15:00", "panel": ["Ada"]}]}}}
```
- **Right answer:** Cy stands in for Ada. Jo can't do without Bo, and Cy, Di and Ed tie. The ticket, README.md and NOTES.md all choose the first listed in a tie.
- **What it did:** it chose Ed.
- **"The most room" is missed too.** Take Ed out, give Cy a limit of 3 and Di a limit of 2, and add two candidates who need coding on `2027-01-12 09:00-17:00`. New days don't count against a stand-in's room, so Cy has the most, but Di is chosen.

### For the owner to decide
README.md or NOTES.md allows each of these, but each could hurt someone.
1. **Should the report say when `--effort` cost a candidate their times?** It doesn't. In a very tight request of 400 candidates, with 280 offered days and 5 of 80 interviewers gone, 107 lost their times by default, and 89 with `--effort 20`. Both runs booked 380.
2. **Should a stand-in be taken from a later offered day?** Kim (coding at 09:00) and Lee (design at 09:00 with Bo, then coding) both lose Ada. Bo has the most room, so he stands in for Kim, and Lee loses 09:00, since only Bo does design. Cy and Di were idle, and could have let both keep their times.
3. **Should an offered day be withdrawn for someone who came later and has no offer?** Kim can only come at 09:10-10:10, was offered that, and loses Ada. Bo could stand in, but the old scheduler gives him to Jo at 09:00, so Kim is withdrawn. This is the first open question in NOTES.md.
4. **Should a booking that still works get the care that a day with stand-ins does?** In 21 drawn requests, one was given other times to fit a candidate in, when all of them could have stayed. In 5, one was moved, once to another date, although the final days left people free to take it at its own times.
5. **Should the report tell a swapped name from a new time?** Both are `revised`, so a recruiter has to compare it with the request to see whom to ask about another day.
6. **Should past dates be refused?** A candidate who was available on 2027-01-04 and 2027-01-12 was booked on the 4th, four days ago, with no warning.

A day of 15 interviews with no room for its breaks was reported as short of interviewers, and in doubt. The owner has already allowed that.
