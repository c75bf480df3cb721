# Interview days

A recruiter has to give each candidate several different interviews in one day, and only a few employees can lead some of them. This command works out those days. You tell it who can lead each interview and when everyone is free. It prints each candidate's day and each interviewer's load, and for anyone whom it can't book, it names the skill that ran short.

It replaces an old Python scheduler, [legacy/old_scheduler.py](legacy/old_scheduler.py), which books candidates first come, first served. The command runs that scheduler first. It then tries other orders, other interviewers and other times to fit more candidates in, and everyone whom the old scheduler books stays booked.

## A first run
This request is in [examples/monday.json](examples/monday.json). Three candidates can come on Monday. Only Ada can lead a design interview, and she can give just one interview a week.

```json
{
  "interviews": { "coding": { "minutes": 60 }, "design": { "minutes": 45 } },
  "interviewers": [
    { "name": "Ada", "skills": ["coding", "design"], "weekly_limit": 1,
      "hours": ["Mon-Fri 09:00-17:00"] },
    { "name": "Bo", "skills": ["coding"], "weekly_limit": 5,
      "hours": ["Mon-Fri 09:00-17:00"], "busy": ["Mon 12:00-13:00"] }
  ],
  "candidates": [
    { "name": "Jo", "needs": ["coding"], "available": ["2027-01-11 09:00-12:00"] },
    { "name": "Kim", "needs": ["coding", "design"], "available": ["2027-01-11 13:00-14:45"] },
    { "name": "Lee", "needs": ["design"], "available": ["2027-01-11 09:00-17:00"] }
  ]
}
```

Build the program, which takes Python 3.11 or later and a C compiler, and run it on that request. If you move the program, keep the folder main.foreign beside it.

```sh
stet build
tmp/main examples/monday.json
```

It prints this report.

```text
Booked 2 of 3 candidates. The old scheduler books 1.

Schedules
  Jo: Mon 2027-01-11 (new)
    09:00-10:00  coding  Bo
  Kim: Mon 2027-01-11 (new)
    13:00-14:00  coding  Bo
    14:00-14:45  design  Ada

Interviewer loads
  Week of 2027-01-11
    Ada  1 of 1
    Bo   2 of 5

Not booked
  Lee: short of interviewers for design
    design, at the weekly limit: Ada
```

The old scheduler gives Ada's one interview to Jo, who came first. The command has Bo see Jo instead, which frees Ada for Kim. That leaves nobody for Lee, and the report says why.

If you name no file, the command reads the request from standard input. With `--json` it prints the report as JSON, and with `--effort` it searches for longer. [examples/week.json](examples/week.json) is a fuller request, and [examples/week.txt](examples/week.txt) is its report.

## Writing a request
A request is one JSON object with these fields.

| Field | What it holds |
|-|-|
| `interviews` | For each skill, this gives its interview's `minutes`, its `panel_size` (1 by default) and its `stage` (0 to 99, and 1 by default). Everyone on a panel must have the skill. |
| `interviewers` | This gives each one's `name`, `skills`, `weekly_limit`, working `hours` and any `busy` times. The limit counts interviews, from Monday to Sunday. |
| `candidates` | In order of arrival, this gives each one's `name`, the interviews in their `needs`, and when they're `available`. |
| `bookings` | This is optional, and has the days that candidates were already given. |
| `start_every_minutes` | New days start at a multiple of this after midnight. It's 15 by default. |
| `breaks` | This is optional, as in `{"after_minutes": 120, "minutes": 15}`. Each number is from 1 to 1440. |
| `lunch` | This is optional, as in `{"minutes": 45, "within": "12:00-13:30"}`. Lunch must fit inside `within`, and be longer than a break. |

A line of `hours` or `busy` has days (`Mon-Fri`, `Mon,Wed`, `2027-01-11` or `2027-01-11..2027-01-15`) and then a time such as `09:00-17:00`. With no time, it covers the whole day. All times are on one local clock, with no time zones, and no day runs past midnight.

**Take past availability out of a request.** The program doesn't know today's date, and will book a day that's gone with no warning. Leave this week's finished days in as confirmed bookings, so that they count toward the limits.

### Stages, breaks and lunch
Interviews of a lower stage come first, and within a stage any order will do. A day's interviews are back to back, apart from these two kinds of pause.
- A break comes just before any interview that would take the candidate past `after_minutes` of interviews since the day began, or since their last break or lunch. No interview is split.
- A day has lunch exactly when, with its breaks alone, it would cover all of `within`. Lunch directly follows the first interview that ends at or after `within` opens, in place of any break there. If it would then end after `within` closes, that start and order aren't used.

The candidate has to be available for a pause, but it takes no interviewer's time and counts toward no limit. It has its own line in the text, and is just a gap in JSON.

## Carrying on from an earlier run
Copy `bookings` from the last JSON report into the next request, and set `confirmed` to true on each day that's settled.

### Confirmed days
A confirmed day never moves, whatever the calendars say. If one of its interviewers isn't free for it, the report lists them under "Confirmed, but not free in the calendar", or `calendar_clashes` in JSON. That includes finished days, like the one in [examples/finished_day.json](examples/finished_day.json). If confirmed days break another rule, say by putting someone over a weekly limit, the request is refused with the reason.

A confirmed day needn't keep its stages in order, and may have pauses of any length. **Keep `breaks` or `lunch` in the request while a confirmed day has a pause,** or the request is refused.

**When an interviewer has left, keep them listed,** with their skills and limit as they were, and with `hours` that end on their last day, as in `2027-01-11..2027-01-13 09:00-17:00`. A range of dates includes weekends, so give each week its own line. Every confirmed day, finished or not, is held to the request's interviewers and interviews, so the request is refused if one names someone who isn't listed.

### Unconfirmed days and stand-ins
An unconfirmed day has only been offered, so it may be changed to fit one more candidate in. The report then marks it `revised`.

An offered day may stop working only because someone is no longer listed, qualified or free, or has no room left that week. The candidate then keeps their date and times, even at an odd start, and a stand-in takes that person's seat. That day is marked `revised` too. A stand-in is qualified, free, has room that week and has no other seat on that day. Standing in may cost someone their seat on a later day that needs stand-ins too. [NOTES.md](NOTES.md) says who is chosen.

Days that the run adds or books again give way to stand-ins. But everyone whom the old scheduler books stays booked, so if one of them has nowhere else to go, the day that needed the stand-in is moved or withdrawn. A day that can't get stand-ins, or that has any other fault, is booked again or withdrawn too. Confirmed days get no stand-ins.

## When someone isn't booked
A candidate gets all of their interviews or none. Under "Not booked", the report says whether their own availability is the trouble. If it isn't, the report names the scarce skills, and what keeps each qualified interviewer away.

Each search stops after about `--effort` million steps, which is 2 by default. If that leaves a failure in doubt, the report says so, and a skill that it names may not be to blame. It says that a higher effort "may find a day" or, if it knows that none fits, "may name fewer skills". In JSON, both just have `is_certain` false. If a failure isn't in doubt, no rearranging could fit that candidate in beside those who are booked, and each skill that's named is to blame.

## Exit codes
| Code | Meaning |
|-|-|
| 0 | A report was printed, even if some candidates weren't booked. |
| 1 | Python or the search went wrong. |
| 2 | The request or an option is bad, or the folder main.foreign is missing. |
| 3 | Output was lost. |
| 101 | The program panicked, as it does if Python is killed or runs out of memory. |

## Limits
- A misspelled skill or name in an unconfirmed booking isn't refused. The booking just no longer works, so it gets a stand-in, is booked again or is withdrawn.
- A candidate may be booked with an interviewer of the same name.
- Where someone has to change seats within an offered day, that day may keep fewer of its people than it could, or list a panel in another order. That's rare.
- If a search on behalf of a stand-in stops at `--effort`, the day may lose its times or have other people, and the report doesn't say so.
- A candidate with about 15 or more interviews of different lengths, who only has time for them without their breaks, may be reported as in doubt, with a skill that isn't to blame. A higher effort may settle it.
- When there are many more candidates than places, most failures may be left in doubt.

Most of a run's time goes on candidates who don't fit, at about 0.1 to 0.3 seconds each. A request with 2,000 candidates takes about 3 seconds if they all fit, and half a minute if 150 don't. One with 5,000, of whom 400 don't fit, takes over two minutes. Stand-ins add little unless new days can't give way, but a very tight request that has lost many interviewers can take nearly twice as long.

## What is proved, and what is only tested
### Checked on every run
Neither the Python nor the search is proved right. Their answers are checked against these rules, and the run stops if one is broken.
- An interviewer's free periods are exactly their working minutes that aren't busy, on each date when a candidate is available or they have a confirmed interview.
- A candidate gets every interview they need, with full, qualified panels, or no booking. The interviews never overlap, and are back to back if the request has neither `breaks` nor `lunch`.
- An unconfirmed day has its stages in order, and exactly the breaks and lunch that it should.
- No candidate meets an interviewer twice, and no interviewer is in two rooms at once.
- An unconfirmed day, pauses and all, is within the candidate's availability, and its interviews are within their interviewers' free periods.
- A day starts on a multiple of `start_every_minutes`, unless it keeps the date and times of its booking in the request.
- Confirmed bookings are just as the request has them, and no others are marked confirmed.
- Nobody exceeds a weekly limit.
- Everyone the old scheduler booked is still booked.

### Proved
- Those checks accept exactly the answers that keep the rules, and no report is printed unless they've passed. The rules are stated in [src/guarantees.stet](src/guarantees.stet), [src/pause_guarantees.stet](src/pause_guarantees.stet) and [src/calendar_guarantees.stet](src/calendar_guarantees.stet).
- In an unconfirmed day, two or more interviews never run back to back for more than `after_minutes`. If the day covers all of lunch's `within`, it has a pause at least as long as lunch inside those hours.
- No minute of an unconfirmed interview is outside an interviewer's working hours or inside a busy time. For confirmed ones, the report lists exactly the interviewers who have such a minute.
- The summary's numbers, each candidate's status, and each load's count and limit are true of the bookings. Every interviewer has a load for each week that has a booking.
- The report is for the input that you named, and nothing in the decoded request is lost or added.
- Python is handed the whole request to book, with every interviewer's free periods.
- A request is refused if two interviewers, two candidates or two interviews have the same name, even in another case or with outer spaces. For two interviews that are spelled exactly alike, that's only tested.
- If a refusal says that a confirmed interview has the wrong length or panel, that's true, and it's the first such fault in that day. If a confirmed day is refused in other words, none of the interviews that its candidate needs has such a fault.
- If it has no such fault, and has each needed interview once, a refusal names two of those exactly when any overlap, and they're the first two. A day is only asked to be back to back if the request has neither `breaks` nor `lunch`. Whether a refusal in any other words is right is only tested.

The proofs begin after the JSON is decoded, and end before a report or a refusal is written out as text or JSON. They take the old scheduler's count, and whom it books, on Python's word. They don't say that a good request gets a report, that the search books anyone more, that anyone keeps their times with a stand-in, or that the reasons under "Not booked" are right.

### Only tested
- Reading the request is tested with examples. That covers what a calendar line's text means, putting a booking's sessions in order of time, and refusing a request that's bad in any other way, with the name of the interview or booking that has the mistake.
- Python's bookings are tested to be first come, first served, against a model on 4,000 small requests. If it booked too few, no check on a run would notice, since "everyone the old scheduler booked" means whoever Python says it did.
- The search is tested to find a day whenever there is one, and to name the right skills when there isn't, against a scheduler that tries everything on small requests. On a very tight request where all 2,000 candidates could be booked, the default effort books them all, and the old scheduler books 1,801.
- With searches cut as short as a few steps, tests show that nobody is left out who has a day in the old scheduler's order, and that a certain failure names only skills that are to blame. Other tests show that crowds of idle interviewers don't hide a day in another order, but `--effort` limits that search.
- The list under "Not booked", with each reason and each interviewer's obstacle, is tested against models on drawn requests. So are the order and the other weeks of the loads.
- Everything about stand-ins is only tested, beyond the rules that every day is checked against. Models check who is chosen, that other days give way, and that no rearranging of the final new and rebooked days would give a day its times back or better people. Examples check that a new day is moved before one with stand-ins.
- Tests on drawn requests show that a booking from the request is left as it was if it fits beside everyone else's final days.
- The layout of the text and the JSON, which pauses are called lunch, and the wording of refusals are tested too.
