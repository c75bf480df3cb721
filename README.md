# Interview days

Builds candidates' interview days from scarce qualified interviewers. A day is back to back, unless the request asks for breaks or lunch.

The old Python scheduler, [legacy/old_scheduler.py](legacy/old_scheduler.py), works out free periods from calendars and books candidates first come, first served. This command calls it, finds stand-ins for interviewers who have dropped out, and then searches for a day for each candidate it left out. It tries session orders and panels together, and revises unconfirmed bookings to make room.

## Running it
Building needs Python 3.11 or later and a C compiler. Keep the folder main.foreign beside the program.

    stet build
    tmp/main examples/week.json
    tmp/main --json --effort 20 < examples/week.json

The [report](examples/week.txt) has the schedules, each interviewer's weekly load, and the scarce skill behind each failure:

    Booked 4 of 5 candidates. The old scheduler books 2.
    ...
      Max: Mon 2027-01-11 (new)
        13:00-13:45  security  Di
        13:45-14:45  design    Ada
    ...
    Not booked
      Noor: short of interviewers for security
        security, not free when the candidate is: Di
        security, at the weekly limit: Cy

A confirmed booking stays whatever the calendars say. The report ends by listing any interviewer who isn't free for one, under "Confirmed, but not free in the calendar", or `calendar_clashes` in JSON. That includes finished days, like the one in [examples/finished_day.json](examples/finished_day.json).

Each search stops after about `--effort` million steps, 2 by default. If that leaves a failure in doubt, the report says so, and a skill that it names may not be to blame. It says that a higher effort "may find a day", or if it knows that none fits, "may name fewer skills". Otherwise, no rearranging could fit that candidate in beside those who are booked, and each skill that's named is to blame. At any effort, nobody is left out whose interviews can be staffed in the old scheduler's order, at an allowed start, beside everyone else's final days.

Most of the time goes on candidates who don't fit, at about 0.1 to 0.3 seconds each. 2,000 who all fit take 3 seconds, and 2,000 of whom 150 don't take half a minute. 5,000 of whom 400 don't take over two minutes. With stages, breaks and lunch, 2,000 of whom 35 don't fit take about 10 seconds. When there are many more candidates than places, most failures may be left in doubt.

It exits with 0 if it printed a report, even one with failures, 1 if Python or the search went wrong, 2 for a bad request, a bad option or a missing main.foreign folder, and 3 if output was lost. If Python is killed or runs out of memory, it panics with 101.

## The request
It's one JSON object, like [examples/week.json](examples/week.json).

| Field | What it holds |
|-|-|
| `interviews` | For each skill, its interview's `minutes`, its `panel_size` (1 by default) and its `stage` (0 to 99, and 1 by default). |
| `interviewers` | Each one's `name`, `skills`, `weekly_limit`, working `hours` and any `busy` times. |
| `candidates` | In order of arrival, each one's `name`, the interviews in `needs`, and when they're `available`, as in `2027-01-11 09:00-13:00`. |
| `bookings` | Optional: existing days by candidate, each `confirmed` or not. To carry on from an earlier run, copy `bookings` from its JSON report. |
| `start_every_minutes` | Optional: new days start at a multiple of this after midnight, 15 by default. |
| `breaks` | Optional, as in `{"after_minutes": 120, "minutes": 15}`. Each number is from 1 to 1440. |
| `lunch` | Optional, as in `{"minutes": 45, "within": "12:00-13:30"}`. It must fit inside `within`, and be longer than a break. |

A line of `hours` or `busy` has days (`Mon-Fri`, `Mon,Wed`, `2027-01-11` or `2027-01-11..2027-01-15`) and then a time such as `09:00-17:00`. With no time, it covers the whole day.

**Take past availability out of a request.** The program doesn't know today's date, and will book a day that's gone with no warning. Leave this week's finished days in as confirmed bookings, so that they count toward the limits.

**When an interviewer has left,** keep them listed, with their skills and limit as they were, and with `hours` that end on their last day, as in `2027-01-11..2027-01-13 09:00-17:00`. A range of dates includes weekends, so give each week its own line. Every confirmed day, finished or not, is held to the request's interviewers and interviews, and one that names someone who isn't listed has the request refused:

    interview-days: in the confirmed bookings, Jo's security has Cy, who isn't among the interviewers

## Stand-ins
An unconfirmed booking may stop working only because someone is no longer listed, qualified or free, or has no room left that week. The candidate then keeps their date and times, even an odd start, with a stand-in in that person's place. Everyone else stays, and the day is `revised`.

A stand-in is qualified, free, has room that week and isn't on that day already. The one with the most room is chosen, or the first listed in a tie, unless a later seat can't do without them. Days are filled in arrival order. Time and room are what's left by the confirmed days, the bookings that still work and the earlier days with stand-ins, so standing in may cost someone their seat on a later day that needs stand-ins too.

Days that the run adds or books again give way. But everyone whom the old scheduler books stays booked, so if one of them has nowhere else to go, the day with stand-ins is moved or withdrawn. Like any unconfirmed day, it may also be moved to fit one more candidate in.

They give way in the final schedule too. A day gets its times back if rearranging just the new and rebooked days frees stand-ins for it, with everyone still booked. It keeps as many of its people as those days allow, and each other seat gets the best stand-in whom they can spare. The other offered days that keep their times are taken as they end up. If a search for a rearrangement stops at `--effort`, the day may lose its times or have other people, and the report doesn't say so.

A booking that still has a seat with no stand-in, or any other fault, is booked again or withdrawn. Confirmed days get no stand-ins.

Stand-ins add little to a run's time unless new days can't give way. When 60 of 400 interviewers left a very tight request of 2,000 candidates, with 600 of them new, the run took over three minutes instead of two. Giving way in the final schedule adds about a fifth to such a run.

## Shaping the day
- **Stages.** Lower stages come first, and within a stage any order will do.
- **Breaks.** One comes just before any interview that would take the candidate past `after_minutes` of interviews since the day began, or since their last break or lunch. No interview is split.
- **Lunch.** A day has it exactly when, with its breaks alone, it would cover all of `within`. It directly follows the first interview that ends at or after `within` opens, in place of any break there. If it would then end after `within` closes, that start and order aren't used.

There are no other pauses. The candidate has to be available for them, but they take no interviewer's time. Each has a line in the text, and is just a gap in JSON:

    10:00-11:00  design    Bo
    11:00-11:15  break
    11:15-12:15  security  Cy
    12:15-13:00  lunch
    13:00-13:45  values    Di

A candidate who only has time without them is "available for the interviews, but not with their breaks", or `no_room_for_breaks` in JSON. That's always certain, but working it out stops at `--effort`. So a day of about 15 or more interviews of different lengths may be reported as in doubt instead, with a skill that isn't to blame. A higher effort may settle it.

An unconfirmed booking that doesn't keep these rules is booked again or withdrawn. A confirmed one is exempt, and may have pauses of any length. **Keep `breaks` or `lunch` in the request while a confirmed day has a pause,** or the request is refused.

## How far to trust it
**Checked on every run.** Neither the Python nor the search is proved right. Their answers are checked against these rules, and the run stops if one is broken:
- An interviewer's free periods are exactly their working minutes that aren't busy, on each date when a candidate is available or they have a confirmed interview.
- A candidate gets every interview they need, with full, qualified panels, or no booking. The interviews never overlap, and are back to back if the request has neither `breaks` nor `lunch`.
- An unconfirmed day has its stages in order, and exactly the breaks and lunch that it should.
- No candidate meets an interviewer twice, and no interviewer is in two rooms at once.
- An unconfirmed day, pauses and all, is within the candidate's availability, and its interviews are within their interviewers' free periods.
- A day starts on a multiple of `start_every_minutes`, unless it keeps the date and times of its booking in the request.
- Confirmed bookings are just as the request has them, and no others are marked confirmed.
- Nobody exceeds a weekly limit.
- Everyone the old scheduler booked is still booked.

**Proved.**
- Those checks accept exactly the answers that keep the rules, and no report is printed unless they've passed. The rules are stated in [src/guarantees.stet](src/guarantees.stet), [src/pause_guarantees.stet](src/pause_guarantees.stet) and [src/calendar_guarantees.stet](src/calendar_guarantees.stet).
- In an unconfirmed day, two or more interviews never run back to back for more than `after_minutes`. If the day covers all of lunch's `within`, it has a pause at least as long as lunch inside those hours.
- No minute of an unconfirmed interview is outside an interviewer's working hours or inside a busy time. For confirmed ones, the report lists exactly the interviewers who have such a minute.
- The summary's numbers, each candidate's status, and each load's count and limit are true of the bookings. Every interviewer has a load for each week that has a booking.
- The report is for the input that you named, and nothing in the decoded request is lost or added.
- Python is handed the whole request to book, with every interviewer's free periods.
- A request is refused if two interviewers, two candidates or two interviews have the same name, even in another case or with outer spaces. For two interviews that are spelled exactly alike, that's only tested.
- If a refusal says that a confirmed interview has the wrong length or panel, that's true, and it's the first such fault in that day. If a confirmed day is refused in other words, none of the interviews that its candidate needs has such a fault.
- If it has no such fault, and has each needed interview once, a refusal names two of those exactly when any overlap, and they're the first two. A day is only asked to be back to back if the request has neither `breaks` nor `lunch`. Whether a refusal in any other words is right is only tested.

The proofs begin after the JSON is decoded, and end before a report or a refusal is written out as text or JSON. They take the old scheduler's count, and whom it books, on Python's word. They don't say that a good request gets a report, that the search books anyone more, that anyone keeps their times with a stand-in, or that the reasons under "Not booked" are right.

**Only tested.**
- Decoding the request, including what a calendar line's text means, putting a booking's sessions in order of time, and refusing a request that's bad in any other way, with the name of the interview or booking that has the mistake.
- That Python's bookings really are first come, first served, against a model on 4,000 small requests, half of them drawn with stages, breaks or lunch. If it booked too few, no check on a run would notice, since "everyone the old scheduler booked" means whoever Python says it did.
- That the search finds a day whenever there is one, and names the right skills when there isn't, against a scheduler that tries everything on small requests, with and without stages, breaks and lunch. On a very tight request where all 2,000 candidates could be booked, the default effort books them all and the old scheduler 1,801.
- That nobody is left out who has a day in the old scheduler's order, and that a certain failure names only skills that are to blame, against models, with searches cut as short as a few steps. That crowds of idle interviewers don't hide a day in another order is tested on drawn requests that have one, but `--effort` limits that search.
- Who is listed under "Not booked", with the reason and each interviewer's obstacle, and the order and the other weeks of the loads, against models on drawn requests. Many of those have bookings that are confirmed, or that no longer work.
- Everything about stand-ins, beyond the rules that every day is checked against: who is chosen, that other days give way, that no rearranging of the final new and rebooked days would give a day its times back or better people, and that a request which needs none is unaffected. Those are tested against models on drawn requests. That a new day is moved before one with stand-ins, to fit one more candidate in, has example tests.
- That a booking from the request is left as it was if it fits beside everyone else's final days.
- The layout of the text and the JSON, which pauses are called lunch, and the wording of refusals.
