// Runs the command on requests that it has to refuse, and checks what it says is wrong.
import system { FakeDisk, FakeEnv, FakeLog, FakeStdout }
import ../main { only_complained, refusal_of, run_on }
import ../pauses { Breaks }
import ../requests
import ../samples { candidate, confirmed_on, day_on, interviewer, team_for }

const week: [u8] = embed "../../examples/week.json"

with Env = FakeEnv.new(),
  Fs, Disk = FakeDisk.new(),
  Log = FakeLog.new(),
  Stdout, Console = FakeStdout.new()

const in_confirmed = "interview-days: in the confirmed bookings, "

test "confirmed bookings that break a rule are refused" {
  expect run_on(week.replace(`"weekly_limit": 1`, `"weekly_limit": 0`)) == 2
  expect only_complained("in the confirmed bookings, Cy is over their weekly limit")
}

test "two confirmed days that together put someone over their weekly limit are refused" {
  var request = samples.request(
    [interviewer("Ada", "coding", weekly_limit: 1)],
    [candidate("Jo", "coding", ["11 09:00-17:00"]), candidate("Kim", "coding", ["15 09:00-17:00"])],
  )

  request.bookings["Jo"] = confirmed_on(11, ["coding 09:00-10:00 Ada"])
  request.bookings["Kim"] = confirmed_on(15, ["coding 09:00-10:00 Ada"])
  expect refusal_of(request) == in_confirmed + "Ada is over their weekly limit"
}

test "a confirmed day is refused for someone who has left" {
  var request = requests.read(week)
  request.interviewers.retain(each => each.name != "Cy")
  expect refusal_of(request)
    == in_confirmed + "Jo's security has Cy, who isn't among the interviewers"
}

test "a confirmed day is refused for someone who isn't qualified" {
  var request = requests.read(week)
  request.interviewers[3].skills = ["security"]
  expect refusal_of(request) == in_confirmed + "Jo's values has Di, who isn't qualified for it"
}

test "a panel's size is blamed before its members" {
  var request = requests.read(week)
  request.bookings["Jo"].sessions[1].panel = ["Ada"]
  expect refusal_of(request) == in_confirmed + "Jo's values has a panel of 1, not 2"
}

test "the earliest session's length is blamed first, wherever that session is listed" {
  var request = requests.read(week)
  request.interviews["security"].minutes = 60
  request.interviewers.retain(each => each.name != "Cy")
  request.bookings["Jo"].sessions[1].panel = ["Bo"]
  request.bookings["Jo"].sessions.reverse()
  expect refusal_of(request) == in_confirmed + "Jo's security lasts 45 minutes, not 60"
}

test "a session that the candidate doesn't need is passed over" {
  var request = requests.read(week)
  request.interviewers.retain(each => each.name != "Cy")
  request.candidates[0].needs = ["values"]
  expect refusal_of(request)
    == in_confirmed
      + "Jo needs each interview once, in full, back to back and with a qualified panel"
}

test "a confirmed day may not pause, if the request has neither breaks nor lunch" {
  var request = requests.read(week)
  request.interviews["values"].stage = each(1, 2)
  request.bookings["Jo"].sessions[1].time = samples.span("09:46-10:16")
  expect refusal_of(request)
    .starts_with(in_confirmed + "Jo needs each interview once, in full, back to back")
}

test "a confirmed day's sessions may not overlap, whatever pauses the request has" {
  var request = requests.read(week)
  if each(false, true) { request.breaks = Breaks { after_minutes: 120, minutes: 15 } }
  if each(false, true) { request.lunch = samples.lunch() }
  request.bookings["Jo"].sessions[1].time = samples.span(each("09:44-10:14", "09:00-09:30"))
  expect refusal_of(request) == in_confirmed + "Jo's security and values overlap"
}

test "two sessions that overlap are named in order of start, and as listed in a tie" {
  (values, names) =
    each(("09:30-10:00", "security and values"), ("09:00-09:30", "values and security"))
  var request = requests.read(week)
  request.lunch = samples.lunch()
  request.bookings["Jo"].sessions[1].time = samples.span(values)
  request.bookings["Jo"].sessions.reverse()
  expect refusal_of(request) == in_confirmed + "Jo's {names} overlap"
}

test "of three sessions that overlap, the first two are named, and a needless one is passed over" {
  var request = requests.read(week)
  request.candidates[0].needs = ["values", "coding", "security"]
  request.bookings["Jo"].sessions = day_on(11, [
    "design 08:30-09:30 Ada",
    "security 09:00-09:45 Cy",
    "coding 09:10-10:10 Ada",
    "values 09:20-09:50 Bo Di",
  ]).sessions
  expect refusal_of(request) == in_confirmed + "Jo's security and coding overlap"
}

test "an overlap with a needless session is passed over for a later one between needed sessions" {
  var request = samples.request(
    [interviewer("Ada", "coding"), interviewer("Bo", "design"), interviewer("Cy", "security")],
    [candidate("Jo", "coding security", ["11 09:00-17:00"])],
  )

  request.bookings["Jo"] =
    confirmed_on(11, ["design 09:00-10:00 Bo", "security 09:30-10:30 Cy", "coding 10:00-11:00 Ada"])
  expect refusal_of(request) == in_confirmed + "Jo's security and coding overlap"
}

test "where a day may pause, a refusal doesn't ask for it to be back to back" {
  var request = requests.read(week)
  if each(false, true) {
    request.breaks = Breaks { after_minutes: 120, minutes: 15 }
  } else {
    request.lunch = samples.lunch()
  }

  edit sessions = request.bookings["Jo"].sessions
  if each(false, true) { sessions.push(copy sessions[0]) } else { _ = sessions.pop() }
  expect refusal_of(request)
    == in_confirmed + "Jo needs each interview once, in full and with a qualified panel"
}

test "two interviewers whose names differ only in case are refused" {
  var request = team_for([candidate("Jo", "coding", ["11 09:00-17:00"])])
  request.interviewers.push(interviewer("ADA", "coding"))
  expect refusal_of(request) == "interview-days: ADA is listed twice among the interviewers"
}

test "a mistake inside an interview says which one" {
  expect run_on(week.replace(`"minutes": 45`, `"minutes": 0`)) == 2
  expect only_complained(`"interviews.security.minutes, line 5": must be 1 to 1440`)
}

test "a lunch that doesn't fit inside its hours is refused" {
  lunch = `"lunch": {"minutes": 45, "within": "12:00-12:30"}, "interviews": `
  expect run_on(week.replace(`"interviews": `, lunch)) == 2
  expect only_complained(`"lunch": minutes must fit inside within`)
}
