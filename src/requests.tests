const week: [u8] = embed "../examples/week.json"

test "the example is read, with its defaults" {
  request = read(week)
  expect request.interview("coding") == Interview { minutes: 60, panel_size: 1, stage: 1 }
  expect request.start_every_minutes == 15
  expect request.bookings.keys() == ["Jo", "Kim"]
  expect request.dates().map(date => date.day) == [11, 12, 14]
}

test "a candidate's periods are joined where they touch" {
  halves = `"2027-01-12 10:00-11:00", "2027-01-12 09:00-10:00"`
  expect read(week.replace(`"2027-01-12 09:00-11:00"`, halves)) == read(week)
}

test "a booking's sessions may be written in any order" {
  var request = read(week)
  request.bookings["Jo"].sessions.reverse()
  expect read(json.encode(request)) == read(week)
}

fn mistake_after(from: Str, to: Str) -> Text {
  _ = read(week.replace(from, to)) catch mistake { return mistake.message() }
  "no mistake"
}

test "each name has to mean one thing" {
  expect mistake_after("design", " ") == "an interview's name is blank or has control characters"
  expect mistake_after(`"Bo"`, `"ada"`) == "ada is listed twice among the interviewers"
  expect mistake_after(`"Bo"`, `" Ada"`) == " Ada is listed twice among the interviewers"
  expect mistake_after(`"Max"`, `"Lee"`) == "Lee is listed twice among the candidates"
  expect mistake_after(`"design", "security"`, `"design", "design"`)
    == "design is listed twice among the interviews of Max"
  expect mistake_after(`["security"]`, `["secrecy"]`)
    == "Cy lists secrecy, which isn't among the interviews"
  expect mistake_after(`"Jo": `, `"Joe": `)
    == "there's a booking for Joe, who isn't among the candidates"
}

test "two interviews can't have names that differ only in case or outer spaces" {
  twin = each("Coding", "coding ")
  expect mistake_after(`"design": `, "\"{twin}\": \{\"minutes\": 60}, \"design\": ")
    == "{twin} is listed twice among the interviews"
}

test "a bad value is reported with its place" {
  expect mistake_after(`"minutes": 45`, `"minutes": 0`).contains("minutes")
  expect mistake_after(`"weekly_limit": 1`, `"weekly_limit": -1`).contains("interviewers[2]")
  expect mistake_after("Tue 10:00", "Tues 10:00").contains("interviewers[0].busy[0]")
  expect mistake_after(`"Noor"`, `"No\u001bor"`).contains("candidates[4].name")
}

test "a stage is a whole number from 0 to 99" {
  for stage in ["0", "99"] {
    expect mistake_after(`"minutes": 45`, `"minutes": 45, "stage": ` + stage) == "no mistake"
  }

  for stage in ["-1", "100", "1.5", `"1"`, "null"] {
    expect mistake_after(`"minutes": 45`, `"minutes": 45, "stage": ` + stage)
      .starts_with(`"interviews.security.stage`)
  }
}

fn mistake_with(settings: Str) -> Text {
  mistake_after(`"interviews": `, settings + `, "interviews": `)
}

test "breaks need both their fields, from 1 to 1440" {
  expect mistake_with(`"breaks": {"after_minutes": 1, "minutes": 1440}`) == "no mistake"
  expect mistake_with(`"breaks": {"after_minutes": 1440, "minutes": 1}`) == "no mistake"
  fields = each(
    `{"minutes": 15}`,
    `{"after_minutes": 120}`,
    `{"after_minutes": 0, "minutes": 15}`,
    `{"after_minutes": 1441, "minutes": 15}`,
    `{"after_minutes": 120, "minutes": 0}`,
    `{"after_minutes": 120, "minutes": 1441}`,
    `{"after_minutes": 120, "minutes": 15, "room": 4}`,
    "15",
    "null",
  )

  expect mistake_with(`"breaks": ` + fields).starts_with(`"breaks`)
}

test "lunch needs both its fields, and has to fit inside its hours" {
  expect mistake_with(`"lunch": {"minutes": 1440, "within": "00:00-24:00"}`) == "no mistake"
  fields = each(
    `{"minutes": 45}`,
    `{"within": "12:00-13:30"}`,
    `{"minutes": 0, "within": "12:00-13:30"}`,
    `{"minutes": 91, "within": "12:00-13:30"}`,
    `{"minutes": 45, "within": "13:30-12:00"}`,
    `{"minutes": 45, "within": "noon"}`,
    `{"minutes": 45, "within": "12:00-13:30", "room": 4}`,
    "null",
  )

  expect mistake_with(`"lunch": ` + fields).starts_with(`"lunch`)
}

test "lunch has to be longer than a break" {
  lunch = `"lunch": {"minutes": 45, "within": "12:00-13:30"}, `
  expect mistake_with(lunch + `"breaks": {"after_minutes": 120, "minutes": 44}`) == "no mistake"
  expect mistake_with(lunch + `"breaks": {"after_minutes": 120, "minutes": 45}`)
    == "lunch.minutes must be more than breaks.minutes"
}

// Returns a name, and one way to write it in JSON.
fn each_spelling() -> (Text, Text) {
  name: Text = each("security", "system design", "a.b", `the "bar"`, "sécurité", "é".repeat(80))
  (name, json.quote(name).replace("é", each("é", `\u00e9`)))
}

test "any mistake inside an interview names that interview, in full" {
  (name, key) = each_spelling()
  fields = each(
    `{"minutes": 0}`,
    `{"minutes": "45"}`,
    `{"minutes": 45.0}`,
    `{"minutes": 45, "panel_size": 0}`,
    `{"minutes": 45, "panel_size": null}`,
    `{"minutes": 45, "minutes": 45}`,
    `{"minutes": 45, "panel": 2}`,
    `{"panel_size": 2}`,
    "45",
    "null",
    "[".repeat(200) + "]".repeat(200),
  )

  // A later interview's mistake mustn't take the blame.
  later = each("", `, "later": {}`)
  expect mistake_after(`"security": { "minutes": 45 }`, "{key}: {fields}{later}")
    .starts_with("\"interviews.{name}")
}

test "any mistake inside a booking names its candidate" {
  (name, key) = each_spelling()
  fields = each(
    `{"confirmed": true, "date": "2027-01-32", "sessions": []}`,
    `{"confirmed": true, "date": "2027-01-11"}`,
    `{"confirmed": true, "date": "2027-01-11", "sessions": null}`,
    `{"confirmed": true, "date": "2027-01-11", "sessions": [], "room": 4}`,
    `{"confirmed": true, "date": "2027-01-11", "sessions": [{"skill": "coding"}]}`,
  )

  expect mistake_after(`"Kim": `, "{key}: {fields}, \"Kim\": ").starts_with("\"bookings.{name}")
}

test "an interview or a booking that's given twice is named" {
  expect mistake_after(`"design": `, `"coding": {"minutes": 5}, "later": {}, "design": `)
    == `"interviews.coding, line 4": appears twice`
  expect mistake_after(`"Kim": `, `"Jo": `) == `"bookings.Jo, line 34": appears twice`
}

test "naming an interview leaves the rest of a message as it is, even if it has a star" {
  expect mistake_after(`"minutes": 45`, `"minutes.*": 45`)
    == `"interviews.security": line 5: "minutes.*" isn't allowed here. Did you mean minutes?`
}

test "of two lists of interviews, the name comes from the one that was read" {
  twice = `"interviews": {"first": {}}, "interviews": {"second": {}}, "others": `
  expect mistake_after(`"interviews": `, twice) == `"interviews.first.minutes, line 2": is needed`
}

// Any of these would otherwise drop a meeting or a promise without a word.
test "a misspelled field, a second booking or a missing status is refused" {
  expect mistake_after(`"busy"`, `"bussy"`).contains("bussy")
  expect mistake_after(`"Kim": `, `"Jo": `).contains("bookings")
  expect mistake_after(`"confirmed": true,`, "").contains("confirmed")
}

test "the year 0, which Python can't take, is refused wherever a date goes" {
  expect mistake_after("2027-01-14..", "0000-01-14..").contains("busy[0]")
  expect mistake_after("2027-01-12", "0000-01-12").contains("available[0]")
  expect mistake_after(`"2027-01-11"`, `"0000-01-11"`).contains("year 0")
}
