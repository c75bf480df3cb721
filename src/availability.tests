import ./pauses { Breaks }
import ./planner
import ./requests { Request }
import ./samples
import ./shortages

// Kim needs interviews of these lengths, with a break after two hours. Nobody can lead them.
fn request_for(lengths: [Int], period: Str) -> Request {
  skills = List.filled_by(lengths.size, at => "s{at}")
  var request = samples.request([], [samples.candidate("Kim", skills.join(" "), ["11 {period}"])])
  for at, skill in skills { request.interviews[skill].minutes = lengths[at] }
  request.breaks = Breaks { after_minutes: 120, minutes: 15 }
  request
}

fn fit_of(request: Request, steps: Int = 2_000_000) -> Fit {
  (board, visit) = samples.board_and_latecomer(request, steps)
  board.availability_of(visit).fit
}

const pauses_dont_fit: Fit = :ruled_out(:no_time_for_pauses)

test "another order may need fewer breaks, if the stages allow it" {
  var request = request_for([90, 90, 30, 30], "09:00-13:15")
  expect fit_of(request) == :fits
  for skill in ["s2", "s3"] { request.interviews[skill].stage = 2 }
  expect fit_of(request) == pauses_dont_fit
}

// These take 9 hours and 18 minutes. No three fit in two hours, so they need five pauses.
const twelve_lengths: List<Int> = List.filled_by(12, at => 41 + at)

test "twelve interviews of different lengths are settled to the minute" {
  expect fit_of(request_for(twelve_lengths, "08:00-18:33")) == :fits
  expect fit_of(request_for(twelve_lengths, "08:00-18:32")) == pauses_dont_fit
}

// From 08:30, lunch can take the place of the second break. From 08:00, it has to follow the fifth
// interview, and so is a sixth pause.
test "twelve interviews of different lengths, with lunch, are settled to the minute" {
  (period, fit) = each(
    ("08:30-19:33", Fit.fits),
    ("08:30-19:32", pauses_dont_fit),
    ("08:00-19:18", Fit.fits),
    ("08:00-19:17", pauses_dont_fit),
  )

  expect fit_of(Request { ..request_for(twelve_lengths, period), lunch: samples.lunch() }) == fit
}

test "if the steps run out, breaks aren't blamed, and the failure is left in doubt" {
  request = request_for(twelve_lengths, "08:00-18:32")
  expect fit_of(request, steps: 100) == :in_doubt
  expect planner.plan(request, effort: 1).unbooked[0].reason == :no_room_for_breaks

  var (board, visit) = samples.board_and_latecomer(request, steps: 100)
  shortage = shortages.explain(edit board, visit, :impossible, steps: 100)
  expect shortage.reason == :too_few_qualified and shortage.certainty == :blame_in_doubt
}

test "a day may start at each multiple of start_every_minutes that leaves time for its interviews" {
  (board, visit) = samples.board_and_latecomer(request_for([60], "09:05-10:45"))
  judged = board.availability_of(visit)
  expect judged.allowed_starts(judged.windows[0]).list() == [555, 570, 585]
}
