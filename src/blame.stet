// Finds which of a candidate's interviews are to blame for their having no day.
import ./boards { Board, SlotId, VisitId }
import ./search { Verdict }

pub type Certainty =
  | certain         // No day fits, and each interview that's named is to blame.
  | blame_in_doubt  // No day fits, but fewer of those interviews may be enough to block it.
  | day_in_doubt    // The search didn't even show that no day fits.

// A report's JSON only says whether a failure is certain.
pub Certainty is StandIn {
  fn stand_in(self) -> Bool { self is :certain }

  fn from_stand_in(take is_certain: Bool) -> Certainty? {
    if is_certain { :certain } else { :blame_in_doubt }
  }
}

// These interviews can't be staffed together, even by moving other bookings. The one that fewest
// people can lead comes first.
pub data Blame { slots: List<SlotId>, certainty: Certainty }

// Examines each interview in turn, starting with the most common skill, until just one is left. The
// verdict is the search's for the whole day. This leaves the board as it found it.
pub fn find(edit board: Board, visit: VisitId, verdict: Verdict, steps: Int) -> Blame {
  require verdict is not :booked

  slots = board.visits[visit].slots.sorted_by(slot => board.skill_of(slot).qualified.size)
  var inquiry = Inquiry { visit, steps, suspects: slots, verdict }
  start = board.mark()
  for slot in reverse slots {
    if inquiry.suspects.size > 1 { inquiry.examine(edit board, slot) }
  }

  board.undo_to(start)
  Blame { slots: inquiry.suspects, certainty: inquiry.certainty(board) }
}

type Inquiry {
  visit: VisitId,
  steps: Int,
  suspects: List<SlotId>,  // The other interviews are waived, and so need no interviewers.
  verdict: Verdict,        // This is for a day in which just the suspects need them.
  shown_to_blame: List<SlotId> = [],
}

// Asks what would happen if one more interview were waived. If there would be a day, it's to blame.
// If there still wouldn't, it's no longer a suspect, and stays waived.
fn Inquiry.examine(edit self, edit board: Board, slot: SlotId) {
  mark = board.mark()
  board.waive(slot)
  without = @search_again(edit board)
  if without is :booked {
    @shown_to_blame.push(slot)
    board.undo_to(mark)
  } else if @would_lose_certainty(without) {
    board.undo_to(mark)
  } else {
    @suspects.retain(each => each != slot)
    @verdict = without
  }
}

fn Inquiry.search_again(self, edit board: Board) -> Verdict {
  verdict = search.book(edit board, @visit, @steps)
  if not @would_lose_certainty(verdict) { return verdict }
  search.book_in_one_try(edit board, @visit, @steps.ceil_div(4))
}

// It's better to name a skill too many than to stop knowing that those named block the day.
fn Inquiry.would_lose_certainty(self, next: Verdict) -> Bool {
  @verdict is :impossible and next is :undecided
}

fn Inquiry.certainty(self, board: Board) -> Certainty {
  if @verdict is not :impossible { return :day_in_doubt }

  // A lone suspect needs no search, since with it waived too, any day that fits would do.
  is_each_to_blame = @suspects.size == 1 or @suspects.all(slot => @shown_to_blame.has(slot))
  does_a_day_fit = board.availability_of(@visit).fit is :fits
  if is_each_to_blame and does_a_day_fit { :certain } else { :blame_in_doubt }
}
