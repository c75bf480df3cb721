// Shows by counting that a skill is used up, which a search could only do by trying every way of
// sharing it out.
import ./boards { Board, DayId, SkillId, SlotId, StaffId, VisitId }

// Every seat in a day needs a different interviewer.
pub fn has_too_few_qualified(board: Board, slots: [SlotId]) -> Bool {
  staffed = slots.filter(slot => board.slots[slot].seats > 0)
  people = Set.of(staffed.flat_map(slot => board.skill_of(slot).qualified))
  people.size < staffed.sum(slot => i128(board.slots[slot].seats))
}

// Forgets that days are back to back, and asks only whether duties could be passed from one
// interviewer to another until all of a visit's seats are filled. If not even that works, no
// schedule can. This is a maximum flow from interviews, through an interviewer's day, to their
// week.
pub fn is_used_up(board: Board, visit: VisitId) -> Bool {
  var shares = Shares {}
  for slot in board.visits[visit].slots {
    for _ in 0..board.vacancies(slot) {
      if not shares.add_one(board, slot) { return true }
    }
  }

  false
}

// A duty with no time of day.
data Share { slot: SlotId, staff: StaffId, day: DayId }

// Who does what. It's the same as on the board, except in these interviewers' weeks.
type Shares { changed: Map<(StaffId, Int), List<Share>> = Map() }

fn Shares.in_week_of(self, board: Board, share: Share) -> List<Share> {
  if @changed.get((share.staff, board.days[share.day].week)) is some(held) { return held }
  board.week_of(share.staff, share.day).duties
    .map(duty => Share { slot: duty.slot, staff: share.staff, day: duty.when.day })
}

// An interviewer takes on one share, in place of another in the same week if they're full.
data Trade { taken: Share, dropped: Share? }

fn Shares.apply(edit self, board: Board, trade: Trade) {
  var held = @in_week_of(board, trade.taken)
  if trade.dropped is some(dropped) {
    _ = held.swap_remove(held.find(dropped) else panic("a chain drops each share once"))
  }

  held.push(trade.taken)
  @changed[(trade.taken.staff, board.days[trade.taken.day].week)] = held
}

// Looks for a chain of trades that gives an interview one more interviewer, and makes them.
fn Shares.add_one(edit self, board: Board, needy: SlotId) -> Bool {
  var dropped_by = Map<SlotId, Trade>(), waiting: List<SlotId> = [needy]
  var unasked = Map<(SkillId, DayId), List<StaffId>>()
  while waiting.pop() is some(slot) {
    for taken in new_choices(board, slot, edit unasked) {
      rivals = @rivals_if_full(board, taken) else {
        var next: Trade? = Trade { taken, dropped: none }
        while next is some(trade) {
          @apply(board, trade)
          next = dropped_by.get(trade.taken.slot)
        }

        return true
      }

      for dropped in rivals {
        if dropped.slot == needy or dropped_by.has(dropped.slot) { continue }
        dropped_by[dropped.slot] = Trade { taken, dropped }
        waiting.push(dropped.slot)
      }
    }
  }

  false
}

// Lists who has time for an interview, and on which day. Asking someone again about the same skill
// and day would get the same answer, so each is listed only once.
fn new_choices(
  board: Board,
  slot: SlotId,
  edit unasked: Map<(SkillId, DayId), List<StaffId>>,
) -> List<Share> {
  var choices = List<Share>()
  skill = board.slots[slot].skill
  for window in board.availability_of(board.slots[slot].visit).windows {
    edit people = unasked.get_or_insert_by((skill, window.day), () => board.skills[skill].qualified)
    people.retain(staff => {
      has_time = board.has_time_for(staff, slot, window)
      if has_time { choices.push(Share { slot, staff, day: window.day }) }
      not has_time
    })
  }

  choices
}

// Returns the shares of which one has to go before an interviewer can take this one, or none if
// they have room already.
fn Shares.rivals_if_full(self, board: Board, share: Share) -> List<Share>? {
  held = @in_week_of(board, share)
  skill = board.slots[share.slot].skill
  alike = held.filter(each => each.day == share.day and board.slots[each.slot].skill == skill)
  free = board.staff[share.staff].free[share.day]
  if alike.size == free.sum(span => span.minutes() / board.skills[skill].minutes) { return alike }
  if held.size == board.week_of(share.staff, share.day).limit { held } else { none }
}
