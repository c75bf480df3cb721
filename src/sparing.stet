// Finds the best people whom the new and rebooked days can spare for an offered day, with everyone
// still booked. The other offered days that have their times stay as they are.
//
// It asks for the best seating first. If the other days can't make way for that, it finds a few of
// its people who can't all be spared. Every seating that works does without one of them, so it goes
// on to the best without each. No choice is revised unless it's part of such a conflict.
import ./boards { Board, Held, SlotId, StaffId, VisitId }
import ./offered_days { OfferedDay, Rank, Seat }
import ./search
import ./seating

// Someone on an interview's panel.
data Pick { slot: SlotId, staff: StaffId }

// The best seating that has none of the banned picks.
data Proposal { banned: List<Pick>, picks: List<Pick>, rank: Rank }

type Sparing {
  offered: OfferedDay,
  steps_left: Int,
  spared_alone: Set<Pick> = Set(),
  conflicts: List<List<Pick>> = [],
}

// Returns a board on which the day has its times, with a better seating than any that it has now.
pub fn board_with_better_seating(
  board: Board,
  offered: OfferedDay,
  edit steps_left: Int,
) -> Board? {
  var sparing = Sparing { offered, steps_left }
  best = sparing.find_best(board)
  steps_left = sparing.steps_left
  best
}

fn Sparing.find_best(edit self, board: Board) -> Board? {
  now = @offered.seating_on(board).map(people => @offered.rank(people))
  first = try (@propose(board, banned: []) else @propose(board, banned: @lost_seats(board)))
  var proposals: List<Proposal> = [first], seen = Set<List<Pick>>()
  while @steps_left > 0 and proposals.find_min_by(each => each.rank) is some(at) {
    best = proposals.swap_remove(at)
    if now is some(rank) and rank <= best.rank { break }

    conflict = @simple_conflict(board, best.picks) else {
      if @make_way(board, best.picks) is some(next) { return next }
      @smallest_conflict(board, best.picks)
    }

    @conflicts.push_unique(conflict)
    for pick in conflict {
      banned = ((copy best.banned) + [pick]).sorted_by(each => (Int(each.slot), Int(each.staff)))
      @steps_left -= proposals.size + @offered.seats.sum(seat => seat.ranking.size)
      if seen.add(banned) and @propose(board, banned) is some(next) { proposals.push(next) }
    }
  }

  none
}

// The other days that have their offered times are fixed, and the rest may give way.
fn Sparing.is_fixed(self, board: Board, other: VisitId) -> Bool {
  other != @offered.visit and board.has_offered_times(other)
}

fn Sparing.might_spare(self, board: Board, seat: Seat, staff: StaffId) -> Bool {
  board.can_take(staff, seat.when, beside: other => @is_fixed(board, other))
}

fn Sparing.propose(self, board: Board, banned: List<Pick>) -> Proposal? {
  people = try @offered.best_seating((seat, staff) => {
    @might_spare(board, seat, staff) and not banned.has(Pick { slot: seat.slot, staff })
  })

  picks =
    List.filled_by(people.size, at => Pick { slot: @offered.seats[at].slot, staff: people[at] })
  Proposal { banned, picks, rank: @offered.rank(people) }
}

// A holder who can't be spared for their own seat may be the only stand-in for another.
fn Sparing.lost_seats(edit self, board: Board) -> List<Pick> {
  able = @offered.seats.map(seat => seat.ranking.filter(staff => @might_spare(board, seat, staff)))
  if not seating.can_fill(able, without: []) { return [] }

  var lost = List<Pick>()
  for at, seat in copy @offered.seats {
    pick = Pick { slot: seat.slot, staff: seat.holder else continue }
    if able[at].has(pick.staff) and not @can_spare_alone(board, pick) { lost.push(pick) }
  }

  lost
}

// Returns a conflict that was found before, or else one pick that can't be spared even alone.
fn Sparing.simple_conflict(edit self, board: Board, picks: [Pick]) -> List<Pick>? {
  if @conflicts.first_where(known => known.all(pick => picks.has(pick))) is some(known) {
    return known
  }

  for pick in picks {
    if not @can_spare_alone(board, pick) { return [pick] }
  }

  none
}

fn Sparing.can_spare_alone(edit self, board: Board, pick: Pick) -> Bool {
  if not @spared_alone.has(pick) and not @can_spare(board, [pick]) { return false }
  _ = @spared_alone.add(pick)
  true
}

// Leaves out each pick without which the rest still can't be spared.
fn Sparing.smallest_conflict(edit self, board: Board, picks: [Pick]) -> List<Pick> {
  var conflict = copy picks
  for pick in picks {
    rest = conflict.filter(each => each != pick)
    if rest.size > 1 and not @can_spare(board, rest) { conflict = rest }
  }

  conflict
}

fn Sparing.can_spare(edit self, board: Board, picks: [Pick]) -> Bool {
  are_idle = picks.all(pick => {
    seat = @offered.seats.first_where(each => each.slot == pick.slot) else panic("it's the day's")
    board.can_take(pick.staff, seat.when, beside: other => other != @offered.visit)
  })

  are_idle or @make_way(board, picks) is not none
}

// Returns a board on which the day has its times and these people, if the days that they had to
// leave can be booked again. A search may take half of the steps, so that one can't use them all.
fn Sparing.make_way(edit self, board: Board, picks: [Pick]) -> Board? {
  if @steps_left <= 0 { return none }
  var next = copy board
  displaced = @seat(edit next, picks)
  @steps_left -= board.slots.size + board.staff.size * board.days.size  // This is for the copy.

  held = Held { whole_days: next.visit_ids().filter(each => next.has_offered_times(each)) }
  for visit in displaced {
    var share = @steps_left / 2
    @steps_left -= share
    is_booked = search.book_around(edit next, held, visit, edit share)
    @steps_left += share
    if not is_booked { return none }
  }

  next
}

// Returns the visits that it cleared to free the picks.
fn Sparing.seat(self, edit board: Board, picks: [Pick]) -> List<VisitId> {
  visit = @offered.visit
  board.clear(visit)
  for seat in @offered.seats { board.set_time(seat.slot, seat.when) }

  var displaced = List<VisitId>()
  for pick in picks {
    when = board.when(pick.slot)
    while board.price(pick.staff, visit, when) != 0 {
      duties =
        board.week_of(pick.staff, when.day).duties.filter(duty => not @is_fixed(board, duty.visit))
      duty = duties.first_where(each => each.when.overlaps(when))
        else duties.last()
        else panic("the fixed days leave them time and room")
      displaced.push(duty.visit)
      board.clear(duty.visit)
    }

    board.seat(pick.slot, pick.staff)
  }

  board.commit()
  displaced
}
