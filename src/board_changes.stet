// Changes a board, and keeps the trail by which every change can be undone until the next commit.
part of boards

// What a change replaced.
type Undo =
  | time(SlotId, When?)
  | seats(SlotId, Int)
  | pinned(VisitId)
  | held
  | seated(SlotId, StaffId)
  | unseated(SlotId, StaffId)

pub fn Board.clear(edit self, visit: VisitId) {
  for slot in copy @visits[visit].slots {
    while @slots[slot].panel.last() is some(staff) { @unseat(slot, staff) }
    @set_time(slot, none)
  }
}

pub fn Board.set_time(edit self, slot: SlotId, when: When?) {
  require @slots[slot].panel.is_empty()

  @trail.push(:time(slot, replace(edit @slots[slot].when, when)))
}

// Has an interview take up its time with no panel. This is only for asking "what if?", so undo it.
pub fn Board.waive(edit self, slot: SlotId) {
  @trail.push(:seats(slot, replace(edit @slots[slot].seats, 0)))
}

pub fn Board.pin_times(edit self, visit: VisitId) {
  if not replace(edit @visits[visit].is_pinned, true) { @trail.push(:pinned(visit)) }
}

// Booked days that a search has to work around.
pub data Held { whole_days: List<VisitId>, just_times: List<VisitId> = [] }

// Pins those days until that's undone or committed. Either takes out every pin on the board, so
// this has to be the first change since a commit.
pub fn Board.hold(edit self, held: Held) {
  require @trail.is_empty()

  for visit in held.just_times { @visits[visit].is_pinned = true }
  for visit in held.whole_days { @pin_whole_day(visit) }
  @trail.push(:held)
}

fn Board.pin_whole_day(edit self, visit: VisitId) {
  @visits[visit].is_pinned = true
  for slot in @visits[visit].slots {
    week = @days[@when(slot).day].week
    for staff in @slots[slot].panel {
      for edit duty in @staff[staff].weeks[week].duties {
        if duty.slot == slot { duty.is_pinned = true }
      }
    }
  }
}

fn Board.unpin_all(edit self) {
  for edit visit in @visits { visit.is_pinned = false }
  for edit staff in @staff {
    for edit week in staff.weeks {
      for edit duty in week.duties { duty.is_pinned = false }
    }
  }
}

// The new duty is pinned until it's undone or committed.
pub fn Board.seat(edit self, slot: SlotId, staff: StaffId) {
  @add_duty(slot, staff, is_pinned: true)
  @trail.push(:seated(slot, staff))
}

pub fn Board.unseat(edit self, slot: SlotId, staff: StaffId) {
  @remove_duty(slot, staff)
  @trail.push(:unseated(slot, staff))
}

fn Board.add_duty(edit self, slot: SlotId, staff: StaffId, is_pinned: Bool) {
  duty = Duty { visit: @slots[slot].visit, slot, when: @when(slot), is_pinned }
  @staff[staff].weeks[@days[duty.when.day].week].duties.push(duty)
  @slots[slot].panel.push(staff)
}

fn Board.remove_duty(edit self, slot: SlotId, staff: StaffId) {
  week = @days[@when(slot).day].week
  @staff[staff].weeks[week].duties.retain(duty => duty.slot != slot)
  @slots[slot].panel.retain(member => member != staff)
}

// A point that the board can go back to, until the next commit.
pub type Mark = distinct Int

pub fn Board.mark(self) -> Mark { Mark(@trail.size) }

// The members of a panel may come back in another order.
pub fn Board.undo_to(edit self, mark: Mark) {
  while @trail.size > Int(mark) and @trail.pop() is some(undo) {
    match undo {
      :time(slot, when) => @slots[slot].when = when
      :seats(slot, seats) => @slots[slot].seats = seats
      :pinned(visit) => @visits[visit].is_pinned = false
      :held => @unpin_all()
      :seated(slot, staff) => @remove_duty(slot, staff)
      :unseated(slot, staff) => @add_duty(slot, staff, is_pinned: false)
    }
  }
}

// Keeps the changes, and takes out their pins so that a later search may revise them.
pub fn Board.commit(edit self) {
  while @trail.pop() is some(undo) {
    match undo {
      :pinned(visit) => @visits[visit].is_pinned = false
      :held => @unpin_all()
      :seated(slot, staff) => {
        week = @days[@when(slot).day].week
        for edit duty in @staff[staff].weeks[week].duties { duty.is_pinned = false }
      }
      :time(_, _) | :seats(_, _) | :unseated(_, _) => {}
    }
  }
}
