// Shifts that are proposed on top of what the grower typed. The planner can make a proposal only
// through this module, so the rules here hold however it chooses.
import time { Date }
import ./farm { Farm, Field, Shift, gallons_a_minute, runs, travel }

// `planned` is `typed` with the proposed shifts added. `from` is the next whole hour, counted from
// the start of the first day.
pub type Proposal { pub readonly typed: Farm, pub readonly planned: Farm, pub readonly from: Int }
  // Nothing changes but shifts.
  claim identical(@planned, Farm { ..@typed, fields: @planned.fields })
  claim @planned.fields.size == @typed.fields.size
  claim every i, field in @typed.fields {
    identical(@planned.fields[i], Field { ..field, shifts: @planned.fields[i].shifts })
  }

  // Every shift that she typed stays as it is, and an accepted one can only end later.
  claim every i, field in @typed.fields {
    every date, shift in field.shifts { is_kept(@planned.fields[i].shifts.get(date), shift) }
  }

  // No hour that has begun changes.
  claim every i, field in @typed.fields {
    every date: Date, hour: Int {
      if @typed.day_of(date) * 24 + hour < @from {
        travel(@planned.fields[i].shifts.get(date), hour) == travel(field.shifts.get(date), hour)
      }
    }
  }

  // Every shift that's added says that it was proposed.
  claim every i, field in @typed.fields {
    every date, shift in @planned.fields[i].shifts { field.shifts.has(date) or shift.was_proposed }
  }

  // No arm runs on a day that she parked it.
  claim every i, field in @typed.fields {
    every date: Date, hour: Int {
      if field.shifts.get(date) is some(shift) and shift.speed == 0 {
        not runs(@planned.fields[i], date, hour)
      }
    }
  }

  // In any hour when a proposed shift runs, the well can supply every pivot that's running.
  claim every i, field in @typed.fields {
    every date: Date, hour: Int {
      if runs(@planned.fields[i], date, hour) and not runs(field, date, hour) {
        gallons_a_minute(@planned, date, hour) <= @typed.well
      }
    }
  }

// Whether the cell still has this shift, which may end later only if it's an accepted one.
pub spec fn is_kept(cell: Shift?, before: Shift) -> Bool {
  cell is some(after)
    and (after.speed, after.from, after.was_proposed)
      == (before.speed, before.from, before.was_proposed)
    and if before.was_proposed { after.to >= before.to } else { after.to == before.to }
}

pub fn Proposal.new(take farm: Farm, from: Int) -> Proposal {
  claim identical(result.typed, old farm) and identical(result.planned, old farm)
  claim result.from == from

  Proposal { planned: farm, typed: farm, from }
}

// Whether the field's shift that day is an accepted one, at its usual speed, that ends at the next
// whole hour.
pub fn Proposal.can_carry_on(self, index: Size, date: Date) -> Bool {
  field = @planned.fields[index]
  field.shifts.get(date) is some(begun)
    and begun.was_proposed
    and begun.speed == field.usual_speed
    and @typed.hour_of(date, begun.to) == @from
}

// What the cell would hold with this shift added. A day has one shift, so that's none unless the
// cell is empty or this carries its shift on with no gap. It's also none if the hour has begun.
fn Proposal.joined(self, index: Size, date: Date, shift: Shift) -> Shift? {
  require not shift.is_parked()

  if @typed.hour_of(date, shift.from) < @from { return none }
  begun = @planned.fields[index].shifts.get(date) else return Shift { ..shift, was_proposed: true }
  goes_on = @can_carry_on(index, date) and (shift.speed, shift.from) == (begun.speed, begun.to)
  if goes_on { Shift { ..begun, to: shift.to } } else { none }
}

// Returns false if the cell can't take this shift, or the well has no room for it.
pub fn Proposal.add(edit self, index: Size, date: Date, shift: Shift) -> Bool {
  require index < @planned.fields.size and not shift.is_parked()
  claim identical(@typed, old @typed) and @from == old @from
  claim result
    == ((old self).joined(index, date, shift) is not none and every hour in shift.from..shift.to {
      gallons_a_minute(old @planned, date, hour) + @typed.fields[index].flow <= @typed.well
    })

  claim if result {
    @planned.fields[index].shifts.get(date) == (old self).joined(index, date, shift)
  } else {
    identical(self, old self)
  }

  whole = @joined(index, date, shift) else return false
  flow = @planned.fields[index].flow
  for hour in shift.from..shift.to {
    invariant every done in shift.from..hour {
      gallons_a_minute(@planned, date, done) + flow <= @planned.well
    }

    if @planned.draw(date, hour) + flow > @planned.well { return false }
  }

  spec before = @planned
  @planned.fields[index].shifts[date] = whole
  prove every day: Date, hour: Int {
    gallons_a_minute(@planned, day, hour)
      == gallons_a_minute(before, day, hour)
        + if day == date and shift.from <= hour < shift.to { flow } else { 0 }
  }

  true
}

// Whether it adds any hours to this cell.
pub fn Proposal.adds(self, index: Size, date: Date) -> Bool {
  @planned.fields[index].shifts.get(date) != @typed.fields[index].shifts.get(date)
}

pub fn Proposal.is_empty(self) -> Bool { @planned == @typed }
