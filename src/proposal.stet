// Shifts that are proposed on top of what the grower typed. The planner can make a proposal only
// through this module, so the rules here hold however it chooses.
import time { Date }
import ./farm { Farm, Field, Shift, gallons_a_minute, runs }

// `planned` is `typed` with the proposed shifts added.
pub type Proposal { pub readonly typed: Farm, pub readonly planned: Farm }
  // Nothing changes but shifts.
  claim identical(@planned, Farm { ..@typed, fields: @planned.fields })
  claim @planned.fields.size == @typed.fields.size
  claim every i, field in @typed.fields {
    identical(@planned.fields[i], Field { ..field, shifts: @planned.fields[i].shifts })
  }

  // Every shift that she typed stays as it is.
  claim every i, field in @typed.fields {
    every date, shift in field.shifts { @planned.fields[i].shifts.get(date) == shift }
  }

  // Every shift that's added says that it was proposed.
  claim every i, field in @typed.fields {
    every date, shift in @planned.fields[i].shifts { field.shifts.has(date) or shift.was_proposed }
  }

  // No arm runs on a day that she parked it.
  claim every i, field in @typed.fields {
    every date: Date, hour: Int {
      if field.shifts.get(date) is some(shift) and shift.speed == 0 {
        not runs(@planned.fields[i], date, hour)
      }
    }
  }

  // In any hour when a proposed shift runs, the well can supply every pivot that's running.
  claim every i, field in @typed.fields {
    every date: Date, hour: Int {
      if runs(@planned.fields[i], date, hour) and not runs(field, date, hour) {
        gallons_a_minute(@planned, date, hour) <= @typed.well
      }
    }
  }

pub fn Proposal.new(take farm: Farm) -> Proposal {
  claim identical(result.typed, old farm) and identical(result.planned, old farm)

  Proposal { planned: farm, typed: farm }
}

// Returns false if the field has a shift that day already, or the well has no room for this one.
pub fn Proposal.add(edit self, index: Size, date: Date, shift: Shift) -> Bool {
  require index < @planned.fields.size and not shift.is_parked()
  claim identical(@typed, old @typed)
  claim result
    == (not (old @planned).fields[index].shifts.has(date) and every hour in shift.from..shift.to {
      gallons_a_minute(old @planned, date, hour) + @typed.fields[index].flow <= @typed.well
    })

  claim if result {
    @planned.fields[index].shifts.get(date) == Shift { ..shift, was_proposed: true }
  } else {
    identical(self, old self)
  }

  if @planned.fields[index].shifts.has(date) { return false }
  flow = @planned.fields[index].flow
  for hour in shift.from..shift.to {
    invariant every done in shift.from..hour {
      gallons_a_minute(@planned, date, done) + flow <= @planned.well
    }

    if @planned.draw(date, hour) + flow > @planned.well { return false }
  }

  spec before = @planned
  @planned.fields[index].shifts[date] = Shift { ..shift, was_proposed: true }
  prove every day: Date, hour: Int {
    gallons_a_minute(@planned, day, hour)
      == gallons_a_minute(before, day, hour)
        + if day == date and shift.from <= hour < shift.to { flow } else { 0 }
  }

  true
}

pub fn Proposal.adds(self, index: Size, date: Date) -> Bool {
  @planned.fields[index].shifts.has(date) and not @typed.fields[index].shifts.has(date)
}

pub fn Proposal.is_empty(self) -> Bool { @planned == @typed }
