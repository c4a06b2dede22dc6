// The farm as it's being edited, with its forecast and the changes that can be undone.
import time { Date }
import zone { LocalTime }
import ./cell { Cell }
import ./farm { Farm, Field, gallons_a_minute, is_cleared, runs, travel }
import ./forecast { DrySpot, Forecast }
import ./ledger
import ./planner
import ./proposal { Proposal, is_kept }
import ./timeline { Lookahead, next_hour_of_day }

// How far ahead to look for thirst.
pub const outlook_days = 21

// The forecast always goes this far past the selected day, so that it fills a tall screen.
const spare_days = 100

// A new one goes twice as far, or every step down the table would need another.
const new_spare_days = 2 * spare_days

// The large values are Frozen because the screen copies its state for every key.
pub type Season {
  pub readonly farm: Frozen<Farm>,
  pub readonly now: LocalTime,
  // The day that she's looking at, which is never before the first.
  pub readonly selected: Date,
  // While starts are being proposed, they're worked out again at each change, and the forecast
  // includes them.
  pub readonly proposal: Frozen<Proposal>? = none,
  pub readonly forecast: Frozen<Forecast>,
  // For each field, where it's next thirsty.
  pub readonly dry_spots: List<DrySpot?> = [],
  // This goes up at every change to the farm, even an undo.
  pub readonly revision: Int = 0,
  past: List<Frozen<Farm>> = [],
}
  // The proposal is the one for the farm as it is now, from the next whole hour.
  claim if @proposal is some(open) { is_proposal(open.value, @farm.value, @now) }

  // The forecast and the dry spots are those of the farm that's shown.
  claim @forecast.follows(with_proposal(@farm.value, @proposal))
  claim are_dry_spots(@dry_spots, with_proposal(@farm.value, @proposal), @now)

  // The farm is saved when its revision changes, so no change to it may keep the revision.
  claim every method { identical(@farm, old @farm) or @revision > old @revision }

  // Only what she does to the farm changes it, and never proposing, looking or the clock.
  claim every method except [
    enter,
    add_field,
    remove_field,
    accept_proposal,
    clear_accepted,
    undo,
    replace_farm,
    switch_to,
  ] { identical(@farm, old @farm) }

spec fn with_proposal(farm: Farm, proposal: Frozen<Proposal>?) -> Farm {
  if proposal is some(open) { open.planned } else { farm }
}

spec fn is_proposal(open: Proposal, farm: Farm, now: LocalTime) -> Bool {
  ahead = Lookahead(farm, now)
  identical(open.typed, farm)
    and open.from == ahead.shifts_from
    and identical(open, planner.propose(farm, ahead.day(), ahead.shifts_from))
}

spec fn are_dry_spots(spots: [DrySpot?], farm: Farm, now: LocalTime) -> Bool {
  from = Lookahead(farm, now).thirst_from
  spots.size == farm.fields.size and every index, spot in spots {
    forecast.is_first_dry(spot, farm, farm.fields[index], from, from + outlook_days * 24)
  }
}

pub fn Season.new(take farm: Farm, now: LocalTime) -> Season {
  claim identical(result.farm.value, old farm) and result.proposal is none

  selected = in_table(farm, now.date)
  Derived { proposal, forecast, dry_spots } = work_out(farm, now, selected, is_proposing: false)
  Season { farm: Frozen.of(farm), now, selected, proposal, forecast, dry_spots }
}

// The nearest date that the table has.
fn in_table(farm: Farm, date: Date) -> Date { max(date, farm.first_day) }

spec fn has_begun(date: Date, hour: Int, now: LocalTime) -> Bool {
  date < now.date or (date == now.date and hour * 3_600_000 < now.time.ms_since_midnight())
}

// The farm with any proposed shifts in it.
pub fn Season.shown(self) -> read Farm {
  claim @forecast.follows(result)

  if @proposal is some(open) { open.planned } else { @farm.value }
}

// The parts of a season that follow from its farm and the time.
data Derived { proposal: Frozen<Proposal>?, forecast: Frozen<Forecast>, dry_spots: List<DrySpot?> }

fn work_out(farm: Farm, now: LocalTime, selected: Date, is_proposing: Bool) -> Derived {
  claim (result.proposal is not none) == is_proposing
  claim if result.proposal is some(open) { is_proposal(open.value, farm, now) }
  claim result.forecast.follows(with_proposal(farm, result.proposal))
  claim are_dry_spots(result.dry_spots, with_proposal(farm, result.proposal), now)

  ahead = Lookahead(farm, now)
  proposal: Frozen<Proposal>? = if is_proposing {
    Frozen.of(planner.propose(farm, ahead.day(), ahead.shifts_from))
  } else {
    none
  }

  shown = if proposal is some(open) { open.planned } else { farm }
  last_day = max(farm.day_of(selected), ahead.day())
  outlook = Forecast(shown, last_day + new_spare_days)
  dry_spots = List.filled_by(farm.fields.size, index => {
    outlook.first_dry(shown, index, ahead.thirst_from, ahead.thirst_from + outlook_days * 24)
  })

  Derived { proposal, forecast: Frozen.of(outlook), dry_spots }
}

fn Season.refresh(edit self, now: LocalTime, is_proposing: Bool) {
  Derived { proposal, forecast, dry_spots } = work_out(@farm.value, now, @selected, is_proposing)
  (@proposal, @forecast, @dry_spots) = (proposal, forecast, dry_spots)
  @now = now
}

pub fn Season.select(edit self, date: Date) {
  @selected = in_table(@farm.value, date)
  is_too_short = @farm.day_of(@selected) + spare_days > @forecast.weather.size
  if is_too_short { @refresh(@now, @is_proposing()) }
}

// The day to select as `changed` takes the farm's place, after typing in a cell or else an undo.
// Typing a first day, even the same one, or undoing a change of it takes her back to today. Ask
// before the forecast is made, since the day that she leaves may be decades away.
fn Season.selected_after(self, changed: Farm, typed_in: Cell?) -> Date {
  goes_back = typed_in is some(:first_day) or changed.first_day != @farm.first_day
  if goes_back { in_table(changed, @now.date) } else { @selected }
}

pub fn Season.set_time(edit self, now: LocalTime) {
  claim @now == now

  is_same_hour = Lookahead(@farm.value, now) == Lookahead(@farm.value, @now)
  if is_same_hour { @now = now } else { @refresh(now, @is_proposing()) }
}

fn Season.is_proposing(self) -> Bool { @proposal is not none }

fn Season.switch_to(edit self, take farm: Frozen<Farm>, is_proposing: Bool) {
  Derived { proposal, forecast, dry_spots } = work_out(farm.value, @now, @selected, is_proposing)
  (@proposal, @forecast, @dry_spots) = (proposal, forecast, dry_spots)
  @farm = farm
  @revision += 1
}

fn Season.replace_farm(edit self, take farm: Farm) {
  claim @now == old @now and (@proposal is none) == (old @proposal is none)
  claim if old farm == old @farm.value {
    identical(self, old self)
  } else {
    identical(@farm.value, old farm) and identical(@past, old @past + [old @farm])
  }

  if farm == @farm.value { return }
  @past.push(@farm)
  @switch_to(Frozen.of(farm), @is_proposing())
}

pub fn Season.enter(edit self, cell: Cell, text: Str) {
  var farm = copy @farm.value
  cell.enter(edit farm, text)
  cell.check_seen(farm, @now)
  @selected = @selected_after(farm, cell)
  @replace_farm(farm)
}

pub fn Season.add_field(edit self) {
  var farm = copy @farm.value, number = 1
  while farm.is_name_taken("Field {number}", farm.fields.size) { number += 1 }
  farm.fields.push(Field { name: "Field {number}" })
  @replace_farm(farm)
}

pub fn Season.remove_field(edit self, index: Size) {
  var farm = copy @farm.value
  _ = farm.fields.remove(index)
  @replace_farm(farm)
}

pub fn Season.propose(edit self) {
  claim @proposal is not none

  @refresh(@now, is_proposing: true)
}

pub fn Season.drop_proposal(edit self) {
  claim @proposal is none

  @refresh(@now, is_proposing: false)
}

// The proposed shifts join the farm, as one change.
pub fn Season.accept_proposal(edit self) {
  // She gets just what she was shown.
  claim @proposal is none and @farm.value == with_proposal(old @farm.value, old @proposal)

  // Accepting loses no field or shift of the farm as it was, lengthens none that she typed, and
  // overdraws the well in no new hour.
  claim @farm.well == old @farm.well and @farm.fields.size == old @farm.fields.size
  claim every i, field in old @farm.fields {
    every date, shift in field.shifts { is_kept(@farm.fields[i].shifts.get(date), shift) }
  }

  claim every i, field in old @farm.fields {
    every date: Date, hour: Int {
      if runs(@farm.fields[i], date, hour) and not runs(field, date, hour) {
        gallons_a_minute(@farm.value, date, hour) <= @farm.well
      }
    }
  }

  // It changes no hour that has begun.
  claim every i, field in old @farm.fields {
    every date: Date, hour: Int {
      if has_begun(date, hour, old @now) {
        travel(@farm.fields[i].shifts.get(date), hour) == travel(field.shifts.get(date), hour)
      }
    }
  }

  // Each shift that it adds is one that can be cleared.
  claim every i, field in old @farm.fields {
    every date, shift in @farm.fields[i].shifts { field.shifts.has(date) or shift.was_proposed }
  }

  open = @proposal else return
  if open.is_empty() { return @drop_proposal() }
  @past.push(@farm)
  @switch_to(Frozen.of(open.planned), is_proposing: false)
}

// Clears the accepted shifts from the next whole hour on, as one change, and returns how many.
pub fn Season.clear_accepted(edit self) -> Int {
  claim @farm.fields.size == old @farm.fields.size and @now == old @now
  claim (@proposal is none) == (old @proposal is none)
  claim identical(@farm.value, Farm { ..old @farm.value, fields: @farm.fields })
  claim every i, field in old @farm.fields {
    is_cleared(@farm.fields[i], field, @now.date, next_hour_of_day(@now))
  }

  // No shift that came from a proposal runs in an hour that hasn't begun.
  claim every field in @farm.fields {
    every date: Date, hour: Int {
      if runs(field, date, hour) and not has_begun(date, hour, @now) {
        not field.shifts[date].was_proposed
      }
    }
  }

  // What she typed stays, so do earlier days, and no hour that has begun loses its water.
  claim every i, field in old @farm.fields {
    every date, shift in field.shifts {
      if not shift.was_proposed or date < @now.date { @farm.fields[i].shifts.get(date) == shift }
    }
  }

  claim every i, field in old @farm.fields {
    every date: Date, hour: Int {
      if has_begun(date, hour, @now) {
        travel(@farm.fields[i].shifts.get(date), hour) == travel(field.shifts.get(date), hour)
      }
    }
  }

  // It's one step to undo, or else it changes nothing.
  claim if result == 0 {
    identical(self, old self)
  } else {
    @farm.value != old @farm.value and identical(@past, old @past + [old @farm])
  }

  var farm = copy @farm.value
  count = farm.clear_accepted(@now.date, next_hour_of_day(@now))
  @replace_farm(farm)
  count
}

// Returns false if there's nothing to undo.
pub fn Season.undo(edit self) -> Bool {
  claim result == not (old @past).is_empty()
  claim if result { identical(old @past, @past + [@farm]) }

  earlier = @past.pop() else return false
  @selected = @selected_after(earlier.value, none)
  @switch_to(earlier, @is_proposing())
  true
}

// The field that goes thirsty soonest, by its position, and where it does. Of those that do in the
// same hour, it's the one with the driest wedge.
pub fn Season.first_to_dry(self) -> (Size, DrySpot)? {
  claim if result is some((index, spot)) {
    @dry_spots[index] == spot
      and @dry_spots.all(other => other is not some(found) or spot.hour <= found.hour)
  } else {
    @dry_spots.all(other => other is none)
  }

  // No field that's thirsty in that hour has a drier wedge.
  spec plan = with_proposal(@farm.value, @proposal)
  claim if result is some((index, spot)) {
    every i, other in @dry_spots {
      if other is some(rival) and rival.hour == spot.hour {
        ledger.millionths_at(plan, plan.fields[index], spot.wedge, spot.hour + 1)
          <= ledger.millionths_at(plan, plan.fields[i], rival.wedge, spot.hour + 1)
      }
    }
  }

  var first: (Size, DrySpot)? = none
  for index, found in @dry_spots {
    spot = found else continue
    if first is some((_, earlier)) and (earlier.hour, earlier.share) <= (spot.hour, spot.share) {
      continue
    }

    first = (index, spot)
  }

  first
}

// Of the days that starts are proposed for, those on which some field is thirsty.
pub fn Season.days_with_thirst(self) -> Int {
  spec plan = with_proposal(@farm.value, @proposal)
  spec first = Lookahead(@farm.value, @now).day()
  claim (result == 0) == every day in first..first + planner.start_days {
    every field in plan.fields { not ledger.is_thirsty_day(plan, field, day) }
  }

  from = Lookahead(@farm.value, @now).day()
  var count = 0
  for day in from..from + planner.start_days {
    if @forecast.is_thirsty(day) { count += 1 }
  }

  count
}
