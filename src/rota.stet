// Taking turns, which is the plainest way to share the well, and the one that a proposal has to
// match. Days and hours are counted from the start of the farm's first day.
import ./farm { Farm, Field, Shift }
import ./forecast { Forecast, Track }
import ./proposal { Proposal }
import ./soil { Circle }

// At each midnight from the hour `from` until the day `end`, the fields pick driest first, and in
// a tie in the table's order. Each runs all day if its cell is empty and the well has room.
pub fn take_turns(farm: Farm, from: Int, end: Size) -> Proposal {
  claim identical(result.typed, farm) and result.from == from

  first = from.ceil_div(24)
  outlook = Forecast(farm, end)
  var turns = Proposal(farm, from)
  var circles = List.filled_by(farm.fields.size, i => outlook.circle_at(farm, i, first * 24))
  for day in first..end {
    order = List.filled_by(circles.size, i => (circles[i].wedges[circles[i].driest()].share(), i))
    for (_, i) in order.sorted() {
      _ = turns.add(i, farm.date_of(day), Shift { speed: farm.fields[i].usual_speed })
    }

    for i, edit circle in circles {
      trial = Trial { farm, outlook, index: i }
      _ = trial.pass_days(edit circle, turns.planned.fields[i], day, day + 1)
    }
  }

  turns
}

// A way to try more shifts on the field at `index`. `outlook` is the farm's forecast without them.
data Trial { farm: read Farm, outlook: read Forecast, index: Size }

// Takes `field`, which has the shifts to try, through the days `from..to`. Returns each day's
// thirst, added up over its hours.
fn Trial.pass_days(self, edit circle: Circle, field: Field, from: Size, to: Int) -> List<Int> {
  // If those shifts can change the route, then neither it nor `circle` can be trusted, and the
  // field is followed again from the first day.
  typed_route = @outlook.tracks[@index].route
  redone: Track? = if typed_route.may_change_with_shift_at(24 * from) {
    Track(@farm, field, from)
  } else {
    none
  }

  if redone is some(past) { circle = past.start_of(field, from) }
  route = if redone is some(past) { past.route } else { typed_route }

  var thirsts = List.filled(to - from, 0)
  for hour in 24 * from..24 * to {
    _ = circle.pass_hour(@outlook.typed_hour(field, route, hour))
    thirsts[hour / 24 - from] += circle.thirst()
  }

  thirsts
}

// Leaves out the proposed shifts that pump for nothing. Without them, a field has no more thirsty
// days in `today..end`, and no more thirst before the day `horizon`.
pub fn without_waste(turns: Proposal, today: Size, end: Size, horizon: Size) -> Proposal {
  claim identical(result.typed, turns.typed) and result.from == turns.from

  outlook = Forecast(turns.typed, horizon)
  var kept = Proposal(turns.typed, turns.from)
  for i, typed in turns.typed.fields {
    trial = Trial { farm: turns.typed, outlook, index: i }
    for date, shift in trial.needed(turns.planned.fields[i], today, end).shifts {
      if not typed.shifts.has(date) and not kept.add(i, date, shift) {
        panic("the well has room for some of the shifts, since it had for them all")
      }
    }
  }

  kept
}

data Outcome { thirsty_days: Int, thirst: Int }

fn Outcome.is_as_good_as(self, other: Outcome) -> Bool {
  @thirsty_days <= other.thirsty_days and @thirst <= other.thirst
}

// Thirsty days are counted in `today..end`, and thirst from today for as long as the outlook lasts.
fn Trial.outcome(self, field: Field, today: Size, end: Size) -> Outcome {
  var circle = @outlook.tracks[@index].start_of(field, today)
  thirsts = @pass_days(edit circle, field, today, @outlook.weather.size)
  Outcome {
    thirsty_days: thirsts[..end - today].count(thirst => thirst > 0),
    thirst: thirsts.sum(),
  }
}

// Drops proposed shifts from `planned` one at a time, and then all that are left, where that does
// no harm. The earliest go first, since the soil has the least room for their water.
fn Trial.needed(self, planned: Field, today: Size, end: Size) -> Field {
  typed = @farm.fields[@index]
  var field = copy planned, best = @outcome(planned, today, end)
  for date, _ in planned.shifts {
    if typed.shifts.has(date) { continue }
    var fewer = copy field
    fewer.shifts.retain((other, _) => other != date)
    outcome = @outcome(fewer, today, end)
    if outcome.is_as_good_as(best) { (field, best) = (fewer, outcome) }
  }

  if @outcome(typed, today, end).is_as_good_as(best) { typed } else { field }
}
