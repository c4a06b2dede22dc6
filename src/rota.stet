// Taking turns, which is the plainest way to share the well, and the one that a proposal has to
// match. Days and hours are counted from the start of the farm's first day.
import ./farm { Farm, Field, Shift }
import ./forecast { Forecast, Track }
import ./proposal { Proposal }
import ./route { Route }
import ./soil { Circle }

// At each midnight from the hour `from` until the day `end`, the fields pick driest first, and in
// a tie in the table's order. Each runs all day if its cell is empty and the well has room.
pub fn take_turns(farm: Farm, from: Int, end: Size) -> Proposal {
  claim identical(result.typed, farm) and result.from == from

  first = from.ceil_div(24)
  outlook = Forecast(farm, end)
  var turns = Proposal(farm, from)
  var circles = List.filled_by(farm.fields.size, i => outlook.circle_at(farm, i, first * 24))
  for day in first..end {
    order = List.filled_by(circles.size, i => (circles[i].wedges[circles[i].driest()].share(), i))
    for (_, i) in order.sorted() {
      _ = turns.add(i, farm.date_of(day), Shift { speed: farm.fields[i].usual_speed })
    }

    for i, edit circle in circles {
      field = turns.planned.fields[i]
      route = outlook.tracks[i].route
      if not route.may_change_with_shift_at(first * 24) {
        _ = pass_day(edit circle, outlook, field, route, day)
      } else {
        // A turn before a breakdown's fix can change the days before it too.
        circle = Track(farm, field, day + 1).days[day].end
      }
    }
  }

  turns
}

// Returns the field's thirst, added up over the day's hours.
fn pass_day(edit circle: Circle, outlook: Forecast, field: Field, route: Route, day: Int) -> Int {
  var thirst = 0
  for hour in 24 * day..24 * day + 24 {
    _ = circle.pass_hour(outlook.typed_hour(field, route, hour))
    thirst += circle.thirst()
  }

  thirst
}

// Leaves out the proposed shifts that pump for nothing. Without them, a field has no more thirsty
// days in `today..end`, and no more thirst before the day `horizon`.
pub fn without_waste(turns: Proposal, today: Size, end: Size, horizon: Size) -> Proposal {
  claim identical(result.typed, turns.typed) and result.from == turns.from

  outlook = Forecast(turns.typed, horizon)
  var kept = Proposal(turns.typed, turns.from)
  for i, typed in turns.typed.fields {
    trial = Trial { farm: turns.typed, outlook, track: outlook.tracks[i], today, end }
    for date, shift in trial.needed(typed, turns.planned.fields[i]).shifts {
      if not typed.shifts.has(date) and not kept.add(i, date, shift) {
        panic("the well has room for some of the shifts, since it had for them all")
      }
    }
  }

  kept
}

// A way to try shifts on one field, which follows `track` without them.
data Trial { farm: read Farm, outlook: read Forecast, track: read Track, today: Size, end: Int }

data Outcome { thirsty_days: Int = 0, thirst: Int = 0 }

fn Outcome.is_as_good_as(self, other: Outcome) -> Bool {
  @thirsty_days <= other.thirsty_days and @thirst <= other.thirst
}

fn Trial.outcome(self, field: Field) -> Outcome {
  if not @track.route.may_change_with_shift_at(@today * 24) { return @outcome_after(@track, field) }
  @outcome_after(Track(@farm, field, @today), field)
}

// `past` has the field's route, and its days before today.
fn Trial.outcome_after(self, past: Track, field: Field) -> Outcome {
  var circle = past.start_of(field, @today), outcome = Outcome {}
  for day in @today..@outlook.weather.size {
    thirst = pass_day(edit circle, @outlook, field, past.route, day)
    outcome.thirst += thirst
    if thirst > 0 and day < @end { outcome.thirsty_days += 1 }
  }

  outcome
}

// Drops proposed shifts from `planned` one at a time, and then all that are left, where that does
// no harm. The earliest go first, since the soil has the least room for their water.
fn Trial.needed(self, typed: Field, planned: Field) -> Field {
  var field = copy planned, best = @outcome(planned)
  for date, _ in planned.shifts {
    if typed.shifts.has(date) { continue }
    var fewer = copy field
    fewer.shifts.retain((other, _) => other != date)
    outcome = @outcome(fewer)
    if outcome.is_as_good_as(best) { (field, best) = (fewer, outcome) }
  }

  if @outcome(typed).is_as_good_as(best) { typed } else { field }
}
