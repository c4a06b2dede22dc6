// Proposes when to start each pivot.
//
// It books one turn at a time. The field that can least afford to wait goes first, and its turn is
// tried at every hour for which the well has room. The best start is the one that leaves the least
// thirst until the turn is done, then the one that loses the least water, and then the earliest,
// which leaves the well free for the others.
//
// That never waters a field early for another's sake. So if it leaves a thirsty day, it's weighed
// against plans that are made from taking turns, and the one with the fewest such days is proposed.
//
// Turns are booked in a window of days, which begins at the midnight before the first hour that may
// be planned. A slot is an hour of the window, counted from that midnight, and a turn is a list of
// slots. An hour counts from the start of the farm's first day, as it does everywhere else.
import ./arm { steps_per_turn, steps_per_wedge }
import ./farm { Farm, Field, Shift, Weather }
import ./forecast { Forecast }
import ./ledger
import ./proposal { Proposal }
import ./rota
import ./route { Route }
import ./soil { Circle, Hour }

// Starts are proposed for this many days.
pub const start_days = 14

// Thirst is foreseen for longer, because a turn has to begin days before it's needed.
const window_days = 22
const window_slots = window_days * 24

// What a turn may do in a slot, if the well has room.
type Opening =
  | open
  // The day has a shift that ends at `booked_until`. It can't have a second, so a turn may carry
  // that one on with no gap, but may not start later that day.
  | carry_on
  | closed

// A field as its turns are booked. Its methods count in the window's slots and days.
data Plot {
  field: Field,
  // For each day of the window.
  weather: List<Weather>,
  // What happens in each slot, with only the typed shifts.
  typed: List<Hour>,
  // What a turn may do in each slot.
  openings: List<Opening>,
  booked: List<Int> = [],
  // Nothing more is booked before this slot.
  booked_until: Int,
  // The field as `booked_until` begins.
  circle: Circle,
  // The last slot at which a turn could start in time, or none if there's no more to book.
  deadline: Int? = none,
}

// Thirst and lost water, added up over some hours.
data Harm { thirst: Int = 0, lost: Int = 0 }

// `thirst` is the thirst until the turn is done, and `harm` is for the whole window.
data Candidate { turn: List<Int>, thirst: Int, harm: Harm }

// The day `today` and the hour `from` count from the start of the farm's first day. No shift is
// proposed before `from`, which is today or at the midnight that ends it.
pub fn propose(farm: Farm, today: Size, from: Int) -> Proposal {
  claim identical(result.typed, farm) and result.from == from

  // It never leaves more thirsty days than taking turns would.
  claim if rota.take_turns(farm, from, today + start_days) returns turns {
    ledger.thirsty_field_days(result.planned, today, today + start_days)
      <= ledger.thirsty_field_days(turns.planned, today, today + start_days)
  }

  booked = book_turns(Proposal(farm, from))
  if count_thirsty_field_days(booked.planned, today) == 0 { return booked }

  turns = rota.take_turns(farm, from, today + start_days)
  needed = rota.without_waste(turns, today, today + start_days, from / 24 + window_days)

  // In a tie the earlier plan wins, so `turns`, which may pump for nothing, only sets the limit.
  plans = [booked, book_turns(needed), needed, turns]
  plans.min_by(plan => count_thirsty_field_days(plan.planned, today))
    else panic("there are four plans")
}

fn count_thirsty_field_days(plan: Farm, today: Size) -> Int {
  claim result == ledger.thirsty_field_days(plan, today, today + start_days)

  outlook = Forecast(plan, today + start_days)
  outlook.tracks.sum(track => track.days[today..].count(day => day.is_thirsty()))
}

// Adds whole turns to the shifts that `base` has.
fn book_turns(base: Proposal) -> Proposal {
  claim identical(result.typed, base.typed) and result.from == base.from

  farm = base.planned
  outlook = Forecast(farm, base.from / 24 + window_days)
  weather = outlook.weather[base.from / 24..]
  var spare =
    List.filled_by(window_slots, slot => farm.well - farm.draw(weather[slot / 24].date, slot % 24))
  var plots = List.filled_by(farm.fields.size, index => first_plot(base, outlook, index))

  for edit plot in plots { plot.deadline = plot.find_deadline() }
  while most_urgent(plots) is some(index) { plots[index].book_next_turn(edit spare) }

  var proposal = copy base
  for index, plot in plots {
    for slots in plot.booked.chunks_by(slot => slot / 24) {
      shift = Shift {
        speed: plot.field.usual_speed,
        from: slots[0] % 24,
        to: slots[0] % 24 + slots.size,
      }

      if not proposal.add(index, weather[slots[0] / 24].date, shift) {
        panic("a turn is booked only where the well has room")
      }
    }
  }

  proposal
}

fn first_plot(base: Proposal, outlook: Forecast, index: Size) -> Plot {
  require index < base.planned.fields.size and base.from >= 0
  proved require outlook.follows(base.planned)

  // Planning begins from the arm and the soil as they are at the hour `base.from`, and with what's
  // typed for then.
  spec plan = base.planned
  claim ledger.is_at(result.circle, plan, plan.fields[index], base.from)
  claim result.booked_until == base.from % 24
  claim every slot, typed in result.typed {
    forecast.is_hour(typed, plan, plan.fields[index], base.from - result.booked_until + slot)
  }

  field = base.planned.fields[index]
  route = outlook.tracks[index].route
  hour_of_slot_0 = base.from / 24 * 24
  hours = List.filled_by(window_slots, slot => hour_of_slot_0 + slot)
  Plot {
    field,
    weather: outlook.weather[base.from / 24..],
    typed: hours.map(hour => outlook.typed_hour(field, route, hour)),
    openings: hours.map(hour => opening_in(base, index, route, hour)),
    booked_until: base.from - hour_of_slot_0,
    circle: outlook.circle_at(base.planned, index, base.from),
  }
}

fn opening_in(base: Proposal, index: Size, route: Route, hour: Int) -> Opening {
  // Every turn is tried against the one route, so it has to wait until it can't change that.
  if route.may_change_with_shift_at(hour) { return :closed }

  date = base.planned.date_of(hour / 24)
  if not base.planned.fields[index].shifts.has(date) { return :open }
  if base.can_carry_on(index, date) { :carry_on } else { :closed }
}

fn most_urgent(plots: [Plot]) -> Size? {
  index = try plots.find_min_by(plot => (plot.deadline else Int.max_value(), -plot.circle.thirst()))
  if plots[index].deadline is none { none } else { index }
}

// The arm takes time to come round to a wedge, so it has to start that long before the wedge is
// thirsty.
fn Plot.find_deadline(self) -> Int? {
  var circle = @circle, deadline: Int? = none
  for slot in @booked_until..window_slots {
    _ = circle.pass_hour(@typed[slot])
    for i, wedge in circle.wedges {
      if wedge.shortfall(circle.thirsty_below) == 0 { continue }
      steps_away = (i * steps_per_wedge - circle.arm).floor_mod(steps_per_turn)
      latest = slot - steps_away / @field.usual_speed
      deadline = min(deadline else latest, latest)
    }
  }

  deadline
}

fn Plot.book_next_turn(edit self, edit spare: List<Int>) {
  @deadline = none
  turn = @best_turn(spare) else return
  if turn[0] >= start_days * 24 { return }

  kept = @cut_at_rain(turn)
  for slot in kept { spare[slot] -= @field.flow }
  @booked.extend(kept)

  var circle = @circle
  end = kept[kept.size - 1] + 1
  _ = @play(edit circle, @booked_until, end, kept)
  (@circle, @booked_until) = (circle, end)
  for slot in end..end.round_up(24) { @openings[slot] = :carry_on }
  @deadline = @find_deadline()
}

// After a day of rain, the rest of a turn may not be needed, so it's weighed again. The rest may
// then never be booked, so the turn ends there only if it has done some good by itself.
fn Plot.cut_at_rain(self, take turn: List<Int>) -> List<Int> {
  for day in turn[0] / 24..turn[turn.size - 1] / 24 {
    if @weather[day].rain == 0 { continue }
    so_far = turn.filter(slot => slot / 24 <= day)
    if @harm_with(so_far).thirst < @harm_with([]).thirst { return so_far }
  }

  turn
}

// The harm in the rest of the window, if the arm runs in just these slots and the typed ones.
fn Plot.harm_with(self, turn: [Int]) -> Harm {
  var circle = @circle
  @play(edit circle, @booked_until, window_slots, turn)
}

// Returns none if no turn would leave the field less thirsty than it is without one.
fn Plot.best_turn(self, spare: [Int]) -> List<Int>? {
  without = @harm_with([])
  var circle = @circle, before = Harm {}, best: Candidate? = none
  for start in @booked_until..window_slots {
    // Waiting longer can't undo the thirst so far, or lose less water than not running at all.
    if best is some(found) and (found.thirst, found.harm.lost) <= (before.thirst, without.lost) {
      break
    }

    if @can_start(start, spare) {
      candidate = @try_turn(circle, before, @turn_from(start, spare), spare)
      is_better = best is not some(rival)
        or (candidate.thirst, candidate.harm.lost) < (rival.thirst, rival.harm.lost)
      if is_better and candidate.harm.thirst < without.thirst { best = candidate }
    }

    before = before.plus(@play(edit circle, start, start + 1, []))
  }

  best?.turn
}

fn Plot.can_run(self, slot: Int, spare: [Int]) -> Bool {
  @openings[slot] is not :closed and spare[slot] >= @field.flow
}

fn Plot.can_start(self, slot: Int, spare: [Int]) -> Bool {
  @can_run(slot, spare) and (@openings[slot] is :open or slot == @booked_until)
}

fn Plot.turn_length(self) -> Int { steps_per_turn.ceil_div(@field.usual_speed) }

// The slots of one whole turn. It runs from its start for as long as it can that day, and then for
// one stretch a day.
fn Plot.turn_from(self, start: Int, spare: [Int]) -> List<Int> {
  length = @turn_length()
  var turn = List<Int>()
  for slot in start..min(start + length, start / 24 * 24 + 24) {
    if not @can_run(slot, spare) { break }
    turn.push(slot)
  }

  for day in start / 24 + 1..window_days {
    if turn.size == length { break }
    (from, to) = @longest_stretch(day, length - turn.size, spare)
    for slot in from..to { turn.push(slot) }
  }

  turn
}

// The most slots in a row that the arm can run this day, up to those needed, and in a tie the
// earliest.
fn Plot.longest_stretch(self, day: Int, needed: Int, spare: [Int]) -> (Int, Int) {
  var from = 24 * day, best = (from, from)
  for slot in 24 * day..24 * day + 24 {
    if not @can_run(slot, spare) { from = slot + 1 }
    if best.1 - best.0 < slot + 1 - from <= needed { best = (from, slot + 1) }
  }

  best
}

// The slot until which a turn's thirst is counted, to weigh it against other starts. That's where
// it ends, if it goes all the way round.
//
// The window may end first. Such turns take the longest stretch of their last day, except one that
// only starts that day, which may start in a short stretch and end hours sooner. It would win just
// by counting fewer hours, be too late to book, and leave the field with no shifts. So each of them
// is counted at least to the end of that longest stretch.
fn Plot.judged_until(self, turn: [Int], spare: [Int]) -> Int {
  last = turn[turn.size - 1]
  if turn.size == @turn_length() { return last + 1 }
  (_, stretch_end) = @longest_stretch(last / 24, 24, spare)
  max(last + 1, stretch_end)
}

// `start` is the field as the turn begins, and `before` is the harm until then.
fn Plot.try_turn(
  self,
  start: Circle,
  before: Harm,
  take turn: List<Int>,
  spare: [Int],
) -> Candidate {
  var circle = start
  end = @judged_until(turn, spare)
  until_done = before.plus(@play(edit circle, turn[0], end, turn))
  harm = until_done.plus(@play(edit circle, end, window_slots, []))
  Candidate { turn, thirst: until_done.thirst, harm }
}

// Takes the field through the slots `from..to`, with the arm running in those of `turn`.
fn Plot.play(self, edit circle: Circle, from: Int, to: Int, turn: [Int]) -> Harm {
  travel = @field.usual_speed
  per_step = forecast.depth_per_step(@field, travel)
  var harm = Harm {}, done = 0
  for slot in from..to {
    var happening = @typed[slot]
    if turn.get(done) == slot {
      happening = Hour { ..happening, travel, per_step }
      done += 1
    }

    harm.lost += circle.pass_hour(happening).lost
    harm.thirst += circle.thirst()
  }

  harm
}

fn Harm.plus(self, other: Harm) -> Harm {
  Harm { thirst: @thirst + other.thirst, lost: @lost + other.lost }
}
