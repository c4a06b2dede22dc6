// The week's sheet for the crew: what to do to each pivot, in the order that it has to be done.
import time { Date }
import ./arm
import ./farm { Farm, Field, Shift }
import ./forecast { Forecast }
import ./wording

pub data Sheet { monday: Date, text: Text }

// More than one field has this name, so the crew couldn't tell which a job is for.
pub data SharedName { name: Text }

// Within an hour, jobs are listed in this order, so that the well is freed before it's needed.
type Action = stop | keep_running | change_speed | start

data Job { hour: Int, action: Action, index: Size, speed: farm.Speed }

// The sheet for Monday to Sunday of the week that has this date.
//
// Another week's shifts may change between its sheet and this one, so each sheet starts and stops
// its own pivots.
pub fn for_week(plan: Farm, date: Date) -> Sheet {
  // No sheet gives two fields the same name, and nothing else stops one from being made.
  claim succeeds == farm.names_differ(plan)

  for index, field in plan.fields {
    if plan.is_name_taken(field.name, index) { fail SharedName { name: field.name } }
  }

  monday = date.monday()
  first = plan.day_of(monday)
  outlook = Forecast(plan, first + 8)
  var text = """
    PIVOT SHEET, {wording.day(monday)} to {wording.day(plan.date_of(first + 6))} {plan.date_of(first + 6).year}
    The well supplies {plan.well} gal/min. Stop a pivot before you start the next.
    Arm bearings are clockwise from north. Leave each arm where it stops.
    A pivot that the next sheet starts at 00:00 on Monday needn't stop on Sunday.

    """
  (from, to) = (max(first, 0), first + 7)
  for day in from..to {
    text.add("\n{wording.day(plan.date_of(day))}\n")
    jobs = jobs_on(plan, day, is_first: day == from, is_last: day == to - 1)
    if jobs.is_empty() { text.add("  All pivots are off.\n") }
    for job in jobs { text.add("  {job_line(plan, outlook, day, job)}\n") }
    for warning in warnings(plan, outlook, day) { text.add("  ! {warning}\n") }
  }

  Sheet { monday, text }
}

fn shift_on(plan: Farm, field: Field, day: Int) -> Shift? { field.shifts.get(plan.date_of(day)) }

// An arm that runs through midnight isn't stopped and started again, except at the sheet's ends.
fn jobs_on(plan: Farm, day: Int, is_first: Bool, is_last: Bool) -> List<Job> {
  var jobs = List<Job>()
  for index, field in plan.fields {
    shift = shift_on(plan, field, day) else continue
    if shift.is_parked() { continue }
    overnight_speed = if shift.from == 0 and not is_first {
      farm.travel(shift_on(plan, field, day - 1), 23)
    } else {
      0
    }

    action: Action = match overnight_speed {
      0 => :start
      _ if overnight_speed == shift.speed => :keep_running
      else => :change_speed
    }

    jobs.push(Job { hour: shift.from, action, index, speed: shift.speed })

    runs_on = shift.to == 24 and not is_last and farm.travel(shift_on(plan, field, day + 1), 0) > 0
    if not runs_on {
      jobs.push(Job { hour: shift.to, action: :stop, index, speed: shift.speed })
    }
  }

  jobs.sorted_by(job => (job.hour, Int(job.action)))
}

fn job_line(plan: Farm, outlook: Forecast, day: Int, job: Job) -> Text {
  proved require outlook.follows(plan)

  order = match job.action {
    :stop => "STOP"
    :keep_running => "keep running at {job.speed}°/day"
    :change_speed => "CHANGE SPEED to {job.speed}°/day"
    :start => "START at {job.speed}°/day"
  }

  box = if job.action is :keep_running { "   " } else { "[ ]" }
  name_width =
    plan.fields.map(field => field.name.char_count()).max() else panic("a job has a field")
  name = plan.fields[job.index].name.pad_end(name_width)
  bearing = arm.degrees(outlook.circle_at(plan, job.index, day * 24 + job.hour).arm)
  "{box} {wording.clock(job.hour)}  {name}  {order.pad_end(23)}  arm at {bearing}°"
}

fn warnings(plan: Farm, outlook: Forecast, day: Int) -> List<Text> {
  proved require outlook.follows(plan)

  var found = List<Text>()
  peak = plan.peak_draw(plan.date_of(day))
  if peak > plan.well {
    found.push("These pivots need {peak} gal/min, which is more than the well has.")
  }

  for index, field in plan.fields {
    seen = field.breakdowns.get(plan.date_of(day)) else continue
    if outlook.tracks[index].route.is_fix(day * 24 + seen.hour) {
      found.push("{field.name} stood at {seen.bearing}° until {wording.clock(seen.hour)}.")
    }
  }

  for index, field in plan.fields {
    if outlook.first_dry(plan, index, day * 24, day * 24 + 24) is some(spot) {
      found.push("{field.name} is thirsty, starting with {arm.wedge_name(spot.wedge)}.")
    }
  }

  found
}
