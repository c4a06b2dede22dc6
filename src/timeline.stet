// Where the clock stands in a farm's table. Days and hours count from the start of the first day.
import zone { LocalTime }
import ./farm { Farm, HourOfDay }

// This is the only hour that may be called "now". It's negative before the first day.
pub fn hour_under_way(farm: Farm, now: LocalTime) -> Int { farm.hour_of(now.date, now.time.hour) }

// The first of today's whole hours that hasn't begun, which is 24 in a day's last hour.
pub fn next_hour_of_day(now: LocalTime) -> HourOfDay {
  now.time.ms_since_midnight().ceil_div(3_600_000)
}

// The hours from which the program looks for thirst and proposes shifts. They're the hour that's
// under way and the next whole one, except that neither is ever before the first day. So they may
// be weeks from the present.
pub data Lookahead { thirst_from: Size, shifts_from: Size }

pub fn Lookahead.new(farm: Farm, now: LocalTime) -> Lookahead {
  Lookahead {
    thirst_from: max(hour_under_way(farm, now), 0),
    shifts_from: max(farm.hour_of(now.date, next_hour_of_day(now)), 0),
  }
}

// The day on which it begins: today, or the first day if that's later.
pub fn Lookahead.day(self) -> Size { @thirst_from / 24 }
