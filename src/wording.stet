// How dates and hours are written, on the screen and on paper.
import time { Date }
import zone
import ./farm { Farm }

pub fn day(date: Date) -> Text { zone.format("%a %-d %b", date.start_of_day()) }

// The same, with the numbers lined up for a column.
pub fn day_in_column(date: Date) -> Text { zone.format("%a %e %b", date.start_of_day()) }

pub fn clock(hour: Int) -> Text { "{hour.zero_pad(2)}:00" }

// `hour` counts from the start of the farm's first day.
pub fn day_and_hour(farm: Farm, hour: Int) -> Text {
  "{day(farm.date_of(hour / 24))} {clock(hour % 24)}"
}
