// How dates, hours and names are written, on the screen and on paper.
import time { Date }
import unicode
import zone { LocalTime }
import extra/tui
import ./farm { Farm }
import ./timeline

pub fn day(date: Date) -> Text { zone.format("%a %-d %b", date.start_of_day()) }

// The same, with the numbers lined up for a column.
pub fn day_in_column(date: Date) -> Text { zone.format("%a %e %b", date.start_of_day()) }

pub fn clock(hour: Int) -> Text { "{hour.zero_pad(2)}:00" }

// `hour` counts from the start of the farm's first day.
pub fn when(farm: Farm, hour: Int, now: LocalTime) -> Text {
  if hour == timeline.hour_under_way(farm, now) { "now" } else { day_and_minute(farm, hour * 60) }
}

pub fn day_and_minute(farm: Farm, minute: Int) -> Text {
  hour = minute / 60
  "{day(farm.date_of(hour / 24))} {(hour % 24).zero_pad(2)}:{(minute % 60).zero_pad(2)}"
}

// Names often differ only in a number at the end, so a shortened one keeps this many characters.
const kept_at_end = 5

// Cuts the middle out of a text that's wider than this many columns.
pub fn shorten(text: Str, width: Size) -> Text {
  if tui.display_width(text) <= width { return text }
  var end = unicode.graphemes(text).list().last_items(kept_at_end).map(letter => Text(letter))

  // In some scripts a character takes several columns, so even those may not fit beside the "…".
  while not end.is_empty() and tui.display_width(end.join("")) >= width { _ = end.remove(0) }
  tail = end.join("")
  tui.truncate(text[..text.size - tail.size], width - tui.display_width(tail)) + tail
}

// A field's name for a title or a message, short enough that no edge of the screen or of a dialog
// cuts off its end.
pub fn name(whole: Str) -> Text { shorten(whole, 36) }
