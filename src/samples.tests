// Farms for the tests.
import time { Date }
import ./farm { Farm, Field }

// July 5, 2027 is a Monday.
pub fn july(day: Int) -> Date { Date.of(2027, 7, day) else panic("July has no such day") }

// Two fields, and a well that can supply only one at a time.
pub fn two_fields() -> Farm {
  Farm {
    first_day: july(5),
    well: 600,
    fields: [Field { name: "North" }, Field { name: "South", first_percent: 70 }],
    crop_use: Map.of_pairs([(july(5), 0.20)]),
  }
}
