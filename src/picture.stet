// Draws a field from above, with north at the top.
import math { tau }
import extra/tui { Color, Frame, Style }
import ./arm { WedgeIndex, wedge_count }
import ./palette
import ./soil { Circle }

// Each character holds two square pixels, so the picture is twice as many columns as rows.
pub fn draw(
  edit frame: Frame,
  circle: Circle,
  left: Int,
  top: Int,
  rows: Int,
  selected: WedgeIndex? = none,
) {
  for row in 0..rows {
    for column in 0..2 * rows {
      x = F64(column - rows) + 0.5
      y = F64(rows - 2 * row) - 0.5
      above = pixel(circle, x, y, F64(rows), selected)
      below = pixel(circle, x, y - 1.0, F64(rows), selected)
      (glyph, style) = match (above, below) {
        (some(upper), lower) => ("▀", Style { color: upper, background: lower else :usual })
        (none, some(lower)) => ("▄", Style { color: lower })
        (none, none) => continue
      }

      frame.put(left + column, top + row, glyph, style)
    }
  }
}

// x is east of the center and y is north of it. Returns none outside the field.
fn pixel(circle: Circle, x: F64, y: F64, radius: F64, selected: WedgeIndex? = none) -> Color? {
  if x.hypot(y) > radius { return none }
  angle = F64(circle.arm) / F64(arm.steps_per_turn) * tau
  along_arm = x * angle.sin() + y * angle.cos()
  beside_arm = x * angle.cos() - y * angle.sin()
  if along_arm > 0.0 and -0.49 < beside_arm <= 0.51 { return palette.arm }
  wedge = wedge_at(x, y)

  // Only its rim is marked, so that the selected wedge still shows its own color.
  if wedge == selected and x.hypot(y) > radius - 2.0 { return palette.selection }
  palette.shade(circle.wedges[wedge].percent_full(), circle.thirsty_below)
}

fn wedge_at(x: F64, y: F64) -> WedgeIndex {
  turns = x.atan2(y) / tau
  ((turns - turns.floor()) * F64(wedge_count)).to_int_clamped(0, wedge_count - 1)
}

test "wedges go clockwise from north" {
  expect wedge_at(0.1, 9.0) == 0 and wedge_at(9.0, -0.1) == 9
  expect wedge_at(-0.1, -9.0) == 18 and wedge_at(-0.1, 9.0) == 35
}

test "the arm points at its bearing, and a thirsty wedge is red" {
  var wedges = [soil.Wedge { held: 100, capacity: 100 }; wedge_count]
  wedges[27].held = 49
  circle = Circle { arm: 90 * arm.steps_per_degree, wedges, thirsty_below: 50 }
  expect pixel(circle, 5.5, -0.5, 7.0) == palette.arm
  expect pixel(circle, -5.5, 0.5, 7.0) == palette.color(:thirsty)
  expect pixel(circle, -5.5, -0.5, 7.0) == palette.color(:full)
  expect pixel(Circle { ..circle, thirsty_below: 49 }, -5.5, 0.5, 7.0)
    == palette.color(:getting_dry)
  expect pixel(circle, 6.5, 6.5, 7.0) is none
}
