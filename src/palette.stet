// The colors for soil, from thirsty to full.
import extra/tui { Color, Frame, Style }

// How many points above the thirsty level a wedge counts as getting dry.
const warning_margin = 10
const full_percent = 95

const greens: [u8; 4] = [112, 70, 34, 29]

pub type Moisture = thirsty | getting_dry | moist | full

pub fn moisture(percent: Int, thirsty_below: Int) -> Moisture {
  claim (result is :thirsty) == (percent < thirsty_below)

  if percent < thirsty_below { return :thirsty }
  if percent < thirsty_below + warning_margin { return :getting_dry }
  if percent < full_percent { :moist } else { :full }
}

pub table color(moisture: Moisture) -> Color {
  :thirsty     => :numbered(160)
  :getting_dry => :numbered(220)
  :moist       => :numbered(34)
  :full        => :numbered(33)
}

// Like `color`, but moist soil has several greens, so that a picture shows the arm's wet trail.
pub fn shade(percent: Int, thirsty_below: Int) -> Color {
  kind = moisture(percent, thirsty_below)
  if kind is not :moist { return color(kind) }
  driest = thirsty_below + warning_margin
  :numbered(greens[(percent - driest) * greens.size / (full_percent - driest)])
}

pub const arm = Color.numbered(252)
pub const selection = Color.numbered(201)
pub const alarm = Style { color: :numbered(231), background: color(:thirsty), bold: true }
pub const proposed = Style { color: :cyan, bold: true }
pub const muted = Style { dim: true }
pub const heading = Style { bold: true }

fn style(moisture: Moisture) -> Style {
  match moisture {
    :thirsty => alarm
    :getting_dry => Style { color: :numbered(16), background: color(moisture) }
    :moist | :full => Style { color: color(moisture) }
  }
}

// Takes five columns. The ! marks thirst on a terminal that has no colors, and the * marks a
// day that has a probe reading.
pub fn put_percent(
  edit frame: Frame,
  column: Int,
  row: Int,
  percent: Int,
  thirsty_below: Int,
  is_probed: Bool = false,
) {
  kind = moisture(percent, thirsty_below)
  probed = if is_probed { "*" } else { "" }
  thirsty = if kind is :thirsty { "!" } else { "" }
  frame.put(column, row, "{probed}{thirsty}{percent}%".pad_start(5), style(kind))
}
