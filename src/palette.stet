// The colors for soil, from thirsty to full.
import extra/tui { Color, Style }

// How many points above the thirsty level a wedge counts as getting dry.
const warning_margin = 10

pub type Moisture = thirsty | getting_dry | moist | full

pub fn moisture(percent: Int, thirsty_below: Int) -> Moisture {
  claim (result is :thirsty) == (percent < thirsty_below)

  if percent < thirsty_below { return :thirsty }
  if percent < thirsty_below + warning_margin { return :getting_dry }
  if percent < 95 { :moist } else { :full }
}

pub table color(moisture: Moisture) -> Color {
  :thirsty     => :numbered(160)
  :getting_dry => :numbered(220)
  :moist       => :numbered(34)
  :full        => :numbered(33)
}

pub const alarm = Style { color: :numbered(231), background: color(:thirsty), bold: true }
pub const muted = Style { dim: true }
pub const heading = Style { bold: true }

pub fn style(moisture: Moisture) -> Style {
  match moisture {
    :thirsty => alarm
    :getting_dry => Style { color: :numbered(16), background: color(moisture) }
    :moist | :full => Style { color: color(moisture) }
  }
}
