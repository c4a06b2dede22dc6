// Which probe reading each wedge follows.
import time { Date }
import ./arm { WedgeIndex, wedge_count }
import ./farm { Field, Reading }
import ./ledger
import ./soil { Probe }

// The nearest wedge that has a reading, or in a tie the one that's counterclockwise of this one.
fn nearest(readings: Map<WedgeIndex, Reading>, wedge: WedgeIndex) -> WedgeIndex? {
  claim result == ledger.nearest_read(readings, wedge, 0)

  for distance in 0..wedge_count / 2 + 1 {
    invariant ledger.nearest_read(readings, wedge, 0)
      == ledger.nearest_read(readings, wedge, distance)

    behind = (wedge - distance).floor_mod(wedge_count)
    if readings.has(behind) { return behind }
    ahead = (wedge + distance) % wedge_count
    if readings.has(ahead) { return ahead }
  }

  none
}

// For each wedge that's corrected when the clock strikes `hour`, the reading that it follows.
pub fn at(field: Field, date: Date, hour: Int) -> Map<WedgeIndex, Probe> {
  claim every wedge: WedgeIndex {
    result.get(wedge) == ledger.probe_at(field, wedge, date, hour)
  }

  var followed = Map<WedgeIndex, Probe>()
  readings = field.readings.get(date) else return followed
  if not readings.any((_, reading) => reading.hour == hour) { return followed }
  for wedge in 0..wedge_count {
    if nearest(readings, wedge) is some(probed) and readings[probed].hour == hour {
      followed[wedge] = Probe { wedge: probed, percent: readings[probed].percent }
    }
  }

  followed
}
