// The water in one circular field, and how an hour changes it.
import ./arm { Position, Travel, WedgeIndex, wedge_count }

// A depth of water is a whole number of tiny units, so that none is lost to rounding. A hundredth
// of an inch divides evenly among the hours of a day.
pub const units_per_hundredth = 24_000_000
pub const units_per_inch = 100 * units_per_hundredth

pub type Depth = Int where 0 <= it <= 10_000 * units_per_inch
pub type Percent = Int where 0 <= it <= 100

// `held` and `capacity` count only the water that roots can reach.
pub data Wedge { held: Depth, capacity: Depth } where held <= capacity and capacity > 0

// A probe found this wedge to be this full.
pub data Probe { wedge: WedgeIndex, percent: Percent }

// What happens to a field in one hour. `per_step` is the depth that a wedge gains for each step
// that the arm takes over it. `probes` has the wedges that are corrected as the hour ends, each
// with the reading that it follows.
pub data Hour {
  rain: Depth,
  crop_use: Depth,
  travel: Travel,
  per_step: Depth,
  probes: Map<WedgeIndex, Probe> = Map(),
}

// The depth that was lost and the depth that probes added, each added up over the wedges.
pub data Tally { lost: Int, corrected: Int }

pub data Circle { arm: Position, wedges: [Wedge; wedge_count], thirsty_below: Percent }

// Adds water and lets the crop drink. Returns what was lost because the soil couldn't hold it.
fn Wedge.soak(edit self, gain: Int, crop_use: Depth) -> Int {
  require 0 <= gain <= 1 << 60
  claim @capacity == old @capacity
  claim @held + result == max(old @held + gain - crop_use, 0)
  claim result >= 0 and (result == 0 or @held == @capacity)

  water = max(@held + gain - crop_use, 0)
  @held = min(water, @capacity)
  water - @held
}

// The water that's left of all that a wedge had and got, once the crop has taken what it can.
spec fn water_left(before: Circle, wedge: WedgeIndex, hour: Hour) -> Int {
  irrigation = arm.steps_over(wedge, before.arm, hour.travel) * hour.per_step
  max(before.wedges[wedge].held + hour.rain + irrigation - hour.crop_use, 0)
}

pub fn Circle.pass_hour(edit self, hour: Hour) -> Tally {
  lost = @balance(hour)
  Tally { lost, corrected: @correct(hour.probes) }
}

// Returns the depth that was lost, added up over the wedges.
fn Circle.balance(edit self, hour: Hour) -> Int {
  // The arm goes on from exactly where it was, and a parked arm stays put.
  claim @arm == (old @arm + hour.travel) % arm.steps_per_turn

  // A wedge keeps what its soil can hold, and all the rest is counted as lost.
  claim every i in 0..wedge_count {
    @wedges[i].held == min(water_left(old self, i, hour), (old @wedges)[i].capacity)
      and @wedges[i].capacity == (old @wedges)[i].capacity
  }

  claim result
    == range_list(0, wedge_count).sum(i => water_left(old self, i, hour) - @wedges[i].held)

  // A wedge gains more than the rain only if the arm passed over it in this hour.
  claim every i in 0..wedge_count {
    if @wedges[i].held > (old @wedges)[i].held + hour.rain {
      any step in 0..hour.travel { arm.wedge_under(old @arm, step) == i }
    }
  }

  claim @thirsty_below == old @thirsty_below

  var lost = 0
  for i in 0..wedge_count {
    irrigation = arm.steps_over(i, @arm, hour.travel) * hour.per_step
    lost += @wedges[i].soak(hour.rain + irrigation, hour.crop_use)
  }

  @arm = arm.after_hour(@arm, hour.travel)
  lost
}

spec fn corrected(wedges: [Wedge; wedge_count], wedge: WedgeIndex, probe: Probe?) -> Int {
  followed = probe else return wedges[wedge].held
  change = wedges[followed.wedge].capacity * followed.percent / 100 - wedges[followed.wedge].held
  min(max(wedges[wedge].held + change, 0), wedges[wedge].capacity)
}

// Each wedge gains or loses what its probed wedge has to, in order to be as full as was read.
// Returns the depth that was added, over all the wedges.
fn Circle.correct(edit self, probes: Map<WedgeIndex, Probe>) -> Int {
  claim @arm == old @arm and @thirsty_below == old @thirsty_below
  claim every i in 0..wedge_count {
    @wedges[i].held == corrected(old @wedges, i, probes.get(i))
      and @wedges[i].capacity == (old @wedges)[i].capacity
  }

  claim result == range_list(0, wedge_count)
    .sum(i => corrected(old @wedges, i, probes.get(i)) - (old @wedges)[i].held)

  if probes.is_empty() { return 0 }
  before = @wedges
  var added = 0
  for i in 0..wedge_count {
    invariant added
      == range_list(0, i).sum(j => corrected(before, j, probes.get(j)) - before[j].held)

    probe = probes.get(i) else continue
    probed = before[probe.wedge]
    change = probed.capacity * probe.percent / 100 - probed.held
    @wedges[i].held = (before[i].held + change).clamp(0, before[i].capacity)
    added += @wedges[i].held - before[i].held
  }

  added
}

// How full the wedge is. It's rounded down, so a thirsty wedge never shows a share that isn't.
pub fn Wedge.percent_full(self) -> Percent { @held * 100 / @capacity }

// How far the wedge is below the level where plants go thirsty, in hundredths of a unit.
pub fn Wedge.shortfall(self, thirsty_below: Percent) -> Int {
  max(@capacity * thirsty_below - @held * 100, 0)
}

// A measure of how thirsty the whole field is.
pub fn Circle.thirst(self) -> Int { @wedges.sum(wedge => wedge.shortfall(@thirsty_below)) }

pub spec fn millionths(wedge: Wedge) -> Int { wedge.held * 1_000_000 / wedge.capacity }

pub spec fn is_driest(circle: Circle, wedge: WedgeIndex) -> Bool {
  every i, other in circle.wedges {
    millionths(circle.wedges[wedge]) < millionths(other)
      or (millionths(circle.wedges[wedge]) == millionths(other)
        and arm.wedges_ahead(circle.arm, wedge) >= arm.wedges_ahead(circle.arm, i))
  }
}

// The wedge that holds the smallest share of what it can. In a tie, it's the one that the arm will
// reach last.
pub fn Circle.driest(self) -> WedgeIndex {
  claim is_driest(self, result)

  under_arm = @arm / arm.steps_per_wedge
  var driest: WedgeIndex = under_arm
  for ahead in 1..wedge_count {
    invariant every j, other in @wedges {
      if arm.wedges_ahead(@arm, j) < ahead {
        millionths(@wedges[driest]) < millionths(other)
          or (millionths(@wedges[driest]) == millionths(other)
            and arm.wedges_ahead(@arm, driest) >= arm.wedges_ahead(@arm, j))
      }
    }

    i = (under_arm + ahead) % wedge_count
    if @wedges[i].share() <= @wedges[driest].share() { driest = i }
  }

  driest
}

// How full the wedge is, in millionths.
pub fn Wedge.share(self) -> Int { @held * 1_000_000 / @capacity }

// How full the driest wedge is.
pub fn Circle.lowest_percent(self) -> Percent {
  // At the thirsty level, no thirsty wedge is missed and there are no false alarms. That holds at
  // any other too, so the percentage itself is right.
  claim every level: Percent {
    (result < level) == @wedges.any(wedge => wedge.held * 100 < wedge.capacity * level)
  }

  var lowest: Percent = 100
  for wedge in @wedges { lowest = min(lowest, wedge.percent_full()) }
  lowest
}
