// Where a pivot's arm points, and which wedges it passes over.
//
// Angles are counted in steps, clockwise from north. A step is a 24th of a degree, so an arm that
// turns n degrees a day turns exactly n steps an hour, and its position is never rounded.

pub const steps_per_degree = 24
pub const steps_per_turn = 360 * steps_per_degree
pub const wedge_count = 36
pub const degrees_per_wedge = 360 / wedge_count
pub const steps_per_wedge = steps_per_turn / wedge_count

pub type Position = Int where 0 <= it < steps_per_turn
pub type WedgeIndex = Int where 0 <= it < wedge_count

// The steps that an arm turns in one hour, which is 0 if it's parked.
pub type Travel = Int where 0 <= it <= 999

pub fn after_hour(from: Position, travel: Travel) -> Position {
  claim result == from + travel or result == from + travel - steps_per_turn
  claim if travel == 0 { result == from }

  (from + travel) % steps_per_turn
}

// The wedge that's under the arm once it has gone this many steps.
pub spec fn wedge_under(from: Int, steps: Int) -> Int {
  (from + steps) % steps_per_turn / steps_per_wedge
}

// How many wedges the arm has to leave before it's over this one.
pub spec fn wedges_ahead(from: Int, wedge: Int) -> Int {
  (wedge - from / steps_per_wedge).floor_mod(wedge_count)
}

// How many of the arm's next `travel` steps are over this wedge.
pub spec fn steps_counted(wedge: Int, from: Int, travel: Int) -> Int {
  range_list(0, travel).count(step => wedge_under(from, step) == wedge)
}

// Returns how many of an hour's steps are over this wedge.
pub fn steps_over(wedge: WedgeIndex, from: Position, travel: Travel) -> Travel {
  claim result <= travel and result <= steps_per_wedge
  claim result == steps_counted(wedge, from, travel)
  claim (result > 0) == any step in 0..travel { wedge_under(from, step) == wedge }

  // The arm may cross north, and then it meets the wedge one turn further on.
  edge = wedge * steps_per_wedge
  start = if edge + steps_per_wedge <= from { edge + steps_per_turn } else { edge }
  first = max(start, from)
  end = min(start + steps_per_wedge, from + travel)
  prove every done in 0..travel + 1 {
    steps_counted(wedge, from, done) == max(min(start + steps_per_wedge, from + done) - first, 0)
  }

  max(end - first, 0)
}

// The compass bearing, rounded down to a whole degree.
pub fn degrees(position: Position) -> Int { position / steps_per_degree }

// Names a wedge by its edges, as in "120-130°".
pub fn wedge_name(wedge: WedgeIndex) -> Text {
  "{wedge * degrees_per_wedge}-{(wedge + 1) * degrees_per_wedge}°"
}
