const inch = units_per_inch
const still = Hour { rain: 0, crop_use: 0, travel: 0, per_step: 0 }

// Every wedge can hold four inches.
fn circle_holding(held: Depth) -> Circle {
  Circle { arm: 0, wedges: [Wedge { held, capacity: 4 * inch }; wedge_count], thirsty_below: 50 }
}

test "only the wedges under the arm are watered" {
  var circle = Circle { ..circle_holding(inch), arm: 200 }
  expect circle.pass_hour(Hour { ..still, travel: 100, per_step: 1000 }).lost == 0
  expect circle.wedges[0].held == inch + 40_000 and circle.wedges[1].held == inch + 60_000
  expect circle.wedges[2..].all(wedge => wedge.held == inch) and circle.arm == 300
}

test "rain beyond what the soil can hold is lost" {
  var circle = circle_holding(3 * inch)
  expect circle.pass_hour(Hour { ..still, rain: 3 * inch }).lost == wedge_count * 2 * inch
  expect circle.lowest_percent() == 100
}

test "the crop can't take water that isn't there" {
  var circle = circle_holding(inch)
  expect circle.pass_hour(Hour { ..still, crop_use: 2 * inch }).lost == 0
  expect circle.wedges.all(wedge => wedge.held == 0)
}

test "a wedge is thirsty just below the level, and not at it" {
  expect circle_holding(2 * inch).lowest_percent() == 50 and circle_holding(2 * inch).thirst() == 0
  expect circle_holding(2 * inch - 1).lowest_percent() == 49
  expect circle_holding(2 * inch - 1).thirst() > 0
}

test "the driest wedge goes by its share, and a tie goes to the last that the arm reaches" {
  var circle = Circle { ..circle_holding(2 * inch), arm: 10 * arm.steps_per_wedge }
  expect circle.driest() == 9

  circle.wedges[3] = Wedge { held: inch, capacity: inch }
  circle.wedges[20] = Wedge { held: 3 * inch, capacity: 8 * inch }
  expect circle.driest() == 20
}

test "a wedge follows its probe by the same inches, and stops at empty and at full" {
  var circle = circle_holding(2 * inch)
  circle.wedges[1].held = inch
  circle.wedges[4].held = 3 * inch
  (dry, wet) = (Probe { wedge: 0, percent: 0 }, Probe { wedge: 3, percent: 100 })
  probes = Map.of_pairs<WedgeIndex, Probe>([(0, dry), (1, dry), (3, wet), (4, wet), (5, wet)])
  expect circle.pass_hour(Hour { ..still, probes }) == Tally { lost: 0, corrected: 2 * inch }
  expect circle.wedges[..6].map(wedge => wedge.held / inch) == [0, 0, 2, 4, 4, 4]
}
