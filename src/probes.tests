import ./samples { july, two_fields }

fn probed_at(places: [(WedgeIndex, farm.EndOfHour)]) -> Field {
  var field = two_fields().fields[0]
  for (wedge, hour) in places {
    field.readings.get_or_insert(july(5), Map())[wedge] = Reading { percent: 60, hour }
  }

  field
}

test "one reading stands for the whole field, in its own hour and on its own day" {
  field = probed_at([(each(0, 17, 35), 6)])
  expect at(field, july(5), 6).size == wedge_count
  expect at(field, july(5), each(5, 7)).is_empty() and at(field, july(6), 6).is_empty()
}

test "a wedge halfway between two readings follows the one that's counterclockwise of it" {
  field = probed_at([(34, 6), (2, 12)])
  expect at(field, july(5), 6).keys() == [0] + List.filled_by(17, i => WedgeIndex(19 + i))
  expect at(field, july(5), 12).keys() == List.filled_by(18, i => WedgeIndex(1 + i))
}
