import ./samples { july, two_fields }

test "a shift may begin in the hour that another ends, but no sooner" {
  var proposal = Proposal(two_fields(), 0)
  expect proposal.add(0, july(5), Shift { speed: 72, to: 12 })
  expect not proposal.add(1, july(5), Shift { speed: 72, from: 11 })
  expect proposal.add(1, july(5), Shift { speed: 72, from: 12 })
}

test "pivots may use the whole well, and not a gallon more" {
  well = each(999, 1000)
  var proposal = Proposal(Farm { ..two_fields(), well }, 0)
  expect proposal.add(0, july(5), Shift { speed: 72 })
  expect proposal.add(1, july(5), Shift { speed: 72 }) == (well == 1000)
}

test "a typed shift isn't replaced" {
  var typed = two_fields()
  typed.fields[0].shifts[july(5)] = Shift { speed: 30, to: 1 }
  var proposal = Proposal(typed, 0)
  expect not proposal.add(0, july(5), Shift { speed: 72, from: 6 }) and proposal.is_empty()
  expect proposal.add(0, july(6), Shift { speed: 72 })
  expect proposal.adds(0, july(6)) and not proposal.adds(0, july(5))
}

test "a shift that's added says that it was proposed, and a typed one doesn't" {
  var typed = two_fields()
  typed.fields[0].shifts[july(5)] = Shift { speed: 72 }
  var proposal = Proposal(typed, 0)
  expect proposal.add(0, july(6), Shift { speed: 72 })
  expect proposal.planned.fields[0].shifts.values().map(shift => shift.was_proposed)
    == [false, true]
}

test "no shift is added in an hour that has begun" {
  var proposal = Proposal(two_fields(), 24 + 7)
  expect not proposal.add(0, july(5), Shift { speed: 72, from: 7 })
  expect not proposal.add(0, july(6), Shift { speed: 72, from: 6 })
  expect proposal.add(0, july(6), Shift { speed: 72, from: 7 })
}

test "an accepted shift is carried on only with no gap, and at its own speed" {
  var typed = two_fields()
  typed.fields[0].shifts[july(5)] = Shift { speed: 72, from: 2, to: 7, was_proposed: true }
  var proposal = Proposal(typed, 7)
  expect not proposal.add(0, july(5), Shift { speed: 72, from: 8 })
  expect not proposal.add(0, july(5), Shift { speed: 60, from: 7 })
  expect proposal.add(0, july(5), Shift { speed: 72, from: 7 }) and proposal.adds(0, july(5))
  expect proposal.planned.fields[0].shifts[july(5)]
    == Shift { speed: 72, from: 2, was_proposed: true }
}
