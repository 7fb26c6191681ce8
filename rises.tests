// Takes each rise with its chance of being rejected.
fn scale_of(samples: [(F64, F64)]) -> F64 {
  var rises = Rises.new()
  for (rise, rejection_chance) in samples { rises.add(rise, rejection_chance) }
  rises.scale()
}

test "equal rises are their own scale, at any size" {
  rise = each(1e-310, 1.0, 1e299)
  expect (scale_of([(rise, 1.0), (rise, 0.25)]) / rise).is_near(1.0, 1e-9)
}

test "there's no scale until something is rejected" {
  expect scale_of([]) == 0.0 and scale_of([(3.0, 0.0)]) == 0.0
}

test "better states and forbidden ones are left out" {
  other = each(-F64.infinity(), -1.0, 0.0, 1e300, F64.max_value(), F64.infinity(), F64.nan())
  expect scale_of([(other, 1.0)]) == 0.0
  expect scale_of([(other, 1.0), (3.0, 1.0)]).is_near(3.0, 1e-12)
}

test "a rise that's nearly always accepted hardly counts" {
  expect scale_of([(1e-9, 1e-9), (3.0, 1.0)]).is_near(3.0, 1e-6)
}

test "a rise that's twice as likely to be rejected counts twice" {
  twice = scale_of([(1.0, 0.25), (1.0, 0.25), (1e6, 0.25)])
  expect (scale_of([(1.0, 0.5), (1e6, 0.25)]) / twice).is_near(1.0, 1e-12)
}

test "one huge penalty doesn't carry off the scale" {
  var samples = List.filled(15, (1.0, 1.0))
  samples.push((1e200, 1.0))
  expect 1.0 < scale_of(samples) < 3.0
}
