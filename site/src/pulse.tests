fn at(bearing: Bearing, reach: Reach = 86) -> Spot { Spot { bearing, reach } }

// 86³ / 5300 is 120, and 43³ / 5300 is 15.
expect rate([at(10)]) == 120
expect rate([at(10, reach: 43)]) == 15
expect rate([at(10), at(10), at(10)]) == 360
expect per_minute(365) == "36.5" and per_second(600) == 1.0

test "dabs a quarter turn apart add up, and dabs an eighth apart cancel" (bearing: Bearing) {
  expect rate([at(bearing), at((bearing + 90) % 360)]) == 240
  expect rate([at(bearing), at((bearing + 45) % 360)]) == 0
}

test "dabs that are evenly spaced never pulse, unless there are two or four" (reach: Reach) {
  count = each(3, 5, 6, 8, 9, 10, 12, 15, 360)
  dabs = List.filled_by(count, i => at(i * 360 / count, reach: reach))
  expect rate(dabs) == 0 and heavy_side(dabs) is none
}

// The textbook formula, with no table.
fn plain_rate(dabs: [Spot]) -> F64 {
  var x = 0.0, y = 0.0
  for dab in dabs {
    weight = (F64(dab.reach).powi(3) / 5300.0).floor()
    x += weight * F64(4 * dab.bearing).to_radians().cos()
    y += weight * F64(4 * dab.bearing).to_radians().sin()
  }

  x.hypot(y)
}

test "the rate is the textbook's, but for rounding" (dabs: List<Spot>) {
  // The answer is rounded once, and each dab's pull is within 0.014 of the true one.
  expect F64(rate(dabs)).is_near(plain_rate(dabs), 0.501 + 0.014 * F64(dabs.size))
}

test "one dab's heavy side is where it lies" {
  side = heavy_side([at(200)]) else panic("it pulses")
  expect side.is_near(20.0, 0.01)
}

expect still_points(65.0) == [20.0, 65.0, 110.0, 155.0, 200.0, 245.0, 290.0, 335.0]

test "a still point wakes one pitch, and halfway between two wakes both alike" (side: Bearing) {
  for point in still_points(F64(side)) {
    for slip in [-3.5, 0.0, 3.5] { expect [0.0, 1.0].has(high_share(F64(side), point + slip)) }
    expect 0.0 < high_share(F64(side), point + 5.0) < 1.0
    expect high_share(F64(side), point + 22.5).is_near(0.5, 1e-9)
  }
}

expect high_share(20.0, 110.0) == 0.0 and high_share(20.0, 65.0) == 1.0
