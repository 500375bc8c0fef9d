fn at(bearing: Bearing, reach: Reach = 86) -> Spot { Spot { bearing, reach } }

// 86³ / 5300 is 120, and 43³ / 5300 is 15.
expect rate([at(10)]) == 120
expect rate([at(10, reach: 43)]) == 15
expect rate([at(10), at(10), at(10)]) == 360
expect per_minute(365) == "36.5" and per_second(600) == 1.0

test "dabs a quarter turn apart add up, and dabs an eighth apart cancel" (bearing: Bearing) {
  expect rate([at(bearing), at((bearing + 90) % 360)]) == 240
  expect rate([at(bearing), at((bearing + 45) % 360)]) == 0
}

// This is every way to space dabs evenly round a circle, on whole degrees.
test "dabs that are evenly spaced never pulse, unless there are one, two or four" {
  for count in 1..=360 {
    if 360 % count != 0 { continue }
    gap = 360 / count
    for first in 0..gap {
      for reach in 0..=100 {
        dabs = List.filled_by(count, i => at(first + i * gap, reach: reach))
        expected = if count is 1 | 2 | 4 { count * (reach.pow(3) / 5300) } else { 0 }
        expect rate(dabs) == expected and (heavy_side(dabs) is none) == (expected == 0)
      }
    }
  }
}

// The textbook formula, with no table.
fn plain_rate(dabs: [Spot]) -> F64 {
  var x = 0.0, y = 0.0
  for dab in dabs {
    weight = (F64(dab.reach).powi(3) / 5300.0).floor()
    x += weight * F64(4 * dab.bearing).to_radians().cos()
    y += weight * F64(4 * dab.bearing).to_radians().sin()
  }

  x.hypot(y)
}

test "the rate is the textbook's, but for rounding" (dabs: List<Spot>) {
  // The answer is rounded once, and each dab's pull is within 0.014 of the true one.
  expect F64(rate(dabs)).is_near(plain_rate(dabs), 0.501 + 0.014 * F64(dabs.size))
}

test "one dab's heavy side is where it lies" {
  side = heavy_side([at(200)]) else panic("it pulses")
  expect side.is_near(20.0, 0.01)
}

// The dab weighs 120, and lies up to half a degree off. Both rates are rounded.
test "the heavy side is where one more dab adds its whole weight" (dabs: List<Spot>) {
  side = heavy_side(dabs) else return
  expect 0.0 <= side < 90.0
  nearest = side.round().to_int_clamped(0, 90)
  expect 118 <= rate(dabs + [at(nearest)]) - rate(dabs) <= 121
}

expect still_points(65.0) == [20.0, 65.0, 110.0, 155.0, 200.0, 245.0, 290.0, 335.0]

test "a still point wakes one pitch, and halfway between two wakes both alike" (side: Bearing) {
  for point in still_points(F64(side)) {
    for slip in [-3.5, 0.0, 3.5] { expect [0.0, 1.0].has(high_share(F64(side), point + slip)) }
    expect 0.0 < high_share(F64(side), point + 5.0) < 1.0
    expect high_share(F64(side), point + 22.5).is_near(0.5, 1e-9)
  }
}

expect high_share(20.0, 110.0) == 0.0 and high_share(20.0, 65.0) == 1.0

// The higher pitch's oval moves the rim by the sine of twice the angle from the heavy side.
expect high_share(20.0, 35.0).is_near(0.25, 1e-9) and high_share(20.0, 350.0).is_near(0.75, 1e-9)

// The mallet reaches 4° to each side.
expect high_share(20.0, 24.0) == 0.0 and high_share(20.0, 24.1) > 0.0
expect high_share(20.0, 61.0) == 1.0 and high_share(20.0, 60.9) < 1.0
