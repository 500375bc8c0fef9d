fn dusk_after(touches: [Touch], seconds: F64) -> Ring {
  var ring = Ring { bowl: :dusk, rate: 600 }
  for touch in touches { ring.feel(touch) }
  ring.advance(seconds)
  ring
}

const full_strike = Touch.strike(1.0, 0.5)

// At 60 a minute, the pitches cancel after half a second, and agree again after a whole one.
expect dusk_after([full_strike], 0.5).swell().is_near(0.0, 1e-6)
expect dusk_after([full_strike], 1.0).swell().is_near(1.0, 1e-6)

expect dusk_after([full_strike], 7.0).level.is_near(0.368, 0.001)
expect not dusk_after([full_strike], 60.0).is_sounding()
expect not dusk_after([full_strike, :rub(0.8), :hush], 1.0).is_sounding()
expect dusk_after([:hush, :rub(0.8)], 600.0).level.is_near(0.8, 1e-6)

test "a strike lifts the stick, so that a still point is still even on a rubbed bowl" {
  ring = dusk_after([:rub(0.8), :strike(1.0, 0.0)], 0.5)
  expect ring.swell() == 1.0 and not ring.is_pulsing()
}

test "rubbing brings the pulse back after a strike on a still point" {
  expect dusk_after([:strike(1.0, 1.0), :rub(0.8)], 5.5).swell() < 0.01
}

test "a bowl that's made even between two pulses is heard in full" {
  var ring = dusk_after([full_strike], 0.5)
  ring.feel(:retune(0))
  expect ring.swell() == 1.0
}

test "many short steps come to the same as one long one" {
  touches = each<List<Touch>>([full_strike], [:rub(0.8)], [:strike(1.0, 0.1), :rub(0.8)])
  var ring = dusk_after(touches, 0.0)
  for _ in 0..330 { ring.advance(0.01) }
  at_once = dusk_after(touches, 3.3)
  expect ring.level.is_near(at_once.level, 1e-9) and ring.swell().is_near(at_once.swell(), 1e-9)
}

test "a ring that has stood still rejoins one that went on" {
  went_on = dusk_after([full_strike, :rub(0.8), :hush], 0.2)
  var stood_still = dusk_after([:strike(0.5, 0.0), :retune(0)], 0.0)
  stood_still.feel(:rejoin(went_on))
  expect stood_still == went_on
}
