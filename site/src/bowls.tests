// README.md says that the only perfectly even bowl is a bare one, which new seams could change.
test "the seams can't hold two or more dabs that are evenly spaced round a bowl" {
  spots = each(Bowl.all).spots()
  for gap in 1..=180 {
    if 360 % gap != 0 { continue }
    for spot in spots {
      circle =
        List.filled_by(360 / gap, i => Spot { ..spot, bearing: (spot.bearing + i * gap) % 360 })
      expect not circle.all(it => spots.has(it))
    }
  }
}

test "one dab anywhere on a seam is enough to make a bare bowl pulse" {
  for spot in each(Bowl.all).spots() { expect pulse.rate([spot]) > 0 }
}

test "a bowl's spots are those of its own seams, each once" {
  bowl = each(Bowl.all)
  on_seams = bowl.seams().flat_map(it => it.spots)
  expect bowl.spots().size == Set.of(on_seams).size and on_seams.all(spot => bowl.spots().has(spot))
}

test "gold that isn't even can still balance, and then it has no pulse" {
  dabs = [Spot { bearing: 338, reach: 22 }, Spot { bearing: 20, reach: 25 }]
  expect dabs.all(dab => Bowl.dusk.spots().has(dab)) and pulse.rate(dabs) == 0
}
