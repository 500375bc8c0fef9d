import ./helpers { paint }
import ./pulse { Spot }
import ./rhythms { Preset, Rhythm }

// Takes suggestions until there are no more, and returns how many there were.
fn follow_suggestions(edit gold: Gold, bowl: Bowl, target: Rate) -> Int {
  var count = 0
  while advise(gold, bowl, target) is :make(move) {
    expect gold.make(move)
    count += 1
  }

  count
}

test "suggestions reach each of the six, from mended bowls or bare ones" {
  rhythm = each(Preset.all).rhythm()
  var gold = each(Gold.as_mended(), Gold())
  for bowl in Bowl.all {
    expect follow_suggestions(edit gold, bowl, rhythm.target(bowl)) <= 15
  }

  expect rhythm.is_in_time_with(gold)
}

// A bowl's suggestions depend on the others only through the pot. None takes a third of what's
// there, so this covers every rhythm, with the bowls tuned in any order.
test "suggestions reach every target that can be set, from mended bowls or bare ones" {
  set_time_limit(120s)
  (bowl, start) = (each(Bowl.all), each(Gold.as_mended(), Gold()))
  for target in 10..=180 {
    var gold = copy start
    expect 3 * follow_suggestions(edit gold, bowl, 10 * target) < start.pot
    expect (gold.rate(bowl) - 10 * target).abs() <= 3
  }
}

test "suggestions reach a rhythm of one's own, whichever bowl takes the next" (
  rhythm: Rhythm,
  turns: List<Bowl>,
) {
  var gold = Gold.as_mended()
  for bowl in turns {
    if advise(gold, bowl, rhythm.target(bowl)) is :make(move) { expect gold.make(move) }
  }

  for bowl in Bowl.all { _ = follow_suggestions(edit gold, bowl, rhythm.target(bowl)) }
  expect rhythm.is_in_time_with(gold)
}

test "there's gold enough to go through all six rhythms, in any order" (order: [u8; 6]) {
  var gold = Gold.as_mended()
  for preset in Preset.all.sorted_by(it => order[Int(it)]) {
    rhythm = preset.rhythm()
    for bowl in Bowl.all { _ = follow_suggestions(edit gold, bowl, rhythm.target(bowl)) }
    expect rhythm.is_in_time_with(gold)
  }
}

test "suggestions rescue any bowl, while the pot lasts" (
  bowl: Bowl,
  rhythm: Rhythm,
  daubs: List<u8>,
) {
  var gold = Gold()
  for index in daubs { gold.make(paint(bowl, Int(index) % bowl.spots().size)) }
  _ = follow_suggestions(edit gold, bowl, rhythm.target(bowl))
  expect advise(gold, bowl, rhythm.target(bowl)) == :in_time or gold.pot == 0
}

test "a bowl that's one dab too fast has it scraped off" {
  gold = Gold().after(paint(:dusk, 0)).after(paint(:dusk, 0))
  dab = Dab { bowl: :dusk, spot: Spot { bearing: 305, reach: 86 } }
  expect advise(gold, :dusk, 120) == :make(Move { tool: :scraper, dab })
  expect advise(gold, :dusk, 243) == :in_time
}

test "a bare bowl is stuck when the others have all the gold" {
  var gold = Gold()
  for _ in 0..108 { gold.make(paint(:dusk, 0)) }
  expect advise(gold, :tide, 600) == :stuck
}
