import json
import ./helpers { heaped_on, paint }

const rim_of_dusk = Dab { bowl: :dusk, spot: Spot { bearing: 305, reach: 86 } }
const paint_rim = Move { tool: :brush, dab: rim_of_dusk }
const scrape_rim = Move { tool: :scraper, dab: rim_of_dusk }

test "the mender used 22 dabs, and every bowl pulses" {
  gold = Gold.as_mended()
  expect gold.pot == 86 and Bowl.all.map(bowl => gold.on(bowl).size) == [7, 7, 8]
  expect Bowl.all.all(bowl => gold.rate(bowl) > 0)
}

test "a dab changes only its own bowl's pulse" {
  gold = Gold().after(paint_rim).after(paint_rim)
  expect Bowl.all.map(bowl => gold.rate(bowl)) == [240, 0, 0]
  expect gold.heap(rim_of_dusk) == 2 and gold.pot == 106
}

test "the brush stops when the pot is empty, and a scraped dab can be used again" {
  var gold = Gold()
  for _ in 0..108 { expect gold.make(paint_rim) }
  expect not gold.make(paint_rim)
  expect gold.make(scrape_rim) and gold.pot == 1
  expect gold.make(paint_rim) and gold.pot == 0
}

expect Gold().after(scrape_rim) == Gold()
expect Gold().after(Move { tool: :brush, dab: Dab { ..rim_of_dusk, bowl: :tide } }) == Gold()

test "saved gold reads back, unless it has been tampered with" {
  gold = Gold().after(paint_rim)
  saved = json.encode(gold)
  expect json.try_decode<Gold>(saved) == gold
  expect json.try_decode<Gold>(saved.replace("107", "108")) is none
  expect json.try_decode<Gold>(saved.replace("305", "306")) is none
}

fn with_bowl(gold: Gold, bowl: Bowl, source: Gold) -> Gold {
  var changed = copy gold
  changed.copy_bowl(bowl, source)
  changed
}

test "a bowl is copied even if it's bare, and the mender's gold comes back just as it was" {
  bowl = each(Bowl.all)
  bared = with_bowl(Gold.as_mended(), bowl, Gold())
  expect bared.on(bowl).is_empty() and bared.pot == [93, 93, 94][Int(bowl)]
  expect Bowl.all.filter(it => not bared.lies_as_on(it, Gold.as_mended())) == [bowl]
  expect with_bowl(bared, bowl, Gold.as_mended()) == Gold.as_mended()
}

// Tide and Frost start with 15 dabs, which leaves 93 for Dusk.
test "a bowl is copied if that takes the last dab, but not if it takes one more" {
  mended = Gold.as_mended()
  expect [0, 93, 94, 108].map(dabs => mended.shortfall(:dusk, heaped_on(:dusk, dabs)))
    == [0, 0, 1, 15]
  filled = with_bowl(mended, :dusk, heaped_on(:dusk, 93))
  expect filled.pot == 0 and filled.heap(rim_of_dusk) == 93
  expect with_bowl(mended, :dusk, heaped_on(:dusk, 94)) == mended
}

test "gold that was painted in another order lies the same way, but isn't listed the same way" {
  ours = Gold().after(paint_rim).after(paint(:dusk, 1))
  theirs = Gold().after(paint(:dusk, 1)).after(paint_rim)
  expect ours.lies_as(theirs) and not ours.is_listed_as(theirs) and ours.is_listed_as(ours)
}

test "a bowl that was painted in another order lies the same way, and is left alone" {
  ours = heaped_on(:tide, 1).after(paint_rim).after(paint(:dusk, 1))
  theirs = Gold().after(paint(:dusk, 1)).after(paint_rim)
  expect Bowl.all.map(bowl => ours.lies_as_on(bowl, theirs)) == [true, false, true]
  expect with_bowl(ours, :dusk, theirs) == ours
  expect not ours.lies_as_on(:dusk, theirs.after(paint_rim))
}
