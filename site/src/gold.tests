import json

const rim_of_dusk = Dab { bowl: :dusk, spot: Spot { bearing: 305, reach: 86 } }
const paint_rim = Move { tool: :brush, dab: rim_of_dusk }
const scrape_rim = Move { tool: :scraper, dab: rim_of_dusk }

test "the mender used 22 dabs, and every bowl pulses" {
  gold = Gold.as_mended()
  expect gold.pot == 86 and Bowl.all.map(bowl => gold.on(bowl).size) == [7, 7, 8]
  expect Bowl.all.all(bowl => gold.rate(bowl) > 0)
}

test "a dab changes only its own bowl's pulse" {
  gold = Gold().after(paint_rim).after(paint_rim)
  expect Bowl.all.map(bowl => gold.rate(bowl)) == [240, 0, 0]
  expect gold.heap(rim_of_dusk) == 2 and gold.pot == 106
}

test "the brush stops when the pot is empty, and a scraped dab can be used again" {
  var gold = Gold()
  for _ in 0..108 { expect gold.make(paint_rim) }
  expect not gold.make(paint_rim)
  expect gold.make(scrape_rim) and gold.pot == 1
  expect gold.make(paint_rim) and gold.pot == 0
}

expect Gold().after(scrape_rim) == Gold()
expect Gold().after(Move { tool: :brush, dab: Dab { ..rim_of_dusk, bowl: :tide } }) == Gold()

test "saved gold reads back, unless it has been tampered with" {
  gold = Gold().after(paint_rim)
  saved = json.encode(gold)
  expect json.try_decode<Gold>(saved) == gold
  expect json.try_decode<Gold>(saved.replace("107", "108")) is none
  expect json.try_decode<Gold>(saved.replace("305", "306")) is none
}
