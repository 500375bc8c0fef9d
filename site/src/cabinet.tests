import test_tabs { BrowserTab, css, open_tab }
import ./gold { Gold }
import ./helpers {
  captions, compose, heaped_on_dusk, keep_as, keep_gold, names, open_with_seven, outer_spot, pot,
  press, rates, second_spot, seven, shelve, targets, third_spot,
}
import ./rhythms { Preset, Rhythm }
import ./tunings { Tuning }

with test_tabs

fn bring_back(tab: BrowserTab, name: Str) {
  for step in ["Shelf", "Bring back {name}", "Close"] { tab.click(step) }
}

fn marked(tab: BrowserTab) -> List<Text> {
  tab.click("Shelf")
  shown = tab.texts(css(".marked h3"))
  tab.click("Close")
  shown
}

fn ratio(tab: BrowserTab) -> Text {
  tab.texts(css(".rhythms [aria-pressed=true] .ratio")).join("")
}

fn is_as_mended(tab: BrowserTab) -> Bool {
  rates(tab) == ["37.2", "18.0", "21.0"] and pot(tab) == 86
}

test "one Undo takes back the gold, and the rhythm too if the tuning's is still chosen" {
  set_time_limit(120s)
  tab = open_with_seven()
  keep_as(tab, "Seven")
  for step in ["Start over", "Steps, 1 : 2 : 3"] { tab.click(step) }
  expect marked(tab).is_empty()
  bring_back(tab, "Seven")
  expect rates(tab) == ["36.1", "60.2", "84.0"] and pot(tab) == 77 and marked(tab) == ["Seven"]
  expect ratio(tab) == "3 : 5 : 7" and targets(tab) == ["36", "60", "84"]
  expect captions(tab) == ["Singing", "Singing", "Singing"] and tab.count(css("button.found")) == 0
  tab.click("Undo")
  expect is_as_mended(tab) and ratio(tab) == "1 : 2 : 3"
  bring_back(tab, "Seven")
  for step in ["Rain, 4 : 5 : 6", "Undo"] { tab.click(step) }
  expect is_as_mended(tab) and ratio(tab) == "4 : 5 : 6"
  tab.click("Scrape Dusk bare")
  expect names(tab) == ["Seven"]
}

test "a heap of all the gold comes back, and leaves the pot empty" {
  tab = open_tab("/")
  shelve(tab, "Seven", 1)
  keep_gold(tab, heaped_on_dusk(108))
  expect rates(tab)[0] == "1296.0"
  keep_as(tab, "Heap")
  bring_back(tab, "Seven")
  expect pot(tab) == 77
  bring_back(tab, "Heap")
  expect rates(tab) == ["1296.0", "0.0", "0.0"] and pot(tab) == 0
}

test "a tuning that's in time earns the seal that's due, and one that isn't makes no sound" {
  tab = open_tab("/")
  rhythm = Rhythm { dusk: 4, tide: 6, frost: 8, tempo: 12 }
  shelve(tab, "Rough", 1, tuning: Tuning { gold: Gold(), rhythm })
  shelve(tab, "Fine", 2, tuning: helpers.tuned_to(rhythm))
  bring_back(tab, "Rough")
  expect pot(tab) == 108 and captions(tab).is_empty() and tab.count(css("button.found")) == 0
  bring_back(tab, "Fine")
  expect captions(tab).size == 3 and tab.texts(css("button.found small")) == ["Lilt"]
}

test "there's nothing to undo if nothing changed, though the dabs were painted in another order" {
  tab = open_tab("/")
  for spot in [second_spot, third_spot] { press(tab, spot) }
  keep_as(tab, "Two")
  tab.click("Start over")
  for spot in [third_spot, second_spot] { press(tab, spot) }
  tab.reload()
  expect marked(tab) == ["Two"]
  bring_back(tab, "Two")
  expect tab.is_disabled("Undo")
}

test "bringing back only a rhythm is a step of Undo" {
  tab = open_tab("/")
  keep_as(tab, "Mended")
  tab.click("Rain, 4 : 5 : 6")
  bring_back(tab, "Mended")
  expect ratio(tab) == "2 : 3 : 4"
  tab.click("Undo")
  expect ratio(tab) == "4 : 5 : 6" and is_as_mended(tab) and tab.is_disabled("Undo")
}

test "Undo goes back to what another tab had just saved, and never past it" {
  tab = open_tab("/")
  shelve(tab, "Seven", 1)
  press(tab, outer_spot)
  keep_gold(tab, heaped_on_dusk(3), is_heard: false)
  bring_back(tab, "Seven")
  tab.click("Undo")
  expect pot(tab) == 105 and tab.is_disabled("Undo")
  bring_back(tab, "Seven")
  keep_gold(tab, heaped_on_dusk(5), is_heard: false)
  tab.click("Undo")
  expect pot(tab) == 103 and tab.is_disabled("Undo")
}

test "Bring back ends a stroke, and is a step by itself" {
  tab = open_tab("/")
  shelve(tab, "Seven", 1)
  tab.finger_down(helpers.dusk, outer_spot.0, outer_spot.1)
  for step in ["Shelf", "Bring back Seven", "Close"] { tab.press_in(step, "enter") }
  tab.finger_move(helpers.dusk, third_spot.0, third_spot.1)
  tab.finger_up()
  expect pot(tab) == 77
  tab.click("Undo")
  expect pot(tab) == 85 and ratio(tab) == "2 : 3 : 4"
}
