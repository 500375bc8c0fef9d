import test_tabs { css, open_tab, wait }
import ./helpers { captions, heaped_on_dusk, paint, pot, press, rates, save_gold, second_spot }

with test_tabs

test "a bowl that's scraped bare stops pulsing, even while it sings" {
  tab = open_tab("/")
  tab.click("Rub Tide")
  wait(1s)
  tab.click("Scrape Tide bare")
  expect rates(tab) == ["37.2", "0.0", "21.0"] and pot(tab) == 93
  expect captions(tab) == ["An even bowl: no pulse anywhere"]
  expect tab.texts(css(".tide .pitches")) == ["copper, 330.00 Hz alone"]
  expect tab.is_disabled("Scrape Tide bare") and tab.count(css(".seam.bare")) == 1
}

test "a dab is refused, and says so, if another tab emptied the pot a moment ago" {
  tab = open_tab("/")
  save_gold(tab, heaped_on_dusk(108), is_heard: false)
  press(tab, second_spot)
  expect tab.is_visible("The pot is empty. Scrape some gold off to use it again.")
  expect pot(tab) == 0 and tab.is_disabled("Undo")
}

// Five dabs by the rim of each bowl make 60 pulses a minute.
fn in_unison() -> Gold {
  var heaps = Gold()
  for bowl in Bowl.all {
    for _ in 0..5 { heaps.make(paint(bowl, 0)) }
  }

  heaps
}

test "a rhythm is found by choosing it, if the bowls are already in time with it" {
  tab = open_tab("/")
  save_gold(tab, in_unison())
  expect tab.count(css("button.found")) == 0
  tab.click("Unison, 1 : 1 : 1")
  expect tab.is_visible("Unison, 1 : 1 : 1, found") and tab.count(css("button.found")) == 1
}

test "a rhythm is found when Undo brings back gold that's in time with it" {
  tab = open_tab("/")
  save_gold(tab, in_unison())
  tab.click("Scrape Frost bare")
  tab.click("Unison, 1 : 1 : 1")
  expect tab.count(css("button.found")) == 0
  tab.click("Undo")
  expect tab.is_visible("Unison, 1 : 1 : 1, found")
}

test "a bowl that was struck while bare starts to pulse when its gold comes back" {
  tab = open_tab("/")
  tab.click("Scrape Dusk bare")
  tab.click("Strike Dusk")
  tab.click("Undo")
  expect captions(tab) == ["Two pitches, beating"]
}
