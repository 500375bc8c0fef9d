import test_tabs { open_tab, wait }
import ./helpers { captions, only_caption_is, pot }

with test_tabs

test "each bowl has a key that strikes it, one that rubs it, and one that hushes it" {
  (bowl, strike, rub) = each((Bowl.dusk, "a", "q"), (:tide, "s", "w"), (:frost, "d", "e"))
  tab = open_tab("/")
  tab.set_frame_rate(4)
  tab.press(strike)
  expect only_caption_is(tab, bowl, "Two pitches, beating")
  tab.press(rub)
  expect only_caption_is(tab, bowl, "Singing")
  tab.press("h")
  wait(1s)
  expect captions(tab).is_empty()
}

test "the brush's key takes it back from the scraper" {
  tab = open_tab("/")
  for key in ["x", "b"] { tab.press(key) }
  expect tab.attribute("Paint", "aria-pressed") == "true"
}

test "the keys play the bowls and change the tool" {
  tab = open_tab("/")
  for key in ["a", "e", "x"] { tab.press(key) }
  expect captions(tab) == ["Two pitches, beating", "Singing"]
  expect tab.attribute("Rub Frost", "aria-pressed") == "true"
  expect tab.attribute("Scrape", "aria-pressed") == "true"
  tab.click("Scrape Dusk bare")
  tab.press("ctrl+z")
  expect pot(tab) == 86
}

test "a key that's held rubs its bowl once, and doesn't flicker" {
  tab = open_tab("/")
  tab.key_down("w")
  tab.key_repeat("w")
  expect tab.attribute("Rub Tide", "aria-pressed") == "true"
}
