import test_tabs { css, open_tab, wait }
import ./helpers { captions, follow_suggestions, only_caption_is, pot, rates }

with test_tabs

test "a struck bowl pulses, and dies away" {
  tab = open_tab("/")
  tab.set_frame_rate(4)
  expect captions(tab).is_empty() and tab.is_disabled("Hush")
  tab.click("Strike Tide")
  wait(10s)
  expect tab.texts(css(".tide .caption")) == ["Two pitches, beating"] and captions(tab).size == 1
  wait(30s)
  expect captions(tab).is_empty() and tab.is_disabled("Hush")
  expect tab.count(css("[role=alert]")) == 0
}

test "a still point has no pulse, even on a bowl that was being rubbed" {
  tab = open_tab("/")
  tab.click("Rub Dusk")
  wait(1s)
  tab.click("Strike a still point of Dusk")
  wait(1s)
  expect captions(tab) == ["A still point: one pitch, no pulse"]
  expect tab.attribute("Rub Dusk", "aria-pressed") == "false"
}

test "rubbed bowls sing until they're let go or hushed" {
  tab = open_tab("/")
  tab.set_frame_rate(4)
  tab.click("Play all three")
  tab.click("Rub Frost")
  wait(1m)
  expect captions(tab) == ["Singing", "Singing"]
  tab.click("Hush")
  wait(1s)
  expect captions(tab).is_empty()
}

test "a bowl dies away while the tab is hidden" {
  tab = open_tab("/")
  tab.click("Strike Dusk")
  tab.hide()
  wait(1m)
  tab.show()
  wait(100ms)
  expect captions(tab).is_empty()
}

test "a dab taps its own bowl, so that the new pulse is heard" {
  bowl = each(Bowl.all)
  tab = open_tab("/")
  tab.click(css(".{bowl.name} .advice button"))
  expect only_caption_is(tab, bowl, "Two pitches, beating")
}

test "bowls that come back into time by a choice of rhythm, or by Undo, make no sound" {
  set_time_limit(120s)
  tab = open_tab("/")
  tab.set_frame_rate(4)
  _ = follow_suggestions(tab)
  expect rates(tab) == ["48.1", "72.2", "95.8"] and pot(tab) == 73
  tab.click("Hush")
  wait(1s)
  for step in ["Rain, 4 : 5 : 6", "Lilt, 2 : 3 : 4, found", "Scrape Tide bare"] {
    tab.click(step)
    expect captions(tab).is_empty() and tab.is_disabled("Hush")
  }

  expect rates(tab)[1] == "0.0" and pot(tab) == 85
  tab.click("Undo")
  expect tab.is_visible("The bowls have fallen into rhythm: Lilt, 2 : 3 : 4. You've found 1 of 6.")
  expect captions(tab).is_empty() and tab.is_disabled("Hush")
}
