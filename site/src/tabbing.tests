import test_tabs { BrowserTab, css, open_tab }
import ./helpers { bottom, dusk, open_with_touch, outer_spot, overlap, point, pot }

with test_tabs

test "in a short window, Tab brings Dusk's suggestion out from behind the bar" {
  tab = open_tab("/")
  tab.resize(1280, 480)
  for _ in 0..4 { tab.press("tab") }
  suggestion = css(".dusk .advice button")
  expect tab.is_focused(suggestion)
  expect bottom(tab.bounding_box(suggestion)) <= tab.bounding_box(css(".pot")).y
}

fn is_focus_in_sight(tab: BrowserTab, height: Int) -> Bool {
  box = tab.bounding_box(css(":focus"))
  possible = css(".lone, .pot:not(:focus-within)")
  covers = if tab.count(possible) == 0 { [] } else { tab.bounding_boxes(possible) }
  box.y > -1.0 and bottom(box) < F64(height + 1) and not covers.any(cover => overlap(box, cover))
}

test "whatever Tab or Shift-Tab reaches is wholly in sight" {
  set_time_limit(120s)
  (width, height) = each((1280, 480), (640, 400), (320, 568), (390, 844), (844, 390), (1280, 600))
  tab = if width < 400 { open_with_touch(width) } else { open_tab("/") }
  tab.resize(width, height)
  stops = tab.count(css("button:enabled, input, .surface"))
  expect stops >= 31
  for key in List.filled(stops, "tab") + List.filled(stops - 1, "shift+tab") {
    tab.press(key)
    expect is_focus_in_sight(tab, height)
  }

  expect tab.is_focused("Play all three")
}

test "a pointer's press on what's partly behind the bar doesn't scroll, even after a Tab" {
  tab = open_tab("/")
  tab.resize(640, 400)
  tab.press("tab")
  point(tab, outer_spot)
  bowl = tab.bounding_box(dusk)
  expect overlap(bowl, tab.bounding_box(css(".pot")))
  tab.pointer_down()
  tab.pointer_up()
  expect pot(tab) == 85 and tab.bounding_box(dusk) == bowl
}
