import test_tabs { BoundingBox, BrowserTab, becomes_true, css, open_blank_tab, open_tab, role }
import ./bowls { Bowl }
import ./helpers { compose, heaped_on_dusk, rates, save_gold, shelve, targets }

with test_tabs

fn bottom(box: BoundingBox) -> F64 { box.y + box.height }

fn open_on_a_phone() -> (BrowserTab, F64) {
  (width, height) = each((320, 568), (390, 844), (844, 390))
  tab = open_tab("/")
  tab.resize(width, height)
  (tab, F64(height))
}

test "wherever a phone is scrolled to, each bowl in sight has its ribbon, and the bar is in reach" {
  set_time_limit(120s)
  (tab, height) = open_on_a_phone()
  var seen = Set<Bowl>()
  for _ in 0..14 {
    bar = tab.bounding_box(css(".pot"))
    for bowl in Bowl.all {
      picture = tab.bounding_box("{bowl.title} bowl")
      if picture.y >= bar.y or bottom(picture) <= 0.0 { continue }
      seen.add(bowl)
      ribbon = tab.bounding_box(css(".{bowl.name} .ribbon"))
      expect ribbon.y >= 0.0 and bottom(ribbon) <= bar.y
    }

    for button in ["Rhythms", "Shelf", "Scrape", "Start over"] {
      expect 0.0 < bottom(tab.bounding_box(button)) <= height
    }

    tab.scroll_by("Shelf", 0.0, 120.0)
  }

  expect seen.size == 3 and not tab.overflows_horizontally(css("html, .pot"))
}

test "on a phone, one tap shows the six rhythms, the settings or the shelf" {
  (tab, _) = open_on_a_phone()
  shelve(tab, "W".repeat(30), 1)
  tab.tap("Rhythms")
  expect tab.value("Bars a minute") == "24" and not tab.overflows_horizontally(role(:dialog))
  tab.tap(css("dialog button", showing: "Rain"))
  expect targets(tab) == ["80", "100", "120"] and tab.count(role(:dialog)) == 0
  tab.tap("Shelf")
  expect tab.count(css(".tuning")) == 1 and not tab.overflows_horizontally(role(:dialog))
}

// A touch screen has larger text and controls.
fn open_with_touch(width: Int) -> BrowserTab {
  tab = open_blank_tab()
  tab.add_touch_screen()
  tab.visit("/")
  tab.resize(width, 844)
  tab
}

test "the four fields of a rhythm line up, and so do their labels" {
  set_time_limit(120s)
  tab = open_with_touch(each(320, 360, 390, 430))
  tab.tap("Rhythms")
  for part in [css(".settings input"), css(".settings label")] {
    tops = tab.bounding_boxes(part).map(box => box.y)
    expect tops.size == 4 and tops.all(top => top.is_near(tops[0], 0.5))
  }

  expect not tab.overflows_horizontally(css("dialog, .settings label"))
}

fn button_sizes(tab: BrowserTab) -> List<(F64, F64)> {
  tab.bounding_boxes(css(".tuning button")).map(box => (box.width.round(), box.height.round()))
}

test "a tap brings back one bowl, and its tick fits its button" {
  set_time_limit(120s)
  tab = open_with_touch(each(320, 390))
  shelve(tab, "Seven", 1)
  tab.tap("Shelf")
  sizes = button_sizes(tab)
  tab.tap("Bring back Seven's Frost")
  expect rates(tab) == ["37.2", "18.0", "84.0"] and tab.texts(css(".ticked")) == ["Frost"]

  // Stet's look shrinks a button while it's pressed, and a tap's press lingers for a moment.
  expect becomes_true(10s, () => tab.count(css(":active")) == 0)
  expect button_sizes(tab) == sizes and not tab.overflows_horizontally(css("dialog, .ticked"))
}

test "a phone's ribbons are the same ones, each with its own bowl" {
  tab = open_tab("/")
  save_gold(tab, heaped_on_dusk(4))
  outlines = Bowl.all.map(bowl => tab.attribute(css(".{bowl.name} .ribbon"), "d"))
  tab.resize(390, 844)
  expect Bowl.all.map(bowl => tab.attribute(css(".station.{bowl.name} .ribbon"), "d")) == outlines
  expect tab.count(css(".ribbon")) == 3 and tab.count(css(".station.dusk .gilded")) == 1
}

test "a window is a phone's if it's up to 740 wide, or up to 500 high" {
  (width, height, is_a_phone) =
    each((740, 800, true), (1280, 500, true), (741, 800, false), (1280, 501, false))
  tab = open_tab("/")
  tab.resize(width, height)
  expect tab.count(css(".ribbon")) == 3
  expect tab.count(css(if is_a_phone { ".station .ribbon" } else { ".ribbons .ribbon" })) == 3
  expect tab.texts(css(".pot .openers button"))
    == if is_a_phone { ["Rhythms", "Shelf"] } else { [] }
  expect bottom(tab.bounding_box(css(".pot"))).is_near(F64(height), 1.0) == is_a_phone
}

test "at 1280 by 800, the bowls, the ribbons and the pot fit without scrolling" {
  tab = open_tab("/")
  if each(true, false) { compose(tab, "9", "9", "9", "20") }
  expect bottom(tab.bounding_box(css("main"))) <= 800.0 and tab.count(css(".ribbons .ribbon")) == 3
  expect not tab.overflows_horizontally(css("html"))
}

test "in a short window, Tab brings Dusk's suggestion out from behind the bar" {
  tab = open_tab("/")
  tab.resize(1280, 480)
  for _ in 0..4 { tab.press("tab") }
  suggestion = css(".dusk .advice button")
  expect tab.is_focused(suggestion)
  expect bottom(tab.bounding_box(suggestion)) <= tab.bounding_box(css(".pot")).y
}

// Scrolling stops on whole pixels, so less than one doesn't count.
fn overlap(a: BoundingBox, b: BoundingBox) -> Bool {
  min(bottom(a), bottom(b)) - max(a.y, b.y) >= 1.0
    and min(a.x + a.width, b.x + b.width) - max(a.x, b.x) >= 1.0
}

fn is_focus_in_sight(tab: BrowserTab, height: Int) -> Bool {
  box = tab.bounding_box(css(":focus"))
  possible = css(".lone, .pot:not(:focus-within)")
  covers = if tab.count(possible) == 0 { [] } else { tab.bounding_boxes(possible) }
  box.y > -1.0 and bottom(box) < F64(height + 1) and not covers.any(cover => overlap(box, cover))
}

test "whatever Tab or Shift-Tab reaches is wholly in sight" {
  set_time_limit(120s)
  (width, height) = each((1280, 480), (640, 400), (320, 568), (390, 844), (844, 390), (1280, 600))
  tab = if width < 400 { open_with_touch(width) } else { open_tab("/") }
  tab.resize(width, height)
  stops = tab.count(css("button:enabled, input, .surface"))
  expect stops >= 31
  for key in List.filled(stops, "tab") + List.filled(stops - 1, "shift+tab") {
    tab.press(key)
    expect is_focus_in_sight(tab, height)
  }

  expect tab.is_focused("Play all three")
}

test "a pointer's press on what's partly behind the bar doesn't scroll, even after a Tab" {
  tab = open_tab("/")
  tab.resize(640, 400)
  tab.press("tab")
  helpers.point(tab, helpers.outer_spot)
  bowl = tab.bounding_box(helpers.dusk)
  expect overlap(bowl, tab.bounding_box(css(".pot")))
  tab.pointer_down()
  tab.pointer_up()
  expect helpers.pot(tab) == 85 and tab.bounding_box(helpers.dusk) == bowl
}

test "no dialog's words or controls lie over each other, or run off its side" {
  set_time_limit(120s)
  tab = open_tab("/")
  width = each(1280, 390, 320)
  tab.resize(width, 844)
  for number in 1..=12 { shelve(tab, "{"W".repeat(28)}{number}", number) }
  save_gold(tab, heaped_on_dusk(4))
  for (dialog, opener) in [
    (".help", "How it works"),
    (".composer", css(".compose")),
    (".cabinet", "Shelf"),
    (".confirm", css("li:first-child button", text: "Remove")),
    (".offer", ""),
  ] {
    if opener.is_empty() { tab.visit("/#tuning=AwUHDAQAACBAR2lmdA.end") } else { tab.click(opener) }
    boxes =
      tab.bounding_boxes(css("{dialog} :is(h2, h3, p, legend, small, input, button):not(button *)"))
    for i, box in boxes { expect not boxes[..i].any(earlier => overlap(box, earlier)) }
    expect not tab.overflows_horizontally(css(dialog))
    if dialog != ".cabinet" { tab.press("escape") }
  }
}
