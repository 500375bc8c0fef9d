import test_tabs { BrowserTab, becomes_true, css, open_tab, role }
import ./bowls { Bowl }
import ./helpers { bottom, heaped_on_dusk, open_with_touch, rates, save_gold, shelve, targets }

with test_tabs

fn open_on_a_phone() -> (BrowserTab, F64) {
  (width, height) = each((320, 568), (390, 844), (844, 390))
  tab = open_tab("/")
  tab.resize(width, height)
  (tab, F64(height))
}

test "wherever a phone is scrolled to, each bowl in sight has its ribbon, and the bar is in reach" {
  set_time_limit(120s)
  (tab, height) = open_on_a_phone()
  var seen = Set<Bowl>()
  for _ in 0..14 {
    bar = tab.bounding_box(css(".pot"))
    for bowl in Bowl.all {
      picture = tab.bounding_box("{bowl.title} bowl")
      if picture.y >= bar.y or bottom(picture) <= 0.0 { continue }
      seen.add(bowl)
      ribbon = tab.bounding_box(css(".{bowl.name} .ribbon"))
      expect ribbon.y >= 0.0 and bottom(ribbon) <= bar.y
    }

    for button in ["Rhythms", "Shelf", "Scrape", "Start over"] {
      expect 0.0 < bottom(tab.bounding_box(button)) <= height
    }

    tab.scroll_by("Shelf", 0.0, 120.0)
  }

  expect seen.size == 3 and not tab.overflows_horizontally(css("html, .pot"))
}

test "on a phone, one tap shows the six rhythms, the settings or the shelf" {
  (tab, _) = open_on_a_phone()
  shelve(tab, "W".repeat(30), 1)
  tab.tap("Rhythms")
  expect tab.value("Bars a minute") == "24" and not tab.overflows_horizontally(role(:dialog))
  tab.tap(css("dialog button", showing: "Rain"))
  expect targets(tab) == ["80", "100", "120"] and tab.count(role(:dialog)) == 0
  tab.tap("Shelf")
  expect tab.count(css(".tuning")) == 1 and not tab.overflows_horizontally(role(:dialog))
}

test "the four fields of a rhythm line up, and so do their labels" {
  set_time_limit(120s)
  tab = open_with_touch(each(320, 360, 390, 430))
  tab.tap("Rhythms")
  for part in [css(".settings input"), css(".settings label")] {
    tops = tab.bounding_boxes(part).map(box => box.y)
    expect tops.size == 4 and tops.all(top => top.is_near(tops[0], 0.5))
  }

  expect not tab.overflows_horizontally(css("dialog, .settings label"))
}

fn button_sizes(tab: BrowserTab) -> List<(F64, F64)> {
  tab.bounding_boxes(css(".tuning button")).map(box => (box.width.round(), box.height.round()))
}

test "a tap brings back one bowl, and its tick fits its button" {
  set_time_limit(120s)
  tab = open_with_touch(each(320, 390))
  shelve(tab, "Seven", 1)
  tab.tap("Shelf")
  sizes = button_sizes(tab)
  tab.tap("Bring back Seven's Frost")
  expect rates(tab) == ["37.2", "18.0", "84.0"] and tab.texts(css(".ticked")) == ["Frost"]

  // Stet's look shrinks a button while it's pressed, and a tap's press lingers for a moment.
  expect becomes_true(10s, () => tab.count(css(":active")) == 0)
  expect button_sizes(tab) == sizes and not tab.overflows_horizontally(css("dialog, .ticked"))
}

test "a phone's ribbons are the same ones, each with its own bowl" {
  tab = open_tab("/")
  save_gold(tab, heaped_on_dusk(4))
  outlines = Bowl.all.map(bowl => tab.attribute(css(".{bowl.name} .ribbon"), "d"))
  tab.resize(390, 844)
  expect Bowl.all.map(bowl => tab.attribute(css(".station.{bowl.name} .ribbon"), "d")) == outlines
  expect tab.count(css(".ribbon")) == 3 and tab.count(css(".station.dusk .gilded")) == 1
}

test "a window is a phone's if it's up to 740 wide, or up to 500 high" {
  (width, height, is_a_phone) =
    each((740, 800, true), (1280, 500, true), (741, 800, false), (1280, 501, false))
  tab = open_tab("/")
  tab.resize(width, height)
  expect tab.count(css(".ribbon")) == 3
  expect tab.count(css(if is_a_phone { ".station .ribbon" } else { ".ribbons .ribbon" })) == 3
  expect tab.texts(css(".pot .openers button"))
    == if is_a_phone { ["Rhythms", "Shelf"] } else { [] }
  expect bottom(tab.bounding_box(css(".pot"))).is_near(F64(height), 1.0) == is_a_phone
}
