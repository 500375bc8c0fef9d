import test_tabs { css, open_tab }
import ./helpers { bottom, compose, pot }

with test_tabs

// These were worked out apart from the page, from the mender's dabs and the textbook formula.
test "each bowl shows its pulse, and the two pitches that make it" {
  tab = open_tab("/")
  expect tab.texts(css(".rate strong")) == ["37.2", "18.0", "21.0"]
  expect tab.texts(css(".pitches")) == [
    "bronze, 219.38 and 220.00 Hz",
    "copper, 329.70 and 330.00 Hz",
    "iron, 494.65 and 495.00 Hz",
  ]
}

test "the mender's dabs are drawn on their seams" {
  tab = open_tab("/")
  expect Bowl.all.map(bowl => tab.count(css(".{bowl.name} .heap"))) == [7, 7, 8]

  expect tab.count(css(".run")) == 22

  // Dusk's first dab is at a bearing of 305°, and 86 hundredths of the way out.
  expect tab.count(css(".dusk .heap[cx='-107.1'][cy='-48']")) == 1
}

test "at 1280 by 800, the bowls, the ribbons and the pot fit without scrolling" {
  tab = open_tab("/")
  if each(true, false) { compose(tab, "9", "9", "9", "20") }
  expect bottom(tab.bounding_box(css("main"))) <= 800.0 and tab.count(css(".ribbons .ribbon")) == 3
  expect not tab.overflows_horizontally(css("html"))
}

test "the page fits a phone and a tablet, with the tools in reach" {
  tab = open_tab("/")
  tab.resize(each(340, 768), 1024)
  expect not tab.overflows_horizontally(css("html"))
  expect tab.bounding_box("Scrape").y < 1000.0
}

test "nothing that a visitor does at random breaks the page" {
  set_time_limit(120s)
  tab = open_tab("/")
  tab.run_random_steps(40)
  tab.reload()
  expect 0 <= pot(tab) <= 108
}
