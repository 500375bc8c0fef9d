import test_tabs { css, open_tab }
import ./helpers { bottom, captions, compose, pot, rates, targets }

with test_tabs

// These were worked out apart from the page, from the mender's dabs and the textbook formula.
test "each bowl shows its pulse, and the two pitches that make it" {
  tab = open_tab("/")
  expect tab.texts(css(".rate strong")) == ["37.2", "18.0", "21.0"]
  expect tab.texts(css(".pitches")) == [
    "bronze, 219.38 and 220.00 Hz",
    "copper, 329.70 and 330.00 Hz",
    "iron, 494.65 and 495.00 Hz",
  ]
}

test "the mender's dabs are drawn on their seams" {
  tab = open_tab("/")
  expect Bowl.all.map(bowl => tab.count(css(".{bowl.name} .heap"))) == [7, 7, 8]

  expect tab.count(css(".run")) == 22

  // Dusk's first dab is at a bearing of 305°, and 86 hundredths of the way out.
  expect tab.count(css(".dusk .heap[cx='-107.1'][cy='-48']")) == 1
}

test "at 1280 by 800, the bowls, the ribbons and the pot fit without scrolling" {
  tab = open_tab("/")
  if each(true, false) { compose(tab, "9", "9", "9", "20") }
  expect bottom(tab.bounding_box(css("main"))) <= 800.0 and tab.count(css(".ribbons .ribbon")) == 3
  expect not tab.overflows_horizontally(css("html"))
}

test "the page fits a phone and a tablet, with the tools in reach" {
  tab = open_tab("/")
  tab.resize(each(340, 768), 1024)
  expect not tab.overflows_horizontally(css("html"))
  expect tab.bounding_box("Scrape").y < 1000.0
}

test "nothing that a visitor does at random breaks the page" {
  set_time_limit(120s)
  tab = open_tab("/")
  tab.run_random_steps(40)
  tab.reload()
  expect 0 <= pot(tab) <= 108
}

test "README.md's first tuning goes as it's shown" {
  set_time_limit(120s)
  tab = open_tab("/")
  expect rates(tab) == ["37.2", "18.0", "21.0"]
    and targets(tab) == ["48", "72", "96"]
    and pot(tab) == 86
  tab.click("Strike Dusk")
  expect captions(tab) == ["Two pitches, beating"]
  tab.click("Strike a still point of Dusk")
  expect captions(tab) == ["A still point: one pitch, no pulse"]
  for (bowl, figures, dabs) in [
    (Bowl.dusk, "48.1", 85),
    (:tide, "29.9 41.9 53.9 65.9 72.2", 80),
    (:frost, "32.4 44.2 56.0 67.9 79.9 91.8 95.8", 73),
  ] {
    for rate in figures.words() {
      tab.click("Paint the suggested dab → {rate}")
      expect rates(tab)[Int(bowl)] == rate
    }

    expect tab.texts(css(".{bowl.name} .advice")) == ["In time"] and pot(tab) == dabs
  }

  expect captions(tab) == ["Singing", "Singing", "Singing"]
  expect tab.is_visible("The bowls have fallen into rhythm: Lilt, 2 : 3 : 4. You've found 1 of 6.")
  for step in ["Hush", "Shelf"] { tab.click(step) }
  tab.type("Name", "Mine")
  tab.click("Keep")
  expect tab.is_visible("1 of 12 kept")
}
