import test_tabs { css, open_tab }
import ./helpers { heaped_on_dusk, keep_gold }

with test_tabs

test "the still points are drawn where the gold puts them, and an even bowl has none" {
  tab = open_tab("/")
  expect tab.count(css(".still-point")) == 24

  // The mender's gold on Dusk weighs most at 29.2°, and the next still point is 45° on.
  for place in ["74 -98", "146 -31", "-74 98"] {
    expect tab.count(css(".dusk .still-point[transform='translate({place})']")) == 1
  }

  // A lone dab at 305° has a still point on the rim beside it.
  keep_gold(tab, heaped_on_dusk(1))
  expect tab.count(css(".dusk .still-point[transform='translate(-125 -64)']")) == 1
  expect tab.count(css(".still-point")) == 8
}

// At 305° and 1.04 of the rim's radius.
test "the petals close in on the rim at a still point" {
  tab = open_tab("/")
  keep_gold(tab, heaped_on_dusk(1))
  expect (tab.attribute(css(".petals"), "d") else "").contains("L -129.5 -66.8 ")
}
