import test_tabs { css, open_tab }
import ./helpers { heaped_on, heaped_on_dusk, only_caption_is, save_gold }
import ./bowls { Bowl }

with test_tabs

test "the still points are drawn where the gold puts them, and an even bowl has none" {
  tab = open_tab("/")
  expect tab.count(css(".still-point")) == 24

  // The mender's gold on Dusk weighs most at 29.2°, and the next still point is 45° on.
  for place in ["74 -98", "146 -31", "-74 98"] {
    expect tab.count(css(".dusk .still-point[transform='translate({place})']")) == 1
  }

  // A lone dab at 305° has a still point on the rim beside it.
  save_gold(tab, heaped_on_dusk(1))
  expect tab.count(css(".dusk .still-point[transform='translate(-125 -64)']")) == 1
  expect tab.count(css(".still-point")) == 8
}

// At 305° and 1.04 of the rim's radius.
test "the petals close in on the rim at a still point" {
  tab = open_tab("/")
  save_gold(tab, heaped_on_dusk(1))
  expect (tab.attribute(css(".petals"), "d") else "").contains("L -129.5 -66.8 ")
}

// Each place is on the rim, beside the bowl's lone dab. Halfway to the next diamond is 22.5° on.
test "each bowl's diamonds are its own still points, as the caption says and a strike shows" {
  (bowl, still, between) = each(
    (Bowl.dusk, (-125, -64), (-82, -94)),
    (:tide, (-47, -107), (12, -112)),
    (:frost, (-152, 4), (-142, -39)),
  )

  tab = open_tab("/")
  save_gold(tab, heaped_on(bowl, 1))
  expect tab.count(css(".{bowl.name} .still-point[transform='translate({still.0} {still.1})']"))
    == 1
  expect tab.count(css(".still-point")) == 8

  surface = "{bowl.title} bowl"
  tab.point_at(surface, F64(between.0), F64(between.1))
  expect only_caption_is(tab, bowl, "Strike here for a deep pulse")
  tab.point_at(surface, F64(still.0), F64(still.1))
  expect only_caption_is(tab, bowl, "A still point: one pitch, no pulse")
  tab.pointer_down()
  tab.pointer_up()
  tab.point_at(surface, F64(between.0), F64(between.1))
  expect only_caption_is(tab, bowl, "A still point: one pitch, no pulse")
  tab.pointer_down()
  expect only_caption_is(tab, bowl, "Two pitches, beating")
}

test "a bare bowl has no pulse to offer, wherever it's struck" {
  tab = open_tab("/")
  tab.click("Scrape Dusk bare")
  tab.point_at("Dusk bowl", 152.0, 0.0)
  expect only_caption_is(tab, :dusk, "An even bowl: no pulse anywhere")
  tab.click("Strike a still point of Dusk")
  expect only_caption_is(tab, :dusk, "An even bowl: no pulse anywhere") and tab.is_enabled("Hush")
}
