import test_tabs { BrowserTab, css, open_tab, wait }
import ./helpers { FakeLoudspeakers, heaped_on, heaped_on_dusk, save_gold }
import ./speaker { Loudspeakers }

with test_tabs, Loudspeakers = FakeLoudspeakers {}

fn dusk_ribbon(tab: BrowserTab) -> Text { tab.attribute(css(".dusk .ribbon"), "d") else "" }

test "each ribbon has a dot for each beat of three bars, and one to end on" {
  tab = open_tab("/")
  expect Bowl.all.map(bowl => tab.count(css(".{bowl.name} .beat"))) == [7, 10, 13]
}

// Three bars of Lilt last 7.5 seconds, so four dabs at the rim, for 48 a minute, make six pulses.
test "a ribbon swells on its dots only when its bowl is in time" {
  tab = open_tab("/")
  save_gold(tab, heaped_on_dusk(4))
  expect tab.count(css(".dusk .beat[cx='100']")) == 1 and tab.count(css(".dusk.gilded")) == 1
  expect dusk_ribbon(tab).contains("L 100 -14 ") and dusk_ribbon(tab).contains("L 150 0 ")

  save_gold(tab, heaped_on_dusk(2))
  expect dusk_ribbon(tab).contains("L 100 0 ") and tab.count(css(".gilded")) == 0
}

test "the playhead crosses a bar in a bar's time" {
  set_time_limit(120s)
  tab = open_tab("/")
  save_gold(tab, heaped_on_dusk(4))
  tab.click("Play all three")
  wait(2500ms)
  x = tab.attribute(css(".playhead"), "x")?.to_float() else panic("only Dusk has a playhead")
  expect x.is_near(198.5, 2.0)
}

test "playing all three starts the pulses afresh" {
  tab = open_tab("/")
  tab.click("Rub Dusk")
  wait(1s)
  tab.click("Play all three")
  expect tab.count(css(".playhead[x='-1.5']")) == 3
}

// Lilt wants 48, 72 and 96 pulses a minute. A ribbon pinches shut halfway between two dots.
test "each ribbon shows its own bowl's pulse, against that bowl's target" {
  (bowl, dabs, dip) = each((Bowl.dusk, 4, 50), (:tide, 6, 100), (:frost, 8, 25))
  tab = open_tab("/")
  save_gold(tab, heaped_on(bowl, dabs))
  tab.click("Strike {bowl.title}")
  expect tab.count(css(".gilded")) == 1 and tab.count(css(".{bowl.name}.gilded .playhead")) == 1
  for other in Bowl.all {
    outline = tab.attribute(css(".{other.name} .ribbon"), "d") else ""
    expect outline.contains("L {dip} 0 ") == (other == bowl)
  }
}

test "a very fast pulse doesn't look like none" {
  tab = open_tab("/")
  save_gold(tab, heaped_on_dusk(108))
  outlines = Bowl.all.map(bowl => tab.attribute(css(".{bowl.name} .ribbon"), "d"))
  expect outlines[0] != outlines[1] and outlines[1] == outlines[2]
  expect tab.texts(css(".remark")) == ["too fast to draw", "no pulse", "no pulse"]
}

// Fifty dabs at the rim make 600 pulses a minute, which is 25 in a bar of Lilt.
test "a ribbon shows up to 25 swells in a bar" {
  tab = open_tab("/")
  save_gold(tab, heaped_on_dusk(50))
  expect tab.count(css(".dusk .remark")) == 0 and dusk_ribbon(tab).contains("L 4 0 ")
  save_gold(tab, heaped_on_dusk(51))
  expect tab.texts(css(".dusk .remark")) == ["too fast to draw"]
}
