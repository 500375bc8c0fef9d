import test_tabs { BrowserTab, css, open_tab, wait }
import ./helpers { heaped_on_dusk, keep_gold }

with test_tabs

fn dusk_halo(tab: BrowserTab) -> F64 {
  (_, opacity) = (tab.attribute(css(".dusk .halo"), "style") else "").cut(':')
  (opacity else "").replace(";", "").trim().to_float() else panic("the halo has no opacity")
}

// Five dabs at the rim make 60 pulses a minute.
test "the halo dims and brightens with the pulse" {
  tab = open_tab("/")
  keep_gold(tab, heaped_on_dusk(5))
  expect dusk_halo(tab) == 0.0
  tab.click("Strike Dusk")
  wait(500ms)
  expect dusk_halo(tab) < 0.1 and tab.count(css(".ripple")) == 1
  wait(550ms)
  expect dusk_halo(tab) > 0.7 and tab.count(css(".ripple")) == 2
}

test "the halo is steady for a still point, an even bowl, or a pulse that's fast enough to flash" {
  (dabs, button) =
    each((5, "Strike a still point of Dusk"), (0, "Strike Dusk"), (25, "Strike Dusk"))
  tab = open_tab("/")
  keep_gold(tab, heaped_on_dusk(dabs))
  tab.click(button)
  wait(500ms)
  expect dusk_halo(tab) > 0.8 and tab.count(css(".ripple")) == 0
}
