import test_tabs { BrowserTab, css, open_tab, wait }
import ./helpers { heaped_on, heaped_on_dusk, keep_gold }

with test_tabs

fn opacity(tab: BrowserTab, selector: Str) -> F64 {
  (_, number) = (tab.attribute(css(selector), "style") else "").cut(':')
  (number else "").replace(";", "").trim().to_float() else panic("{selector} has no opacity")
}

fn dusk_halo(tab: BrowserTab) -> F64 { opacity(tab, ".dusk .halo") }

// Five dabs at the rim make 60 pulses a minute.
test "the halo dims and brightens with the pulse" {
  tab = open_tab("/")
  keep_gold(tab, heaped_on_dusk(5))
  expect dusk_halo(tab) == 0.0
  tab.click("Strike Dusk")
  wait(500ms)
  expect dusk_halo(tab) < 0.1 and tab.count(css(".ripple")) == 1
  wait(550ms)
  expect dusk_halo(tab) > 0.7 and tab.count(css(".ripple")) == 2
}

test "the halo is steady for a still point, an even bowl, or a pulse that's fast enough to flash" {
  (dabs, button) =
    each((5, "Strike a still point of Dusk"), (0, "Strike Dusk"), (25, "Strike Dusk"))
  tab = open_tab("/")
  keep_gold(tab, heaped_on_dusk(dabs))
  tab.click(button)
  wait(500ms)
  expect dusk_halo(tab) > 0.8 and tab.count(css(".ripple")) == 0
}

test "only the bowl that's struck lights up, and it dims with its own pulse" {
  struck = each(Bowl.all)
  tab = open_tab("/")
  keep_gold(tab, heaped_on(struck, 5))
  tab.click("Strike {struck.title}")
  for light in [".halo", ".glow"] {
    expect Bowl.all.map(bowl => opacity(tab, ".{bowl.name} {light}"))
      == Bowl.all.map(bowl => if bowl == struck { 0.9 } else { 0.0 })
  }

  wait(500ms)
  for light in [".halo", ".glow"] { expect opacity(tab, ".{struck.name} {light}") < 0.1 }
}

// Sixteen dabs make 3.2 pulses a second, and fifteen make just three.
test "a bowl's light and its rim flicker three times a second, and no faster" {
  (dabs, looks) = each((15, 4), (16, 1))
  tab = open_tab("/")
  keep_gold(tab, heaped_on_dusk(dabs))
  tab.click("Play all three")
  wait(2s)
  var halos = Set<Text>(), glows = Set<Text>(), rims = Set<Text>()
  for _ in 0..4 {
    halos.add("{dusk_halo(tab)}")
    glows.add("{opacity(tab, ".dusk .glow")}")
    rims.add(tab.attribute(css(".dusk .blur"), "d") else "")
    wait(35ms)
  }

  expect [halos.size, glows.size, rims.size] == [looks, looks, looks]
}

// A lone dab at 305° is on the heavy side, and the rim is at rest there 45° on, at 350°.
test "a strike on a still point swings the rim there, and leaves it at rest at the next one" {
  tab = open_tab("/")
  keep_gold(tab, heaped_on_dusk(1))
  tab.click("Strike a still point of Dusk")
  rim = tab.attribute(css(".dusk .blur"), "d") else ""
  expect rim.contains("L -134 -69.2 ") and rim.contains("L -26.4 -110.3 ")
}
