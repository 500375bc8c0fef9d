import test_tabs { BrowserTab, css, open_tab, wait }
import ./helpers { FakeLoudspeakers, heaped_on, heaped_on_dusk, save_gold }
import ./speaker { Loudspeakers }

with test_tabs, Loudspeakers = FakeLoudspeakers {}

fn opacity(tab: BrowserTab, selector: Str) -> F64 {
  (_, number) = (tab.attribute(css(selector), "style") else "").cut(':')
  (number else "").replace(";", "").trim().to_float() else panic("{selector} has no opacity")
}

fn dusk_halo(tab: BrowserTab) -> F64 { opacity(tab, ".dusk .halo") }

// Five dabs at the rim make 60 pulses a minute.
test "the halo dims and brightens with the pulse" {
  tab = open_tab("/")
  save_gold(tab, heaped_on_dusk(5))
  expect dusk_halo(tab) == 0.0
  tab.click("Strike Dusk")
  wait(500ms)
  expect dusk_halo(tab) < 0.1 and tab.count(css(".ripple")) == 1
  wait(550ms)
  expect dusk_halo(tab) > 0.7 and tab.count(css(".ripple")) == 2
}

test "the halo is steady for a still point, an even bowl, or a pulse that's fast enough to flash" {
  (dabs, button) =
    each((5, "Strike a still point of Dusk"), (0, "Strike Dusk"), (25, "Strike Dusk"))
  tab = open_tab("/")
  save_gold(tab, heaped_on_dusk(dabs))
  tab.click(button)
  wait(500ms)
  expect dusk_halo(tab) > 0.8 and tab.count(css(".ripple")) == 0
}

test "only the bowl that's struck lights up, and it dims with its own pulse" {
  struck = each(Bowl.all)
  tab = open_tab("/")
  save_gold(tab, heaped_on(struck, 5))
  tab.click("Strike {struck.title}")
  for light in [".halo", ".glow"] {
    expect Bowl.all.map(bowl => opacity(tab, ".{bowl.name} {light}"))
      == Bowl.all.map(bowl => if bowl == struck { 0.9 } else { 0.0 })
  }

  wait(500ms)
  for light in [".halo", ".glow"] { expect opacity(tab, ".{struck.name} {light}") < 0.1 }
}

// Sixteen dabs make 3.2 pulses a second, and fifteen make just three.
test "a bowl's light and its rim flicker three times a second, and no faster" {
  (dabs, looks) = each((15, 4), (16, 1))
  tab = open_tab("/")
  save_gold(tab, heaped_on_dusk(dabs))
  tab.click("Play all three")
  wait(2s)
  var halos = Set<Text>(), glows = Set<Text>(), rims = Set<Text>()
  for _ in 0..4 {
    halos.add("{dusk_halo(tab)}")
    glows.add("{opacity(tab, ".dusk .glow")}")
    rims.add(tab.attribute(css(".dusk .blur"), "d") else "")
    wait(35ms)
  }

  expect [halos.size, glows.size, rims.size] == [looks, looks, looks]
}

// A lone dab at 305° is on the heavy side, and the rim is at rest there 45° on, at 350°.
test "a strike on a still point swings the rim there, and leaves it at rest at the next one" {
  tab = open_tab("/")
  save_gold(tab, heaped_on_dusk(1))
  tab.click("Strike a still point of Dusk")
  rim = tab.attribute(css(".dusk .blur"), "d") else ""
  expect rim.contains("L -134 -69.2 ") and rim.contains("L -26.4 -110.3 ")
}

// All that's drawn of Dusk's pulse.
fn look(tab: BrowserTab) -> List<Text> {
  [
    (".halo", "style"),
    (".glow", "style"),
    (".blur", "d"),
    (".ripple:first-of-type", "rx"),
    (".playhead", "height"),
  ].map(((part, name)) => {
    target = css(".dusk {part}")
    text = if tab.count(target) == 0 { "" } else { tab.attribute(target, name) else "" }
    text.to_float()?.to_fixed(3) else text
  })
}

// A look every tenth of a second, through a strike, a dab, a rub and a hush.
fn film(tab: BrowserTab) -> List<List<Text>> {
  save_gold(tab, heaped_on_dusk(10))
  var looks = List<List<Text>>()
  for (button, tenths) in [
    ("Strike Dusk", 4),
    (css(".dusk .advice button"), 4),
    ("Rub Dusk", 3),
    ("Hush", 18),
  ] {
    tab.click(button)
    for _ in 0..tenths {
      looks.push(look(tab))
      wait(100ms)
    }
  }

  looks
}

// They have no delay for the first minute of a visit, 0.3 seconds for the next, and then 2 seconds.
data SlowingLoudspeakers { began: MonotonicTime }

SlowingLoudspeakers is Loudspeakers {
  fn delay(self) -> Duration { [0s, 300ms, 2s][(Clock.monotonic() - @began) / 1m] }
  fn time_lost(self) -> Duration { 0s }
}

// With the longest delay, the bowl has been hushed and is silent before any of it is heard.
test "each drawn pulse is as late as the loudspeakers, and is otherwise the same"
    with Loudspeakers = SlowingLoudspeakers { began: Clock.monotonic() } {
  set_time_limit(120s)
  tab = open_tab("/")
  tab.set_frame_rate(10)
  dark = look(tab)
  prompt = film(tab)
  expect prompt[0].all(part => not part.is_empty()) and prompt.last() == dark
  for tenths in [3, 20] {
    wait(1m)
    late = film(tab)
    expect late[..tenths].all(it => it == dark)
    expect late[tenths..] == prompt[..prompt.size - tenths]
  }
}

test "the gold, the figures and the pot don't wait for the loudspeakers"
    with Loudspeakers = FakeLoudspeakers { late_by: 1s } {
  tab = open_tab("/")
  helpers.press(tab, helpers.second_spot)
  expect helpers.rates(tab)[0] == "43.9" and helpers.pot(tab) == 85
  expect tab.count(css(".dusk .heap")) == 8 and dusk_halo(tab) == 0.0
  tab.click("Rub Dusk")
  expect tab.attribute("Rub Dusk", "aria-pressed") == "true" and tab.is_enabled("Hush")
}
