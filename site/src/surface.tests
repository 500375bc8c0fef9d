// The rates here were worked out apart from the page, by the textbook formula.
import test_tabs { BrowserTab, css, open_tab, wait }
import ./helpers {
  captions, dusk, heaped_on_dusk, only_caption_is, outer_spot, point, pot, rates, save_gold,
  second_spot, third_spot,
}

with test_tabs

fn rubbed(tab: BrowserTab) -> List<Bowl> {
  Bowl.all.filter(bowl => tab.attribute("Rub {bowl.title}", "aria-pressed") == "true")
}

test "a dab does what the caption said it would, and scraping it off returns it to the pot" {
  tab = open_tab("/")
  point(tab, second_spot)
  expect captions(tab) == ["A dab here: 37.2 → 43.9"]
  helpers.press(tab, second_spot)
  expect rates(tab) == ["43.9", "18.0", "21.0"] and pot(tab) == 85
  expect tab.count(css(".dusk .heap")) == 8

  tab.click("Scrape")
  point(tab, second_spot)
  expect captions(tab).has("Scrape here: 43.9 → 37.2")
  helpers.press(tab, second_spot)
  expect rates(tab)[0] == "37.2" and pot(tab) == 86 and tab.count(css(".dusk .heap")) == 7

  helpers.press(tab, second_spot)
  expect tab.is_visible("There's no dab there to scrape off.") and pot(tab) == 86
}

test "a dab by the near rim is scraped off by a press on its outer edge" {
  tab = open_tab("/")
  for (x, y) in [(87.5, 78.9), (89.5, 81.5)] {
    tab.point_at("Tide bowl", x, y)
    tab.pointer_down()
    tab.pointer_up()
    tab.click("Scrape")
  }

  expect rates(tab)[1] == "18.0" and tab.is_enabled("Undo")
}

test "the right button scrapes, whichever tool is in hand" {
  tab = open_tab("/")
  point(tab, outer_spot)
  tab.right_click(dusk)
  expect rates(tab)[0] == "26.6" and pot(tab) == 87
}

test "a stroke paints each spot once, and stops when the button is let go" {
  tab = open_tab("/")
  point(tab, outer_spot)
  tab.pointer_down()
  for place in [second_spot, outer_spot, second_spot] { point(tab, place) }
  tab.pointer_up()
  point(tab, third_spot)
  expect rates(tab)[0] == "55.2" and pot(tab) == 84
}

test "a quick stroke paints the spot that it passes between two moves" {
  tab = open_tab("/")
  point(tab, outer_spot)
  tab.pointer_down()
  point(tab, third_spot)
  expect rates(tab)[0] == "58.2" and pot(tab) == 83
}

test "the rim's still points have no pulse, and the places between them have" {
  tab = open_tab("/")
  point(tab, (93.6, -88.3))
  expect captions(tab) == ["Strike here for a faint pulse"]
  point(tab, (119.3, -69.4))
  expect captions(tab) == ["Strike here for a deep pulse"]
  helpers.press(tab, (119.3, -69.4))
  expect captions(tab) == ["Two pitches, beating"]
  helpers.press(tab, (146.3, -30.5))
  expect captions(tab) == ["A still point: one pitch, no pulse"] and pot(tab) == 86
}

test "a drag round the rim rubs the bowl for as long as it moves" {
  tab = open_tab("/")
  point(tab, (152.0, 0.0))
  tab.pointer_down()
  for place in [(97.7, 85.8), (0.0, 112.0), outer_spot] {
    wait(200ms)
    point(tab, place)
    expect tab.attribute("Rub Dusk", "aria-pressed") == "true"
  }

  wait(300ms)
  expect tab.attribute("Rub Dusk", "aria-pressed") == "false" and pot(tab) == 86
}

test "two fingers paint two bowls at once, and an interrupted stroke ends" {
  tab = open_tab("/")
  tab.finger_down(dusk, outer_spot.0, outer_spot.1)
  tab.finger_down("Tide bowl", -40.4, -84.3, finger: 2)
  tab.finger_down(dusk, third_spot.0, third_spot.1, finger: 3)
  tab.finger_move(dusk, second_spot.0, second_spot.1)
  tab.cancel_touch()
  expect rates(tab) == ["55.2", "29.9", "21.0"]
  point(tab, third_spot)
  expect pot(tab) == 83
  helpers.press(tab, third_spot)
  expect rates(tab)[0] == "58.2"
}

test "the keyboard paints and scrapes" {
  tab = open_tab("/")
  tab.press_in(dusk, "right")
  tab.press("right")
  tab.press("enter")
  expect rates(tab)[0] == "43.9"
  for key in ["delete", "left", "delete"] { tab.press(key) }
  expect rates(tab)[0] == "26.6" and pot(tab) == 87
}

fn hold(tab: BrowserTab, key: Str, repeats: Int) {
  tab.key_down(key)
  for _ in 0..repeats { tab.key_repeat(key) }
  tab.key_up(key)
}

test "a key that's held on a seam moves one dab" {
  tab = open_tab("/")
  tab.press_in(dusk, "right")
  hold(tab, "enter", 30)
  expect rates(tab)[0] == "48.5" and pot(tab) == 85
  hold(tab, "delete", 30)
  expect rates(tab)[0] == "37.2" and pot(tab) == 86
}

// Two dabs have been painted on a heap of eight, so each of these could move gold more than once.
test "no key on any control moves more gold for being held" {
  set_time_limit(120s)
  (control, key) = each(
    (dusk, "enter"),
    (dusk, "space"),
    (dusk, "delete"),
    (dusk, "backspace"),
    (css(".tide .advice button"), "enter"),
    (css(".tide .advice button"), "space"),
    ("Undo", "enter"),
    ("Undo", "space"),
  )

  tab = open_tab("/")
  save_gold(tab, heaped_on_dusk(8))
  for step in ["right", "enter", "enter"] { tab.press_in(dusk, step) }
  if control != dusk { tab.focus(control) }
  hold(tab, key, 3)
  expect (pot(tab) - 98).abs() == 1
}

test "an arrow that's held goes on along the seams" {
  (key, repeats) = each(("right", 1), ("down", 1), ("left", 27), ("up", 27))
  tab = open_tab("/")
  tab.focus(dusk)
  hold(tab, key, repeats)
  expect captions(tab) == ["A dab here: 37.2 → 43.9"]
}

test "Space doesn't scroll the page for being held on a seam" {
  tab = open_tab("/")
  tab.resize(390, 800)
  tab.press_in(dusk, "right")
  top = tab.bounding_box(dusk).y
  hold(tab, "space", 3)
  wait(500ms)
  expect tab.bounding_box(dusk).y == top
}

test "a bowl leaves the browser's shortcuts alone, such as Alt and an arrow for going back" {
  tab = open_tab("/")
  tab.press_in(dusk, "right")
  holding = each("alt", "ctrl", "meta")
  for key in ["left", "right", "up", "down", "enter", "space", "backspace", "delete"] {
    tab.press("{holding}+{key}")
    expect captions(tab) == ["A dab here: 37.2 → 48.5"] and pot(tab) == 86
  }
}

test "an empty pot paints nothing, and says why" {
  tab = open_tab("/")
  save_gold(tab, heaped_on_dusk(107))
  tab.press_in(dusk, "right")
  for _ in 0..2 { tab.press("enter") }
  expect pot(tab) == 0 and captions(tab) == ["The pot is empty"]
  expect tab.is_visible("The pot is empty. Scrape some gold off to use it again.")
}

test "a notice never covers the tools" {
  (width, height) = each((390, 800), (768, 1024), (1280, 720))
  tab = open_tab("/")
  tab.resize(width, height)
  save_gold(tab, heaped_on_dusk(108))
  tab.press_in(dusk, "right")
  tab.press("enter")
  tab.focus("Start over")
  expect not tab.bounding_box(css(".toast")).overlaps(tab.bounding_box(css(".pot")))
  for button in ["Scrape", "Start over"] { tab.click(button) }
  expect pot(tab) == 86
}

test "the end of a hand's rub doesn't stop a bowl that has since been set singing" {
  tab = open_tab("/")
  point(tab, (152.0, 0.0))
  tab.pointer_down()
  point(tab, (0.0, 112.0))
  tab.pointer_up()
  tab.press("p")
  wait(1s)
  expect tab.attribute("Rub Dusk", "aria-pressed") == "true"
}

test "a stroke ends when the bowl loses the focus" {
  tab = open_tab("/")
  point(tab, outer_spot)
  tab.pointer_down()
  tab.focus("Play all three")
  point(tab, second_spot)
  expect pot(tab) == 85
}

test "a heap of eight dabs is twice as wide as one dab" {
  tab = open_tab("/")
  save_gold(tab, heaped_on_dusk(1))
  expect tab.attribute(css(".heap"), "r") == "4.8"
  save_gold(tab, heaped_on_dusk(8))
  expect tab.attribute(css(".heap"), "r") == "9.6"
}

test "a bowl goes on singing while it's painted" {
  tab = open_tab("/")
  tab.click("Rub Dusk")
  helpers.press(tab, second_spot)
  expect rates(tab)[0] == "43.9" and tab.attribute("Rub Dusk", "aria-pressed") == "true"
}

test "Enter strikes the bowl that has the focus" {
  bowl = each(Bowl.all)
  tab = open_tab("/")
  tab.press_in("{bowl.title} bowl", "enter")
  expect only_caption_is(tab, bowl, "Two pitches, beating")
}

test "two fingers rub two bowls at once, and each stops when its own finger does" {
  tab = open_tab("/")
  tab.finger_down("Tide bowl", 152.0, 0.0)
  tab.finger_down("Frost bowl", 152.0, 0.0, finger: 2)
  tab.finger_move("Tide bowl", 0.0, 112.0)
  wait(150ms)
  tab.finger_move("Frost bowl", 0.0, 112.0, finger: 2)
  expect rubbed(tab) == [Bowl.tide, :frost]
  wait(150ms)
  expect rubbed(tab) == [Bowl.frost]
  wait(150ms)
  expect rubbed(tab).is_empty()
}

test "a second finger on a bowl doesn't paint with the first one's stroke" {
  tab = open_tab("/")
  tab.finger_down(dusk, outer_spot.0, outer_spot.1)
  tab.finger_down(dusk, third_spot.0, third_spot.1, finger: 2)
  tab.finger_move(dusk, second_spot.0, second_spot.1, finger: 2)
  expect pot(tab) == 85
}
