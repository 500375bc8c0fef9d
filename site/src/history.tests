import random
import test_tabs { BrowserTab, css, open_tab }
import ./gold { Dab, Move, Tool }
import ./helpers {
  heaped_on_dusk, outer_spot, paint, point, pot, press, rates, save_gold, save_work, saved_work,
  second_spot,
}
import ./perspective { place_spot }
import ./rhythms { Preset }
import ./work { Work }

with test_tabs

test "Undo takes back each change in turn, even starting over" {
  tab = open_tab("/")
  expect tab.is_disabled("Undo") and tab.is_disabled("Start over")
  press(tab, outer_spot)
  tab.click("Scrape Frost bare")
  tab.click("Start over")
  expect rates(tab) == ["37.2", "18.0", "21.0"] and pot(tab) == 86
  tab.click("Undo")
  expect rates(tab) == ["48.5", "18.0", "0.0"] and pot(tab) == 93
  tab.click("Undo")
  tab.click("Undo")
  expect rates(tab) == ["37.2", "18.0", "21.0"] and tab.is_disabled("Undo")
}

test "Undo takes back just this tab's change, even if another tab's came a moment before" {
  tab = open_tab("/")
  save_gold(tab, heaped_on_dusk(1))
  save_gold(tab, heaped_on_dusk(3), is_heard: false)
  change = each("a dab", "Scrape Dusk bare", "Start over")
  if change == "a dab" { press(tab, second_spot) } else { tab.click(change) }
  tab.click("Undo")
  expect pot(tab) == 105 and tab.is_disabled("Undo")
}

test "Undo doesn't take back what another tab did a moment ago" {
  tab = open_tab("/")
  press(tab, second_spot)
  save_gold(tab, heaped_on_dusk(3), is_heard: false)
  tab.click("Undo")
  expect pot(tab) == 105 and tab.is_disabled("Undo")
}

test "choosing a rhythm doesn't make another tab's latest gold this tab's to undo" {
  tab = open_tab("/")
  press(tab, second_spot)
  save_gold(tab, heaped_on_dusk(3), is_heard: false)
  tab.click("Rain, 4 : 5 : 6")
  expect pot(tab) == 105 and tab.is_disabled("Undo")
}

test "Start over can still be undone after another tab has chosen a rhythm" {
  first = open_tab("/")
  second = open_tab("/")
  save_gold(first, heaped_on_dusk(3))
  first.click("Start over")
  second.click("Rain, 4 : 5 : 6")
  expect first.is_enabled("Undo")
  first.click("Undo")
  expect pot(first) == 105 and first.attribute("Rain, 4 : 5 : 6", "aria-pressed") == "true"
}

test "Undo brings back all of this tab's work, unless another tab has changed the gold" {
  set_time_limit(120s)
  tab = open_tab("/")
  save_gold(tab, heaped_on_dusk(3))
  buttons = each<List<Text>>(
    ["Paint the suggested dab → 48.0"],
    ["Scrape Dusk bare"],
    ["Start over"],
    ["Start over", "Scrape Tide bare", "Undo"],
  )

  for button in buttons { tab.click(button) }
  ours = saved_work(tab)
  theirs = each(
    Work { ..ours, rhythm: Preset.rain.rhythm() },
    Work { ..ours, found: [Preset.steps] },
    Work { ..ours, gold: heaped_on_dusk(7) },
  )

  save_work(tab, theirs, is_heard: each(true, false))
  tab.press("ctrl+z")
  expected = if theirs.gold == ours.gold { heaped_on_dusk(3) } else { theirs.gold }
  expect saved_work(tab) == Work { ..theirs, gold: expected } and tab.is_disabled("Undo")
}

test "one Undo takes back a whole stroke" {
  tab = open_tab("/")
  for i, spot in Bowl.dusk.seams()[0].spots {
    place = place_spot(spot)
    point(tab, (place.x, place.y))
    if i == 0 { tab.pointer_down() }
  }

  tab.pointer_up()
  expect rates(tab)[0] == "74.4" and pot(tab) == 73
  tab.click(css(".tide .advice button"))
  tab.click("Undo")
  expect rates(tab) == ["74.4", "18.0", "21.0"] and pot(tab) == 73
  tab.click("Undo")
  expect rates(tab) == ["37.2", "18.0", "21.0"] and pot(tab) == 86 and tab.is_disabled("Undo")
}

// A finger that's down, and how far along its bowl's first seam it has got.
data Finger { tool: Tool, place: Int = 0 }

// From the first finger's press to the last one's release. Only a `whole` spell can be undone.
type Spell = nothing_moved | whole(began_with: Gold) | broken_into

// A plain model of Undo. `earlier` has the gold from before each finished spell.
data Table {
  gold: Gold = Gold.as_mended(),
  earlier: List<Gold> = [],
  fingers: Map<Bowl, Finger> = Map(),
  spell: Spell = :nothing_moved,
}

fn Table.touch(edit self, bowl: Bowl, finger: Finger) {
  @fingers[bowl] = finger
  after =
    @gold.after(Move { tool: finger.tool, dab: Dab { bowl, spot: bowl.spots()[finger.place] } })
  if after != @gold and @spell is :nothing_moved { @spell = :whole(@gold) }
  @gold = after
}

fn Table.lift(edit self, bowls: [Bowl]) {
  for bowl in bowls { _ = @fingers.swap_remove(bowl) }
  if @fingers.size > 0 { return }
  if @spell is :whole(gold) { @earlier.push(gold) }
  @spell = :nothing_moved
}

fn Table.undo(edit self) {
  if @earlier.is_empty() and @spell is not :whole(_) { return }
  @lift(Bowl.all)
  @gold = @earlier.pop() else panic("there's something to undo")
}

fn Table.paint_in_another_tab(edit self) {
  @gold.make(paint(:frost, 0))
  @earlier.clear()
  if @spell is :whole(_) { @spell = :broken_into }
}

test "Undo takes back whole strokes, however fingers, Undo and another tab come between" {
  set_time_limit(180s)
  var dice = random.new(each(1, 2, 3, 4)), model = Table {}
  tab = open_tab("/")
  save_gold(tab, model.gold)
  tab.click("Suggest dabs")
  var places = Map<Bowl, Int>()
  for _ in 0..60 {
    bowl = Bowl.all[dice.below(2)]
    (surface, finger) = ("{bowl.title} bowl", Int(bowl) + 1)
    match (dice.below(12), places.get(bowl)) {
      (0 | 1, _) => {
        tab.press("ctrl+z")
        model.undo()
      }
      (2, _) => {
        model.paint_in_another_tab()
        save_gold(tab, model.gold, is_heard: dice.chance(0.5))
      }
      (_, none) => {
        in_hand = Tool.all[dice.below(2)]
        tab.press(if in_hand == :brush { "b" } else { "x" })
        at = place_spot(bowl.spots()[0])
        tab.finger_down(surface, at.x, at.y, finger: finger)
        places[bowl] = 0
        model.touch(bowl, Finger { tool: in_hand })
      }
      (3..=6, some(place)) if place < 4 => {
        at = place_spot(bowl.spots()[place + 1])
        tab.finger_move(surface, at.x, at.y, finger: finger)
        places[bowl] = place + 1
        if model.fingers.get(bowl) is some(held) {
          model.touch(bowl, Finger { ..held, place: held.place + 1 })
        }
      }
      (7, _) => {
        tab.cancel_touch()
        places.clear()
        model.lift(Bowl.all)
      }
      else => {
        tab.finger_up(finger: finger)
        _ = places.swap_remove(bowl)
        model.lift([bowl])
      }
    }

    expect saved_work(tab).gold == model.gold
  }
}

test "what a key does during a stroke is taken back with it" {
  tab = open_tab("/")
  point(tab, outer_spot)
  tab.pointer_down()
  tab.press("enter")
  point(tab, second_spot)
  tab.pointer_up()
  expect pot(tab) == 83
  tab.click("Undo")
  expect pot(tab) == 86 and tab.is_disabled("Undo")
}

test "a stroke that loses the focus is a step by itself" {
  tab = open_tab("/")
  point(tab, outer_spot)
  tab.pointer_down()
  tab.press_in(css(".tide .advice button"), "enter")
  tab.press("ctrl+z")
  expect rates(tab) == ["48.5", "18.0", "21.0"]
}

test "a press that moves no gold leaves nothing to undo" {
  (latest, button) = each(
    (heaped_on_dusk(3), "Scrape"),
    (Gold(), "Scrape Dusk bare"),
    (Gold.as_mended(), "Start over"),
  )

  tab = open_tab("/")
  save_gold(tab, heaped_on_dusk(3))
  save_gold(tab, latest, is_heard: false)
  tab.click(button)
  if button == "Scrape" { press(tab, second_spot) }
  expect pot(tab) == latest.pot and tab.is_disabled("Undo")
}

fn reordered(gold: Gold) -> Gold {
  Gold.of(gold.dabs.reversed()) else panic("those are the same dabs")
}

test "Start over is a step of Undo if the starting gold was painted in another order" {
  tab = open_tab("/")
  save_gold(tab, reordered(Gold.as_mended()))
  tab.click("Start over")
  expect tab.is_disabled("Start over")
  tab.click("Undo")
  expect rates(tab) == ["37.2", "18.0", "21.0"] and tab.is_enabled("Start over")
}

test "there's nothing to undo once another tab has put the dabs in another order" {
  tab = open_tab("/")
  tab.click("Scrape Dusk bare")
  expect tab.is_enabled("Undo")
  save_gold(tab, reordered(saved_work(tab).gold))
  expect tab.is_disabled("Undo")
}
