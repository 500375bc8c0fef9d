import random
import test_tabs { BrowserTab, css, open_tab }
import ./advice { advise }
import ./gold { Gold, Tool }
import ./helpers { captions, heaped_on_dusk, paint, point, pot, press, rates, save_gold, save_work }
import ./rhythms { Preset }
import ./work { Work }

with test_tabs

fn shown_rate(tab: BrowserTab, bowl: Bowl) -> F64 {
  rates(tab)[Int(bowl)].to_float() else panic("a rate is a number")
}

// Takes each suggestion for a bowl, and checks it against what its button promised.
fn follow_and_check(tab: BrowserTab, bowl: Bowl, target: F64) {
  button = css(".{bowl.name} .advice button")
  while tab.texts(button) is [words] {
    (miss, dabs) = ((shown_rate(tab, bowl) - target).abs(), pot(tab))
    tab.click(button)
    expect words.ends_with("→ {rates(tab)[Int(bowl)]}")
    expect (shown_rate(tab, bowl) - target).abs() < miss
    expect pot(tab) == if words.starts_with("Paint") { dabs - 1 } else { dabs + 1 }
  }

  expect shown_rate(tab, bowl).is_near(target, 0.31)
}

test "the suggestions lead to the rhythm, which is sung and remembered" {
  set_time_limit(120s)
  tab = open_tab("/")
  tab.click("Steps, 1 : 2 : 3")
  follow_and_check(tab, :dusk, 30.0)
  follow_and_check(tab, :tide, 60.0)
  expect tab.count(css(".in-time")) == 2 and tab.count(css(".found")) == 0
  follow_and_check(tab, :frost, 90.0)
  expect tab.is_visible("The bowls have fallen into rhythm: Steps, 1 : 2 : 3. You've found 1 of 6.")
  expect captions(tab) == ["Singing", "Singing", "Singing"]

  tab.click("Halves, 1 : 2 : 4")
  tab.reload()
  expect tab.attribute("Steps, 1 : 2 : 3, found", "aria-pressed") == "false"
  expect tab.count(css(".in-time")) == 2 and tab.count(css(".lead.found")) == 0
  tab.click("Steps, 1 : 2 : 3, found")
  expect tab.has_text(css(".lead"), "You've found 1 of 6.")
}

test "each bowl names its target" {
  tab = open_tab("/")
  tab.click("Braid, 3 : 4 : 5")
  expect tab.texts(css(".rate")) == [
    "37.2 pulses a minute, aiming for 60",
    "18.0 pulses a minute, aiming for 80",
    "21.0 pulses a minute, aiming for 100",
  ]
}

test "the mark on the seam is the dab that the button names" {
  tab = open_tab("/")
  save_gold(tab, heaped_on_dusk(3))
  expect tab.texts(css(".dusk .advice")) == ["Paint the suggested dab → 48.0"]
  expect tab.attribute(css(".dusk .suggested"), "transform") == "translate(-107 -48)"
  press(tab, (-107.0, -48.0))
  expect tab.texts(css(".dusk .advice")) == ["In time"] and tab.count(css(".dusk .suggested")) == 0
}

// The ring is centered on (121, 43), and is nearly 10 wide in each direction.
test "a press on the side of the ring that's toward the rim paints the suggested dab" {
  tab = open_tab("/")
  expect tab.attribute(css(".dusk .suggested"), "transform") == "translate(121 43)"
  press(tab, (129.0, 44.0))
  expect rates(tab)[0] == "48.1"
}

test "a press inside the ring takes the suggestion, even where another spot is nearer" {
  tab = open_tab("/")
  tab.click("Halves, 1 : 2 : 4")
  for _ in 0..9 { tab.click(css(".frost .advice button")) }
  tab.click("Scrape")
  expect tab.texts(css(".frost .advice")) == ["Scrape the suggested dab → 119.9"]
  expect tab.attribute(css(".frost .suggested"), "transform") == "translate(36 42)"
  tab.point_at("Frost bowl", 42.8, 48.1)
  tab.pointer_down()
  expect rates(tab)[2] == "119.9"
}

test "a ring that isn't drawn takes no presses" {
  tab = open_tab("/")
  tab.click(each("Scrape", "Suggest dabs"))
  press(tab, (129.0, 44.0))
  expect pot(tab) == 86 and captions(tab) == ["Two pitches, beating"]
}

test "a pointer that's at rest stops showing a dab once the ring has gone from under it" {
  tab = open_tab("/")
  point(tab, (129.0, 44.0))
  expect captions(tab) == ["A dab here: 37.2 → 48.1"]
  tab.press("x")
  expect captions(tab) == ["Strike here for a faint pulse"]
}

test "with the pot empty, a bowl is told to give gold up, or that it has to wait for some" {
  tab = open_tab("/")
  save_gold(tab, heaped_on_dusk(108))
  expect tab.texts(css(".advice"))[..2] == [
    "Scrape the suggested dab → 1284.0",
    "No one dab helps. Scrape some gold back into the pot.",
  ]
}

test "a mark shows only with the tool that it needs" {
  tab = open_tab("/")
  save_gold(tab, heaped_on_dusk(5))
  expect tab.texts(css(".suggested")) == ["dab", "dab"]
  tab.click("Scrape")
  expect tab.texts(css(".suggested")) == ["scrape"]
}

test "suggestions can be turned off, to tune by ear" {
  tab = open_tab("/")
  tab.click("Steps, 1 : 2 : 3")
  expect tab.count(css(".suggested")) == 3
  tab.click("Suggest dabs")
  expect tab.count(css(".suggested")) == 0
  expect tab.texts(css(".advice")) == ["Too fast", "Too slow", "Too slow"]
}

test "suggestions stay as they were left, after a reload" {
  tab = open_tab("/")
  for is_on in [false, true] {
    tab.click("Suggest dabs")
    tab.reload()
    expect tab.is_checked("Suggest dabs") == is_on
    expect tab.count(css(".advice button")) == if is_on { 3 } else { 0 }
  }
}

const notice = "Another tab changed the work, so that suggestion no longer holds."

fn notices(tab: BrowserTab) -> List<Text> {
  tab.texts(css(".toast")).map(text => text.replace("×", "").trim())
}

fn suggested(gold: Gold, bowl: Bowl, preset: Preset) -> Move? {
  if advise(gold, bowl, preset.rhythm().target(bowl)) is :make(move) { move } else { none }
}

// The starting gold, once a bowl's first suggestion for Lilt has been taken.
fn with_first_dab_on(bowl: Bowl) -> Gold {
  mended = Gold.as_mended()
  mended.after(suggested(mended, bowl, :lilt) else panic("each bowl starts out of time"))
}

type Way = button | ring | enter_on_ring

fn take_suggestion(tab: BrowserTab, bowl: Bowl, move: Move, way: Way) {
  (surface, place) = ("{bowl.title} bowl", place_spot(move.dab.spot))
  match way {
    :button => tab.click(css(".{bowl.name} .advice button"))
    :ring => {
      tab.point_at(surface, place.x, place.y)
      tab.pointer_down()
      tab.pointer_up()
    }
    :enter_on_ring => {
      tab.point_at(surface, place.x, place.y)
      tab.press_in(surface, "enter")
    }
  }
}

fn take_dusks_first(tab: BrowserTab, way: Way) {
  move = suggested(Gold.as_mended(), :dusk, :lilt) else panic("Dusk starts out of time")
  take_suggestion(tab, :dusk, move, way)
}

test "a suggestion that another tab has just taken isn't taken again" {
  tab = open_tab("/")
  save_gold(tab, with_first_dab_on(:dusk), is_heard: false)
  take_dusks_first(tab, each(Way.all))
  expect rates(tab)[0] == "48.1" and tab.texts(css(".dusk .advice")) == ["In time"]
  expect pot(tab) == 85 and notices(tab) == [notice] and tab.is_disabled("Undo")
}

test "a suggestion for a rhythm that another tab has just left isn't taken" {
  tab = open_tab("/")
  save_work(tab, Work { gold: Gold.as_mended(), rhythm: Preset.steps.rhythm() }, is_heard: false)
  take_dusks_first(tab, each(Way.all))
  expect tab.texts(css(".dusk .rate")) == ["37.2 pulses a minute, aiming for 30"]
  expect pot(tab) == 86 and notices(tab) == [notice]
}

test "a suggestion is taken as usual when another tab has just painted another bowl" {
  tab = open_tab("/")
  save_gold(tab, with_first_dab_on(:tide), is_heard: false)
  take_dusks_first(tab, each(Way.all))
  expect rates(tab) == ["48.1", "29.9", "21.0"] and pot(tab) == 84 and notices(tab).is_empty()
  tab.click("Undo")
  expect rates(tab) == ["37.2", "29.9", "21.0"] and pot(tab) == 85
}

fn paint_at_random(edit gold: Gold, dabs: Int, edit dice: random.Rng) {
  for _ in 0..dabs {
    bowl = Bowl.all[dice.below(3)]
    gold.make(paint(bowl, dice.below(28)))
  }
}

type Meddling = takes_it | paints | empties_the_pot | scrapes_bare | starts_over | chooses

test "whatever another tab has done, a suggestion moves gold only if it's still the suggestion" {
  set_time_limit(120s)
  way = each(Way.all)
  tab = open_tab("/")
  var dice = random.new(1), outcomes = Set<(Tool, Bool)>()
  for round in 0..24 {
    bowl = Bowl.all[dice.below(3)]
    var gold = Gold(), preset = Preset.all[dice.below(6)]
    paint_at_random(edit gold, dice.below(30), edit dice)
    for _ in 0..dice.below(12) { gold.make(paint(bowl, 0)) }

    move = suggested(gold, bowl, preset) else continue
    save_work(tab, Work { gold, rhythm: preset.rhythm() })
    tab.press(if move.tool == :brush { "b" } else { "x" })
    match Meddling.all[round % 6] {
      :takes_it => gold.make(move)
      :paints => paint_at_random(edit gold, 1, edit dice)
      :empties_the_pot => paint_at_random(edit gold, 108, edit dice)
      :scrapes_bare => gold.scrape_bare(Bowl.all[dice.below(3)])
      :starts_over => gold = Gold.as_mended()
      :chooses => preset = Preset.all[dice.below(6)]
    }

    save_work(tab, Work { gold, rhythm: preset.rhythm() }, is_heard: false)
    take_suggestion(tab, bowl, move, way)
    if pot(tab) != gold.pot {
      target = F64(preset.rhythm().target(bowl)) / 10.0
      expect (shown_rate(tab, bowl) - target).abs() < (F64(gold.rate(bowl)) / 10.0 - target).abs()
    }

    holds = suggested(gold, bowl, preset) == move
    if holds { gold.make(move) }
    expect rates(tab) == Bowl.all.map(it => per_minute(gold.rate(it))) and pot(tab) == gold.pot
    expect notices(tab) == if holds { [] } else { [notice] }
    if not holds { tab.click("Dismiss") }
    outcomes.add((move.tool, holds))
  }

  expect outcomes.size == 4
}

test "a press on a ring that no longer holds doesn't go on as a stroke" {
  tab = open_tab("/")
  save_gold(tab, heaped_on_dusk(3))
  save_gold(tab, heaped_on_dusk(4), is_heard: false)
  point(tab, helpers.outer_spot)
  tab.pointer_down()
  point(tab, helpers.third_spot)
  expect pot(tab) == 104 and notices(tab) == [notice]
}
