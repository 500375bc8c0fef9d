import random
import test_tabs { BrowserTab, css, open_tab }
import ./bowls { Bowl }
import ./gold { Dab, Gold, Move }
import ./helpers {
  captions, compose, heaped_on_dusk, keep_as, keep_gold, names, open_with_seven, outer_spot, pot,
  press, rates, second_spot, seven, shelve, targets, third_spot,
}
import ./rhythms { Preset, Rhythm }
import ./tunings { Tuning }

with test_tabs

fn bring_back(tab: BrowserTab, name: Str) {
  for step in ["Shelf", "Bring back {name}", "Close"] { tab.click(step) }
}

fn marked(tab: BrowserTab) -> List<Text> {
  tab.click("Shelf")
  shown = tab.texts(css(".marked h3"))
  tab.click("Close")
  shown
}

fn ratio(tab: BrowserTab) -> Text {
  tab.texts(css(".rhythms [aria-pressed=true] .ratio")).join("")
}

fn is_as_mended(tab: BrowserTab) -> Bool {
  rates(tab) == ["37.2", "18.0", "21.0"] and pot(tab) == 86
}

test "one Undo takes back the gold, and the rhythm too if the tuning's is still chosen" {
  set_time_limit(120s)
  tab = open_with_seven()
  keep_as(tab, "Seven")
  for step in ["Start over", "Steps, 1 : 2 : 3"] { tab.click(step) }
  expect marked(tab).is_empty()
  bring_back(tab, "Seven")
  expect rates(tab) == ["36.1", "60.2", "84.0"] and pot(tab) == 77 and marked(tab) == ["Seven"]
  expect ratio(tab) == "3 : 5 : 7" and targets(tab) == ["36", "60", "84"]
  expect captions(tab) == ["Singing", "Singing", "Singing"] and tab.count(css("button.found")) == 0
  tab.click("Undo")
  expect is_as_mended(tab) and ratio(tab) == "1 : 2 : 3"
  bring_back(tab, "Seven")
  for step in ["Rain, 4 : 5 : 6", "Undo"] { tab.click(step) }
  expect is_as_mended(tab) and ratio(tab) == "4 : 5 : 6"
  tab.click("Scrape Dusk bare")
  expect names(tab) == ["Seven"]
}

test "a heap of all the gold comes back, and leaves the pot empty" {
  tab = open_tab("/")
  shelve(tab, "Seven", 1)
  keep_gold(tab, heaped_on_dusk(108))
  expect rates(tab)[0] == "1296.0"
  keep_as(tab, "Heap")
  bring_back(tab, "Seven")
  expect pot(tab) == 77
  bring_back(tab, "Heap")
  expect rates(tab) == ["1296.0", "0.0", "0.0"] and pot(tab) == 0
}

test "a tuning that's in time earns the seal that's due, and one that isn't makes no sound" {
  tab = open_tab("/")
  rhythm = Rhythm { dusk: 4, tide: 6, frost: 8, tempo: 12 }
  shelve(tab, "Rough", 1, tuning: Tuning { gold: Gold(), rhythm })
  shelve(tab, "Fine", 2, tuning: helpers.tuned_to(rhythm))
  bring_back(tab, "Rough")
  expect pot(tab) == 108 and captions(tab).is_empty() and tab.count(css("button.found")) == 0
  bring_back(tab, "Fine")
  expect captions(tab).size == 3 and tab.texts(css("button.found small")) == ["Lilt"]
}

test "there's nothing to undo if nothing changed, though the dabs were painted in another order" {
  tab = open_tab("/")
  for spot in [second_spot, third_spot] { press(tab, spot) }
  keep_as(tab, "Two")
  tab.click("Start over")
  for spot in [third_spot, second_spot] { press(tab, spot) }
  tab.reload()
  expect marked(tab) == ["Two"]
  bring_back(tab, "Two")
  expect tab.is_disabled("Undo")
}

test "bringing back only a rhythm is a step of Undo" {
  tab = open_tab("/")
  keep_as(tab, "Mended")
  tab.click("Rain, 4 : 5 : 6")
  bring_back(tab, "Mended")
  expect ratio(tab) == "2 : 3 : 4"
  tab.click("Undo")
  expect ratio(tab) == "4 : 5 : 6" and is_as_mended(tab) and tab.is_disabled("Undo")
}

test "Undo goes back to what another tab had just saved, and never past it" {
  tab = open_tab("/")
  shelve(tab, "Seven", 1)
  press(tab, outer_spot)
  keep_gold(tab, heaped_on_dusk(3), is_heard: false)
  bring_back(tab, "Seven")
  tab.click("Undo")
  expect pot(tab) == 105 and tab.is_disabled("Undo")
  bring_back(tab, "Seven")
  keep_gold(tab, heaped_on_dusk(5), is_heard: false)
  tab.click("Undo")
  expect pot(tab) == 103 and tab.is_disabled("Undo")
}

test "Bring back ends a stroke, and is a step by itself" {
  tab = open_tab("/")
  shelve(tab, "Seven", 1)
  tab.finger_down(helpers.dusk, outer_spot.0, outer_spot.1)
  for step in ["Shelf", "Bring back Seven", "Close"] { tab.press_in(step, "enter") }
  tab.finger_move(helpers.dusk, third_spot.0, third_spot.1)
  tab.finger_up()
  expect pot(tab) == 77
  tab.click("Undo")
  expect pot(tab) == 85 and ratio(tab) == "2 : 3 : 4"
}

// A plain model of the work and the shelf that two tabs share. Each tab has its own steps to undo,
// and each of those has the rhythm that it brought back, if any.
data Shared {
  now: Tuning,
  shelf: List<(Text, Tuning)> = [],
  steps: List<List<(Tuning, Rhythm?)>> = [[], []],
}

fn heaps(tuning: Tuning) -> List<(Int, Int, Int)> {
  tuning.gold.dabs.map(dab => (Int(dab.bowl), Int(dab.spot.bearing), Int(dab.spot.reach))).sorted()
}

fn Shared.shows(self, tuning: Tuning) -> Bool {
  heaps(tuning) == heaps(@now) and tuning.rhythm == @now.rhythm
}

fn Shared.become(edit self, who: Int, take next: Tuning) {
  if heaps(next) != heaps(@now) { @steps[1 - who].clear() }
  @now = next
}

fn Shared.change(edit self, who: Int, take next: Tuning, brought: Rhythm? = none) {
  if @shows(next) { return }
  @steps[who].push((@now, brought))
  @become(who, next)
}

fn Shared.undo(edit self, who: Int) {
  (before, brought) = @steps[who].pop() else return
  @become(
    who,
    if brought == @now.rhythm { before } else { Tuning { ..before, rhythm: @now.rhythm } },
  )
}

test "two tabs that keep, remove, bring back, paint, choose and undo agree with a plain model" {
  set_time_limit(180s)
  var dice = random.new(each(1, 2, 3))
  var model = Shared { now: Tuning { gold: Gold.as_mended(), rhythm: Preset.lilt.rhythm() } }
  tabs = [open_tab("/"), open_tab("/")]
  var who = 0
  for _ in 0..40 {
    if dice.chance(0.25) { who = 1 - who }
    (tab, name) = (tabs[who], ["a", "A", "b", "B", "c", "d"][dice.below(6)])
    match (dice.below(10), model.shelf.find_where(it => it.0.lower_ascii() == name.lower_ascii())) {
      (0 | 1, _) => {
        tab.focus("Play all three")
        for key in ["right", "enter"] { tab.press_in(helpers.dusk, key) }
        move = Move { tool: :brush, dab: Dab { bowl: :dusk, spot: Bowl.dusk.spots()[0] } }
        model.change(who, Tuning { ..model.now, gold: model.now.gold.after(move) })
      }
      (2, _) => {
        preset = Preset.all[dice.below(3)]
        tab.click(css(".rhythms button", showing: preset.title))
        model.now.rhythm = preset.rhythm()
      }
      (3 | 4, _) => {
        tab.press("ctrl+z")
        model.undo(who)
      }
      (5, some(at)) => {
        for step in ["Shelf", "Remove {model.shelf.remove(at).0}", "Remove", "Close"] {
          tab.click(step)
        }
      }
      (6..=8, some(at)) => {
        (kept_as, tuning) = copy model.shelf[at]
        bring_back(tab, kept_as)
        model.change(who, tuning, brought: tuning.rhythm)
      }
      (_, taken) => {
        keep_as(tab, name)
        if taken is none { model.shelf.insert(0, (name, model.now)) }
      }
    }

    watcher = dice.below(2)
    seen = tabs[watcher]
    expect pot(seen) == model.now.gold.pot and ratio(seen) == model.now.rhythm.ratio()
    expect seen.is_enabled("Undo") == (model.steps[watcher].size > 0)
    seen.click("Shelf")
    expect seen.texts(css(".tuning h3")) == model.shelf.map(it => it.0)
    expect seen.texts(css(".marked h3"))
      == model.shelf.filter(it => model.shows(it.1)).map(it => it.0)
    seen.click("Close")
  }
}
