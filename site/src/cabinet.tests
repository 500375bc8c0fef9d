import random
import test_tabs { BrowserTab, css, open_tab, wait }
import ./advice { advise }
import ./bowls { Bowl }
import ./gold { Gold }
import ./helpers {
  captions, compose, follow_suggestions, heaped_on_dusk, keep_as, marked, names, only_caption_is,
  open_with_seven, outer_spot, paint, pot, press, rates, save_gold, second_spot, seven, shelve,
  targets, third_spot, ticked, tuned_to,
}
import ./rhythms { Preset, Rhythm }
import ./tunings { Tuning }

with test_tabs

fn bring_back(tab: BrowserTab, name: Str) {
  for step in ["Shelf", "Bring back {name}", "Close"] { tab.click(step) }
}

fn ratio(tab: BrowserTab) -> Text {
  tab.texts(css(".rhythms [aria-pressed=true] .ratio")).join("")
}

fn is_as_mended(tab: BrowserTab) -> Bool {
  rates(tab) == ["37.2", "18.0", "21.0"] and pot(tab) == 86
}

test "one Undo takes back the gold, and the rhythm too if the tuning's is still chosen" {
  set_time_limit(120s)
  tab = open_with_seven()
  keep_as(tab, "Seven")
  for step in ["Start over", "Steps, 1 : 2 : 3"] { tab.click(step) }
  expect marked(tab).is_empty()
  bring_back(tab, "Seven")
  expect rates(tab) == ["36.1", "60.2", "84.0"] and pot(tab) == 77 and marked(tab) == ["Seven"]
  expect ratio(tab) == "3 : 5 : 7" and targets(tab) == ["36", "60", "84"]
  expect captions(tab) == ["Singing", "Singing", "Singing"] and tab.count(css("button.found")) == 0
  tab.click("Undo")
  expect is_as_mended(tab) and ratio(tab) == "1 : 2 : 3"
  bring_back(tab, "Seven")
  for step in ["Rain, 4 : 5 : 6", "Undo"] { tab.click(step) }
  expect is_as_mended(tab) and ratio(tab) == "4 : 5 : 6"
  tab.click("Scrape Dusk bare")
  expect names(tab) == ["Seven"]
}

test "a heap of all the gold comes back, and leaves the pot empty" {
  tab = open_tab("/")
  shelve(tab, "Seven", 1)
  save_gold(tab, heaped_on_dusk(108))
  expect rates(tab)[0] == "1296.0"
  keep_as(tab, "Heap")
  bring_back(tab, "Seven")
  expect pot(tab) == 77
  bring_back(tab, "Heap")
  expect rates(tab) == ["1296.0", "0.0", "0.0"] and pot(tab) == 0
}

test "a tuning that's in time earns the seal that's due, and one that isn't makes no sound" {
  tab = open_tab("/")
  rhythm = Rhythm { dusk: 4, tide: 6, frost: 8, tempo: 12 }
  shelve(tab, "Rough", 1, tuning: Tuning { gold: Gold(), rhythm })
  shelve(tab, "Fine", 2, tuning: tuned_to(rhythm))
  bring_back(tab, "Rough")
  expect pot(tab) == 108 and captions(tab).is_empty() and tab.count(css("button.found")) == 0
  bring_back(tab, "Fine")
  expect captions(tab).size == 3 and tab.texts(css("button.found small")) == ["Lilt"]
}

test "there's nothing to undo if nothing changed, though the dabs were painted in another order" {
  tab = open_tab("/")
  for spot in [second_spot, third_spot] { press(tab, spot) }
  keep_as(tab, "Two")
  tab.click("Start over")
  for spot in [third_spot, second_spot] { press(tab, spot) }
  tab.reload()
  expect marked(tab) == ["Two"]
  bring_back(tab, "Two")
  expect tab.is_disabled("Undo")
}

test "a tuning that's in time sings when it's brought back, though it's on the bowls already" {
  set_time_limit(120s)
  tab = open_tab("/")
  _ = follow_suggestions(tab)
  keep_as(tab, "Mine")
  tab.reload()
  expect captions(tab).is_empty()
  bring_back(tab, "Mine")
  expect captions(tab) == ["Singing", "Singing", "Singing"] and tab.is_disabled("Undo")
}

test "bringing back only a rhythm is a step of Undo" {
  tab = open_tab("/")
  keep_as(tab, "Mended")
  tab.click("Rain, 4 : 5 : 6")
  bring_back(tab, "Mended")
  expect ratio(tab) == "2 : 3 : 4"
  tab.click("Undo")
  expect ratio(tab) == "4 : 5 : 6" and is_as_mended(tab) and tab.is_disabled("Undo")
}

test "Undo goes back to what another tab had just saved, and never past it" {
  tab = open_tab("/")
  shelve(tab, "Seven", 1)
  press(tab, outer_spot)
  save_gold(tab, heaped_on_dusk(3), is_heard: false)
  bring_back(tab, "Seven")
  tab.click("Undo")
  expect pot(tab) == 105 and tab.is_disabled("Undo")
  bring_back(tab, "Seven")
  save_gold(tab, heaped_on_dusk(5), is_heard: false)
  tab.click("Undo")
  expect pot(tab) == 103 and tab.is_disabled("Undo")
}

test "Bring back ends a stroke, and is a step by itself" {
  (button, dabs) = each(("Bring back Seven", 77), ("Bring back Seven's Tide", 81))
  tab = open_tab("/")
  shelve(tab, "Seven", 1)
  tab.finger_down(helpers.dusk, outer_spot.0, outer_spot.1)
  for step in ["Shelf", button, "Close"] { tab.press_in(step, "enter") }
  tab.finger_move(helpers.dusk, third_spot.0, third_spot.1)
  tab.finger_up()
  expect pot(tab) == dabs
  tab.click("Undo")
  expect pot(tab) == 85 and ratio(tab) == "2 : 3 : 4"
}

fn open_with_seven_shelved() -> BrowserTab {
  tab = open_tab("/")
  shelve(tab, "Seven", 1)
  tab
}

fn bowl_button(name: Str, bowl: Bowl) -> Text {
  css("button[aria-label^=\"Bring back {name}'s {bowl.title}\"]")
}

fn bring_back_bowl(tab: BrowserTab, name: Str, bowl: Bowl) {
  for step in ["Shelf", bowl_button(name, bowl), "Close"] { tab.click(step) }
}

fn hush(tab: BrowserTab) {
  tab.set_frame_rate(4)
  tab.click("Hush")
  wait(1s)
}

test "one bowl comes back alone, with a tap, and the shelf stays as it is" {
  tab = open_with_seven_shelved()
  kept = tab.stored(:local, "shelf/1")
  for step in ["Shelf", "Bring back Seven's Tide"] { tab.click(step) }
  expect tab.texts(css(".present .rates")) == ["Dusk 37.2 Tide 60.2 Frost 21.0"]
  tab.click("Close")
  expect only_caption_is(tab, :tide, "Two pitches, beating")
  for _ in 0..2 {
    expect rates(tab) == ["37.2", "60.2", "21.0"] and pot(tab) == 82 and ratio(tab) == "2 : 3 : 4"
    expect tab.texts(css(".tide .advice")) == ["Paint the suggested dab → 72.2"]
    expect ticked(tab) == ["Tide"]
    tab.reload()
    expect captions(tab).is_empty() and tab.stored(:local, "shelf/1") == kept
  }
}

test "each bowl that comes back is a step of Undo, and all three don't make the whole tuning" {
  tab = open_with_seven_shelved()
  for (bowl, dabs) in [(Bowl.tide, 82), (:dusk, 83), (:frost, 77)] {
    bring_back_bowl(tab, "Seven", bowl)
    expect pot(tab) == dabs
  }

  expect rates(tab) == ["36.1", "60.2", "84.0"] and marked(tab).is_empty()
  expect ticked(tab) == ["Dusk", "Tide", "Frost"]
  for dabs in [83, 82, 86] {
    tab.click("Undo")
    expect pot(tab) == dabs
  }
}

test "a bowl that already lies that way makes no sound, and leaves nothing to undo" {
  tab = open_with_seven_shelved()
  bring_back_bowl(tab, "Seven", :tide)
  hush(tab)
  bring_back_bowl(tab, "Seven", :tide)
  expect captions(tab).is_empty()
  tab.click("Undo")
  expect is_as_mended(tab) and tab.is_disabled("Undo")
}

test "undoing one bowl leaves a rhythm that was chosen since, even if it's the tuning's" {
  tab = open_with_seven_shelved()
  bring_back_bowl(tab, "Seven", :tide)
  is_rain = each(true, false)
  if is_rain { tab.click("Rain, 4 : 5 : 6") } else { compose(tab, "3", "5", "7", "12") }
  tab.click("Undo")
  expect is_as_mended(tab) and ratio(tab) == if is_rain { "4 : 5 : 6" } else { "3 : 5 : 7" }
}

// Frost is 90.147 by the textbook formula, but 90.1503 by the page's table, so it shows 90.2.
test "a bowl that brings all three into time sets them singing, and earns the seal" {
  set_time_limit(120s)
  tab = open_with_seven_shelved()
  tab.click("Steps, 1 : 2 : 3")
  for button in [css(".dusk .advice button"), css(".frost .advice button")] {
    while tab.count(button) > 0 { tab.click(button) }
  }

  expect rates(tab) == ["30.0", "18.0", "90.2"] and pot(tab) == 81
  bring_back_bowl(tab, "Seven", :tide)
  expect rates(tab) == ["30.0", "60.2", "90.2"] and pot(tab) == 77
  expect captions(tab) == ["Singing", "Singing", "Singing"]
  expect tab.texts(css("button.found small")) == ["Steps"]
}

test "the bowls sing only if they weren't in time already, going by another tab's latest gold" {
  tab = open_with_seven()
  shelve(tab, "Five dabs", 1, tuning: Tuning { ..seven(), gold: helpers.heaped_on(:tide, 5) })
  is_put_out = each(true, false)
  if is_put_out {
    var gold = seven().gold
    gold.scrape_bare(:tide)
    save_gold(tab, gold, is_heard: false)
  }

  bring_back_bowl(tab, "Five dabs", :tide)
  expect rates(tab) == ["36.1", "60.0", "84.0"] and tab.count(css(".in-time")) == 3
  if is_put_out {
    expect captions(tab) == ["Singing", "Singing", "Singing"]
  } else {
    expect only_caption_is(tab, :tide, "Two pitches, beating")
  }
}

test "a bowl that's being rubbed sings on when it comes back bare" {
  tab = open_tab("/")
  tab.click("Scrape Frost bare")
  keep_as(tab, "Quiet")
  for step in ["Undo", "Rub Frost"] { tab.click(step) }
  bring_back_bowl(tab, "Quiet", :frost)
  expect rates(tab) == ["37.2", "18.0", "0.0"] and pot(tab) == 94
  expect only_caption_is(tab, :frost, "An even bowl: no pulse anywhere")
  expect tab.attribute("Rub Frost", "aria-pressed") == "true"
}

test "a bowl comes back beside what another tab has just painted, and Undo keeps that" {
  tab = open_with_seven_shelved()
  suggested = advise(Gold.as_mended(), :dusk, 480)
  :make(move) = suggested else panic("Dusk has a suggestion")
  save_gold(tab, Gold.as_mended().after(move), is_heard: false)
  bring_back_bowl(tab, "Seven", :tide)
  expect rates(tab) == ["48.1", "60.2", "21.0"] and pot(tab) == 81
  tab.click("Undo")
  expect rates(tab) == ["48.1", "18.0", "21.0"] and pot(tab) == 85
}

test "a bowl is refused if there's too little gold, until as much as the page asks is scraped off" {
  tab = open_tab("/")
  shelve(tab, "Heap", 1, tuning: Tuning { ..seven(), gold: heaped_on_dusk(101) })
  bring_back_bowl(tab, "Heap", :dusk)
  expect tab.is_visible(
    "There isn't enough gold for that Dusk. Scrape 8 dabs off the other two bowls first."
  )
  expect is_as_mended(tab) and captions(tab).is_empty() and tab.is_disabled("Undo")
  tab.click("Scrape Frost bare")
  bring_back_bowl(tab, "Heap", :dusk)
  expect rates(tab) == ["1212.0", "18.0", "0.0"] and pot(tab) == 0
  expect tab.count(css("[data-kind=warning]")) == 1
}

test "a bowl is refused if another tab has only just used the gold" {
  tab = open_with_seven_shelved()
  save_gold(tab, heaped_on_dusk(98), is_heard: false)
  bring_back_bowl(tab, "Seven", :tide)
  expect tab.is_visible(
    "There isn't enough gold for that Tide. Scrape 1 dab off the other two bowls first."
  )
  expect rates(tab) == ["1176.0", "0.0", "0.0"] and pot(tab) == 10 and tab.is_disabled("Undo")
}

test "a bowl is ticked for its gold and not its rate, and the ticks follow another tab" {
  tab = open_tab("/")
  shelve(tab, "Heap", 1, tuning: Tuning { ..seven(), gold: heaped_on_dusk(1) })
  tab.click("Shelf")
  expect tab.count(css(".ticked")) == 0
  save_gold(tab, Gold().after(paint(:dusk, 12)))
  expect tab.texts(css(".rates")) == List.filled(2, Text("Dusk 12.0 Tide 0.0 Frost 0.0"))
  expect tab.texts(css(".ticked:has(svg)")) == ["Tide", "Frost"]
  expect Bowl.all.map(bowl => tab.name_of(bowl_button("Heap", bowl))) == [
    "Bring back Heap's Dusk",
    "Bring back Heap's Tide, on the bowl now",
    "Bring back Heap's Frost, on the bowl now",
  ]
}

test "the keyboard reaches each bowl's button, which keeps the focus when it's ticked" {
  tab = open_with_seven_shelved()
  tab.click("Shelf")
  tab.focus("Remove Seven")
  for (bowl, key) in [(Bowl.dusk, "enter"), (:tide, "space"), (:frost, "enter")] {
    for pressed in ["tab", key] { tab.press(pressed) }
    expect tab.is_focused("Bring back Seven's {bowl.title}, on the bowl now")
  }

  expect rates(tab) == ["36.1", "60.2", "84.0"]
}

// A plain model of the work and the shelf that two tabs share. Each tab has its own steps to undo,
// and each of those has the rhythm that it brought back, if any.
data Shared {
  now: Tuning,
  shelf: List<(Text, Tuning)> = [],
  steps: List<List<(Tuning, Rhythm?)>> = [[], []],
}

fn heaps(tuning: Tuning) -> List<(Int, Int, Int)> {
  tuning.gold.dabs.map(dab => (Int(dab.bowl), Int(dab.spot.bearing), Int(dab.spot.reach))).sorted()
}

fn Shared.shows(self, tuning: Tuning) -> Bool {
  heaps(tuning) == heaps(@now) and tuning.rhythm == @now.rhythm
}

fn heaps_on(tuning: Tuning, bowl: Bowl) -> List<(Int, Int, Int)> {
  heaps(tuning).filter(it => it.0 == Int(bowl))
}

fn Shared.ticks(self, tuning: Tuning) -> List<Text> {
  Bowl.all.filter(it => heaps_on(tuning, it) == heaps_on(@now, it)).map(it => Text(it.title))
}

fn Shared.become(edit self, who: Int, take next: Tuning) {
  if heaps(next) != heaps(@now) { @steps[1 - who].clear() }
  @now = next
}

fn Shared.change(edit self, who: Int, take next: Tuning, brought: Rhythm? = none) {
  if @shows(next) { return }
  @steps[who].push((@now, brought))
  @become(who, next)
}

fn Shared.bring_back_bowl(edit self, who: Int, bowl: Bowl, tuning: Tuning) {
  others = @now.gold.dabs.filter(it => it.bowl != bowl)
  gold = Gold.of(others + tuning.gold.dabs.filter(it => it.bowl == bowl)) else return
  @change(who, Tuning { ..@now, gold })
}

fn Shared.undo(edit self, who: Int) {
  (before, brought) = @steps[who].pop() else return
  @become(
    who,
    if brought == @now.rhythm { before } else { Tuning { ..before, rhythm: @now.rhythm } },
  )
}

test "two tabs that keep, remove, bring back, paint, choose and undo agree with a plain model" {
  set_time_limit(720s)
  var dice = random.new(each(1, 2, 3))
  var model = Shared { now: Tuning { gold: Gold.as_mended(), rhythm: Preset.lilt.rhythm() } }
  tabs = [open_tab("/"), open_tab("/")]
  var who = 0
  for _ in 0..52 {
    if dice.chance(0.25) { who = 1 - who }
    bowl = Bowl.all[dice.below(3)]
    (tab, name) = (tabs[who], ["a", "A", "b", "B", "c", "d"][dice.below(6)])
    match (dice.below(13), model.shelf.find_where(it => it.0.lower_ascii() == name.lower_ascii())) {
      (0 | 1, _) => {
        tab.focus("Play all three")
        for key in ["right", "enter"] { tab.press_in("{bowl.title} bowl", key) }
        model.change(who, Tuning { ..model.now, gold: model.now.gold.after(paint(bowl, 0)) })
      }
      (2, _) => {
        preset = Preset.all[dice.below(3)]
        tab.click(css(".rhythms button", showing: preset.title))
        model.now.rhythm = preset.rhythm()
      }
      (3 | 4, _) => {
        tab.press("ctrl+z")
        model.undo(who)
      }
      (5, some(at)) => {
        for step in ["Shelf", "Remove {model.shelf.remove(at).0}", "Remove", "Close"] {
          tab.click(step)
        }
      }
      (6..=8, some(at)) => {
        (kept_as, tuning) = copy model.shelf[at]
        bring_back(tab, kept_as)
        model.change(who, tuning, brought: tuning.rhythm)
      }
      (10..=12, some(at)) => {
        (kept_as, tuning) = copy model.shelf[at]
        bring_back_bowl(tab, kept_as, bowl)
        model.bring_back_bowl(who, bowl, tuning)
      }
      (_, taken) => {
        keep_as(tab, name)
        if taken is none { model.shelf.insert(0, (name, model.now)) }
      }
    }

    watcher = dice.below(2)
    seen = tabs[watcher]
    expect pot(seen) == model.now.gold.pot and ratio(seen) == model.now.rhythm.ratio()
    expect seen.is_enabled("Undo") == (model.steps[watcher].size > 0)
    seen.click("Shelf")
    expect seen.texts(css(".tuning h3")) == model.shelf.map(it => it.0)
    expect seen.texts(css(".marked h3"))
      == model.shelf.filter(it => model.shows(it.1)).map(it => it.0)
    expect seen.texts(css(".ticked")) == model.shelf.flat_map(it => model.ticks(it.1))
    seen.click("Close")
  }
}

test "Remove's warning lies wholly below its question, and Cancel leaves the tuning" {
  name = "A long name of thirty letters."
  tab = open_tab("/")
  tab.resize(each(1280, 390), 800)
  keep_as(tab, name)
  for step in ["Shelf", "Remove {name}"] { tab.click(step) }
  question = tab.bounding_box(css("h2", text: "Remove “{name}” from the shelf?"))
  expect tab.bounding_box(css("p", text: "Undo won't bring it back.")).y
    >= question.y + question.height
  for step in ["Cancel", "Close"] { tab.click(step) }
  expect names(tab) == [name]
}
