// Steps and questions that the page tests share.
import json
import test_tabs { BrowserTab, css, role }
import ./bowls { Bowl }
import ./gold { Dab, Gold, Move }
import ./speaker { Loudspeakers }

pub const dusk = "Dusk bowl"

// Places in Dusk's picture: the first three spots of its first seam, from the rim inward. Only the
// first starts with a dab.
pub const outer_spot = (-107.1, -48.0)
pub const second_spot = (-92.5, -27.1)
pub const third_spot = (-81.7, -5.8)

pub fn point(tab: BrowserTab, place: (F64, F64)) { tab.point_at(dusk, place.0, place.1) }

pub fn press(tab: BrowserTab, place: (F64, F64)) {
  point(tab, place)
  tab.pointer_down()
  tab.pointer_up()
}

pub fn rates(tab: BrowserTab) -> List<Text> { tab.texts(css(".rate strong")) }

pub fn targets(tab: BrowserTab) -> List<Text> {
  tab.texts(css(".rate")).map(text => Text(text.cut_last(' ').1 else ""))
}

pub fn compose(tab: BrowserTab, on_dusk: Str, on_tide: Str, on_frost: Str, tempo: Str) {
  tab.click(css(".compose"))
  tab.type(role(:field, "Dusk"), on_dusk)
  tab.type(role(:field, "Tide"), on_tide)
  tab.type(role(:field, "Frost"), on_frost)
  tab.type("Bars a minute", tempo)
  tab.click("Set rhythm")
}

// Returns how many moves each bowl took.
pub fn follow_suggestions(tab: BrowserTab) -> List<Int> {
  var moves = List.filled(3, 0)
  for bowl in Bowl.all {
    button = css(".{bowl.name} .advice button")
    while tab.count(button) > 0 {
      tab.click(button)
      moves[Int(bowl)] += 1
    }
  }

  moves
}

pub fn captions(tab: BrowserTab) -> List<Text> {
  tab.texts(css(".caption")).filter(text => not text.is_empty())
}

// Only this bowl has a caption, and these are its words.
pub fn only_caption_is(tab: BrowserTab, bowl: Bowl, words: Str) -> Bool {
  captions(tab) == [words] and tab.texts(css(".{bowl.name} .caption")) == [words]
}

// The number of dabs in the pot, which has to be the number that's drawn there too.
pub fn pot(tab: BrowserTab) -> Int {
  beads = tab.count(css(".bead"))
  expect tab.texts(css(".count")) == ["{beads} of 108 dabs in the pot"]
  beads
}

// Each bowl's first spot is by the rim, where a dab is worth 12 pulses a minute. It lies at 305° on
// Dusk, 342° on Tide and 268° on Frost.
pub fn heaped_on(bowl: Bowl, dabs: Int) -> Gold {
  var gold = Gold()
  for _ in 0..dabs {
    gold.make(Move { tool: :brush, dab: Dab { bowl, spot: bowl.spots()[0] } })
  }

  gold
}

pub fn heaped_on_dusk(dabs: Int) -> Gold { heaped_on(:dusk, dabs) }

// Saves gold, as another tab would. The news of that takes a moment, so this tab may not have
// heard.
pub fn keep_gold(tab: BrowserTab, gold: Gold, is_heard: Bool = true) {
  tab.store(:local, "work", "\{\"gold\":{json.encode(gold)}}", is_heard: is_heard)
}

// A page test has its own clock, so one that times a pulse can't go by the real loudspeakers.
pub data FakeLoudspeakers { late_by: Duration = 0s }

pub FakeLoudspeakers is Loudspeakers {
  fn delay(self) -> Duration { @late_by }
  fn time_lost(self) -> Duration { 0s }
}
