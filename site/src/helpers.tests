// Steps and questions that the page tests share.
import json
import test_tabs { BoundingBox, BrowserTab, css, open_blank_tab, open_tab, role }
import ./advice { advise }
import ./bowls { Bowl }
import ./gold { Dab, Gold, Move }
import ./rhythms { Rhythm }
import ./speaker { Loudspeakers }
import ./tunings { Kept, Name, Tuning }
import ./work { Work }

pub const dusk = "Dusk bowl"

// Places in Dusk's picture: the first three spots of its first seam, from the rim inward. Only the
// first starts with a dab.
pub const outer_spot = (-107.1, -48.0)
pub const second_spot = (-92.5, -27.1)
pub const third_spot = (-81.7, -5.8)

pub fn point(tab: BrowserTab, place: (F64, F64)) { tab.point_at(dusk, place.0, place.1) }

pub fn press(tab: BrowserTab, place: (F64, F64)) {
  point(tab, place)
  tab.pointer_down()
  tab.pointer_up()
}

pub fn rates(tab: BrowserTab) -> List<Text> { tab.texts(css(".rate strong")) }

pub fn targets(tab: BrowserTab) -> List<Text> {
  tab.texts(css(".rate")).map(text => Text(text.cut_last(' ').1 else ""))
}

pub fn compose(tab: BrowserTab, on_dusk: Str, on_tide: Str, on_frost: Str, tempo: Str) {
  tab.click(css(".compose"))
  tab.type(role(:field, "Dusk"), on_dusk)
  tab.type(role(:field, "Tide"), on_tide)
  tab.type(role(:field, "Frost"), on_frost)
  tab.type("Bars a minute", tempo)
  tab.click("Set rhythm")
}

// Returns how many moves each bowl took.
pub fn follow_suggestions(tab: BrowserTab) -> List<Int> {
  var moves = List.filled(3, 0)
  for bowl in Bowl.all {
    button = css(".{bowl.name} .advice button")
    while tab.count(button) > 0 {
      tab.click(button)
      moves[Int(bowl)] += 1
    }
  }

  moves
}

pub fn captions(tab: BrowserTab) -> List<Text> {
  tab.texts(css(".caption")).filter(text => not text.is_empty())
}

// Only this bowl has a caption, and these are its words.
pub fn only_caption_is(tab: BrowserTab, bowl: Bowl, words: Str) -> Bool {
  captions(tab) == [words] and tab.texts(css(".{bowl.name} .caption")) == [words]
}

// The number of dabs in the pot, which has to be the number that's drawn there too.
pub fn pot(tab: BrowserTab) -> Int {
  beads = tab.count(css(".bead"))
  expect tab.texts(css(".count")) == ["{beads} of 108 dabs in the pot"]
  beads
}

// The move that paints a bowl's spot, counting along its seams from 0.
pub fn paint(bowl: Bowl, place: Int) -> Move {
  Move { tool: :brush, dab: Dab { bowl, spot: bowl.spots()[place] } }
}

// Each bowl's first spot is by the rim, where a dab is worth 12 pulses a minute. It lies at 305° on
// Dusk, 342° on Tide and 268° on Frost.
pub fn heaped_on(bowl: Bowl, dabs: Int) -> Gold {
  var gold = Gold()
  for _ in 0..dabs { gold.make(paint(bowl, 0)) }
  gold
}

pub fn heaped_on_dusk(dabs: Int) -> Gold { heaped_on(:dusk, dabs) }

fn work_in(tab: BrowserTab) -> Work? { json.try_decode<Work>(try tab.stored(:local, "work")) }

pub fn saved_work(tab: BrowserTab) -> Work { work_in(tab) else panic("the work has been saved") }

// Saves work, as another tab would. The news of that takes a moment, so this tab may not have
// heard.
pub fn save_work(tab: BrowserTab, work: Work, is_heard: Bool = true) {
  tab.store(:local, "work", json.encode(work), is_heard: is_heard)
}

// The same, but the rhythm and the seals stay as they were.
pub fn save_gold(tab: BrowserTab, gold: Gold, is_heard: Bool = true) {
  save_work(tab, Work { ..(work_in(tab) else Work.at_first()), gold }, is_heard: is_heard)
}

// Where the suggestions lead from the starting bowls.
pub fn tuned_to(rhythm: Rhythm) -> Tuning {
  var gold = Gold.as_mended()
  for bowl in Bowl.all {
    while advise(gold, bowl, rhythm.target(bowl)) is :make(move) { gold.make(move) }
  }

  Tuning { gold, rhythm }
}

pub fn seven() -> Tuning { tuned_to(Rhythm { dusk: 3, tide: 5, frost: 7, tempo: 12 }) }

pub fn open_with_seven() -> BrowserTab {
  tab = open_tab("/")
  save_gold(tab, seven().gold)
  compose(tab, "3", "5", "7", "12")
  tab
}

pub fn keep_as(tab: BrowserTab, name: Str) {
  tab.click("Shelf")
  tab.type("Name", name)
  for step in ["Keep", "Close"] { tab.click(step) }
}

// Keeps a tuning, as another tab would.
pub fn shelve(
  tab: BrowserTab,
  name: Str,
  number: Size,
  tuning: Tuning = seven(),
  is_heard: Bool = true,
) {
  kept = Kept { name: Name.of(name) else panic("that isn't a name"), tuning, number }
  tab.store(:local, "shelf/{number}", json.encode(kept), is_heard: is_heard)
}

// Opens the shelf to read these parts of it, and closes it again.
fn on_the_shelf(tab: BrowserTab, selector: Str) -> List<Text> {
  tab.click("Shelf")
  shown = tab.texts(css(selector))
  tab.click("Close")
  shown
}

pub fn names(tab: BrowserTab) -> List<Text> { on_the_shelf(tab, ".tuning h3") }
pub fn marked(tab: BrowserTab) -> List<Text> { on_the_shelf(tab, ".marked h3") }
pub fn ticked(tab: BrowserTab) -> List<Text> { on_the_shelf(tab, ".ticked") }

// A touch screen has larger text and controls.
pub fn open_with_touch(width: Int) -> BrowserTab {
  tab = open_blank_tab()
  tab.add_touch_screen()
  tab.visit("/")
  tab.resize(width, 844)
  tab
}

pub fn bottom(box: BoundingBox) -> F64 { box.y + box.height }

// Scrolling stops on whole pixels, so less than one doesn't count.
pub fn overlap(a: BoundingBox, b: BoundingBox) -> Bool {
  min(bottom(a), bottom(b)) - max(a.y, b.y) >= 1.0
    and min(a.x + a.width, b.x + b.width) - max(a.x, b.x) >= 1.0
}

// A page test has its own clock, so one that times a pulse can't go by the real loudspeakers.
pub data FakeLoudspeakers { late_by: Duration = 0s }

pub FakeLoudspeakers is Loudspeakers {
  fn delay(self) -> Duration { @late_by }
  fn time_lost(self) -> Duration { 0s }
}
