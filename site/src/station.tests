// Plays generated visits on the page, and on a plain model that shares none of its rules.
import test_tabs { BrowserTab, css, open_tab }
import ./helpers { pot, rates }
import ./pulse { Spot }

with test_tabs

// With only three spots on each bowl, a scrape often finds a dab.
type Place = Int where 0 <= it < 3

type Step =
  | paint(Bowl, Place)
  | scrape(Bowl, Place)
  | scrape_bare(Bowl)
  | start_over
  | undo
  | reload

type Steps = List<Step> where it.size <= 10

// `earlier` is what Undo would bring back.
data Model { dabs: List<(Bowl, Spot)> = mended(), earlier: List<List<(Bowl, Spot)>> = [] }

fn mended() -> List<(Bowl, Spot)> {
  Bowl.all.flat_map(bowl => bowl.spots().chunks(4).map(four => (bowl, four[0])))
}

fn Model.change_to(edit self, take dabs: List<(Bowl, Spot)>) {
  if dabs != @dabs { @earlier.push(replace(edit @dabs, dabs)) }
}

fn Model.apply(edit self, step: Step) {
  match step {
    :paint(bowl, place) => @change_to(@dabs + [(bowl, bowl.spots()[place])])
    :scrape(bowl, place) => if @dabs.find((bowl, bowl.spots()[place])) is some(at) {
      @change_to(@dabs[..at] + @dabs[at + 1..])
    }
    :scrape_bare(bowl) => @change_to(@dabs.filter(dab => dab.0 != bowl))
    :start_over => @change_to(mended())
    :undo => if @earlier.pop() is some(dabs) { @dabs = dabs }
    :reload => @earlier.clear()
  }
}

// By the textbook formula.
fn Model.pulses_a_minute(self, bowl: Bowl) -> F64 {
  var x = 0.0, y = 0.0
  for (_, spot) in @dabs.filter(dab => dab.0 == bowl) {
    weight = (F64(spot.reach).powi(3) / 5300.0).floor() / 10.0
    x += weight * F64(4 * spot.bearing).to_radians().cos()
    y += weight * F64(4 * spot.bearing).to_radians().sin()
  }

  x.hypot(y)
}

// The bowl loses the focus first, so that the arrow key starts again from its first spot.
fn press_at(tab: BrowserTab, bowl: Bowl, place: Place, key: Str) {
  tab.focus("Play all three")
  for _ in 0..=place { tab.press_in("{bowl.title} bowl", "right") }
  tab.press(key)
}

fn click_if_enabled(tab: BrowserTab, button: Str) {
  if tab.is_enabled(button) { tab.click(button) }
}

fn take_step(tab: BrowserTab, step: Step) {
  match step {
    :paint(bowl, place) => press_at(tab, bowl, place, "enter")
    :scrape(bowl, place) => press_at(tab, bowl, place, "delete")
    :scrape_bare(bowl) => click_if_enabled(tab, "Scrape {bowl.title} bare")
    :start_over => click_if_enabled(tab, "Start over")
    :undo => click_if_enabled(tab, "Undo")
    :reload => tab.reload()
  }
}

test "the pot, the heaps and the rates are a plain model's after every step" (steps: Steps) {
  set_time_limit(120s)
  tab = open_tab("/")
  var model = Model {}
  for step in steps {
    take_step(tab, step)
    model.apply(step)
    expect pot(tab) == 108 - model.dabs.size and tab.is_enabled("Undo") == (model.earlier.size > 0)
    for i, shown in rates(tab) {
      bowl = Bowl.all[i]
      heaps = Set.of(model.dabs.filter(dab => dab.0 == bowl))
      expect tab.count(css(".{bowl.name} .heap")) == heaps.size

      // The page rounds to a tenth, and its table is within 0.0014 for each dab.
      expect shown.to_float() is some(rate) and rate.is_near(model.pulses_a_minute(bowl), 0.08)
    }
  }
}
