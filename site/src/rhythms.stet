// The rhythms that the three bowls can be tuned to.
import json { Json }
import ./bowls { Bowl }
import ./gold { Gold }
import ./pulse { Rate }

// Each bowl's column says how often it pulses in a bar.
pub table Rhythm | title: Str | dusk: Size | tide: Size | frost: Size | bars_a_minute: Size {
  unison         | "Unison"   | 1          | 1          | 1           | 60
  steps          | "Steps"    | 1          | 2          | 3           | 30
  halves         | "Halves"   | 1          | 2          | 4           | 30
  lilt           | "Lilt"     | 2          | 3          | 4           | 24
  braid          | "Braid"    | 3          | 4          | 5           | 20
  rain           | "Rain"     | 4          | 5          | 6           | 20
}

pub Rhythm is Json

pub fn Rhythm.pulses_a_bar(self, bowl: Bowl) -> Size {
  match bowl {
    :dusk => @dusk
    :tide => @tide
    :frost => @frost
  }
}

pub fn Rhythm.ratio(self) -> Text { "{@dusk} : {@tide} : {@frost}" }

pub fn Rhythm.target(self, bowl: Bowl) -> Rate { 10 * @pulses_a_bar(bowl) * @bars_a_minute }

// Within 0.3 pulses a minute, a bowl takes over half a minute to drift by a sixth of a pulse.
const tolerance = 3

pub fn is_in_time(rate: Rate, target: Rate) -> Bool {
  claim result == (target - 3 <= rate <= target + 3)

  (rate - target).abs() <= tolerance
}

// The targets stand in the ratio that's shown, and a bowl that doesn't pulse is never in time.
claim every rhythm: Rhythm {
  rhythm.target(:dusk) * rhythm.tide == rhythm.target(:tide) * rhythm.dusk
    and rhythm.target(:dusk) * rhythm.frost == rhythm.target(:frost) * rhythm.dusk
    and every bowl: Bowl { not is_in_time(0, rhythm.target(bowl)) }
}

pub fn Rhythm.is_kept_by(self, gold: Gold) -> Bool {
  claim result == every bowl: Bowl { (gold.rate(bowl) - @target(bowl)).abs() <= 3 }

  Bowl.all.all(bowl => is_in_time(gold.rate(bowl), @target(bowl)))
}

expect Bowl.all.map(bowl => Rhythm.lilt.target(bowl)) == [480, 720, 960]

expect Rhythm.all.map(rhythm => rhythm.ratio())
  == ["1 : 1 : 1", "1 : 2 : 3", "1 : 2 : 4", "2 : 3 : 4", "3 : 4 : 5", "4 : 5 : 6"]

expect not Rhythm.all.any(rhythm => rhythm.is_kept_by(Gold.as_mended()))
