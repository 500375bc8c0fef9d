// The rhythms that the three bowls can be tuned to.
import json { Json }
import ./bowls { Bowl }
import ./gold { Gold }
import ./pulse { Rate }

pub type Count = Int where 1 <= it <= 9

// Bars a minute.
pub type Tempo = Int where 10 <= it <= 60

// Pulses a minute.
pub const fastest_target = 180

// Each bowl's field says how often it pulses in a bar.
pub data Rhythm { dusk: Count, tide: Count, frost: Count, tempo: Tempo }
  where max(dusk, max(tide, frost)) * tempo <= fastest_target

pub Rhythm is Json

// The six that there are to choose from. Each has a seal to earn.
pub table Preset | title: Str | dusk: Count | tide: Count | frost: Count | tempo: Tempo {
  unison         | "Unison"   | 1           | 1           | 1            | 60
  steps          | "Steps"    | 1           | 2           | 3            | 30
  halves         | "Halves"   | 1           | 2           | 4            | 30
  lilt           | "Lilt"     | 2           | 3           | 4            | 24
  braid          | "Braid"    | 3           | 4           | 5            | 20
  rain           | "Rain"     | 4           | 5           | 6            | 20
}

pub Preset is Json

pub fn Preset.rhythm(self) -> Rhythm {
  Rhythm { dusk: @dusk, tide: @tide, frost: @frost, tempo: @tempo }
}

pub fn Rhythm.pulses_a_bar(self, bowl: Bowl) -> Count {
  match bowl {
    :dusk => @dusk
    :tide => @tide
    :frost => @frost
  }
}

pub fn Rhythm.ratio(self) -> Text { "{@dusk} : {@tide} : {@frost}" }
pub fn Rhythm.ratio_and_tempo(self) -> Text { "{@ratio()} at {@tempo}" }

pub fn Rhythm.target(self, bowl: Bowl) -> Rate {
  claim 100 <= result <= 1800

  10 * @pulses_a_bar(bowl) * @tempo
}

// The one of the six that this is, if it was set in just the same way.
pub fn Rhythm.preset(self) -> Preset? { Preset.all.first_where(it => it.rhythm() == self) }

// The one of the six whose seal this earns.
pub fn Rhythm.seal(self) -> Preset? {
  claim every preset: Preset {
    (result == preset) == every bowl: Bowl { preset.rhythm().target(bowl) == @target(bowl) }
  }

  Preset.all.first_where(it => Bowl.all.all(bowl => it.rhythm().target(bowl) == @target(bowl)))
}

// Within 0.3 pulses a minute, a bowl takes over half a minute to drift by a sixth of a pulse.
const tolerance = 3

pub fn is_in_time(rate: Rate, target: Rate) -> Bool {
  claim result == (target - 3 <= rate <= target + 3)

  (rate - target).abs() <= tolerance
}

// The targets stand in the ratio that's shown, and a bowl that doesn't pulse is never in time.
claim every rhythm: Rhythm {
  rhythm.target(:dusk) * rhythm.tide == rhythm.target(:tide) * rhythm.dusk
    and rhythm.target(:dusk) * rhythm.frost == rhythm.target(:frost) * rhythm.dusk
    and every bowl: Bowl { not is_in_time(0, rhythm.target(bowl)) }
}

pub fn Rhythm.is_in_time_with(self, gold: Gold) -> Bool {
  claim result == every bowl: Bowl { (gold.rate(bowl) - @target(bowl)).abs() <= 3 }

  Bowl.all.all(bowl => is_in_time(gold.rate(bowl), @target(bowl)))
}

expect Bowl.all.map(bowl => Preset.lilt.rhythm().target(bowl)) == [480, 720, 960]

expect Preset.all.map(preset => preset.rhythm().ratio())
  == ["1 : 1 : 1", "1 : 2 : 3", "1 : 2 : 4", "2 : 3 : 4", "3 : 4 : 5", "4 : 5 : 6"]

expect not Preset.all.any(preset => preset.rhythm().is_in_time_with(Gold.as_mended()))
expect Rhythm { dusk: 4, tide: 6, frost: 8, tempo: 12 }.seal() == Preset.lilt
expect Rhythm { dusk: 2, tide: 3, frost: 4, tempo: 25 }.seal() is none
