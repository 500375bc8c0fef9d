// How gold makes a bowl pulse.
//
// A ringing rim flexes into an oval and back. An even bowl can do that in any direction at one
// pitch. Gold slows the oval that swings it most, and leaves alone the oval that lies 45° from that
// one, so there are two pitches, and they beat at the rate of their difference.
//
// The rate is worked out in whole numbers, so that gold that balances cancels exactly.
import json { Json }

// Degrees clockwise from the far side of the bowl.
pub type Bearing = Int where 0 <= it < 360

// The way from the middle of the bowl to its rim, in hundredths.
pub type Reach = Int where 0 <= it <= 100

pub data Spot { bearing: Bearing, reach: Reach }
pub Spot is Json

// Tenths of a pulse a minute.
pub type Rate = Int where it >= 0

pub fn per_minute(rate: Int) -> Text { (F64(rate) / 10.0).to_fixed(1) }
pub fn per_second(rate: Rate) -> F64 { F64(rate) / 600.0 }

// The rate that one dab would give a bare bowl. The rim moves far more than the floor does, so a
// dab near it counts for far more.
fn leverage(reach: Reach) -> Int { reach * reach * reach / 5300 }

const wave_height = 10_000
const cosines: List<Int> = List.filled_by(45, bearing => to_height(fourfold(bearing).cos()))
const sines: List<Int> = List.filled_by(45, bearing => to_height(fourfold(bearing).sin()))

fn fourfold(bearing: Int) -> F64 { (4.0 * F64(bearing)).to_radians() }
fn to_height(x: F64) -> Int { (x * F64(wave_height)).round().to_int_clamped() }

// An oval has four places that move most, so a dab's pull goes through four waves round the rim.
// The table holds half of one, and the other half is its exact opposite.
fn wave(half_wave: [Int], bearing: Bearing) -> Int {
  step = bearing % 90
  if step < 45 { half_wave[step] } else { -half_wave[step - 45] }
}

fn pull_along(dab: Spot) -> Int { leverage(dab.reach) * wave(cosines, dab.bearing) }
fn pull_across(dab: Spot) -> Int { leverage(dab.reach) * wave(sines, dab.bearing) }

spec fn squared(n: Int) -> Int { n * n }

// How fast a bowl pulses, given the spot of each dab on it.
pub fn rate(dabs: [Spot]) -> Rate {
  claim if dabs.is_empty() { result == 0 }
  claim if dabs.sum(pull_along) == 0 and dabs.sum(pull_across) == 0 { result == 0 }

  // It's the length of the total pull, to the nearest whole number.
  spec length_squared = squared(dabs.sum(pull_along)) + squared(dabs.sum(pull_across))
  claim length_squared < squared(wave_height * result + wave_height / 2)
  claim result == 0 or squared(wave_height * result - wave_height / 2) <= length_squared

  (along, across) = (dabs.sum(pull_along), dabs.sum(pull_across))
  ((along * along + across * across).isqrt() + wave_height / 2) / wave_height
}

// The bearing, from 0° up to 90°, where the gold weighs most. The lower pitch moves the rim most
// there. It's none for a bowl that doesn't pulse.
pub fn heavy_side(dabs: [Spot]) -> F64? {
  claim (result is none) == (rate(dabs) == 0)

  if rate(dabs) == 0 { return none }
  (F64(dabs.sum(pull_across)).atan2(F64(dabs.sum(pull_along))).to_degrees() / 4.0).floor_mod(90.0)
}

// The eight bearings where one pitch leaves the rim at rest, so that a strike wakes only the other.
pub fn still_points(heavy_side: F64) -> List<F64> {
  List.filled_by(8, i => heavy_side.floor_mod(45.0) + 45.0 * F64(i))
}

// A mallet has a width, so a strike within this many degrees of a still point counts as on it.
const mallet_width = 4.0

// How much of a strike's sound is the higher pitch, from 0 to 1. At 0 or 1 there's only one pitch,
// and nothing for it to beat against.
pub fn high_share(heavy_side: F64, bearing: F64) -> F64 {
  offset = (bearing - heavy_side).floor_mod(90.0)
  from_heavy_side = min(offset, 90.0 - offset)
  if from_heavy_side <= mallet_width { return 0.0 }
  if from_heavy_side >= 45.0 - mallet_width { return 1.0 }
  (2.0 * from_heavy_side).to_radians().sin().powi(2)
}

fn turned_an_eighth(dab: Spot) -> Spot { Spot { ..dab, bearing: (dab.bearing + 45) % 360 } }

// Gold that looks the same after an eighth of a turn never pulses. That's true of a whole ring of
// gold, but not of every even spacing of dabs, which pulse.tests goes through one by one.
pub proof fn eightfold_gold_never_pulses(dabs: [Spot]) {
  require is_permutation(dabs.map(turned_an_eighth), dabs)

  claim rate(dabs) == 0

  // The turn reverses the total pull and yet leaves it the same, so it has to be zero.
  a_turn_reverses_the_pull(dabs)
}

proof fn a_turn_reverses_the_pull(dabs: [Spot]) {
  claim dabs.map(turned_an_eighth).sum(pull_along) == -dabs.sum(pull_along)
  claim dabs.map(turned_an_eighth).sum(pull_across) == -dabs.sum(pull_across)

  if dabs.size > 0 {
    a_turn_reverses_the_pull(dabs[..dabs.size - 1])
    a_turn_reverses_one_pull(dabs[dabs.size - 1])
  }
}

proof fn a_turn_reverses_one_pull(dab: Spot) {
  claim pull_along(turned_an_eighth(dab)) == -pull_along(dab)
  claim pull_across(turned_an_eighth(dab)) == -pull_across(dab)
}
