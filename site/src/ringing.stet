// How the bowls move while they sound. The picture and the synthesizer each keep a Chorus and give
// it the same touches, and conductor.stet holds the two in step.
import math { pi }
import ./bowls { Bowl }
import ./pulse { Rate, per_second }

// Forces and strengths run from 0 to 1. Rubbing with no strength lifts the stick. A chorus that is
// out of step is told to rejoin the other, and takes up that one's ring.
pub type Touch =
  | strike(force: F64, high_share: F64)
  | rub(strength: F64)
  | retune(Rate)
  | hush
  | rejoin(Ring)

pub type Ring {
  pub readonly bowl: Bowl,
  pub readonly rate: Rate = 0,
  pub readonly level: F64 = 0.0,
  pub readonly high_share: F64 = 0.5,
  // How many cycles the high pitch has gained on the low one. Each is one pulse.
  pub readonly pulses: F64 = 0.0,
  // The bright edge of a strike, which dies long before the note does.
  pub readonly clang: F64 = 0.0,
  pub readonly rubbing: F64 = 0.0,
  is_hushed: Bool = false,
}
  // An even bowl has one pitch, so nothing can fall out of step.
  claim if @rate == 0 { @pulses == 0.0 }

const faintest = 0.002

// In each of these times, a change goes about two thirds of the way.
const swell_seconds = 0.8
const clang_seconds = 0.9
const hush_seconds = 0.1

pub fn Ring.is_sounding(self) -> Bool { @level > 0.0 or @rubbing > 0.0 }

// The strength of the two pitches together, which is 1 when they're in step.
pub fn Ring.swell(self) -> F64 {
  depth = 4.0 * @high_share * (1.0 - @high_share)
  max(1.0 - depth * (pi * @pulses.floor_mod(1.0)).sin().powi(2), 0.0).sqrt()
}

pub fn Ring.is_pulsing(self) -> Bool { @is_sounding() and @rate > 0 and 0.0 < @high_share < 1.0 }

// However a bowl is played, it keeps the rate that it was last given.
pub spec fn rate_after(rate: Rate, touch: Touch) -> Rate {
  match touch {
    :retune(new_rate) => new_rate
    :rejoin(ring) => ring.rate
    :strike(_, _) | :rub(_) | :hush => rate
  }
}

fn Ring.feel(edit self, touch: Touch) {
  claim @bowl == old @bowl
  claim @rate == rate_after(old @rate, touch)

  match touch {
    :strike(force, high_share) => {
      level = max(@level, force)
      self = Ring { bowl: @bowl, rate: @rate, level, high_share, clang: force }
    }
    :rub(strength) => {
      @rubbing = strength
      if strength > 0.0 { @is_hushed = false }
    }
    :retune(rate) => {
      @rate = rate
      if rate == 0 { @pulses = 0.0 }
    }
    :hush => {
      @rubbing = 0.0
      @is_hushed = true
    }
    :rejoin(ring) => self = Ring { ..ring, bowl: @bowl }
  }
}

// One long step comes to the same as many short ones.
fn Ring.advance(edit self, seconds: F64) {
  claim @bowl == old @bowl and @rate == old @rate

  if @rate > 0 { @pulses += per_second(@rate) * seconds }
  fade = if @is_hushed { hush_seconds } else { @bowl.fade }
  @clang = approach(@clang, 0.0, seconds / min(fade, clang_seconds))
  @level = if @level < @rubbing {
    approach(@level, @rubbing, seconds / swell_seconds)
  } else {
    max(approach(@level, 0.0, seconds / fade), @rubbing)
  }

  // A stick goes all the way round the rim, so it feeds both pitches alike.
  if @rubbing > 0.0 {
    @high_share = approach(@high_share, 0.5, seconds / swell_seconds)
  }

  if @rubbing == 0.0 and @level < faintest { self = Ring { bowl: @bowl, rate: @rate } }
}

fn approach(from: F64, to: F64, time: F64) -> F64 { to + (from - to) * (-time).exp() }

pub type Chorus { pub readonly rings: List<Ring> }
  // Each bowl has one ring, in its own place.
  claim @rings.size == 3 and every bowl: Bowl { @rings[Int(bowl)].bowl == bowl }

pub fn Chorus.new() -> Chorus { Chorus { rings: Bowl.all.map(bowl => Ring { bowl }) } }
pub fn Chorus.ring(self, bowl: Bowl) -> Ring { @rings[Int(bowl)] }
pub fn Chorus.is_sounding(self) -> Bool { @rings.any(ring => ring.is_sounding()) }

pub fn Chorus.feel(edit self, bowl: Bowl, touch: Touch) {
  claim @ring(bowl).rate == rate_after((old self).ring(bowl).rate, touch)

  // A touch on one bowl leaves the others just as they were.
  claim every other: Bowl {
    other == bowl or identical(@ring(other), (old self).ring(other))
  }

  @rings[Int(bowl)].feel(touch)
}

pub fn Chorus.advance(edit self, seconds: F64) {
  claim every bowl: Bowl { @ring(bowl).rate == (old self).ring(bowl).rate }

  for edit ring in @rings { ring.advance(seconds) }
}
