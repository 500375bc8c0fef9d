// Turns the bowls' motion into samples. No pulse is ever added to the sound: there are two steady
// pitches, and the pulse is what they do to each other.
import math { tau }
import ./bowls { Bowl }
import ./pulse { per_second }
import ./ringing { Chorus, Ring, Touch }

// A bowl's overtones aren't whole multiples of its note, which is why it sounds like metal. Each
// has a strength that lasts, and one that goes with the clang.
table Partial | ratio: F64 | lasting: F64 | struck: F64 {
  hum         | 1.0        | 1.0          | 0.0
  ring        | 2.71       | 0.17         | 0.33
  shimmer     | 5.15       | 0.025        | 0.17
  edge        | 8.27       | 0.0          | 0.06
}

// This leaves room for all three bowls at their loudest.
const volume = 0.25

// The sound's clock ticks in blocks, so a smaller gap than this from the picture may not be real.
pub const leeway = 30ms

// In this time, a pulse that has been moved goes about two thirds of the way to its new place.
const glide_seconds = 0.04

// One pulse sounds like the next, so this is the shortest way to the same place in one.
fn within_half(pulses: F64) -> F64 { pulses - pulses.round() }

// How much of a sine and of a cosine at the high pitch make up both pitches, for the moment.
data Blend { sine: F64 = 0.0, cosine: F64 = 0.0 }
Blend is vector

fn blend_of(ring: Ring, glide: F64, partial: Partial) -> Blend {
  lag = tau * (ring.pulses + glide).floor_mod(1.0)
  high = Blend { sine: ring.high_share }
  low = Blend { sine: lag.cos(), cosine: -lag.sin() } * (1.0 - ring.high_share)
  (high + low) * (volume * (ring.level * partial.lasting + ring.clang * partial.struck))
}

type Voice { bowl: Bowl, partial: Partial, angle: F64 = 0.0, blend: Blend = Blend {} }

// Adds to a block of left and right samples. The blend slides to its new value, or it would click.
fn Voice.add_to(edit self, edit block: [F32], goal: Blend, sample_rate: F64) {
  if goal == Blend {} and @blend == goal { return }
  frames = block.size / 2
  slide = (goal - @blend) / F64(frames)
  step = tau * @bowl.pitch * @partial.ratio / sample_rate
  to_right = 0.3 + 0.2 * F64(Int(@bowl))
  (left, right) = ((1.0 - to_right).sqrt(), to_right.sqrt())
  var sine = @blend.sine, cosine = @blend.cosine
  for frame in 0..frames {
    sine += slide.sine
    cosine += slide.cosine
    @angle += step
    sample = sine * @angle.sin() + cosine * @angle.cos()
    block[2 * frame] += F32(sample * left)
    block[2 * frame + 1] += F32(sample * right)
  }

  @angle = @angle.floor_mod(tau)
  @blend = goal
}

pub type Synth {
  chorus: Chorus,
  sample_rate: F64,
  voices: List<Voice>,
  // How many pulses each bowl's sound is still ahead of its ring. A jump would click.
  glides: [F64; 3] = [0.0; 3],
}

pub fn Synth.new(take chorus: Chorus, sample_rate: F64) -> Synth {
  voices = Bowl.all.flat_map(bowl => Partial.all.map(partial => Voice { bowl, partial }))
  Synth { chorus, sample_rate, voices }
}

// These methods run on the audio thread, where a panic would silence the page until it's
// reloaded.
pub fn Synth.feel(edit self, bowl: Bowl, touch: Touch) {
  claim never panics
  claim Chorus.feel(bowl: bowl, touch: touch) called and Chorus.feel.calls.size == 1

  sounded = @chorus.ring(bowl).pulses + @glides[Int(bowl)]
  @chorus.feel(bowl, touch)
  jump = within_half(sounded - @chorus.ring(bowl).pulses)
  @glides[Int(bowl)] = if touch is :strike(_, _) { 0.0 } else { jump }
}

pub fn Synth.feel_each(edit self, touches: [(Bowl, Touch)]) {
  claim never panics

  // Each touch is passed on once, to the bowl that it was meant for.
  claim Synth.feel.calls.size == touches.size
  claim every sent in touches { Synth.feel(bowl: sent.0, touch: sent.1) called }

  for (bowl, touch) in touches { @feel(bowl, touch) }
}

// A touch that comes a moment late leaves a pulse out of place, by more the more it changes the
// rate, and that would add up. So each bowl that has strayed rejoins the picture as it is now.
pub fn Synth.rejoin_strays(edit self, picture: Chorus) {
  claim never panics
  claim before Synth.feel(_, bowl, touch) { identical(touch, :rejoin(picture.ring(bowl))) }

  for bowl in Bowl.all {
    seen = picture.ring(bowl)
    gap = within_half(seen.pulses - @chorus.ring(bowl).pulses)
    if gap.abs() > per_second(seen.rate) * leeway.float_seconds() { @feel(bowl, :rejoin(seen)) }
  }
}

// The block's samples alternate between left and right.
pub fn Synth.fill(edit self, edit block: [F32]) {
  claim never panics
  claim terminates

  block.fill(0.0)
  seconds = F64(block.size / 2) / @sample_rate
  @chorus.advance(seconds)
  for edit glide in @glides { glide *= (-seconds / glide_seconds).exp() }
  for edit voice in @voices {
    goal = blend_of(@chorus.ring(voice.bowl), @glides[Int(voice.bowl)], voice.partial)
    voice.add_to(edit block, goal, @sample_rate)
  }
}
