// These listen to the samples themselves.
import ./gold { Gold }
import ./pulse

const sample_rate = 16_000

type Side = left | right

fn record(edit synth: Synth, seconds: Int, side: Side = :left) -> List<F64> {
  var block = List.filled(256, F32(0.0)), samples = List<F64>()
  for _ in 0..seconds * sample_rate / 128 {
    synth.fill(edit block)
    for frame in 0..128 { samples.push(F64(block[2 * frame + Int(side)])) }
  }

  samples
}

fn play(bowl: Bowl, touches: [Touch], seconds: Int, side: Side = :left) -> List<F64> {
  var synth = Synth(Chorus(), F64(sample_rate))
  for touch in touches { synth.feel(bowl, touch) }
  record(edit synth, seconds, side: side)
}

// The loudness of each tenth of a second. The window tapers, so that the note itself doesn't ripple
// through.
fn loudness(samples: [F64]) -> List<F64> {
  samples.chunks(sample_rate / 10).map(window => {
    var energy = 0.0
    for i, sample in window {
      energy += (sample * (1.0 - (tau * F64(i) / F64(window.size)).cos())).powi(2)
    }

    (energy / F64(window.size)).sqrt()
  })
}

// How often the sound gets quieter and then louder again.
fn count_pulses(samples: [F64]) -> Int {
  var dips = 0, is_falling = false, last = 0.0
  for level in loudness(samples) {
    if is_falling and level > last { dips += 1 }
    is_falling = level < last
    last = level
  }

  dips
}

fn strength_at(samples: [F64], hertz: F64) -> F64 {
  var x = 0.0, y = 0.0
  for i, sample in samples {
    angle = tau * (hertz * F64(i) / F64(sample_rate)).floor_mod(1.0)
    x += sample * angle.cos()
    y += sample * angle.sin()
  }

  x.hypot(y) / F64(samples.size)
}

test "a bowl is heard to pulse at its rate, whether it's struck or rubbed" {
  bowl = each(Bowl.all)
  touch = each(Touch.strike(1.0, 0.5), Touch.rub(0.8))
  side = each(Side.all)
  expect count_pulses(play(bowl, [:retune(480), touch], 5, side: side)) == 4
  expect count_pulses(play(bowl, [:retune(1200), touch], 5, side: side)) == 10
}

// The glow is drawn from the ring's level and swell. Each tenth of a second is compared at its
// middle, where a full note on one side of Tide has this strength.
test "the sound swells and dips just when the ring does, from a strike and through a new rate" {
  full_strength = volume * 0.5.sqrt() / 2.0
  var synth = Synth(Chorus(), F64(sample_rate)), seen = Chorus()
  for touch in [Touch.retune(600), :strike(0.9, each(0.5, 0.2)), :retune(each(372, 900))] {
    synth.feel(:tide, touch)
    seen.feel(:tide, touch)
    for tenth in record(edit synth, 2).chunks(sample_rate / 10) {
      seen.advance(0.05)
      glow = seen.ring(:tide).level * seen.ring(:tide).swell()
      expect (strength_at(tenth, 330.0) / full_strength).is_near(glow, 0.05)
      seen.advance(0.05)
    }
  }
}

test "the sound has the two pitches that the page names" {
  samples = play(:dusk, [:retune(1200), :rub(0.8)], 8)[4 * sample_rate..]
  expect strength_at(samples, 220.0) > 0.03 and strength_at(samples, 218.0) > 0.03
  expect strength_at(samples, 219.0) < 0.001 and strength_at(samples, 222.0) < 0.001
}

test "each bowl has its own note, and is heard from where it stands" {
  (bowl, note, right_share) =
    each((Bowl.dusk, 220.0, 0.3), (:tide, 330.0, 0.5), (:frost, 495.0, 0.7))
  left = play(bowl, [:strike(1.0, 0.5)], 1)
  right = play(bowl, [:strike(1.0, 0.5)], 1, side: :right)
  for other in [220.0, 330.0, 495.0] {
    if other != note {
      expect strength_at(left, other) + strength_at(right, other) < 0.001
    }
  }

  (on_left, on_right) = (strength_at(left, note).powi(2), strength_at(right, note).powi(2))
  expect on_left > 0.001 and (on_right / (on_left + on_right)).is_near(right_share, 0.001)
}

test "a still point on the heavy side has the low pitch, and the next one has the high pitch" {
  (high_share, heard, unheard) = each((0.0, 218.0, 220.0), (1.0, 220.0, 218.0))
  samples = play(:dusk, [:retune(1200), :strike(1.0, high_share)], 2)
  expect strength_at(samples, heard) > 0.05 and strength_at(samples, unheard) < 0.002
}

test "an even bowl sounds, and never pulses" {
  samples = play(each(Bowl.all), [:retune(0), each(Touch.strike(1.0, 0.5), Touch.rub(0.8))], 4)
  expect count_pulses(samples) == 0 and loudness(samples)[20] > 0.05
}

test "a strike on a still point has no pulse, and one between them has" {
  bowl = each(Bowl.all)
  gold = Gold.as_mended()
  side = gold.heavy_side(bowl) else panic("a mended bowl pulses")
  still = pulse.still_points(side)[each(0, 5)]
  tuning = Touch.retune(gold.rate(bowl))
  expect count_pulses(play(bowl, [tuning, :strike(1.0, pulse.high_share(side, still))], 4)) == 0
  expect count_pulses(play(bowl, [tuning, :strike(1.0, pulse.high_share(side, still + 20.0))], 4))
    > 0
}

test "the bowls are silent until they're touched, and never clip" {
  side = each(Side.all)
  var synth = Synth(Chorus(), F64(sample_rate))
  expect record(edit synth, 1, side: side).all(sample => sample == 0.0)
  for bowl in Bowl.all {
    synth.feel(bowl, :strike(1.0, 0.5))
    synth.feel(bowl, :rub(1.0))
  }

  expect record(edit synth, 2, side: side).all(sample => sample.abs() < 1.0)
}

type Playing = strike(force: u8, high_share: u8) | rub(strength: u8) | retune(u16) | hush

// Such a sample would be a click at best, and one that isn't a number can silence the browser.
test "no way of playing takes a sample out of range" (steps: List<(Bowl, Playing)>) {
  var synth = Synth(Chorus(), F64(sample_rate)), block = List.filled(256, F32(0.0))
  for (bowl, playing) in steps {
    match playing {
      :strike(force, share) => synth.feel(bowl, :strike(F64(force) / 255.0, F64(share) / 255.0))
      :rub(strength) => synth.feel(bowl, :rub(F64(strength) / 255.0))
      :retune(rate) => synth.feel(bowl, :retune(rate))
      :hush => synth.feel(bowl, :hush)
    }

    synth.fill(edit block)
    expect block.all(sample => sample.abs() < 1.0)
  }
}

// The rates are those of a bare bowl, a crawl, Dusk as it starts, the fastest glow and a full heap.
type Press = strike | still_point | rub | lift | hush | bare | crawl | mended | quick | heap

table touch_of(press: Press) -> Touch {
  :strike      => :strike(0.9, 0.5)
  :still_point => :strike(0.9, 0.0)
  :rub         => :rub(0.75)
  :lift        => :rub(0.0)
  :hush        => :hush
  :bare        => :retune(0)
  :crawl       => :retune(10)
  :mended      => :retune(372)
  :quick       => :retune(1800)
  :heap        => :retune(12_960)
}

// Dusk's sound and its picture. Time passes in blocks of 8 ms.
data Duet { synth: Synth = Synth(Chorus(), F64(sample_rate)), picture: Chorus = Chorus() }

// Returns the strength of Dusk's lowest note after each block, out of 1.
fn Duet.pass(edit self, blocks: Int) -> ignorable List<F64> {
  var block = List.filled(256, F32(0.0)), strengths = List<F64>()
  for _ in 0..blocks {
    @picture.advance(0.008)
    @synth.fill(edit block)
    blend = @synth.voices[0].blend
    strengths.push(blend.sine.hypot(blend.cosine) / volume)
  }

  strengths
}

fn Duet.press(edit self, press: Press, late_by: Int = 0) {
  @picture.feel(:dusk, touch_of(press))
  @pass(late_by)
  @synth.feel(:dusk, touch_of(press))
  @synth.rejoin_strays(@picture)
}

// One of the two may die away before the other, and then there's no pulse to time.
fn Duet.is_in_step(edit self) -> Bool {
  @pass(40)
  (seen, heard) = (@picture.ring(:dusk), @synth.chorus.ring(:dusk))
  if not seen.is_sounding() or not heard.is_sounding() { return true }
  off = (heard.pulses + @synth.glides[0] - seen.pulses).floor_mod(1.0)
  min(off, 1.0 - off) <= 0.05 * F64(seen.rate) / 600.0 + 0.001
}

type Lateness = Int where 0 <= it <= 20
type Presses = List<(Press, Lateness, Lateness)> where it.size <= 16

test "however late each press is heard, a pulse ends up within 0.05 s of the picture's" (
  presses: Presses,
) {
  var duet = Duet {}
  for press in [Press.mended, :rub] { duet.press(press) }
  for (press, late_by, pause) in presses {
    duet.press(press, late_by: late_by)
    duet.pass(pause)
  }

  expect duet.is_in_step()
}

// One of these rubs comes just before the picture falls silent, and just after the sound has.
test "a bowl that's rubbed just as Hush silences it is in step" {
  var duet = Duet {}
  for press in [Press.mended, :strike, :rub] { duet.press(press) }
  duet.pass(240)
  duet.press(:hush)
  duet.pass(each(70..80))
  duet.press(:rub, late_by: 2)
  expect duet.is_in_step()
}

// A jump between a dip and a swell would be 0.75.
test "a singing bowl glides into step, wherever in a pulse its gold changes" {
  var duet = Duet {}
  for press in [Press.heap, :rub] { duet.press(press) }
  duet.pass(400 + each(0..6))
  duet.picture.feel(:dusk, :retune(each(0, 372)))
  before = duet.pass(each(1..6)).last() else 0.0
  duet.synth.feel(:dusk, :retune(duet.picture.ring(:dusk).rate))
  duet.synth.rejoin_strays(duet.picture)
  strengths = [before] + duet.pass(40)
  for i in 1..strengths.size { expect (strengths[i] - strengths[i - 1]).abs() < 0.25 }
  expect duet.is_in_step()
}

test "a touch that's only a little late leaves the sound as it is" {
  var duet = Duet {}
  duet.press(:mended)
  duet.press(:strike, late_by: 3)
  expect duet.synth.chorus.ring(:dusk).pulses == 0.0 and duet.synth.glides[0] == 0.0
}
