// What the player does to make the bowls sound, and how they're ringing now.
import ./bench
import ./bowls { Bowl }
import ./gold { Move }
import ./pulse
import ./ringing { Chorus, Touch }
import ./speaker { Loudspeakers }
import ./trail { Trail }
import ./tunings { Tuning }

const full_force = 0.9
const light_tap = 0.45
const steady_rub = 0.75
const both_alike = 0.5
const brief_stall = 30ms

// The controls and captions go by `chorus`, which answers a touch at once. Every pulse is drawn
// from `heard`, which is as far behind that as the loudspeakers are.
pub var chorus = Chorus()
pub var heard = Chorus()
var last_moved = Clock.monotonic()
var trail = Trail(@last_moved)
var last_touched = @last_moved
var time_waited = 0s
var stalls_with_a_touch = 0

// A hidden tab has no frames but still has sound, so the whole gap counts. If the sound has
// stalled, the chorus waits for it.
fn catch_up() {
  lost = Loudspeakers.time_lost()
  now = Clock.monotonic() - lost
  if now < @last_moved { return }

  // A stall is known only when it's over, so the chorus ran on for that long before it waited.
  stalled_at = @last_moved - (lost - @time_waited)
  if @last_touched > stalled_at + brief_stall { @stalls_with_a_touch += 1 }
  @time_waited = lost
  @chorus.advance((now - @last_moved).float_seconds())
  @last_moved = now
}

fn listen() {
  @heard = @trail.follow_to(@last_moved - Loudspeakers.delay())
}

task animate {
  run while @chorus.is_sounding() or @heard.is_sounding() or @trail.has_more()

  loop {
    _ = await Window.next_frame()
    catch_up()
    listen()
  }
}

task follow_the_gold {
  restart on bench.gold

  for bowl in Bowl.all { feel(bowl, :retune(bench.gold.rate(bowl))) }
}

// The picture goes on while the sound is loading or has been taken away, so the sound falls behind.
// A touch during a stall puts it ahead instead, once the picture has waited.
task bring_the_sound_up_to_date {
  run while speaker.is_playing
  restart on @stalls_with_a_touch

  catch_up()
  for bowl in Bowl.all { feel(bowl, :rejoin(@chorus.ring(bowl))) }
}

fn feel(bowl: Bowl, touch: Touch) {
  // The speaker is sent each touch that the picture is given, and nothing else.
  claim speaker.send(bowl: bowl, touch: touch) called and speaker.send.calls.size == 1
  claim Chorus.feel(bowl: bowl, touch: touch) called and Chorus.feel.calls.size == 1

  catch_up()
  @chorus.feel(bowl, touch)
  @last_touched = @last_moved
  speaker.send(bowl, touch, @chorus)
  @trail.add(@last_moved, @chorus)
  listen()
}

fn sound(bowl: Bowl, touch: Touch) {
  speaker.switch_on()
  feel(bowl, touch)
}

pub fn strike_at(bowl: Bowl, bearing: F64) {
  share = bench.gold.heavy_side(bowl).map(side => pulse.high_share(side, bearing)) else both_alike
  sound(bowl, :strike(full_force, share))
}

// Strikes halfway between two still points, where the pulse is deepest.
pub fn strike(bowl: Bowl) {
  strike_at(bowl, (bench.gold.heavy_side(bowl) else 0.0) + 22.5)
}

pub fn strike_still_point(bowl: Bowl) { strike_at(bowl, bench.gold.heavy_side(bowl) else 0.0) }

// This goes on until the stick is lifted.
fn rub(bowl: Bowl) {
  rub_briefly.stop_for(bowl)
  sound(bowl, :rub(steady_rub))
}

fn lift_stick(bowl: Bowl) { feel(bowl, :rub(0.0)) }
pub fn is_rubbed(bowl: Bowl) -> Bool { @chorus.ring(bowl).rubbing > 0.0 }

pub fn toggle_rubbing(bowl: Bowl) {
  if is_rubbed(bowl) { lift_stick(bowl) } else { rub(bowl) }
}

// A hand rubs only for as long as it keeps moving, so each of its moves calls this again.
pub action rub_briefly(bowl: Bowl, strength: F64) {
  restart if running for bowl

  sound(bowl, :rub(strength))
  await sleep(250ms)
  lift_stick(bowl)
}

// Taps a bowl so that its new pulse is heard. Gold that completes a rhythm sets all three singing.
fn sound_new_gold(bowl: Bowl, was_in_rhythm: Bool) {
  if bench.is_in_rhythm and not was_in_rhythm {
    play_together()
  } else if not is_rubbed(bowl) {
    sound(bowl, :strike(light_tap, both_alike))
  }
}

// Paints or scrapes a dab. Returns false if the move can't be made.
pub fn gild(move: Move, is_suggested: Bool = false) -> ignorable Bool {
  was_in_rhythm = copy bench.is_in_rhythm
  is_made = if is_suggested { bench.follow(move) } else { bench.make(move) }
  if not is_made { return false }
  sound_new_gold(move.dab.bowl, was_in_rhythm)
  true
}

pub fn bring_back(tuning: Tuning) {
  bench.bring_back(tuning)
  if bench.is_in_rhythm { play_together() }
}

pub fn bring_back_bowl(bowl: Bowl, tuning: Tuning) {
  was_in_rhythm = bench.latest_tuning().is_in_time()
  if bench.bring_back_bowl(bowl, tuning) { sound_new_gold(bowl, was_in_rhythm) }
}

// The strike starts their pulses together, and the rubbing keeps them going.
pub fn play_together() {
  for bowl in Bowl.all {
    strike(bowl)
    rub(bowl)
  }
}

pub fn hush() {
  for bowl in Bowl.all { feel(bowl, :hush) }
}
