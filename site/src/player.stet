// What the player does to make the bowls sound.
import ./bench
import ./bowls { Bowl }
import ./conductor { feel }
import ./gold { Move }
import ./pulse
import ./ringing { Touch }
import ./speaker
import ./tunings { Tuning }

const full_force = 0.9
const light_tap = 0.45
const steady_rub = 0.75
const both_alike = 0.5

task retune_to_the_gold {
  restart on bench.gold

  for bowl in Bowl.all { feel(bowl, :retune(bench.gold.rate(bowl))) }
}

fn sound(bowl: Bowl, touch: Touch) {
  speaker.switch_on()
  feel(bowl, touch)
}

pub fn strike_at(bowl: Bowl, bearing: F64) {
  share = bench.gold.heavy_side(bowl).map(side => pulse.high_share(side, bearing)) else both_alike
  sound(bowl, :strike(full_force, share))
}

// Strikes halfway between two still points, where the pulse is deepest.
pub fn strike(bowl: Bowl) {
  strike_at(bowl, (bench.gold.heavy_side(bowl) else 0.0) + 22.5)
}

pub fn strike_still_point(bowl: Bowl) { strike_at(bowl, bench.gold.heavy_side(bowl) else 0.0) }

// This goes on until the stick is lifted.
fn rub(bowl: Bowl) {
  rub_briefly.stop_for(bowl)
  sound(bowl, :rub(steady_rub))
}

fn lift_stick(bowl: Bowl) { feel(bowl, :rub(0.0)) }
pub fn is_rubbed(bowl: Bowl) -> Bool { conductor.chorus.ring(bowl).rubbing > 0.0 }

pub fn toggle_rubbing(bowl: Bowl) {
  if is_rubbed(bowl) { lift_stick(bowl) } else { rub(bowl) }
}

// A hand rubs only for as long as it keeps moving, so each of its moves calls this again.
pub action rub_briefly(bowl: Bowl, strength: F64) {
  restart if running for bowl

  sound(bowl, :rub(strength))
  await sleep(250ms)
  lift_stick(bowl)
}

// Taps a bowl so that its new pulse is heard. Gold that completes a rhythm sets all three singing.
fn sound_new_gold(bowl: Bowl, was_in_time: Bool) {
  if bench.is_in_time and not was_in_time {
    play_together()
  } else if not is_rubbed(bowl) {
    sound(bowl, :strike(light_tap, both_alike))
  }
}

// Paints or scrapes a dab. Returns false if the move can't be made.
pub fn gild(move: Move, is_suggested: Bool = false) -> ignorable Bool {
  was_in_time = copy bench.is_in_time
  is_made = if is_suggested { bench.take_suggestion(move) } else { bench.make(move) }
  if not is_made { return false }
  sound_new_gold(move.dab.bowl, was_in_time)
  true
}

pub fn bring_back(tuning: Tuning) {
  bench.bring_back(tuning)
  if bench.is_in_time { play_together() }
}

pub fn bring_back_bowl(bowl: Bowl, tuning: Tuning) {
  was_in_time = bench.latest_tuning().is_in_time()
  if bench.bring_back_bowl(bowl, tuning) { sound_new_gold(bowl, was_in_time) }
}

// The strike starts their pulses together, and the rubbing keeps them going.
pub fn play_together() {
  for bowl in Bowl.all {
    strike(bowl)
    rub(bowl)
  }
}

pub fn hush() {
  for bowl in Bowl.all { feel(bowl, :hush) }
}
