// Runs the synthesizer on the browser's audio thread, and reports how late its sound is.
import browser
import sound
import worker
import ./ringing { Chorus }
import ./synth { Synth }

// A browser allows sound only after a click or a key press, so this waits for the first of those.
var context: AudioContext? = none
pub live is_switched_on = @context is not none

pub var is_unavailable = false

// The synthesizer's time passes only while this is true.
pub var is_playing = false

// How far the sound is behind the page, as the browser reports it.
pub port Loudspeakers {
  // How long a sample takes to be heard once it has been made.
  delay() -> Duration

  // How long the synthesizer has stood still in all, as on a busy machine, while it was playing.
  time_lost() -> Duration
}

pub data BrowserLoudspeakers {}

pub BrowserLoudspeakers is Loudspeakers {
  fn delay(self) -> Duration { reported_delay() }
  fn time_lost(self) -> Duration { count_time_lost() }
}

// One part is in the browser and one beyond it, and not every browser reports both.
fn reported_delay() -> Duration {
  audio = @context else return 0s
  inside = audio.base_latency catch _ { 0.0 }
  beyond = audio.output_latency catch _ { 0.0 }
  Duration.from_float_seconds(inside + beyond) else 0s
}

// How far the browser's clock is ahead of the synthesizer's. Its stamp is zero until there's sound.
fn clock_gap() -> Duration? {
  audio = try @context
  if not @is_playing or not audio.supports("getOutputTimestamp") { return none }
  stamp = try audio.get_output_timestamp().performance_time
  if stamp == 0.0 { return none }
  Duration.from_float_seconds(stamp / 1000.0 - audio.current_time)
}

var last_gap: Duration? = none
var lost = 0s

fn count_time_lost() -> Duration {
  gap = clock_gap()
  if gap is some(now) and @last_gap is some(before) { @lost += now - before }
  @last_gap = gap
  @lost
}

pub fn switch_on() {
  if @context is not none { return }
  if window.supports("AudioContext") { @context = AudioContext() } else { @is_unavailable = true }
}

// A finger allows sound only once it lifts, and a phone may take the sound away for a call. So the
// page calls this at the end of every press.
pub action resume() {
  restart if running

  audio = @context else return
  if audio.state != :running {
    await audio.resume() catch _ {}
  }
}

// The synthesizer plays for as long as the calling task runs. It's none if it couldn't be loaded.
pub fn start_synth() -> worker.Kept<Synth>? {
  audio = try @context
  sample_rate = F64(audio.sample_rate)
  (node, audio_thread) = await sound.keep(
    audio,
    () => Synth(Chorus(), sample_rate),
    Synth.fill,
    channels: 2,
  ) else {
    @is_unavailable = true
    return none
  }

  node.connect(audio.destination)
  @is_playing = audio.state == :running
  audio.on_statechange(_ => {
    @is_playing = audio.state == :running

    // Sound that's taken away rejoins the picture, so that time isn't lost.
    @last_gap = none
  })

  audio_thread
}
