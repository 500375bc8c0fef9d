// Runs the synthesizer on the browser's audio thread, and passes it each touch.
import browser
import sound
import ./bowls { Bowl }
import ./ringing { Chorus, Touch }
import ./synth { Synth }

// A browser allows sound only after a click or a key press, so this waits for the first of those.
var context: AudioContext? = none
var unheard: List<(Bowl, Touch)> = []

// The picture as the last touch left it.
var picture = Chorus()
var touched_at = Clock.monotonic()

pub var is_unavailable = false

// The synthesizer's time passes only while this is true.
pub var is_playing = false

// How far the sound is behind the page, as the browser reports it.
pub port Loudspeakers {
  // How long a sample takes to be heard once it has been made.
  delay() -> Duration

  // How long the synthesizer has stood still in all, as on a busy machine, while it was playing.
  time_lost() -> Duration
}

pub data BrowserLoudspeakers {}

pub BrowserLoudspeakers is Loudspeakers {
  fn delay(self) -> Duration { reported_delay() }
  fn time_lost(self) -> Duration { count_time_lost() }
}

// One part is in the browser and one beyond it, and not every browser reports both.
fn reported_delay() -> Duration {
  audio = @context else return 0s
  inside = audio.base_latency catch _ { 0.0 }
  beyond = audio.output_latency catch _ { 0.0 }
  Duration.from_float_seconds(inside + beyond) else 0s
}

// How far the browser's clock is ahead of the synthesizer's. Its stamp is zero until there's sound.
fn clock_gap() -> Duration? {
  audio = try @context
  if not @is_playing or not audio.supports("getOutputTimestamp") { return none }
  stamp = try audio.get_output_timestamp().performance_time
  if stamp == 0.0 { return none }
  Duration.from_float_seconds(stamp / 1000.0 - audio.current_time)
}

var last_gap: Duration? = none
var lost = 0s

fn count_time_lost() -> Duration {
  gap = clock_gap()
  if gap is some(now) and @last_gap is some(before) { @lost += now - before }
  @last_gap = gap
  @lost
}

pub fn send(bowl: Bowl, touch: Touch, picture: Chorus) {
  // No touch is dropped, changed or put out of order, unless there's no sound at all.
  claim if not @is_unavailable { identical(@unheard, old @unheard + [(bowl, touch)]) }

  if not @is_unavailable { @unheard.push((bowl, touch)) }
  @picture = picture
  @touched_at = Clock.monotonic()
}

pub fn switch_on() {
  if @context is not none { return }
  if window.supports("AudioContext") { @context = AudioContext() } else { @is_unavailable = true }
}

// A finger allows sound only once it lifts, and a phone may take the sound away for a call. So the
// page calls this at the end of every press.
pub action resume() {
  restart if running

  audio = @context else return
  if audio.state != :running {
    await audio.resume() catch _ {}
  }
}

task play {
  run while @context is not none

  audio = @context else return
  sample_rate = F64(audio.sample_rate)
  var (node, kept) = await sound.keep(
    audio,
    () => Synth(Chorus(), sample_rate),
    Synth.fill,
    channels: 2,
  ) else {
    @is_unavailable = true
    return
  }

  node.connect(audio.destination)
  @is_playing = audio.state == :running
  audio.on_statechange(_ => {
    @is_playing = audio.state == :running

    // Sound that's taken away rejoins the picture, so that time isn't lost.
    @last_gap = none
  })

  loop {
    await until not @unheard.is_empty()
    touches = replace(edit @unheard, [])

    // On a busy page, they've had to wait.
    var seen_now = copy @picture
    seen_now.advance((Clock.monotonic() - @touched_at).float_seconds())
    await kept.run((edit it) => {
      // The touches are passed on once, and never without a look at the picture afterward.
      claim Synth.feel_each(touches: touches) called and Synth.feel_each.calls.size == 1
      claim after Synth.feel_each(_, _) returned _ { Synth.keep_step(picture: seen_now) called }

      it.feel_each(touches)
      it.keep_step(seen_now)
    })
  }
}
