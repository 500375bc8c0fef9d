// Holds the sound and the picture in step. Each has its own Chorus, and `feel` gives every touch to
// both. They can still come apart, and this is what mends each way:
//
// - The loudspeakers are slow. The pulses are drawn that much later, in `listen`.
// - The sound stalls. The picture waits for it, in `catch_up`.
// - A touch reaches the sound late. A bowl whose pulse has strayed rejoins, in `pass_on_touches`.
// - The sound starts late, is taken away for a while, or is touched during a stall. No later touch
//   need come to mend that, and the loudness may be wrong too. So all three bowls rejoin, in
//   `rejoin_all`.
import ./bowls { Bowl }
import ./ringing { Chorus, Touch }
import ./speaker { Loudspeakers }
import ./synth { Synth, leeway }
import ./trail { Trail }

// The controls and captions go by `chorus`, which answers a touch at once. Every pulse is drawn
// from `heard`, which is as far behind that as the loudspeakers are.
pub var chorus = Chorus()
pub var heard = Chorus()

// The picture's clock, as far as `chorus` has got. It's behind the real one by `time_waited`.
var last_moved = Clock.monotonic()
var time_waited = 0s

var trail = Trail(@last_moved)

// A touch has come during a stall, and the bowls haven't rejoined since.
var is_sound_ahead = false

// The touches that haven't yet gone to the audio thread, oldest first.
var unsent: List<(Bowl, Touch)> = []

pub fn feel(bowl: Bowl, touch: Touch) {
  // The sound is sent each touch that the picture is given, and nothing else.
  claim send(bowl: bowl, touch: touch) called and send.calls.size == 1
  claim Chorus.feel(bowl: bowl, touch: touch) called and Chorus.feel.calls.size == 1

  catch_up()
  @chorus.feel(bowl, touch)
  send(bowl, touch)
  @trail.add(@last_moved, @chorus)
  listen()
}

fn send(bowl: Bowl, touch: Touch) {
  // No touch is dropped, changed or put out of order, unless there's no sound at all.
  claim if not speaker.is_unavailable { identical(@unsent, old @unsent + [(bowl, touch)]) }

  if not speaker.is_unavailable { @unsent.push((bowl, touch)) }
}

// A hidden tab has no frames but still has sound, so the whole gap counts. If the sound has
// stalled, the chorus waits for it.
fn catch_up() {
  lost = Loudspeakers.time_lost()
  now = Clock.monotonic() - lost
  if now < @last_moved { return }

  // A stall is known only when it's over, so the chorus ran on for that long before it waited. A
  // touch in that time has put the sound ahead, by as long as the stall had then lasted.
  stalled_at = @last_moved - (lost - @time_waited)
  if @trail.last_touched() - stalled_at > leeway { @is_sound_ahead = true }
  @time_waited = lost
  @chorus.advance((now - @last_moved).float_seconds())
  @last_moved = now
}

fn listen() { @heard = @trail.play_to(@last_moved - Loudspeakers.delay()) }

task animate {
  run while @chorus.is_sounding() or @heard.is_sounding() or @trail.has_more()

  loop {
    _ = await Window.next_frame()
    catch_up()
    listen()
  }
}

task pass_on_touches {
  run while speaker.is_switched_on

  var audio_thread = await speaker.start_synth() else return
  loop {
    await until not @unsent.is_empty()

    // On a busy page, they've had to wait, and the picture has moved on.
    catch_up()
    touches = replace(edit @unsent, [])
    picture = copy @chorus
    await audio_thread.run((edit it) => {
      // The touches are passed on once, and never without a look at the picture afterward.
      claim Synth.feel_each(touches: touches) called and Synth.feel_each.calls.size == 1
      claim after Synth.feel_each(_, _) returned _ { Synth.rejoin_strays(picture: picture) called }

      it.feel_each(touches)
      it.rejoin_strays(picture)
    })
  }
}

// The first round is for sound that has just started or come back, and so is behind the picture.
task rejoin_all {
  run while speaker.is_playing

  loop {
    @is_sound_ahead = false
    catch_up()
    for bowl in Bowl.all { feel(bowl, :rejoin(@chorus.ring(bowl))) }
    await until @is_sound_ahead
  }
}
