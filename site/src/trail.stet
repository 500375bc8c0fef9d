// The chorus as it was a moment ago, which is what slow loudspeakers are playing now.
import ./ringing { Chorus }

// The chorus just after a touch.
data Touched { time: MonotonicTime, chorus: Chorus }

// The last touch that has been heard, and those that are still on their way, oldest first.
pub type Trail { heard: Touched, coming: List<Touched> = [] }

pub fn Trail.new(time: MonotonicTime) -> Trail {
  Trail { heard: Touched { time, chorus: Chorus() } }
}

pub fn Trail.has_more(self) -> Bool { not @coming.is_empty() }
pub fn Trail.last_touched(self) -> MonotonicTime { @coming.last()?.time else @heard.time }

pub fn Trail.add(edit self, time: MonotonicTime, take chorus: Chorus) {
  @coming.push(Touched { time, chorus })
}

// The chorus as it was at a time. That goes back when the delay grows, but not to before a touch
// that has been heard.
pub fn Trail.play_to(edit self, time: MonotonicTime) -> Chorus {
  while @has_more() and @coming[0].time <= time { @heard = @coming.remove(0) }
  var chorus = copy @heard.chorus
  chorus.advance(max(time - @heard.time, 0s).float_seconds())
  chorus
}
