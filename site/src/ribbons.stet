// Three bars of the chosen rhythm. Each bowl is a ribbon that swells with its pulse, and has a mark
// wherever the rhythm wants a swell.
import math { pi }
import ./bench
import ./bowls { Bowl }
import ./conductor
import ./perspective { Point, path }
import ./pulse { Rate }
import ./rhythms { Rhythm, is_in_time }

const bars = 3
const length = 600.0
const row_height = 38.0
const widest_swell = 14.0

// With more than this, the swells run together, so the ribbon is drawn as a comb.
const most_swells = 75.0

fn comb(x: Int) -> F64 {
  if x % 6 < 3 { 1.0 } else { 0.0 }
}

// How many pulses a bowl has in the time that the picture shows.
fn pulses_shown(rate: Rate, rhythm: Rhythm) -> F64 { F64(rate * bars) / F64(10 * rhythm.tempo) }

fn outline(pulses: F64) -> Text {
  upper = List.filled_by(601, x => {
    swell = if pulses > most_swells { comb(x) } else { (pi * pulses * F64(x) / length).cos().abs() }
    Point { x: F64(x), y: -widest_swell * swell }
  })

  path(upper + upper.reversed().map(point => Point { ..point, y: -point.y }))
}

// The playhead goes back to the start after the last whole pulse that fits, or very nearly does.
fn playhead(heard: F64, shown: F64) -> F64 {
  min(length * heard.floor_mod(max((shown + 0.1).floor(), 1.0)) / shown, length)
}

pub view Ribbons() {
  <figure class="ribbons">
    <svg
      viewBox="-52 0 {length + 60.0} {3.0 * row_height}"
      role="img"
      aria-label="Each bowl's pulse, against the beats of {bench.rhythm.ratio()}"
    >
      <BarLines rows={3}/>
      for row, bowl in Bowl.all key row { <Ribbon bowl={bowl} row={row}/> }
    </svg>
    <figcaption>
      "Each swell is a pulse. A bowl is in time when its swells sit on its dots."
    </figcaption>
  </figure>
}

// A phone has no room for all three together, so each goes with its bowl.
pub view LoneRibbon(bowl: Bowl) {
  <svg
    class="lone"
    viewBox="-62 0 {length + 70.0} {row_height}"
    role="img"
    aria-label="{bowl.title}'s pulse, against the beats of {bench.rhythm.ratio()}"
  >
    <BarLines rows={1}/>
    <Ribbon bowl={bowl} row={0}/>
  </svg>
}

view BarLines(rows: Int) {
  for bar in 0..=bars {
    <path class="bar-line" d="M {length * F64(bar) / F64(bars)} 0 v {F64(rows) * row_height}"/>
  }
}

view Ribbon(bowl: Bowl, row: Int) {
  live rate = bench.gold.rate(bowl)
  live pulses = pulses_shown(@rate, bench.rhythm)
  live beats = bars * bench.rhythm.pulses_a_bar(bowl)
  live ring = conductor.heard.ring(bowl)

  <g
    class={bowl.name}
    class.gilded={is_in_time(@rate, bench.rhythm.target(bowl))}
    transform="translate(0 {row_height * (F64(row) + 0.5)})"
  >
    <text x="-12" y="4">{bowl.title}</text>
    <path class="ribbon" d={outline(@pulses)}/>
    for beat in 0..=@beats {
      <circle class="beat" cx={length * F64(beat) / F64(@beats)} r="3.2"/>
    }
    if @rate == 0 or @pulses > most_swells {
      <text class="remark" x={length / 2.0} y="4">
        if @rate == 0 { "no pulse" } else { "too fast to draw" }
      </text>
    }
    if @ring.is_pulsing() and @rate > 0 {
      height = 2.0 + 2.0 * widest_swell * @ring.swell()
      <rect
        class="playhead"
        x={playhead(@ring.pulses, @pulses) - 1.5}
        y={-height / 2.0}
        width="3"
        height={height}
        rx="1.5"
        opacity={@ring.level.sqrt()}
      />
    }
  </g>
}

expect pulses_shown(480, rhythms.Preset.lilt.rhythm()) == 6.0
expect playhead(7.5, 6.0) == 150.0 and playhead(4.5, 4.5).is_near(66.7, 0.1)
