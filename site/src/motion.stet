// The light that a sounding bowl gives off. It's redrawn at every frame, so it has its own layers.
import math { tau }
import ./bowls { Bowl }
import ./conductor
import ./perspective { path, place, rim_x, rim_y, view_box }
import ./pulse { per_second }
import ./ringing { Ring }

const ripples = 2

// Light that flashes over three times a second can harm some people, so it's held steady.
fn shows_pulse(ring: Ring) -> Bool {
  claim result == (ring.is_pulsing() and ring.rate <= 1800)

  ring.is_pulsing() and per_second(ring.rate) <= 3.0
}

fn brightness(ring: Ring) -> F64 {
  claim if ring.rate == 0 or ring.rate > 1800 { identical(result, ring.level * 1.0) }

  ring.level * if shows_pulse(ring) { ring.swell() } else { 1.0 }
}

// How far the rim swings at some degrees from the heavy side. Each pitch has its own oval, and as
// they drift in and out of step, the motion rocks from one place to another.
fn swing(ring: Ring, degrees: F64) -> F64 {
  low = (1.0 - ring.high_share).sqrt() * (2.0 * degrees).to_radians().cos()
  high = ring.high_share.sqrt() * (2.0 * degrees).to_radians().sin()
  lag = if shows_pulse(ring) { tau * ring.pulses.floor_mod(1.0) } else { 0.0 }
  ring.level * (low + high * lag.cos()).hypot(high * lag.sin())
}

fn blur_of_rim(ring: Ring, heavy_side: F64) -> Text {
  [0.085, -0.085]
    .map(reach => path(List.filled_by(73, i => {
      degrees = 5.0 * F64(i)
      point = place(heavy_side + degrees, 1.0)
      stretch = 1.0 + reach * swing(ring, degrees)
      perspective.Point { x: point.x * stretch, y: point.y * stretch }
    })))
    .join(" ")
}

pub view Halo(bowl: Bowl) {
  <div class="halo" style.opacity={brightness(conductor.heard.ring(bowl)).round_to(2)}></div>
}

pub view Motion(bowl: Bowl, heavy_side: F64) {
  live ring = conductor.heard.ring(bowl)

  <div class="glow" style.opacity={brightness(@ring).round_to(2)}></div>
  <svg class="layer motion" viewBox={view_box} aria-hidden="true">
    if @ring.is_sounding() { <path class="blur" d={blur_of_rim(@ring, heavy_side)}/> }
    if shows_pulse(@ring) {
      // Each pulse sends out a ripple.
      for i in 0..ripples {
        age = @ring.pulses.floor_mod(1.0) + F64(i)
        if age > @ring.pulses { continue }
        way_out = age / F64(ripples)
        radius = 1.0 + 0.5 * way_out
        <ellipse
          class="ripple"
          rx={rim_x * radius}
          ry={rim_y * radius}
          opacity={@ring.level * (1.0 - way_out).powi(2)}
        />
      }
    }
  </svg>
}
