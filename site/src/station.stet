// One bowl, with its figures and its buttons.
import ./bench
import ./bowls { Bowl }
import ./gilding { Gilding }
import ./metal { Metal }
import ./perspective { view_box }
import ./player
import ./pulse { per_minute, per_second }
import ./ringing { Ring }

pub view Station(bowl: Bowl) {
  live rate = bench.gold.rate(bowl)

  <section class="station {bowl.name}" aria-label={bowl.title}>
    <div class="picture">
      <Metal bowl={bowl}/>
      <svg class="layer" viewBox={view_box} role="img" aria-label="{bowl.title} bowl">
        <Gilding bowl={bowl} gold={bench.gold}/>
      </svg>
      <p class="caption">{sound_in_words(player.chorus.ring(bowl))}</p>
    </div>
    <hgroup>
      <h2>{bowl.title}</h2>
      <p class="pitches">"{bowl.metal}, {pitches(bowl, @rate)}"</p>
    </hgroup>
    <p class="rate"><strong>{per_minute(@rate)}</strong>" pulses a minute"</p>
    <PlayButtons bowl={bowl}/>
  </section>
}

view PlayButtons(bowl: Bowl) {
  <div class="buttons">
    <button class="small" aria-label="Strike {bowl.title}" on.click={player.strike(bowl)}>
      "Strike"
    </button>
    <button
      class="small"
      aria-label="Strike a still point of {bowl.title}"
      on.click={player.strike_still_point(bowl)}
    >
      "Strike a still point"
    </button>
    <button
      class="small"
      aria-label="Rub {bowl.title}"
      aria-pressed={player.is_rubbed(bowl)}
      on.click={player.toggle_rubbing(bowl)}
    >
      "Rub"
    </button>
  </div>
}

fn sound_in_words(ring: Ring) -> Text {
  if not ring.is_sounding() { return "" }
  if ring.rate == 0 { return "An even bowl: no pulse anywhere" }
  if not ring.is_pulsing() { return "A still point: one pitch, no pulse" }
  if ring.rubbing > 0.0 { "Singing" } else { "Two pitches, beating" }
}

fn pitches(bowl: Bowl, rate: pulse.Rate) -> Text {
  high = bowl.pitch.to_fixed(2)
  if rate == 0 {
    "{high} Hz alone"
  } else {
    "{(bowl.pitch - per_second(rate)).to_fixed(2)} and {high} Hz"
  }
}
