// One bowl, with its figures.
import ./bench
import ./bowls { Bowl }
import ./gilding { Gilding }
import ./metal { Metal }
import ./perspective { view_box }
import ./pulse { per_minute, per_second }

pub view Station(bowl: Bowl) {
  live rate = bench.gold.rate(bowl)

  <section class="station {bowl.name}" aria-label={bowl.title}>
    <div class="picture">
      <Metal bowl={bowl}/>
      <svg class="layer" viewBox={view_box} role="img" aria-label="{bowl.title} bowl">
        <Gilding bowl={bowl} gold={bench.gold}/>
      </svg>
    </div>
    <hgroup>
      <h2>{bowl.title}</h2>
      <p class="pitches">"{bowl.metal}, {pitches(bowl, @rate)}"</p>
    </hgroup>
    <p class="rate"><strong>{per_minute(@rate)}</strong>" pulses a minute"</p>
  </section>
}

fn pitches(bowl: Bowl, rate: pulse.Rate) -> Text {
  high = bowl.pitch.to_fixed(2)
  if rate == 0 {
    "{high} Hz alone"
  } else {
    "{(bowl.pitch - per_second(rate)).to_fixed(2)} and {high} Hz"
  }
}
