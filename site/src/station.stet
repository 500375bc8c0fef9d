// One bowl, with its figures and its buttons.
import ./bench
import ./bowls { Bowl }
import ./metal { Metal }
import ./motion { Halo, Motion }
import ./phone
import ./player
import ./pulse { per_minute, per_second }
import ./ribbons { LoneRibbon }
import ./suggestion { Suggestion }
import ./surface { Surface }

pub view Station(bowl: Bowl) {
  live rate = bench.gold.rate(bowl)

  <section class="station {bowl.name}" aria-label={bowl.title}>
    if phone.is_in_use { <LoneRibbon bowl={bowl}/> }
    <div class="picture">
      <Halo bowl={bowl}/>
      <Metal bowl={bowl}/>
      <Motion bowl={bowl} heavy_side={bench.gold.heavy_side(bowl) else 0.0}/>
      <Surface bowl={bowl}/>
    </div>
    <hgroup>
      <h2>{bowl.title}</h2>
      <p class="pitches">"{bowl.metal}, {pitches(bowl, @rate)}"</p>
    </hgroup>
    <p class="rate">
      <strong>{per_minute(@rate)}</strong>
      " pulses a minute, aiming for {bench.rhythm.target(bowl) / 10}"
    </p>
    <Suggestion bowl={bowl}/>
    <Buttons bowl={bowl}/>
  </section>
}

view Buttons(bowl: Bowl) {
  <div class="buttons">
    <button class="small" aria-label="Strike {bowl.title}" on.click={player.strike(bowl)}>
      "Strike"
    </button>
    <button
      class="small"
      aria-label="Strike a still point of {bowl.title}"
      on.click={player.strike_still_point(bowl)}
    >
      "Still point"
    </button>
    <button
      class="small"
      aria-label="Rub {bowl.title}"
      aria-pressed={player.is_rubbed(bowl)}
      on.click={player.toggle_rubbing(bowl)}
    >
      "Rub"
    </button>
    <button
      class="small ghost"
      aria-label="Scrape {bowl.title} bare"
      disabled={bench.gold.on(bowl).is_empty()}
      on.click={bench.scrape_bare(bowl)}
    >
      "Scrape bare"
    </button>
  </div>
}

fn pitches(bowl: Bowl, rate: pulse.Rate) -> Text {
  high = bowl.pitch.to_fixed(2)
  if rate == 0 {
    "{high} Hz alone"
  } else {
    "{(bowl.pitch - per_second(rate)).to_fixed(2)} and {high} Hz"
  }
}
