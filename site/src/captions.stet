// The few words under a bowl that say what it's doing, or what a press would do.
import ./bowls { Bowl }
import ./gesture { Aim }
import ./gold { Dab, Gold, Move, Tool }
import ./pulse { per_minute }
import ./ringing { Ring }

const even = "An even bowl: no pulse anywhere"
const still = "A still point: one pitch, no pulse"

pub fn sound_in_words(ring: Ring) -> Text {
  if not ring.is_sounding() { return "" }
  if ring.rate == 0 { return even }
  if not ring.is_pulsing() { return still }
  if ring.rubbing > 0.0 { "Singing" } else { "Two pitches, beating" }
}

pub fn aim_in_words(gold: Gold, bowl: Bowl, aim: Aim, tool: Tool) -> Text {
  match aim {
    :seam(spot) => move_in_words(gold, Move { tool, dab: Dab { bowl, spot } })
    :metal(bearing) => strike_in_words(gold, bowl, bearing)
    :nothing => ""
  }
}

fn move_in_words(gold: Gold, move: Move) -> Text {
  after = gold.after(move)
  change = "{per_minute(gold.rate(move.dab.bowl))} → {per_minute(after.rate(move.dab.bowl))}"
  match move.tool {
    :brush => if after == gold { "The pot is empty" } else { "A dab here: {change}" }
    :scraper => if after == gold { "No dab here to scrape" } else { "Scrape here: {change}" }
  }
}

fn strike_in_words(gold: Gold, bowl: Bowl, bearing: F64) -> Text {
  side = gold.heavy_side(bowl) else return even
  weaker_share = 0.5 - (pulse.high_share(side, bearing) - 0.5).abs()
  if weaker_share == 0.0 { return still }
  if weaker_share < 0.2 { "Strike here for a faint pulse" } else { "Strike here for a deep pulse" }
}
