// The suggested dab, as a mark on its seam and as a button under the bowl.
import icons { Icon }
import widgets/toasts
import ./bench
import ./bowls { Bowl }
import ./gold { Move }
import ./perspective { mark_radius, place_spot }
import ./player
import ./pulse { Spot, per_minute }
import ./tools

// The spot whose mark is there to be pressed. A mark that needs the other tool is hidden.
pub fn marked_spot(bowl: Bowl) -> Spot? {
  if tools.wants_advice and bench.advice_for(bowl) is :make(move) and move.tool == tools.in_hand {
    return move.dab.spot
  }

  none
}

// Takes a suggestion that's shown. Returns false, and says why, if it no longer holds.
pub fn accept(move: Move) -> ignorable Bool {
  if player.gild(move, is_suggested: true) { return true }
  toasts.show("Another tab changed the work, so that suggestion no longer holds.")
  false
}

pub view SuggestedSpot(bowl: Bowl) {
  if tools.wants_advice and bench.advice_for(bowl) is :make(move) {
    point = place_spot(move.dab.spot)
    radius = mark_radius(bench.gold.heap(move.dab))
    <g
      class="suggested"
      class.needs-other-tool={move.tool != tools.in_hand}
      transform="translate({point.x.round()} {point.y.round()})"
    >
      <circle class="beacon" r={radius}/>
      <circle r={radius}/>
      <text y={radius + 13.0}>
        if move.tool == :brush { "dab" } else { "scrape" }
      </text>
    </g>
  }
}

fn button_words(move: Move) -> Text {
  verb = if move.tool == :brush { "Paint" } else { "Scrape" }
  "{verb} the suggested dab → {per_minute(bench.gold.after(move).rate(move.dab.bowl))}"
}

// The wrapper takes the focus when its button goes.
pub view Suggestion(bowl: Bowl) {
  <div class="advice" tabindex="-1">
    match bench.advice_for(bowl) {
      :in_time => <p class="in-time"><Icon name={icons.check}/>"In time"</p>
      _ if not tools.wants_advice => <p>
        if bench.gold.rate(bowl) < bench.rhythm.target(bowl) { "Too slow" } else { "Too fast" }
      </p>
      :make(move) => <button on.click={accept(move)}>{button_words(move)}</button>
      :stuck => <p>"No one dab helps. Scrape some gold back into the pot."</p>
    }
  </div>
}
