import icons { Icon }
import widgets/toasts
import ./bench
import ./bowls { Bowl }
import ./chooser { RhythmChooser }
import ./player
import ./pot { Pot }
import ./rhythms { Rhythm }
import ./ribbons { Ribbons }
import ./speaker
import ./station { Station }

live lead = if bench.is_in_rhythm {
  "The bowls have fallen into rhythm: {bench.rhythm.title}, {bench.rhythm.ratio()}. "
    + "You've found {bench.found.size} of {Rhythm.all.size}."
} else {
  "Tap a rim to strike it, or drag round it to rub. Dab gold on the seams until the pulses fall into rhythm."
}

view Page() {
  <main class="dark" on.pointerup={speaker.resume()} on.keyup={speaker.resume()}>
    <header>
      <hgroup>
        <h1>"Bowls Mended With Gold"</h1>
        <p class="lead" class.found={bench.is_in_rhythm} role="status">{@lead}</p>
      </hgroup>
      <div class="row">
        <button class="primary" on.click={player.play_together()}>
          <Icon name={icons.play}/>"Play all three"
        </button>
        <button disabled={not player.chorus.is_sounding()} on.click={player.hush()}>
          <Icon name={icons.hand}/>"Hush"
        </button>
      </div>
    </header>
    if speaker.is_unavailable {
      <p class="alert warning" role="alert">
        "This browser won't make sound here, but you can still watch the bowls pulse."
      </p>
    }
    <div class="stations">
      for bowl in Bowl.all { <Station bowl={bowl}/> }
    </div>
    <div class="workbench"><RhythmChooser/><Ribbons/><Pot/></div>
    <toasts.ToastList/>
  </main>
}
