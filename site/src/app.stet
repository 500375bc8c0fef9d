import icons { Icon }
import widgets/toasts
import ./bowls { Bowl }
import ./player
import ./pot { Pot }
import ./speaker
import ./station { Station }

view Page() {
  <main class="dark" on.pointerup={speaker.resume()} on.keyup={speaker.resume()}>
    <header>
      <hgroup>
        <h1>"Bowls Mended With Gold"</h1>
      </hgroup>
      <div class="row">
        <button class="primary" on.click={player.play_together()}>
          <Icon name={icons.play}/>"Play all three"
        </button>
        <button disabled={not player.chorus.is_sounding()} on.click={player.hush()}>
          <Icon name={icons.hand}/>"Hush"
        </button>
      </div>
    </header>
    if speaker.is_unavailable {
      <p class="alert warning" role="alert">
        "This browser won't make sound here, but you can still watch the bowls pulse."
      </p>
    }
    <div class="stations">
      for bowl in Bowl.all { <Station bowl={bowl}/> }
    </div>
    <div class="workbench"><Pot/></div>
    <toasts.ToastList/>
  </main>
}
