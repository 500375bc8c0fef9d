// The dialog in which to set a rhythm of one's own. On a phone it has the six as well.
import ./bench
import ./bowls { Bowl }
import ./chooser { PresetButtons }
import ./composing { Flaw, Settings }
import ./modal
import ./phone

pub view Composer(on.close) {
  live title = if phone.is_in_use { "Rhythms" } else { "Your own rhythm" }

  <modal.Dialog class="composer" title={@title} on.close={on.close()}>
    if phone.is_in_use {
      <div class="presets"><PresetButtons on.choose={on.close()}/></div>
      <h3>"Or your own"</h3>
    }
    <SettingsForm on.set={on.close()}/>
  </modal.Dialog>
}

fn targets_in_words(settings: Settings) -> Text {
  rhythm = settings.rhythm() catch _ { return "A bowl's target is its pulses times the bars." }
  targets = Bowl.all.map(bowl => rhythm.target(bowl) / 10)
  "The targets are {targets[0]}, {targets[1]} and {targets[2]} pulses a minute."
}

view SettingsForm(on.set) {
  var settings = Settings.of(bench.rhythm)
  var flaw: Flaw? = none

  fn set() {
    rhythm = @settings.rhythm() catch found {
      @flaw = found
      return
    }

    bench.choose(rhythm)
    on.set()
  }

  <form on.submit={set()} on.input={@flaw = none}>
    <div class="settings">
      <fieldset>
        <legend>"Pulses in a bar, 1 to 9"</legend>
        <div class="counts">
          <Number class="dusk" label="Dusk" text={edit @settings.dusk}/>
          <Number class="tide" label="Tide" text={edit @settings.tide}/>
          <Number class="frost" label="Frost" text={edit @settings.frost}/>
        </div>
      </fieldset>
      <fieldset>
        <legend>"Tempo, 10 to 60"</legend>
        <Number label="Bars a minute" text={edit @settings.tempo}/>
      </fieldset>
    </div>
    if @flaw is some(flaw) {
      <p class="danger" role="alert">{flaw.in_words()}</p>
    } else {
      <p class="muted targets">{targets_in_words(@settings)}</p>
    }
    <button class="primary">"Set rhythm"</button>
  </form>
}

// The field holds text, so that whatever is typed can be refused with its reason.
view Number(label: Str, edit text: Text, ...label) {
  <label ...>{label}<input inputmode="numeric" autocomplete="off" value={edit @text}/></label>
}
