// The choice of rhythm to aim for. Those that have been found get a seal of gold.
import icons { Icon }
import ./bench
import ./rhythms { Preset }
import ./tools

pub view RhythmChooser(on.compose) {
  <section class="chooser" aria-label="Rhythm">
    <div class="rhythms">
      <PresetButtons/>
      <ComposeButton on.click={on.compose()}/>
    </div>
    <label>
      <input
        type="checkbox"
        role="switch"
        checked={tools.wants_advice}
        on.change={tools.want_advice(checked)}
      />
      "Suggest dabs"
    </label>
  </section>
}

pub view PresetButtons(on.choose) {
  for preset in Preset.all {
    rhythm = preset.rhythm()
    is_found = bench.found.has(preset)
    <button
      class.found={is_found}
      aria-label="{preset.title}, {rhythm.ratio()}{if is_found { ", found" } else { "" }}"
      aria-pressed={rhythm == bench.rhythm}
      on.click={
        bench.choose(rhythm)
        on.choose()
      }
    >
      <span class="ratio">{rhythm.ratio()}</span>
      <small>{preset.title}</small>
    </button>
  }
}

// It shows the chosen rhythm when that isn't one of the six.
view ComposeButton(...button) {
  live is_chosen = bench.rhythm.preset() is none

  <button class="compose" aria-haspopup="dialog" aria-pressed={@is_chosen} ...>
    if @is_chosen {
      <span class="ratio">{bench.rhythm.ratio()}</span>
      <small>" at {bench.rhythm.tempo} "</small>
    } else {
      <Icon name={icons.pencil}/>
    }
    <small>"Compose"</small>
  </button>
}
