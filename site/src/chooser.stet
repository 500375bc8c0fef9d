// The choice of rhythm to aim for. Those that have been found get a seal of gold.
import ./bench
import ./rhythms { Preset }

pub view RhythmChooser() {
  <section class="chooser" aria-label="Rhythm">
    <div class="rhythms">
      for preset in Preset.all {
        rhythm = preset.rhythm()
        is_found = bench.found.has(preset)
        <button
          class.found={is_found}
          aria-label="{preset.title}, {rhythm.ratio()}{if is_found { ", found" } else { "" }}"
          aria-pressed={rhythm == bench.rhythm}
          on.click={bench.choose(rhythm)}
        >
          <span class="ratio">{rhythm.ratio()}</span>
          <small>{preset.title}</small>
        </button>
      }
    </div>
    <label>
      <input
        type="checkbox"
        role="switch"
        checked={bench.wants_advice}
        on.change={bench.want_advice(checked)}
      />
      "Suggest dabs"
    </label>
  </section>
}
