// Three mended bowls to strike, rub and gild, until their pulses fall into rhythm.
import icons { Icon }
import widgets/dialog
import widgets/toasts
import ./bench
import ./bowls { Bowl }
import ./chooser { RhythmChooser }
import ./conductor
import ./dialogs { Dialogs }
import ./keys
import ./notices { Notices }
import ./phone
import ./player
import ./pot { Pot }
import ./rhythms { Preset, Rhythm }
import ./ribbons { Ribbons }
import ./ringing
import ./saving
import ./shelf
import ./speaker { BrowserLoudspeakers, Loudspeakers }
import ./station { Station }
import ./synth
import ./tools

with Loudspeakers = BrowserLoudspeakers {}

// Neither the sound nor the picture is touched behind the other's back.
claim never uses conductor.send except [conductor.feel]
claim never uses ringing.Chorus.feel except [conductor.feel, synth.Synth.feel]
claim never uses synth.Synth.feel except [synth.Synth.feel_each, synth.Synth.rejoin_strays]

// The shelf's three functions are the only ones that write to storage, apart from those that save
// the work and "Suggest dabs". Only the bench changes the work.
claim never uses Storage.set except [
  shelf.keep,
  shelf.remove,
  shelf.set_aside,
  saving.save,
  tools.want_advice,
]

claim never uses saving.save except [bench.choose, bench.change_work, bench.undo_last]

// Remove always asks first.
claim before shelf.remove(_) { dialog.confirm returned true }

view Page() {
  <main
    class="dark"
    on.keydown={keys.hear(event)}
    on.keyup={speaker.resume()}
    on.pointerup={speaker.resume()}
  >
    <header>
      <hgroup>
        <h1>"Bowls Mended With Gold"</h1>
        <Lead/>
      </hgroup>
      <div class="row">
        <button class="primary" on.click={player.play_together()}>
          <Icon name={icons.play}/>
          "Play all three"
        </button>
        <button disabled={not conductor.chorus.is_sounding()} on.click={player.hush()}>
          <Icon name={icons.hand}/>
          "Hush"
        </button>
        if not phone.is_in_use {
          <button class="open-shelf" on.click={dialogs.open_shelf()}>
            <Icon name={icons.library}/>"Shelf"
          </button>
        }
        <button class="ghost" on.click={dialogs.open_help()}>"How it works"</button>
      </div>
    </header>
    <Notices/>
    <div class="stations">
      for bowl in Bowl.all { <Station bowl={bowl}/> }
    </div>
    <div class="workbench">
      <RhythmChooser on.compose={dialogs.open_composer()}/>
      if not phone.is_in_use { <Ribbons/> }
      <Pot>
        if phone.is_in_use {
          <div class="openers">
            <button class="small" on.click={dialogs.open_composer()}>"Rhythms"</button>
            <button class="small open-shelf" on.click={dialogs.open_shelf()}>"Shelf"</button>
          </div>
        }
      </Pot>
    </div>
    <Dialogs/>
    <toasts.ToastList/>
  </main>
}

fn in_words(rhythm: Rhythm) -> Text {
  preset = rhythm.preset() else return rhythm.ratio_and_tempo()
  "{preset.title}, {rhythm.ratio()}"
}

// The two lines share one place, so that the bowls don't move under the brush when it changes.
view Lead() {
  <div class="lead" class.found={bench.is_in_time}>
    <p class="instructions">
      "Tap a rim to strike it, or drag round it to rub. The diamonds are still points. Dab gold on the seams to change the pulse."
    </p>
    <p role="status">
      if bench.is_in_time {
        "The bowls have fallen into rhythm: {in_words(bench.rhythm)}. You've found {bench.found.size} of {Preset.all.size}."
      }
    </p>
  </div>
}
