// Three mended bowls to strike, rub and gild, until their pulses fall into rhythm.
import icons { Icon }
import widgets/dialog
import widgets/shortcuts
import widgets/toasts
import ./bench
import ./bowls { Bowl }
import ./cabinet { Cabinet }
import ./chooser { RhythmChooser }
import ./composer { Composer }
import ./conductor
import ./help { Help }
import ./offer { Offer }
import ./phone
import ./player
import ./pot { Pot }
import ./rhythms { Preset, Rhythm }
import ./ribbons { Ribbons }
import ./ringing
import ./saving
import ./shelf
import ./speaker { BrowserLoudspeakers, Loudspeakers }
import ./station { Station }
import ./synth
import ./tabbing
import ./tools

with Loudspeakers = BrowserLoudspeakers {}

// Neither the sound nor the picture is touched behind the other's back.
claim never uses conductor.send except [conductor.feel]
claim never uses ringing.Chorus.feel except [conductor.feel, synth.Synth.feel]
claim never uses synth.Synth.feel except [synth.Synth.feel_each, synth.Synth.rejoin_strays]

// The shelf's three functions are the only ones that write to storage, apart from those that save
// the work and "Suggest dabs". Only the bench changes the work.
claim never uses Storage.set except [
  shelf.keep,
  shelf.remove,
  shelf.set_aside,
  saving.save,
  tools.want_advice,
]

claim never uses saving.save except [bench.choose, bench.change_work, bench.undo_last]

// Remove always asks first.
claim before shelf.remove(_) { dialog.confirm returned true }

view Page() {
  var keys = shortcuts.Listener()
  var shows_help = false
  var shows_composer = false
  var shows_shelf = false

  // The dialog that was opened last is in front, so an offer opens the shelf anew each time.
  var shelf_openings = 0

  <main
    class="dark"
    on.keydown={
      if event.key == "Tab" { tabbing.follow() }
      if @keys.press(event, help.commands) is some(shortcut) and not event.repeat {
        help.run(shortcut)
      }
    }
    on.keyup={speaker.resume()}
    on.pointerup={speaker.resume()}
  >
    <header>
      <hgroup>
        <h1>"Bowls Mended With Gold"</h1>
        <Lead/>
      </hgroup>
      <div class="row">
        <button class="primary" on.click={player.play_together()}>
          <Icon name={icons.play}/>
          "Play all three"
        </button>
        <button disabled={not conductor.chorus.is_sounding()} on.click={player.hush()}>
          <Icon name={icons.hand}/>
          "Hush"
        </button>
        if not phone.is_in_use {
          <button class="open-shelf" on.click={@shows_shelf = true}>
            <Icon name={icons.library}/>"Shelf"
          </button>
        }
        <button class="ghost" on.click={@shows_help = true}>"How it works"</button>
      </div>
    </header>
    if speaker.is_unavailable {
      <p class="alert warning" role="alert">
        "This browser won't make sound here, but you can still watch the bowls pulse."
      </p>
    }
    if saving.has_unread_notice {
      <Notice
        text="Your saved work couldn't be read, and has been set aside."
        on.dismiss={saving.dismiss_unread_notice()}
      />
    }
    if shelf.unread_count > 0 {
      <Notice text={unread_tunings(shelf.unread_count)} on.dismiss={shelf.dismiss_unread_notice()}/>
    }
    if offer.is_broken {
      <Notice
        text="That link is cut short or damaged, so nothing has changed."
        on.dismiss={offer.forget_link()}
      />
    }
    <div class="stations">
      for bowl in Bowl.all { <Station bowl={bowl}/> }
    </div>
    <div class="workbench">
      <RhythmChooser on.compose={@shows_composer = true}/>
      if not phone.is_in_use { <Ribbons/> }
      <Pot>
        if phone.is_in_use {
          <div class="openers">
            <button class="small" on.click={@shows_composer = true}>"Rhythms"</button>
            <button class="small open-shelf" on.click={@shows_shelf = true}>"Shelf"</button>
          </div>
        }
      </Pot>
    </div>
    if @shows_help { <Help on.close={@shows_help = false}/> }
    if @shows_composer { <Composer on.close={@shows_composer = false}/> }
    if offer.offered is some(sent) {
      <Offer
        key={sent.name}
        sent={sent}
        on.open_shelf={
          @shows_shelf = true
          @shelf_openings += 1
        }
      />
    }
    if @shows_shelf {
      <Cabinet key={@shelf_openings} on.close={@shows_shelf = false}/>
    }
    <dialog.ConfirmDialog/>
    <toasts.ToastList/>
  </main>
}

view Notice(text: Str, on.dismiss) {
  <div class="alert warning unread" role="alert">
    <p>{text}</p>
    <button class="small" on.click={on.dismiss()}>"Dismiss"</button>
  </div>
}

fn unread_tunings(count: Int) -> Text {
  if count == 1 {
    return "A tuning on the shelf couldn't be read, and has been set aside."
  }

  "{count} tunings on the shelf couldn't be read, and have been set aside."
}

fn in_words(rhythm: Rhythm) -> Text {
  preset = rhythm.preset() else return rhythm.ratio_and_tempo()
  "{preset.title}, {rhythm.ratio()}"
}

// The two lines share one place, so that the bowls don't move under the brush when it changes.
view Lead() {
  <div class="lead" class.found={bench.is_in_rhythm}>
    <p class="instructions">
      "Tap a rim to strike it, or drag round it to rub. The diamonds are still points. Dab gold on the seams to change the pulse."
    </p>
    <p role="status">
      if bench.is_in_rhythm {
        "The bowls have fallen into rhythm: {in_words(bench.rhythm)}. You've found {bench.found.size} of {Preset.all.size}."
      }
    </p>
  </div>
}
