// The frames for the page's own dialogs. Each has a title and a button that closes it, and keeps
// the second half of a double click off the bowls. A view can pass its attributes on to only one
// tag, so each shape has a view of its own.
import widgets/dialog
import ./double_press { note_press_on_dialog }

pub view Dialog(title: Str, on.close, children: view(), ...dialog) {
  <dialog.Dialog
    aria-label={title}
    on.pointerdown={note_press_on_dialog(event)}
    on.close={on.close()}
    ...
  >
    <Header title={title} on.close={on.close()}/>
    children()
  </dialog.Dialog>
}

pub view Sheet(title: Str, on.close, children: view(), ...dialog) {
  <dialog.Sheet
    side={:right}
    aria-label={title}
    on.pointerdown={note_press_on_dialog(event)}
    on.close={on.close()}
    ...
  >
    <Header title={title} on.close={on.close()}/>
    children()
  </dialog.Sheet>
}

// A click outside this one doesn't close it.
pub view Question(title: Str, on.decline, children: view(), ...dialog) {
  <dialog.AlertDialog
    aria-label={title}
    on.pointerdown={note_press_on_dialog(event)}
    on.close={on.decline()}
    ...
  >
    <Header title={title} button="Decline" on.close={on.decline()}/>
    children()
  </dialog.AlertDialog>
}

view Header(title: Str, button: Str = "Close", on.close) {
  <header>
    <h2>{title}</h2>
    <button class="small" on.click={on.close()}>{button}</button>
  </header>
}
