// A browser scrolls the focus into the window, but not out from under a phone's bar or ribbons.
import browser
import ./phone

// This leaves room for the focus ring.
const margin = 6.0

// Call this as Tab goes down. If that leaves the page, the next thing to be focused isn't Tab's.
pub action scroll_to_the_focus() {
  restart if running

  if not phone.is_in_use { return }
  await Window.wait_for(["focusin", "keyup", "blur"])
  focused = document.query_selector("main :focus:not(.pot *)") else return
  bar = document.query_selector(".pot") else panic("the pot is always drawn")
  ribbon = focused.closest(".station")?.query_selector(".lone")
  box = (focused.closest("label") else focused).get_bounding_client_rect()
  ceiling = ribbon?.get_bounding_client_rect().height else 0.0
  floor = bar.get_bounding_client_rect().top
  window.scroll_by(0.0, way_to_scroll(box.top - ceiling, floor - box.bottom))
}

// How far down to scroll, given the room above and below the focus. What's too tall is centered.
fn way_to_scroll(above: F64, below: F64) -> F64 {
  spare = min(margin, (above + below) / 2.0)
  min(above - spare, 0.0) + max(spare - below, 0.0)
}

expect way_to_scroll(50.0, 6.0) == 0.0 and way_to_scroll(10.0, -30.0) == 20.0
expect way_to_scroll(300.0, -20.0) == 26.0 and way_to_scroll(-20.0, 300.0) == -26.0
