// The first half of a double click may close a dialog, and the second then lands on a bowl. Stet
// drops one that lands on a button. A press never leaves its dialog, so modal.stet has each note
// its own.
import ./perspective { Point }

const longest_gap_ms = 500.0
const farthest_slip = 24.0

data Press { point: Point, time_ms: F64 }

var on_a_dialog: Press? = none

fn press_of(event: PointerEvent) -> Press {
  Press { point: Point { x: event.client_x, y: event.client_y }, time_ms: event.time_stamp }
}

pub fn note_press_on_dialog(event: PointerEvent) { @on_a_dialog = press_of(event) }

pub fn was_meant_for_a_dialog(event: PointerEvent) -> Bool {
  first = @on_a_dialog else return false
  second = press_of(event)
  second.time_ms - first.time_ms < longest_gap_ms
    and second.point.distance_to(first.point) < farthest_slip
}
