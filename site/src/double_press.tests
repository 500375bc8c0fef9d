import test_tabs { css, open_tab, wait }
import ./helpers { pot, seven }
import ./links { Sent }

with test_tabs

// On a phone of this size, each button lies over a seam of Dusk's.
test "a double click that closes a dialog paints nothing behind it, but a later press does" {
  is_offer = each(true, false)
  tab = open_tab(
    if is_offer { "/#{links.write(Sent { name: "Seven", tuning: seven() })}" } else { "/" }
  )
  tab.resize(390, 780)
  if not is_offer { tab.click("Rhythms") }
  button = css("dialog button", showing: if is_offer { "Put it on" } else { "Braid" })
  box = tab.bounding_box(button)
  (x, y) = tab.bounding_boxes(css(".dusk .heap, .dusk .empty-spot"))
      .map(spot => (spot.x + spot.width / 2.0 - box.x, spot.y + spot.height / 2.0 - box.y))
      .first_where(it => 2.0 < it.0 < box.width - 2.0 and 2.0 < it.1 < box.height - 2.0)
    else panic("the button is over a seam")

  tab.point_at(button, x, y)
  tab.double_click(button)
  dabs = if is_offer { 77 } else { 86 }
  expect pot(tab) == dabs
  wait(500ms)
  tab.pointer_down()
  expect pot(tab) == dabs - 1
}
