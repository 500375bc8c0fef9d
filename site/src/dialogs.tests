import test_tabs { css, open_tab }
import ./helpers { heaped_on_dusk, overlap, save_gold, shelve }

with test_tabs

test "no dialog's words or controls lie over each other, or run off its side" {
  set_time_limit(120s)
  tab = open_tab("/")
  width = each(1280, 390, 320)
  tab.resize(width, 844)
  for number in 1..=12 { shelve(tab, "{"W".repeat(28)}{number}", number) }
  save_gold(tab, heaped_on_dusk(4))
  for (selector, opener) in [
    (".help", "How it works"),
    (".composer", css(".compose")),
    (".cabinet", "Shelf"),
    (".confirm", css("li:first-child button", text: "Remove")),
    (".offer", ""),
  ] {
    if opener.is_empty() { tab.visit("/#tuning=AwUHDAQAACBAR2lmdA.end") } else { tab.click(opener) }
    boxes = tab.bounding_boxes(
      css("{selector} :is(h2, h3, p, legend, small, input, button):not(button *)")
    )
    for i, box in boxes { expect not boxes[..i].any(earlier => overlap(box, earlier)) }
    expect not tab.overflows_horizontally(css(selector))
    if selector != ".cabinet" { tab.press("escape") }
  }
}
