import json
import test_tabs { BrowserTab, css, open_blank_tab, open_tab, wait }
import ./gold { Gold }
import ./helpers { heaped_on_dusk, outer_spot, pot, press, rates, save_gold, second_spot, targets }

with test_tabs

test "two tabs share one pot, which outlasts a reload" {
  first = open_tab("/")
  second = open_tab("/")
  press(first, outer_spot)
  press(second, second_spot)
  expect pot(first) == 84 and pot(second) == 84 and first.is_disabled("Undo")
  first.reload()
  expect rates(first)[0] == "55.2"
}

test "work that was saved when there were only six rhythms opens as it was" {
  tab = open_with_saved(
    `{"gold":{"pot":107,"dabs":[{"bowl":"tide","spot":{"bearing":342,"reach":86}}]},"rhythm":"rain","found":["steps"]}`
  )

  for _ in 0..2 {
    expect rates(tab) == ["0.0", "12.0", "0.0"] and pot(tab) == 107 and not says_work_is_unread(tab)
    expect tab.attribute("Rain, 4 : 5 : 6", "aria-pressed") == "true"
    expect tab.texts(css("button.found small")) == ["Steps"]
    for step in ["Start over", "Undo"] { tab.click(step) }
    tab.reload()
  }
}

test "work that another tab saves in the old form is taken up, with Lilt if it names no rhythm" {
  set_time_limit(120s)
  (field, shown) =
    each<(Text, List<Text>)>(("", ["48", "72", "96"]), (`,"rhythm":"steps"`, ["30", "60", "90"]))
  tab = open_tab("/")
  for step in ["Rain, 4 : 5 : 6", "Scrape Tide bare"] { tab.click(step) }
  old_form = "\{\"gold\":{json.encode(heaped_on_dusk(3))}{field}}"
  tab.store(:local, "work", old_form, is_heard: each(true, false))
  for step in ["Scrape Dusk bare", "Undo"] { tab.click(step) }
  expect rates(tab) == ["36.0", "0.0", "0.0"] and targets(tab) == shown
  expect tab.is_disabled("Undo") and not says_work_is_unread(tab)
}

test "saved gold that doesn't add up is set aside" {
  tab = open_tab("/")
  tab.store(:local, "work", `{"gold":{"pot":500,"dabs":[]}}`)
  tab.reload()
  expect pot(tab) == 86
}

fn says_work_is_unread(tab: BrowserTab) -> Bool {
  tab.is_visible("Your saved work couldn't be read, and has been set aside.")
}

fn open_with_saved(text: Str) -> BrowserTab {
  tab = open_blank_tab()
  tab.store(:local, "work", text)
  tab.visit("/")
  tab
}

test "the page says that saved work couldn't be read, until there's new work" {
  tab = open_with_saved("\{broken")
  expect rates(tab) == ["37.2", "18.0", "21.0"] and pot(tab) == 86 and says_work_is_unread(tab)
  press(tab, outer_spot)
  tab.reload()
  expect rates(tab)[0] == "48.5" and not says_work_is_unread(tab)
  expect tab.stored(:local, "work.unread") == "\{broken"
}

fn with_own_rhythm(rhythm: Str) -> Text {
  "\{\"stet_version\":2,\"gold\":{json.encode(Gold())},\"rhythm\":{rhythm}}"
}

test "any work that can't be read gets a notice, and no other does" {
  mended = json.encode(Gold.as_mended())
  (text, is_readable) = each<(Text, Bool)>(
    ("", false),
    ("null", false),
    (`{"gold":{"pot":500,"dabs":[]}}`, false),
    (`{"gold":{"pot":107,"dabs":[{"bowl":"dusk","spot":{"bearing":1,"reach":1}}]}}`, false),
    ("\{\"gold\":{mended},\"rhythm\":\"waltz\"}", false),
    ("\{\"gold\":{mended},\"rhythm\":\"rain\"}", true),
    (`{"gold":{"pot":108,"dabs":[]}}`, true),
    (with_own_rhythm(`{"dusk":1,"tide":2,"frost":9,"tempo":20}`), true),
    (with_own_rhythm(`{"dusk":1,"tide":2,"frost":9,"tempo":21}`), false),
    (with_own_rhythm(`{"dusk":0,"tide":2,"frost":9,"tempo":20}`), false),
  )

  tab = open_tab("/")
  expect not says_work_is_unread(tab)
  tab.store(:local, "work", text)
  expect says_work_is_unread(tab) != is_readable
  tab.reload()
  expect says_work_is_unread(tab) != is_readable
}

test "work isn't set aside without a notice, even by the first change that comes upon it" {
  tab = open_tab("/")
  if each(true, false) { save_gold(tab, Gold.as_mended()) }
  tab.store(:local, "work", "\{broken", is_heard: false)
  tab.click(each<Text>("Rain, 4 : 5 : 6", "Scrape Dusk bare", css(".dusk .advice button")))
  expect tab.stored(:local, "work.unread") == "\{broken" and says_work_is_unread(tab)
}

test "the notice stays until it's dismissed, and returns only while the work is unreadable" {
  tab = open_with_saved("\{broken")
  tab.click("Dismiss")
  expect not says_work_is_unread(tab)
  tab.reload()
  tab.click("Scrape Dusk bare")
  wait(1h)
  expect says_work_is_unread(tab)
  tab.click("Dismiss")
  tab.click("Undo")
  save_gold(tab, heaped_on_dusk(3))
  expect not says_work_is_unread(tab)
}

test "the save that sets work aside doesn't bring back a notice that was dismissed" {
  tab = open_with_saved("\{broken")
  tab.click("Dismiss")
  tab.click(each("Rain, 4 : 5 : 6", "Scrape Dusk bare"))
  expect tab.stored(:local, "work.unread") == "\{broken" and not says_work_is_unread(tab)
}

test "the notice covers no control" {
  (width, height) = each((340, 640), (768, 1024), (1280, 720))
  tab = open_with_saved("\{broken")
  tab.resize(width, height)
  notice = tab.bounding_box(css(".alert"))
  controls = tab.bounding_boxes(css("button:not(.alert *), input, .surface"))
  expect not controls.any(control => control.overlaps(notice))
  expect not tab.overflows_horizontally(css("html"))
  tab.click("Dismiss")
  expect not says_work_is_unread(tab)
}

test "the bowls can still be painted when nothing can be saved" {
  tab = open_tab("/")
  tab.set_storage_full(true)
  press(tab, outer_spot)
  press(tab, second_spot)
  expect rates(tab)[0] == "55.2"
}
