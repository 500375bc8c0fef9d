import test_tabs { BrowserTab, css, open_tab, role }
import ./helpers {
  captions, heaped_on_dusk, keep_as, names, open_with_seven, pot, save_gold, shelve,
}

with test_tabs

fn refusal(tab: BrowserTab, name: Str) -> List<Text> {
  tab.type("Name", name)
  tab.click("Keep")
  tab.texts(css(".cabinet [role=alert]"))
}

test "keeping a tuning moves no gold and makes no sound, and it outlasts a reload" {
  tab = open_with_seven()
  tab.click("Shelf")
  expect tab.has_text(css(".tally"), "Nothing is kept yet.")
  expect refusal(tab, " Seven ").is_empty() and tab.value("Name") == ""
  tab.click("Close")
  expect pot(tab) == 77 and captions(tab).is_empty() and tab.is_disabled("Undo")
  tab.reload()
  tab.click("Shelf")
  expect tab.texts(css(".tuning .title")) == ["Seven On the bowls"]
  expect tab.texts(css(".tuning .figures"))
    == ["3 : 5 : 7 at 12 In time Dusk 36.1 Tide 60.2 Frost 84.0"]
}

test "the newest is first, and just those with the present gold and rhythm are marked" {
  tab = open_tab("/")
  keep_as(tab, "Mended")
  tab.click("Rain, 4 : 5 : 6")
  for name in ["Wet", "Also wet"] { keep_as(tab, name) }
  tab.click("Scrape Tide bare")
  keep_as(tab, "Bare")
  for step in ["Undo", "Shelf"] { tab.click(step) }
  expect tab.texts(css(".tuning h3")) == ["Bare", "Also wet", "Wet", "Mended"]
  expect tab.texts(css(".marked h3")) == ["Also wet", "Wet"]
  expect tab.texts(css(".tuning .figures"))[0]
    == "4 : 5 : 6 at 20 Not in time Dusk 37.2 Tide 0.0 Frost 21.0"
}

test "a name that's taken, blank or too long is refused, and markup is only text" {
  tab = open_with_seven()
  keep_as(tab, "Seven")
  tab.click("Shelf")
  expect refusal(tab, " seven ") == ["“Seven” is on the shelf already. Choose another name."]
  expect refusal(tab, "   ") == ["Give it a name, of 1 to 30 characters."]
  expect refusal(tab, "a".repeat(31)) == ["That name is too long. It can have up to 30 characters."]
  expect refusal(tab, "<b>é & #1</b>").is_empty()
  expect tab.texts(css(".tuning h3")) == ["<b>é & #1</b>", "Seven"]
}

test "two tabs share the shelf" {
  (first, second) = (open_tab("/"), open_tab("/"))
  second.click("Shelf")
  keep_as(first, "A")
  expect second.texts(css(".tuning h3")) == ["A"]
}

test "what another tab kept a moment ago stays, and counts" {
  tab = open_tab("/")
  tab.click("Shelf")
  shelve(tab, "A", 1, is_heard: false)
  expect refusal(tab, "B").is_empty()
  shelve(tab, "C", 3, is_heard: false)
  expect refusal(tab, "c") == ["“C” is on the shelf already. Choose another name."]
  tab.reload()
  expect names(tab) == ["C", "B", "A"]
}

test "a thirteenth tuning is refused, even if another tab has only just kept the twelfth" {
  tab = open_tab("/")
  for number in 1..=10 { shelve(tab, "{number}", number) }
  tab.click("Shelf")
  expect refusal(tab, "11").is_empty()
  shelve(tab, "A", 12, is_heard: false)
  expect refusal(tab, "B") == ["The shelf is full, with 12 tunings. Remove one to make room."]
  tab.reload()
  expect names(tab) == ["A", "11", "10", "9", "8", "7", "6", "5", "4", "3", "2", "1"]
}

test "Keep shelves the tuning that's shown, even if another tab has just changed the gold" {
  tab = open_tab("/")
  save_gold(tab, heaped_on_dusk(3), is_heard: false)
  tab.click("Shelf")
  expect refusal(tab, "Shown").is_empty()
  expect tab.texts(css(".tuning .rates")) == ["Dusk 37.2 Tide 18.0 Frost 21.0"]
}

test "the page says when the browser won't save a tuning, and doesn't show it as kept" {
  tab = open_tab("/")
  tab.set_storage_full(true)
  tab.click("Shelf")
  expect refusal(tab, "A") == ["This browser wouldn't save it, so it isn't on the shelf."]
  expect tab.count(css(".tuning")) == 0
  tab.set_storage_full(false)
  tab.click("Keep")
  expect tab.texts(css(".tuning h3")) == ["A"] and tab.count(role(:alert)) == 0
}

test "Remove asks first, and takes just that tuning, for good" {
  tab = open_tab("/")
  for number, name in ["A", "B", "C"] { shelve(tab, name, number) }
  for step in ["Shelf", "Remove B"] { tab.click(step) }
  expect tab.is_visible("Remove “B” from the shelf?")
  if each(true, false) { tab.click("Cancel") } else { tab.press("escape") }
  expect tab.texts(css(".tuning h3")) == ["C", "B", "A"]
  shelve(tab, "D", 3, is_heard: false)
  for step in ["Remove B", "Remove", "Close"] { tab.click(step) }
  expect tab.is_disabled("Undo") and pot(tab) == 86
  tab.reload()
  expect names(tab) == ["D", "C", "A"]
}

test "Remove spares a newer tuning that another tab has kept under the same name" {
  tab = open_tab("/")
  shelve(tab, "A", 1)
  for step in ["Shelf", "Remove A"] { tab.click(step) }
  tab.store(:local, "shelf/1", none, is_heard: false)
  shelve(tab, "A", 2, is_heard: false)
  tab.click("Remove")
  expect tab.texts(css(".tuning h3")) == ["A"]
}

const unread_notice = "A tuning on the shelf couldn't be read, and has been set aside."

fn set_aside_texts(tab: BrowserTab) -> List<Text> {
  tab.stored_keys(:local)
    .filter(it => it.starts_with("shelf.unread/"))
    .filter_map(it => tab.stored(:local, it))
}

test "a tuning that can't be read gets a notice, and costs neither the others nor the bowls" {
  set_time_limit(120s)
  tab = open_tab("/")
  save_gold(tab, heaped_on_dusk(3))
  for number in 1..=12 { shelve(tab, "N{number}", number) }
  text = tab.stored(:local, "shelf/5") else panic("it has just been kept")
  spoiled = each<Text>(
    text.first_bytes(100),
    text.replace(`"pot":77`, `"pot":78`),
    text.replace(`"bearing":305`, `"bearing":306`),
    text.replace(`"tempo":12`, `"tempo":26`),
    text.replace("N5", " "),
  )

  tab.store(:local, "shelf/5", spoiled)
  tab.reload()
  others = [12, 11, 10, 9, 8, 7, 6, 4, 3, 2, 1].map(number => "N{number}")
  expect tab.texts(css(".alert p")) == [unread_notice] and names(tab) == others and pot(tab) == 105
  keep_as(tab, "N5")
  tab.reload()
  tab.click("Dismiss")
  tab.reload()
  expect not tab.is_visible(unread_notice) and set_aside_texts(tab) == [spoiled]
  expect names(tab) == ["N5"] + others
}

test "a tuning that can't be read isn't erased if there's no room to move it" {
  tab = open_tab("/")
  for key in ["shelf/1", "shelf/2"] { tab.store(:local, key, "\{broken") }
  expect tab.is_visible("2 tunings on the shelf couldn't be read, and have been set aside.")
  tab.set_storage_full(true)
  tab.click("Dismiss")
  expect tab.count(role(:alert)) == 0 and tab.stored(:local, "shelf/1") == "\{broken"
}

test "Dismiss leaves a tuning that has just become readable" {
  tab = open_tab("/")
  tab.store(:local, "shelf/1", "\{broken")
  shelve(tab, "A", 1, is_heard: false)
  tab.click("Dismiss")
  expect names(tab) == ["A"] and set_aside_texts(tab).is_empty()
}

test "work that can't be read doesn't cost the shelf" {
  tab = open_tab("/")
  keep_as(tab, "A")
  tab.store(:local, "work", "\{broken")
  tab.reload()
  tab.click("Scrape Dusk bare")
  expect names(tab) == ["A"]
}
