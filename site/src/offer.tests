import codec
import test_tabs { BrowserTab, css, open_tab, role }
import ./helpers { captions, keep_as, names, open_with_seven, pot, rates, seven, shelve, targets }

with test_tabs

const broken_notice = "That link is cut short or damaged, so nothing has changed."

// The copied link's path and fragment.
fn copy_link(tab: BrowserTab, name: Str) -> Text {
  for step in ["Shelf", "Copy link to {name}"] { tab.click(step) }
  link = tab.copied() else panic("the link has been copied")
  expect link.starts_with("http") and link.size < 2000 and tab.value("Link to {name}") == link
  tab.click("Close")
  "/#{link.cut_text("/#").1 else panic("the link is to this page")}"
}

fn link_to_seven(name: Str = "Seven") -> Text {
  tab = open_tab("/", browser: "sender")
  shelve(tab, name, 1)
  copy_link(tab, name)
}

fn is_untouched(tab: BrowserTab) -> Bool {
  pot(tab) == 86 and targets(tab) == ["48", "72", "96"] and tab.stored_keys(:local).is_empty()
}

test "a link offers its tuning in another browser, and puts it on the bowls as Bring back does" {
  sender = open_with_seven()
  keep_as(sender, "Seven")
  tab = open_tab(copy_link(sender, "Seven"), browser: "friend")
  for _ in 0..2 {
    tab.reload()
    expect tab.texts(css(".offer .tuning"))
      == ["Seven 3 : 5 : 7 at 12 In time Dusk 36.1 Tide 60.2 Frost 84.0"]
    expect is_untouched(tab)
  }

  tab.click("Put it on the bowls")
  expect pot(tab) == 77 and rates(tab) == ["36.1", "60.2", "84.0"] and names(tab).is_empty()
  expect targets(tab) == ["36", "60", "84"] and captions(tab) == ["Singing", "Singing", "Singing"]
  is_undone = each(true, false)
  if is_undone { tab.click("Undo") }
  tab.reload()
  expect tab.count(css(".offer")) == 0 and pot(tab) == if is_undone { 86 } else { 77 }
}

test "an offer that's declined changes nothing, and isn't made again" {
  tab = open_tab(link_to_seven())
  if each(true, false) { tab.click("Decline") } else { tab.press("escape") }
  expect tab.count(css(".offer")) == 0
  tab.reload()
  expect tab.count(css(".offer")) == 0 and is_untouched(tab)
}

test "an offer can be kept, under another name if its own is taken" {
  name = "<b>é & #1</b>"
  tab = open_tab(link_to_seven(name: name))
  shelve(tab, name, 1, is_heard: false)
  expect tab.texts(css(".offer h3")) == [name] and tab.value("Name") == name
  tab.click("Keep")
  expect tab.texts(css(".offer [role=alert]"))
    == ["“{name}” is on the shelf already. Choose another name."]
  tab.type("Name", "Passed")
  tab.click("Keep")
  expect pot(tab) == 86 and captions(tab).is_empty()
  tab.reload()
  expect tab.count(css(".offer")) == 0 and names(tab) == ["Passed", name]
  for step in ["Shelf", "Bring back Passed"] { tab.click(step) }
  expect rates(tab) == ["36.1", "60.2", "84.0"]
}

test "one bowl can be brought back from an offer that was kept, but not from the offer itself" {
  tab = open_tab(link_to_seven())
  expect tab.count(css(".offer .tuning")) == 1 and tab.count(css(".tuning button")) == 0
  for step in ["Keep", "Shelf"] { tab.click(step) }
  expect tab.texts(css(".tuning .figures"))
    == ["3 : 5 : 7 at 12 In time Dusk 36.1 Tide 60.2 Frost 84.0"]
  expect targets(tab) == ["48", "72", "96"]
  for step in ["Bring back Seven's Frost", "Close"] { tab.click(step) }
  expect rates(tab) == ["37.2", "18.0", "84.0"] and pot(tab) == 80
}

test "an offer waits while room is made on a full shelf" {
  tab = open_tab(link_to_seven())
  for number in 1..=12 { shelve(tab, "N{number}", number) }
  tab.click("Keep")
  expect tab.is_visible("The shelf is full, with 12 tunings. Remove one to make room.")
  for step in ["Make room on the shelf", "Remove N1", "Remove", "Close", "Keep"] { tab.click(step) }
  expect names(tab)[..2] == ["Seven", "N12"]
}

test "a link that's followed in an open tab replaces the offer before it" {
  tab = open_tab(link_to_seven())
  tab.type("Name", "Half typed")
  tab.visit(link_to_seven(name: "Other"))
  expect tab.texts(css(".offer h3")) == ["Other"] and tab.value("Name") == "Other"
}

test "only the link that was last copied says so" {
  tab = open_tab("/")
  for number, name in ["A", "B"] { shelve(tab, name, number) }
  for step in ["Shelf", "Copy link to B", "Copy link to A"] { tab.click(step) }
  expect tab.texts(css(".tuning:has(input) h3")) == ["A"]
  expect tab.texts(css(".tuning [role=status]")) == ["Copied."]
}

fn link_with(dabs: Int, place: u8) -> Text {
  "/#tuning={codec.base64_url(concat([[3, 5, 7, 12, u8(dabs)], List.filled(dabs, place), "Seven"]))}.end"
}

test "a link that's cut short or breaks a rule gets a notice, and changes nothing" {
  whole = link_with(108, 0)
  expect open_tab(whole, browser: "other").count(css(".offer")) == 1
  tab = open_tab(
    each<Text>(
      whole.first_bytes(whole.size - 1),
      "/#tun",
      "/#tuning=%E0%A4%A",
      link_with(109, 0),
      link_with(1, 28),
    )
  )
  expect tab.is_visible(broken_notice) and tab.count(role(:dialog)) == 0 and is_untouched(tab)
  tab.click("Dismiss")
  tab.reload()
  expect not tab.is_visible(broken_notice) and is_untouched(tab)
}
