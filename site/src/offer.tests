import codec
import random
import test_tabs { BrowserTab, css, open_tab, role }
import ./bowls { Bowl }
import ./gold { Dab, Gold }
import ./helpers {
  captions, follow_suggestions, keep_as, names, open_with_seven, pot, rates, save_gold, seven,
  shelve, targets,
}
import ./rhythms { Preset }
import ./tunings { Tuning }

with test_tabs

const broken_notice = "That link is cut short or damaged, so nothing has changed."

// The copied link's path and fragment.
fn copy_link(tab: BrowserTab, name: Str) -> Text {
  for step in ["Shelf", "Copy link to {name}"] { tab.click(step) }
  link = tab.copied() else panic("the link has been copied")
  expect link.starts_with("http") and link.size < 2000 and tab.value("Link to {name}") == link
  tab.click("Close")
  "/#{link.cut_text("/#").1 else panic("the link is to this page")}"
}

fn link_to_seven(name: Str = "Seven") -> Text {
  tab = open_tab("/", browser: "sender")
  shelve(tab, name, 1)
  copy_link(tab, name)
}

fn is_untouched(tab: BrowserTab) -> Bool {
  pot(tab) == 86 and targets(tab) == ["48", "72", "96"] and tab.stored_keys(:local).is_empty()
}

test "a link offers its tuning in another browser, and puts it on the bowls as Bring back does" {
  sender = open_with_seven()
  keep_as(sender, "Seven")
  tab = open_tab(copy_link(sender, "Seven"), browser: "friend")
  for _ in 0..2 {
    tab.reload()
    expect tab.texts(css(".offer .tuning"))
      == ["Seven 3 : 5 : 7 at 12 In time Dusk 36.1 Tide 60.2 Frost 84.0"]
    expect is_untouched(tab)
  }

  tab.click("Put it on the bowls")
  expect pot(tab) == 77 and rates(tab) == ["36.1", "60.2", "84.0"] and names(tab).is_empty()
  expect targets(tab) == ["36", "60", "84"] and captions(tab) == ["Singing", "Singing", "Singing"]
  is_undone = each(true, false)
  if is_undone { tab.click("Undo") }
  tab.reload()
  expect tab.count(css(".offer")) == 0 and pot(tab) == if is_undone { 86 } else { 77 }
}

test "an offer that's declined changes nothing, and isn't made again" {
  tab = open_tab(link_to_seven())
  if each(true, false) { tab.click("Decline") } else { tab.press("escape") }
  expect tab.count(css(".offer")) == 0
  tab.reload()
  expect tab.count(css(".offer")) == 0 and is_untouched(tab)
}

test "an offer can be kept, under another name if its own is taken" {
  name = "<b>é & #1</b>"
  tab = open_tab(link_to_seven(name: name))
  shelve(tab, name, 1, is_heard: false)
  expect tab.texts(css(".offer h3")) == [name] and tab.value("Name") == name
  tab.click("Keep")
  expect tab.texts(css(".offer [role=alert]"))
    == ["“{name}” is on the shelf already. Choose another name."]
  tab.type("Name", "Passed")
  tab.click("Keep")
  expect pot(tab) == 86 and captions(tab).is_empty()
  tab.reload()
  expect tab.count(css(".offer")) == 0 and names(tab) == ["Passed", name]
  for step in ["Shelf", "Bring back Passed"] { tab.click(step) }
  expect rates(tab) == ["36.1", "60.2", "84.0"]
}

test "one bowl can be brought back from an offer that was kept, but not from the offer itself" {
  tab = open_tab(link_to_seven())
  expect tab.count(css(".offer .tuning")) == 1 and tab.count(css(".tuning button")) == 0
  for step in ["Keep", "Shelf"] { tab.click(step) }
  expect tab.texts(css(".tuning .figures"))
    == ["3 : 5 : 7 at 12 In time Dusk 36.1 Tide 60.2 Frost 84.0"]
  expect targets(tab) == ["48", "72", "96"]
  for step in ["Bring back Seven's Frost", "Close"] { tab.click(step) }
  expect rates(tab) == ["37.2", "18.0", "84.0"] and pot(tab) == 80
}

test "an offer waits while room is made on a full shelf" {
  tab = open_tab(link_to_seven())
  for number in 1..=12 { shelve(tab, "N{number}", number) }
  tab.click("Keep")
  expect tab.is_visible("The shelf is full, with 12 tunings. Remove one to make room.")
  for step in ["Make room on the shelf", "Remove N1", "Remove", "Close", "Keep"] { tab.click(step) }
  expect names(tab)[..2] == ["Seven", "N12"]
}

test "a link that's followed in an open tab replaces the offer before it" {
  tab = open_tab(link_to_seven())
  tab.type("Name", "Half typed")
  tab.visit(link_to_seven(name: "Other"))
  expect tab.texts(css(".offer h3")) == ["Other"] and tab.value("Name") == "Other"
}

test "only the link that was last copied says so" {
  tab = open_tab("/")
  for number, name in ["A", "B"] { shelve(tab, name, number) }
  for step in ["Shelf", "Copy link to B", "Copy link to A"] { tab.click(step) }
  expect tab.texts(css(".tuning:has(input) h3")) == ["A"]
  expect tab.texts(css(".tuning [role=status]")) == ["Copied."]
}

fn link_with(dabs: Int, place: u8) -> Text {
  "/#tuning={codec.base64_url(concat([[3, 5, 7, 12, u8(dabs)], List.filled(dabs, place), "Seven"]))}.end"
}

test "a link that's cut short or breaks a rule gets a notice, and changes nothing" {
  whole = link_with(108, 0)
  expect open_tab(whole, browser: "other").count(css(".offer")) == 1
  tab = open_tab(
    each<Text>(
      whole.first_bytes(whole.size - 1),
      "/#tun",
      "/#tuning=%E0%A4%A",
      link_with(109, 0),
      link_with(1, 28),
    )
  )
  expect tab.is_visible(broken_notice) and tab.count(role(:dialog)) == 0 and is_untouched(tab)
  tab.click("Dismiss")
  tab.reload()
  expect not tab.is_visible(broken_notice) and is_untouched(tab)
}

const sevens_link = "/#tuning=AwUHDB8ABAgMEBQgJCgsMDQ4QERITFBUWFwgICAhQEBAQEBSU2V2ZW4.end"

// Seven has to be on offer, and a warning has to have its button.
fn warns(tab: BrowserTab) -> Bool {
  expect tab.texts(css(".offer h3")) == ["Seven"]
  is_shown = tab.is_visible("The gold on your bowls isn't kept, and this would replace it.")
  expect tab.is_visible("Keep mine first") == is_shown
  is_shown
}

fn keep_mine_and_close(tab: BrowserTab) {
  tab.type(css(".cabinet form input"), "Mine")
  for step in [css(".cabinet form button"), "Close"] { tab.click(step) }
}

test "an offer warns of work that isn't kept, which can be kept first and brought back later" {
  set_time_limit(120s)
  first = open_tab("/")
  _ = follow_suggestions(first)
  second = open_tab(sevens_link)
  expect warns(second)
  second.click("Keep mine first")
  keep_mine_and_close(second)
  expect not warns(second)
  second.click("Put it on the bowls")
  second.close()
  expect rates(first) == ["36.1", "60.2", "84.0"] and pot(first) == 77
  for step in ["Shelf", "Bring back Mine"] { first.click(step) }
  expect rates(first) == ["48.1", "72.2", "95.8"] and pot(first) == 73
}

test "an offer says how long Undo lasts, and its warning follows another tab's gold" {
  tab = open_tab("/")
  tab.click("Rain, 4 : 5 : 6")
  tab.visit(sevens_link)
  expect not warns(tab)
  expect tab.has_text(css(".offer"), "only until this tab is closed or reloaded")
  other = open_tab("/")
  for key in ["right", "enter"] { other.press_in("Tide bowl", key) }
  expect warns(tab)
  other.press_in("Tide bowl", "delete")
  expect not warns(tab)
  tab.click("Put it on the bowls")
  tab.visit(sevens_link)
  expect not warns(tab) and pot(tab) == 77
}

test "an offer goes by the latest work and shelf, though no news of them has come" {
  tab = open_tab("/")
  save_gold(tab, Gold(), is_heard: false)
  is_kept = each(true, false)
  if is_kept {
    shelve(tab, "Bare", 1, tuning: Tuning { ..seven(), gold: Gold() }, is_heard: false)
  }

  tab.visit(sevens_link)
  expect warns(tab) == not is_kept
}

test "an offer's buttons bring the shelf to the front, though it was open when the link arrived" {
  set_time_limit(120s)
  tab = open_tab("/")
  for number in 1..=12 { shelve(tab, "N{number}", number) }
  for step in [css(".dusk .advice button"), "Shelf"] { tab.click(step) }
  tab.visit(sevens_link)
  expect warns(tab)
  for step in [each("Keep mine first", "Make room on the shelf"), "Remove N1", "Remove"] {
    tab.click(step)
  }

  keep_mine_and_close(tab)
  expect not warns(tab) and rates(tab) == ["48.1", "18.0", "21.0"] and pot(tab) == 85
  tab.click("Decline")
  expect tab.count(role(:dialog)) == 0 and names(tab)[..2] == ["Mine", "N12"]
}

// There are few of these, so that two often lie alike, though their dabs are in another order.
fn draw_gold(edit dice: random.Rng) -> Gold {
  var dabs = copy [Gold.as_mended(), seven().gold, Gold()][dice.below(3)].dabs
  if dice.chance(0.4) {
    bowl = Bowl.all[dice.below(2)]
    dabs.push(Dab { bowl, spot: bowl.spots()[0] })
  }

  dice.shuffle(edit dabs)
  Gold.of(dabs) else panic("that's gold on the seams")
}

fn saved_dabs(tab: BrowserTab) -> List<Text> {
  work = tab.stored(:local, "work") else panic("the work has been saved")
  work.split_text(`"bowl"`).list()[1..].map(dab => Text(dab.cut('}').0)).sorted()
}

// Whether the gold can be had again is found out by trying every way but Undo.
test "an offer warns exactly when taking it would lose the gold for good" {
  set_time_limit(120s)
  var dice = random.new(each(1..=24))
  tab = open_tab(sevens_link)
  kept = dice.below(4)
  for number in 0..kept {
    tuning = Tuning { gold: draw_gold(edit dice), rhythm: Preset.all[dice.below(6)].rhythm() }
    shelve(tab, "N{number}", number, tuning: tuning)
  }

  save_gold(tab, draw_gold(edit dice))
  (mine, was_warned) = (saved_dabs(tab), warns(tab))
  var is_lost = true
  ways_back = ["Start over", "Shelf"] + List.filled_by(kept, number => "Bring back N{number}")
  for step in ["Put it on the bowls"] + ways_back {
    tab.click(step)
    if saved_dabs(tab) == mine { is_lost = false }
  }

  expect was_warned == is_lost
}

test "an offer outlasts a click outside it, and Escape closes the shelf in front of it first" {
  set_time_limit(120s)
  tab = open_tab("/")
  tab.click(css(".dusk .advice button"))
  expect rates(tab)[0] == "48.1" and pot(tab) == 85
  tab.visit(sevens_link)
  tab.type("Name", "Half")
  tab.point_at(css(".offer"), -100.0, 100.0)
  tab.pointer_down()
  tab.pointer_up()
  tab.click("Keep mine first")
  expect tab.count(css(".cabinet")) == 1
  tab.press("escape")
  expect tab.count(css(".cabinet")) == 0 and tab.value("Name") == "Half" and warns(tab)
  tab.press("escape")
  expect tab.count(css("dialog")) == 0 and rates(tab) == ["48.1", "18.0", "21.0"]
}

test "an offer warns of one bowl of a kept tuning, but not of all three under another rhythm" {
  set_time_limit(120s)
  tab = open_tab(sevens_link)
  for step in ["Keep", "Shelf", "Bring back Seven's Tide", "Close"] { tab.click(step) }
  expect rates(tab) == ["37.2", "60.2", "21.0"] and pot(tab) == 82
  tab.visit(sevens_link)
  expect warns(tab)
  for step in ["Decline", "Shelf", "Bring back Seven's Dusk", "Bring back Seven's Frost", "Close"] {
    tab.click(step)
  }

  expect rates(tab) == ["36.1", "60.2", "84.0"] and pot(tab) == 77
  tab.visit(sevens_link)
  expect not warns(tab) and not tab.is_visible("On the bowls")
  expect targets(tab) == ["48", "72", "96"]
}
