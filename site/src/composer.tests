import test_tabs { css, open_tab, role }
import ./helpers { captions, compose, follow_suggestions, pot, rates, targets }

with test_tabs

const fields: List<Text> = ["Dusk", "Tide", "Frost", "Bars a minute"]

test "3 : 5 : 7 at 12 is reached, sung and remembered, and earns no seal" {
  set_time_limit(120s)
  tab = open_tab("/")
  compose(tab, "3", "5", "7", "12")
  expect targets(tab) == ["36", "60", "84"] and tab.is_disabled("Undo")
  expect tab.texts(css(".dusk .advice")) == ["Scrape the suggested dab → 36.1"]
  expect Bowl.all.map(bowl => tab.count(css(".{bowl.name} .beat"))) == [10, 16, 22]
  expect follow_suggestions(tab) == [1, 4, 6]
  expect captions(tab) == ["Singing", "Singing", "Singing"]
  for _ in 0..2 {
    expect rates(tab) == ["36.1", "60.2", "84.0"] and pot(tab) == 77
    expect tab.is_visible(
      "The bowls have fallen into rhythm: 3 : 5 : 7 at 12. You've found 0 of 6."
    )
    expect tab.count(css(".in-time")) == 3 and tab.count(css(".gilded")) == 3
    expect tab.count(css("button.found")) == 0
    expect tab.texts(css(".rhythms [aria-pressed=true] .ratio")) == ["3 : 5 : 7"]
    tab.reload()
  }
}

test "a rhythm that breaks a rule is refused with the reason, and the chosen one stays" {
  tab = open_tab("/")
  compose(tab, "1", "2", "9", "20")
  expect targets(tab) == ["20", "40", "180"]
  bad_count = "pulses in a bar must be a whole number from 1 to 9."
  bad_tempo = "The bars a minute must be a whole number from 10 to 60."
  for (dusk, tide, frost, tempo, reason) in [
    ("1", "2", "9", "21", "Frost would aim for 189, and no bowl may pass 180."),
    ("0", "2", "9", "20", "Dusk's {bad_count}"),
    ("1", "10", "9", "10", "Tide's {bad_count}"),
    ("1", "2", "2.5", "20", "Frost's {bad_count}"),
    ("", "2", "9", "20", "Dusk's {bad_count}"),
    ("99999999999999999999", "2", "9", "20", "Dusk's {bad_count}"),
    ("1", "1", "1", "9", "{bad_tempo}"),
    ("1", "1", "1", "61", "{bad_tempo}"),
  ] {
    compose(tab, dusk, tide, frost, tempo)
    expect tab.texts(role(:alert)) == [reason]
    tab.click("Close")
    expect targets(tab) == ["20", "40", "180"]
  }
}

test "4 : 6 : 8 at 12 is shown as it was set, and earns Lilt's seal" {
  set_time_limit(120s)
  tab = open_tab("/")
  compose(tab, "4", "6", "8", "12")
  _ = follow_suggestions(tab)
  expect rates(tab) == ["48.1", "72.2", "95.8"] and pot(tab) == 73
  expect tab.texts(css(".rhythms [aria-pressed=true] .ratio")) == ["4 : 6 : 8"]
  expect tab.is_visible("Lilt, 2 : 3 : 4, found") and tab.count(css("button.found")) == 1
}

test "one of the six that's set by hand is that one" {
  tab = open_tab("/")
  compose(tab, "4", "5", "6", "20")
  expect tab.texts(css(".rhythms [aria-pressed=true] small")) == ["Rain"]
}

test "the settings start from the chosen rhythm, and show their targets" {
  tab = open_tab("/")
  tab.click(css(".compose"))
  expect fields.map(field => tab.value(role(:field, field))) == ["2", "3", "4", "24"]
  tab.type(role(:field, "Tide"), "7")
  expect tab.texts(css(".targets")) == ["The targets are 48, 168 and 96 pulses a minute."]
  for step in ["Close", "Braid, 3 : 4 : 5", css(".compose")] { tab.click(step) }
  expect fields.map(field => tab.value(role(:field, field))) == ["3", "4", "5", "20"]
}

test "the dialog keeps what was typed when the window becomes a phone's, and gains the six" {
  tab = open_tab("/")
  tab.click(css(".compose"))
  tab.type(role(:field, "Tide"), "7")
  expect tab.name_of(role(:dialog)) == "Your own rhythm" and tab.count(css(".presets button")) == 0
  tab.resize(390, 844)
  expect tab.name_of(role(:dialog)) == "Rhythms" and tab.texts(css("dialog h2")) == ["Rhythms"]
  expect tab.count(css(".presets button")) == 6
  expect tab.texts(css(".targets")) == ["The targets are 48, 168 and 96 pulses a minute."]
}

test "typing a setting plays no bowl" {
  tab = open_tab("/")
  tab.click(css(".compose"))
  for field in fields { tab.type(role(:field, field), "asdqwepx") }
  tab.click("Close")
  expect captions(tab).is_empty() and tab.attribute("Paint", "aria-pressed") == "true"
}
