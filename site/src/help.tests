import test_tabs { css, open_tab, role }

with test_tabs

test "the explanation opens and closes" {
  tab = open_tab("/")
  tab.click("How it works")
  expect tab.has_text(role(:dialog), "An even bowl has one pitch.")
  for topic in ["Ribbons.", "Your own rhythm.", "The shelf.", "Just one bowl.", "Sending one."] {
    expect tab.texts(css(".help strong")).has(topic)
  }

  tab.press("escape")
  expect tab.count(role(:dialog)) == 0
}
