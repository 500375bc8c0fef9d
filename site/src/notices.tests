import test_tabs { css, open_blank_tab, role }
import ./helpers { pot, rates }

with test_tabs

test "the work's notice comes before the shelf's and the link's, and each is dismissed alone" {
  work = "Your saved work couldn't be read, and has been set aside."
  tuning = "A tuning on the shelf couldn't be read, and has been set aside."
  link = "That link is cut short or damaged, so nothing has changed."
  tab = open_blank_tab()
  for key in ["work", "shelf/1"] { tab.store(:local, key, "\{broken") }
  tab.visit("/#tuning=AwUH")
  var shown: List<Text> = [work, tuning, link]
  for place in [2, 2, 1] {
    expect tab.texts(css("[role=alert] p")) == shown
    tab.click(css(":nth-child({place} of [role=alert]) button"))
    _ = shown.remove(place - 1)
    expect rates(tab) == ["37.2", "18.0", "21.0"] and pot(tab) == 86
  }

  expect tab.count(role(:alert)) == 0
}
