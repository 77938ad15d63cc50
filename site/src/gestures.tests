// Captions are off by default, so the pictures have to say what each of the two is doing.
import test_tabs { BrowserTab, css }
import ./app
import ./helpers { begin, click_all }

with test_tabs

// Whether the figure in this place has that pose, with that sign over it.
fn is_drawn(tab: BrowserTab, place: Str, pose: Str, sign: Str) -> Bool {
  tab.count(css("{place} .pose-{pose}")) == 1 and tab.count(css("{place} .sign-{sign}")) == 1
}

fn icon_in(tab: BrowserTab, place: Str) -> Text {
  tab.attribute(css("{place} svg path"), "d") else panic("an icon is a path")
}

test "waiting is drawn as waiting, and holding as holding, in the room and in the manual" {
  tab = begin("The job in Aberdeen")
  click_all(tab, ["Wait"])
  expect is_drawn(tab, ".stage .you", "waiting", "hourglass")
  click_all(tab, ["Wait", "Hold it steady"])
  expect is_drawn(tab, ".stage .you", "steadying", "hand")

  expect is_drawn(tab, ".panel:nth-child(1) .you", "waiting", "hourglass")
  expect is_drawn(tab, ".panel:nth-child(2) .you", "waiting", "hourglass")
  expect is_drawn(tab, ".panel:nth-child(3) .you", "steadying", "hand")
  expect tab.count(css(".panel:nth-child(3) .partner .pose-stooping")) == 1
}

test "the buttons for waiting and for holding each have the sign that their picture has" {
  tab = begin()
  for_waiting = icon_in(tab, ".gesture:first-child >")
  click_all(tab, ["Wait"])
  for_holding = icon_in(tab, ".gesture:first-child >")
  click_all(tab, ["Hold it steady"])
  expect for_waiting != for_holding
  expect icon_in(tab, ".panel:nth-child(1) .you .sign") == for_waiting
  expect icon_in(tab, ".panel:nth-child(2) .you .sign") == for_holding
}
