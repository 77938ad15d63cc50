// Playing with the Tab key, and no mouse.
import test_tabs { BrowserTab, css, open_tab, wait }
import ./app
import ./helpers { begin, click_all }

with test_tabs

fn is_focus_under_the_room(tab: BrowserTab) -> Bool {
  tab.bounding_box(css(":focus")).overlaps(tab.bounding_box(css(".floor > .scene")))
}

test "in a narrow window, tabbing back from the manual brings the last move into sight" {
  tab = begin()
  tab.resize(800, 640)
  click_all(tab, ["Fit way B", "Hold it steady", "Fit way B"])
  tab.press_in("Captions", "shift+tab")
  wait(1s)
  expect tab.is_focused("Take something off")
  expect not is_focus_under_the_room(tab)
}
