// The range on the cover, which keeps the latest manual for each ending.
import test_tabs { BrowserTab, css, open_tab, wait }
import ./app
import ./helpers { begin, call_it_a_night, click_all, text_of }

with test_tabs

// Opens an ending from the cover, and comes back with the time on each of its pictures.
fn kept_times(tab: BrowserTab, title: Str) -> Text {
  tab.click(title)
  expect text_of(tab, ".finale h2") == title
  times = text_of(tab, ".panel time")
  tab.click("Build your own")
  times
}

fn play_dishwasher(tab: BrowserTab, moves: [Str]) {
  tab.type("Booklet no.", "1")
  click_all(tab, ["The dishwasher", "Open the box"])
  click_all(tab, moves)
  call_it_a_night(tab)
}

test "an ending opens the latest evening that reached it" {
  tab = open_tab("/")
  play_dishwasher(tab, ["Make tea"])
  click_all(tab, ["Another evening"])
  tab.reload()
  expect kept_times(tab, "NÄSTAN") == "20:15 | 20:15"

  play_dishwasher(tab, ["Fit way B"])
  click_all(tab, ["Another evening"])
  expect kept_times(tab, "NÄSTAN") == "20:10 | 20:10"
  expect text_of(tab, ".range h2 small") == "1 of 9 built"
}
