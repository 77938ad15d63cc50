// The range on the cover, which keeps the latest manual for each ending.
import test_tabs { BrowserTab, css, open_tab, wait }
import ./app
import ./helpers { begin, call_it_a_night, click_all, text_of }

with test_tabs

// Opens an ending from the cover, and comes back with the time on each of its pictures.
fn kept_times(tab: BrowserTab, title: Str) -> Text {
  tab.click(title)
  expect text_of(tab, ".finale h2") == title
  times = text_of(tab, ".panel time")
  tab.click("Build your own")
  times
}

fn play_dishwasher(tab: BrowserTab, moves: [Str]) {
  tab.type("Booklet no.", "1")
  click_all(tab, ["The dishwasher", "Open the box"])
  click_all(tab, moves)
  call_it_a_night(tab)
}

test "an ending opens the latest evening that reached it" {
  tab = open_tab("/")
  play_dishwasher(tab, ["Make tea"])
  click_all(tab, ["Another evening"])
  tab.reload()
  expect kept_times(tab, "NÄSTAN") == "20:15 | 20:15"

  play_dishwasher(tab, ["Fit way B"])
  click_all(tab, ["Another evening"])
  expect kept_times(tab, "NÄSTAN") == "20:10 | 20:10"
  expect text_of(tab, ".range h2 small") == "1 of 9 built"
}

type Choice = tea | bed | reload
data Step { is_second_tab: Bool, choice: Choice, is_glacial: Bool }

// Does the next thing on whichever screen the tab shows.
fn take_step(tab: BrowserTab, step: Step) {
  if step.choice == :reload {
    tab.reload()
  } else if tab.is_visible("Open the box") {
    click_all(tab, [if step.is_glacial { "The job in Aberdeen" } else { "The dishwasher" }])
    click_all(tab, ["Open the box"])
  } else if tab.is_visible("Another evening") {
    click_all(tab, ["Another evening"])
  } else {
    click_all(
      tab,
      if step.choice == :tea { ["Make tea"] } else { ["Go to bed", "Call it a night"] },
    )
  }

  wait(2s)
}

// Each tab has a browser of its own, and is given the other's writes without being told. So it
// only catches up when it tries to save, or is reloaded.
test "whatever two tabs do, each ending keeps the last evening that reached it" (
  steps: [Step; 24],
) {
  set_time_limit(120s)
  tabs = [open_tab("/", browser: "first"), open_tab("/", browser: "second")]
  var latest = Map<Text, Text>()
  for step in steps {
    (tab, other) = if step.is_second_tab { (tabs[1], tabs[0]) } else { (tabs[0], tabs[1]) }
    take_step(tab, step)
    for key in tab.stored_keys(:local) {
      other.store(:local, key, tab.stored(:local, key), is_heard: false)
    }

    if tab.is_visible("Another evening") {
      latest[text_of(tab, ".finale h2")] = text_of(tab, ".panel time")
    }
  }

  // This gets to the cover without putting anything away.
  tab = tabs[0]
  tab.store(:local, "some-assembly-required", "\{\}")
  tab.reload()
  expect tab.count(css(".range a")) == latest.size
  for title, times in latest { expect kept_times(tab, title) == times }
}
