// The range on the cover, which keeps the latest manual for each ending.
import random
import test_tabs { BrowserTab, css, open_tab, wait }
import ./app
import ./helpers {
  call_it_a_night, click_all, copy_link, manuals_key, open_the_box, save_key, text_of,
}

with test_tabs

// Opens an ending from the cover, and comes back with the time on each of its pictures.
fn kept_times(tab: BrowserTab, title: Str) -> Text {
  tab.click(title)
  expect text_of(tab, ".finale h2") == title
  times = text_of(tab, ".panel time")
  tab.click("Build your own")
  times
}

fn play_dishwasher(tab: BrowserTab, moves: [Str]) {
  open_the_box(tab)
  click_all(tab, moves)
  call_it_a_night(tab)
}

test "an ending opens the latest evening that reached it" {
  tab = open_tab("/")
  play_dishwasher(tab, ["Make tea"])
  click_all(tab, ["Another evening"])
  tab.reload()
  expect kept_times(tab, "NÄSTAN") == "20:15 | 20:15"

  play_dishwasher(tab, ["Fit way B"])
  click_all(tab, ["Another evening"])
  expect kept_times(tab, "NÄSTAN") == "20:10 | 20:10"
  expect text_of(tab, ".range h2 small") == "1 of 9 built"
}

test "the keyboard opens a kept manual, at the address that its link has" {
  tab = open_tab("/")
  play_dishwasher(tab, ["Make tea"])
  link = copy_link(tab)
  click_all(tab, ["Another evening"])
  tab.press_in("Booklet no.", "tab")
  expect tab.is_focused("NÄSTAN")
  tab.press("enter")
  expect tab.address() == link and text_of(tab, ".panel time") == "20:15 | 20:15"
}

test "an ending from before manuals were kept stays found, and the evening on show is kept" {
  tab = open_tab("/")
  old_save = `{"script":"dishwasher-1-gi","endings":["sorry","almost"]}`
  tab.store(:local, save_key, old_save)
  click_all(tab, ["Another evening"])
  expect text_of(tab, ".range .found b") == "FÖRLÅT | NÄSTAN"
  expect text_of(tab, ".range a") == "NÄSTAN"
  expect tab.attribute("NÄSTAN", "href") == "?evening=fad86dc0-dishwasher-1-gi"
}

test "opening someone's link adds nothing to the range, and replaces nothing in it" {
  tab = open_tab("/")
  play_dishwasher(tab, ["Fit way B"])
  click_all(tab, ["Another evening"])
  for (script, title) in [("dishwasher-1-gi", "NÄSTAN"), ("moving-1-i", "VED")] {
    tab.visit("/?evening={script}")
    expect text_of(tab, ".finale h2") == title
    tab.click("Build your own")
  }

  expect text_of(tab, ".range h2 small") == "1 of 9 built"
  expect kept_times(tab, "NÄSTAN") == "20:10 | 20:10"
}

test "a tab that still shows an earlier evening can't put that over a later one's manual" {
  tab = open_tab("/")
  play_dishwasher(tab, ["Make tea"])
  later = `{"by_ending":[["almost","7c8377d6-dishwasher-1-ki"]]}`
  tab.store(:local, manuals_key, later, is_heard: false)
  tab.store(:local, save_key, `{"endings":["almost"]}`, is_heard: false)
  click_all(tab, ["Another evening"])
  tab.reload()
  expect kept_times(tab, "NÄSTAN") == "20:10 | 20:10"
}

test "a manual outlasts a save that's refused or unreadable, and an older build's save" {
  tab = open_tab("/")
  play_dishwasher(tab, ["Make tea"])
  for saved in [
    `{"script":"9e31654e-dishwasher-1-g","endings":["almost"]}`,
    `{"script":`,
    `{"script":"","endings":["almost"]}`,
  ] {
    tab.store(:local, save_key, saved)
    expect text_of(tab, ".range h2 small") == "1 of 9 built"
    expect kept_times(tab, "NÄSTAN") == "20:15 | 20:15"
  }
}

test "a manual that was made under other rules says so, and its ending stays found" {
  tab = open_tab("/")
  kept = `{"by_ending":[["almost","076fe806-dishwasher-1-gi"]]}`
  tab.store(:local, manuals_key, kept)
  tab.click("NÄSTAN")
  expect tab.is_visible("It was changed or made under other rules.")
  tab.click("Build your own")
  expect text_of(tab, ".range .found b") == "NÄSTAN"
}

test "a manual can be opened when the browser won't save it" {
  tab = open_tab("/")
  tab.set_storage_full(true)
  play_dishwasher(tab, ["Make tea"])
  click_all(tab, ["Another evening"])
  expect kept_times(tab, "NÄSTAN") == "20:15 | 20:15"
}

type Choice = tea | bed | reload

// Does the next thing on whichever screen the tab shows.
fn take_step(tab: BrowserTab, choice: Choice, quarrel: Str) {
  if choice == :reload {
    tab.reload()
  } else if tab.is_visible("Open the box") {
    click_all(tab, [quarrel, "Open the box"])
  } else if tab.is_visible("Another evening") {
    click_all(tab, ["Another evening"])
  } else {
    click_all(tab, if choice == :tea { ["Make tea"] } else { ["Go to bed", "Call it a night"] })
  }

  wait(2s)
}

// Each tab has a browser of its own, and is given the other's writes without being told. So it
// only catches up when it tries to save, or is reloaded.
test "whatever two tabs do, each ending keeps the last evening that reached it" {
  set_time_limit(120s)
  tabs = [open_tab("/", browser: "first"), open_tab("/", browser: "second")]
  onlooker = open_tab("/", browser: "onlooker")
  var latest = Map<Text, Text>()
  var rng = random.new(each(0..4)), in_use = 0
  for _ in 0..48 {
    choices: List<Choice> = [:tea, :tea, :tea, :tea, :bed, :bed, :bed, :reload]
    quarrel = if rng.chance(0.5) { "The job in Aberdeen" } else { "The dishwasher" }

    // Each tab takes a few steps in a row, so that the other falls well behind.
    if rng.chance(0.3) { in_use = 1 - in_use }
    (tab, other) = (tabs[in_use], tabs[1 - in_use])
    take_step(tab, choices[rng.below(choices.size)], quarrel)
    for key in tab.stored_keys(:local) {
      other.store(:local, key, tab.stored(:local, key), is_heard: false)

      // The onlooker isn't given the evening, so it stays on the cover without putting it away.
      if key != save_key { onlooker.store(:local, key, tab.stored(:local, key)) }
    }

    if tab.is_visible("Another evening") {
      latest[text_of(tab, ".finale h2")] = text_of(tab, ".panel time")
    }

    expect onlooker.count(css(".range a")) == latest.size
    for title, times in latest { expect kept_times(onlooker, title) == times }
  }

  expect latest.size > 0
}
