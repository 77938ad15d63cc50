// Starting an evening, and coming back to one.
import test_tabs { css, open_tab, wait }
import ./app
import ./helpers { begin, call_it_a_night, click_all, resume, text_of }

with test_tabs

test "the quarrel sets the mood that the evening starts in" {
  tab = begin("The job in Aberdeen")
  expect text_of(tab, ".meters b") == "1 | 8"
  expect text_of(tab, ".forecast") == "Robin is too cold to help."
}

test "the box can't be opened without a booklet" {
  tab = open_tab("/")
  for entry in ["", "0", "1000000", "twelve"] {
    tab.type("Booklet no.", entry)
    expect tab.is_disabled("Open the box") and tab.is_visible("Choose a booklet from 1 to 999999.")
  }
}

test "a reload carries on where you were" {
  tab = begin()
  click_all(tab, ["Fit way B", "Hold it steady"])
  wait(2s)
  before = tab.screen()
  tab.reload()
  expect tab.screen() == before
}

test "two tabs take turns in the same evening" {
  first = begin()
  second = open_tab("/")
  click_all(first, ["Fit way B"])
  click_all(second, ["Hold it steady"])
  expect text_of(first, ".panel time") == "20:10 | 20:25"
  expect text_of(second, ".panel time") == "20:10 | 20:25"
}

test "a move isn't played on a turn that this tab hasn't shown" {
  tab = begin()
  click_all(tab, ["Fit way B"])
  expect text_of(tab, ".forecast") == "Robin is about to fit the left side, way B."

  // Another tab has just played that turn and the next, and this one hasn't heard yet.
  resume(tab, "dishwasher-1-kas", is_heard: false)
  click_all(tab, ["Hold it steady"])
  expect text_of(tab, ".panel time") == "20:10 | 20:25 | 20:40"
  expect text_of(tab, ".forecast") == "Robin is about to fit the shelf, way A."

  click_all(tab, ["Hold it steady"])
  expect text_of(tab, ".panel time") == "20:10 | 20:25 | 20:40 | 20:50"
}

test "opening the box doesn't replace an evening that this tab hasn't shown" {
  tab = open_tab("/")
  resume(tab, "dishwasher-1-kas", is_heard: false)
  click_all(tab, ["Open the box"])
  expect text_of(tab, ".panel time") == "20:10 | 20:25 | 20:40"
}

test "putting a finished evening away doesn't erase the one that another tab has begun" {
  tab = begin()
  call_it_a_night(tab)
  resume(tab, "dishwasher-1-kas", is_heard: false)
  click_all(tab, ["Another evening"])
  expect text_of(tab, ".panel time") == "20:10 | 20:25 | 20:40"
}

test "calling it a night only ends the evening that you were asked about" {
  first = begin()
  click_all(first, ["Go to bed"])

  second = open_tab("/")
  call_it_a_night(second)
  click_all(second, ["Another evening", "Open the box", "Make tea"])

  click_all(first, ["Call it a night"])
  expect text_of(second, ".panel time") == "20:15"
  expect text_of(second, ".time-left") == "20:15 225 min to midnight"
}

test "each ending is added to the range once" {
  for _ in 0..2 {
    tab = begin()
    call_it_a_night(tab)
    click_all(tab, ["Another evening"])
    expect text_of(tab, ".range .found b") == "NÄSTAN"
    expect text_of(tab, ".range h2 small") == "1 of 9 built"
    tab.close()
  }
}

test "a saved evening that breaks the rules leads back to the cover" {
  tab = begin()
  resume(tab, "dishwasher-1-o")
  tab.reload()
  expect tab.is_visible("Open the box")
}

test "the game can be played when the browser won't save it" {
  tab = open_tab("/")
  tab.set_storage_full(true)
  click_all(tab, ["Open the box", "Fit way B", "Make tea"])
  expect tab.count(css(".panel")) == 2
}
