// A save or a link shows the evening that was played, or else it's refused.
import test_tabs { open_tab }
import ./app
import ./helpers {
  begin, call_it_a_night, click_all, copy_link, open_the_box, resume, save_key, text_of,
}

with test_tabs

const link_refused = "It was changed or made under other rules."
const save_refused = "Your saved evening can't be shown. It was changed or made under other rules."

// Swapping the quarrel does what a new rule about the mood would. The moves and the ending stay.
test "a link whose moves now make a different evening is refused" {
  tab = begin()
  click_all(tab, ["Make tea"])
  call_it_a_night(tab)
  link = copy_link(tab)
  tab.visit(link.replace("dishwasher", "christmas"))
  expect tab.is_visible(link_refused) and text_of(tab, ".panel time") == ""
  tab.visit(link)
  expect not tab.is_visible(link_refused) and text_of(tab, ".panel time") == "20:15 | 20:15"
}

test "a save whose moves now make a different evening is refused, and the cover says so" {
  tab = begin()
  call_it_a_night(tab)
  click_all(tab, ["Another evening"])
  expect not tab.is_visible(save_refused)
  open_the_box(tab)
  click_all(tab, ["Make tea"])

  saved = tab.stored(:local, save_key) else panic("the evening was saved")
  tab.store(:local, save_key, saved.replace("dishwasher", "christmas"))
  tab.reload()
  expect tab.is_visible(save_refused)
  expect text_of(tab, ".range .found b") == "NÄSTAN"

  click_all(tab, ["Open the box"])
  call_it_a_night(tab)
  click_all(tab, ["Another evening"])
  expect not tab.is_visible(save_refused)
}

// These were written by a copy of the game in which the first tea gives 3 warmth.
test "of what was made under other rules, only the evenings that those changed are refused" {
  tab = open_tab("/?evening=076fe806-dishwasher-1-gi")
  expect tab.is_visible(link_refused)
  tab.visit("/?evening=7c8377d6-dishwasher-1-ki")
  expect text_of(tab, ".panel time") == "20:10 | 20:10"

  resume(tab, "9e31654e-dishwasher-1-g")
  tab.visit("/")
  expect tab.is_visible(save_refused)
}

test "a link or a save that has no check still opens, and the save gets one at the next move" {
  tab = open_tab("/?evening=dishwasher-1-gi")
  expect text_of(tab, ".panel time") == "20:15 | 20:15"

  resume(tab, "dishwasher-1-")
  tab.visit("/")
  click_all(tab, ["Make tea"])
  expect tab.stored(:local, save_key)?.contains("1e429703-dishwasher-1-g") == true
}

test "the cover also speaks up for a save that breaks the rules, or can't be read at all" {
  tab = open_tab("/")
  expect not tab.is_visible(save_refused)
  for saved in [`{"script":"dishwasher-1-o"}`, `{"script":`] {
    tab.store(:local, save_key, saved)
    tab.reload()
    expect tab.is_visible(save_refused)
  }
}
