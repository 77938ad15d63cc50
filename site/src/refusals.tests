// A save or a link shows the evening that was played, or else it's refused.
import test_tabs { open_tab }
import ./app
import ./helpers { begin, call_it_a_night, click_all, copy_link, text_of }

with test_tabs

const link_refused = "It was changed or made under other rules."
const save_refused = "Your saved evening can't be shown. It was changed or made under other rules."

// Swapping the quarrel does what a new rule about the mood would. The moves and the ending stay.
test "a link whose moves now make a different evening is refused" {
  tab = begin()
  click_all(tab, ["Make tea"])
  call_it_a_night(tab)
  link = copy_link(tab)
  tab.visit(link.replace("dishwasher", "christmas"))
  expect tab.is_visible(link_refused) and text_of(tab, ".panel time") == ""
  tab.visit(link)
  expect not tab.is_visible(link_refused) and text_of(tab, ".panel time") == "20:15 | 20:15"
}

test "a save whose moves now make a different evening is refused, and the cover says so" {
  tab = begin()
  call_it_a_night(tab)
  click_all(tab, ["Another evening"])
  expect not tab.is_visible(save_refused)
  tab.type("Booklet no.", "1")
  click_all(tab, ["Open the box", "Make tea"])

  saved = tab.stored(:local, "some-assembly-required") else panic("the evening was saved")
  tab.store(:local, "some-assembly-required", saved.replace("dishwasher", "christmas"))
  tab.reload()
  expect tab.is_visible(save_refused)
  expect text_of(tab, ".range .found b") == "NÄSTAN"

  click_all(tab, ["Open the box"])
  call_it_a_night(tab)
  click_all(tab, ["Another evening"])
  expect not tab.is_visible(save_refused)
}
