// Whom Robin blames for a part that you took off and refitted out of Robin's sight.
import test_tabs { BrowserTab, open_tab }
import ./app
import ./helpers { begin, call_it_a_night, click_all, copy_link, hold, tape_on_suspicion, text_of }

with test_tabs

// You take Robin's shelf off during the phone call, which has one move left.
fn shelf_off_unseen() -> BrowserTab {
  tab = begin()
  click_all(tab, ["Make tea", "Wait", hold, "Fit way A", hold, "Wait", hold, "Fit way B"])
  click_all(tab, ["Take something off", "Remove the shelf"])
  tab
}

test "once Robin has come back to find the shelf gone, its next fitting is the booklet's fault" {
  tab = shelf_off_unseen()
  click_all(tab, ["Wait"])
  expect text_of(tab, ".caption") == "You wait. Robin isn't there to see."
  expect text_of(tab, ".feelings li") == "" and tab.is_visible("Point at A")

  click_all(tab, ["Hold out your mug", "Fit way A"])
  tape_on_suspicion(tab, "shelf")
  expect text_of(tab, ".secrets li").starts_with("The taped shelf. Robin would blame the booklet.")
  expect text_of(tab, ".meters b") == "8 | 3"

  click_all(tab, ["Show the taped shelf"])
  expect text_of(tab, ".feelings li") == "warmth +1: you let them in on it"
  expect text_of(tab, ".meters b") == "9 | 3"
  call_it_a_night(tab)
  expect text_of(tab, ".finale h2") == "IMORGON"
}

test "a link in which Robin took the blame for that shelf is refused" {
  tab = open_tab("/?evening=5b10a59d-dishwasher-1-gaaoaaaAyahxz5i")
  expect tab.is_visible("It was changed or made under other rules.")
}

test "a shelf that's off and on again before Robin is back keeps its blame, and its link" {
  tab = shelf_off_unseen()
  click_all(tab, ["Fit way A", "Hold out your mug"])
  tape_on_suspicion(tab, "shelf")
  click_all(tab, ["Wait"])
  expect text_of(tab, ".secrets li").starts_with("The taped shelf. Robin would blame Robin.")

  click_all(tab, ["Show the taped shelf"])
  expect text_of(tab, ".feelings li") == "warmth −1, pride +1: you rubbed it in"
  expect text_of(tab, ".meters b") == "7 | 4"
  call_it_a_night(tab)
  expect text_of(tab, ".finale h2") == "NÄSTAN"
  expect copy_link(tab) == "/?evening=0e6301d8-dishwasher-1-gaaoaaaAyxhza5i"
}
