// Taping a part before it has snagged.
import test_tabs { css, open_tab, wait }
import ./app
import ./helpers { click_all, phone_call, resume, tape_on_suspicion, text_of }

with test_tabs

test "a right part is left alone, and a wrong one is taped" {
  tab = phone_call()
  expect (text_of(tab, ".time-left b"), text_of(tab, ".meters b")) == ("21:10", "6 | 5")
  click_all(tab, ["Tape something"])
  expect text_of(tab, "dialog b")
    == "The base | The left side | The right side | The shelf | The top"

  click_all(tab, ["Tape the top"])
  expect text_of(tab, ".caption") == "You check the top, and it was fine. Robin isn't there to see."
  expect text_of(tab, ".time-left b") == "21:15"
  expect text_of(tab, ".tally li") == "20 in the wardrobe | 23 in the dish"
  expect tab.count(css(".panel:last-child .tick-top")) == 1 and tab.count(css(".tape")) == 0

  tape_on_suspicion(tab, "shelf")
  expect text_of(tab, ".tally li") == "18 in the wardrobe | 23 in the dish | 2 in your pocket"
  expect not tab.is_visible("Tape something") and tab.is_visible("Show the taped shelf")
}

test "the list is the same whichever way round the shelf went on" {
  tab = open_tab("/")
  for shelf in ["w", "x"] {
    resume(tab, "dishwasher-1-aaoa{shelf}a")
    click_all(tab, ["Tape something"])
    expect text_of(tab, "dialog small")
      == "Robin's work | Your own work | Robin's work | Your own work | Robin's work"
    expect tab.count(css("dialog li button")) == 5 and tab.count(css("dialog .culprit")) == 0
    click_all(tab, ["Leave it"])
    expect text_of(tab, ".time-left b") == "21:10"
  }
}

test "a part can be taped by its number, or by Tab and Enter" {
  tab = phone_call()
  tab.press("4")
  wait(1s)
  expect text_of(tab, ".caption").starts_with("You tape up the shelf")

  tab.press_in("Tape something", "enter")
  for key in ["tab", "tab", "enter"] { tab.press(key) }
  expect text_of(tab, ".caption").starts_with("You tape up the right side")
  expect tab.is_focused(css(".gestures"))
}

test "the list closes if another tab plays on until Robin is back, and stays closed" {
  first = phone_call()
  click_all(first, ["Tape something"])
  second = open_tab("/")
  click_all(second, ["Wait", "Wait"])
  expect first.count(css("dialog")) == 0

  click_all(second, ["Make tea", "Hold out your mug"])
  expect first.is_visible("Tape something") and first.count(css("dialog")) == 0
}
