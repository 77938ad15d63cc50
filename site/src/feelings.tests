// The lines under the room, which say how far each feeling moved the meters.
import test_tabs
import ./app
import ./helpers { begin, christmas_snag, click_all, text_of }

with test_tabs

test "a meter that's at its limit is left out of the line" {
  tab = christmas_snag()
  expect text_of(tab, ".meters b") == "3 | 10"
  click_all(tab, ["Own up"])
  expect text_of(tab, ".feelings li") == "warmth +1: you took the blame for them"
  expect text_of(tab, ".meters b") == "4 | 10"
}

test "each feeling starts from where the one before it left the meters" {
  tab = christmas_snag()
  click_all(tab, ["Make tea"])
  expect text_of(tab, ".feelings li")
    == "warmth −1: they covered it up | warmth +2, pride −1: just how they like it"
  expect text_of(tab, ".meters b") == "4 | 9"
}

test "a feeling that moves neither meter says so" {
  tab = begin()
  click_all(tab, ["Fit way B", "Hold it steady", "Fit way B", "Make tea", "Fit way B"])
  click_all(tab, ["Wait", "Wait", "Make tea"])
  expect text_of(tab, ".feelings li") == "no change: a second cup"
}
