// What the page says and draws when Robin comes back into the room.
import test_tabs { BrowserTab, css }
import ./app
import ./helpers { call_it_a_night, click_all, copy_link, phone_call_with_wrong_base, text_of }

with test_tabs

const comes_back = "Then Robin comes back, and sees what's wrong with the base."

test "when Robin comes back as a part snags, the caption and the picture say so" {
  tab = phone_call_with_wrong_base()
  click_all(tab, ["Wait", "Fit way B"])
  expect text_of(tab, ".caption")
    == "The back won't go on: the base is the wrong way round. Robin isn't there to see. {comes_back}"
  expect text_of(tab, ".feelings li") == "warmth −2: they see it, and blame you"
  expect text_of(tab, ".meters b") == "4 | 5"
  expect text_of(tab, ".panel:nth-child(8) .note") == "Unseen"
  expect text_of(tab, ".panel:nth-child(9) .note") == "Unseen, then found"
  for place in [".stage", ".panel:nth-child(9)"] {
    expect tab.count(css("{place} .partner.returning :is(.pose-startled, .sign-found)")) == 2
  }
}

fn back_a_turn_after_the_snag() -> BrowserTab {
  tab = phone_call_with_wrong_base()
  click_all(tab, ["Fit way B", "Wait"])
  tab
}

test "it's told in the turn that Robin comes back, and the evening keeps its link" {
  tab = back_a_turn_after_the_snag()
  expect text_of(tab, ".panel:nth-child(8) .note") == "Unseen"
  expect text_of(tab, ".panel:nth-child(9) .note") == "Unseen, then found"
  expect text_of(tab, ".caption") == "You wait. Robin isn't there to see. {comes_back}"
  call_it_a_night(tab)
  expect copy_link(tab) == "/?evening=53f540ad-dishwasher-1-glbasaAEai"
}

test "a snag that Robin has already seen is no news" {
  tab = back_a_turn_after_the_snag()
  click_all(tab, ["Hold out your mug", "Wait", "Wait"])
  expect text_of(tab, ".caption") == "You wait. Robin isn't there to see."
  expect text_of(tab, ".panel:last-child .note") == "Unseen"
  expect tab.count(css(".panel:last-child .partner.out")) == 1
}
