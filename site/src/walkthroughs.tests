// Evenings that are played from the cover onward, and read back as a player would read them.
import test_tabs { BrowserTab, css, wait }
import ./app
import ./helpers { begin, click_all, copy_link, hint_of, hold, text_of }

with test_tabs

fn press_all(tab: BrowserTab, keys: [Str]) {
  for key in keys {
    tab.press(key)
    wait(400ms)
  }
}

// Makes tea, and then builds all but the knobs, correcting both of Robin's misreadings.
fn all_but_the_knobs(teas: Int) -> BrowserTab {
  tab = begin()
  for _ in 0..teas { click_all(tab, ["Make tea"]) }
  expect text_of(tab, ".meters b") == "7 | 5"
  click_all(tab, ["Fit way B", "Point at A", hold, "Fit way B", "Point at B", hold, "Fit way B"])
  expect text_of(tab, ".forecast").starts_with("Robin is on the phone")
  click_all(tab, ["Fit way B", "Fit way A", hold, "Fit the left door", hold])
  tab
}

// This is the example in README.md.
test "a careful evening ends as FÖRLÅT" {
  tab = all_but_the_knobs(2)
  expect text_of(tab, ".step small") == "This only goes one way."
  click_all(tab, ["Hold out your mug"])
  expect text_of(tab, ".caption")
    == "You hold out your empty mug. Robin takes it, and goes to the kitchen."
  expect text_of(tab, ".forecast") == "Robin is making tea, and won't see your next 2 moves."

  click_all(tab, ["Wait", "Wait", "Fit the knobs"])
  wait(2s)
  expect text_of(tab, ".finale h2") == "FÖRLÅT"
  expect text_of(tab, ".finale blockquote small") == "The first words of the evening, at 23:10"
  expect text_of(tab, ".figures dd") == "11/11 | 0 | 3 | 8"
  expect copy_link(tab) == "/?evening=a5c4706e-dishwasher-1-ggkbasbaAEIaQahaaY"
}

test "the tea that Robin brings back as the knobs go on still counts, after midnight" {
  tab = all_but_the_knobs(6)
  click_all(tab, ["Hold out your mug", "Wait"])
  expect text_of(tab, ".time-left b") == "23:55"
  click_all(tab, ["Fit the knobs"])
  expect text_of(tab, ".caption") == "You fit the knobs. Robin isn't there to see."
  expect text_of(tab, ".feelings li") == "warmth +1: they made you one back"

  wait(2s)
  expect text_of(tab, ".finale h2") == "FÖRLÅT"
  expect text_of(tab, ".finale blockquote small") == "The first words of the evening, at 00:05"
  expect text_of(tab, ".figures dd") == "11/11 | 0 | 7 | 8"
  expect copy_link(tab) == "/?evening=c9e9ae8f-dishwasher-1-ggggggkbasbaAEIaQahaY"
}

test "the hints at a torn page say what each move is for, and when tea has stopped helping" {
  tab = begin()
  click_all(tab, ["Fit way B", hold])
  expect text_of(tab, ".step small") == "This page got torn. Robin has the rest."
  expect hint_of(tab, "Wait") == "Give Robin your turn"
  expect hint_of(tab, "Make tea") == "15 minutes out of the room"
  expect hint_of(tab, "Point at the tear") == "Robin shares at 6 warmth"

  click_all(tab, ["Make tea", "Point at the tear"])
  expect text_of(tab, ".caption") == "You point at the tear. Robin slides the other half across."
  click_all(tab, ["Make tea"])
  expect text_of(tab, ".meters b") == "8 | 5"
  expect hint_of(tab, "Make tea") == "Robin has had enough tea"
}

test "by the keys alone, Robin is made to admit a mistake, and it's put right" {
  tab = begin()
  press_all(tab, ["b", "h", "b", "h", "b"])
  expect hint_of(tab, "Wait") == "Give Robin room"
  press_all(tab, ["p"])
  expect text_of(tab, ".caption") == "You point at Robin. Robin's hand goes up."
  expect text_of(tab, ".feelings li") == "warmth −2, pride −1: you made them admit it"
  expect text_of(tab, ".meters b") == "3 | 6"

  press_all(tab, ["u", "u"])
  expect tab.count(css(".stage .part")) == 2
  expect tab.count(css(".stage :is(.part-base, .part-right_side)")) == 2
  expect text_of(tab, ".step small") == "You both know how this goes now."
  press_all(tab, ["f"])
  expect text_of(tab, ".time-left b") == "21:25"
  expect text_of(tab, ".caption") == "You fit the left side, way A. Robin holds it steady."
}

test "Robin walks out when accused of your mistake, and comes back to see you own it" {
  tab = begin()
  click_all(tab, ["Wait", hold, "Fit way B", hold, "Fit way B", hold])
  expect hint_of(tab, "Wait") == "Admit nothing"
  click_all(tab, ["Point at Robin"])
  expect text_of(tab, ".caption") == "You point at Robin. Robin walks out."
  expect text_of(tab, ".meters b") == "1 | 6" and hint_of(tab, "Wait") == "Touch nothing"

  click_all(tab, ["Wait", "Wait"])
  expect text_of(tab, ".feelings li") == "warmth +1, pride −1: some fresh air"
  click_all(tab, ["Own up"])
  expect text_of(tab, ".caption") == "You put your hand up. Robin nods."
  expect text_of(tab, ".owner") == "You've owned it." and text_of(tab, ".meters b") == "4 | 3"
}

test "a snag that Robin comes back to as you go to bed changes the ending" {
  tab = begin()
  click_all(tab, ["Make tea", "Fit way A", "Point at A", hold, "Fit way B", "Point at B", hold])
  click_all(tab, ["Fit way B", "Fit way B"])
  expect tab.is_visible("Robin hasn't seen this yet.") and text_of(tab, ".meters b") == "5 | 6"

  click_all(tab, ["Go to bed", "Call it a night"])
  expect text_of(tab, ".caption")
    == "You put down the Allen key and go to bed. Robin isn't there to see. Then Robin comes back, and sees what's wrong with the base."
  expect text_of(tab, ".meters b") == "3 | 6"
  wait(2s)
  expect text_of(tab, ".finale h2") == "VED"
  expect text_of(tab, ".panel:last-child .note") == "Unseen, then found"
  expect copy_link(tab) == "/?evening=4c9337a6-dishwasher-1-glbasbaAEi"
}

test "only the first search under the sofa turns up the ticket stub" {
  tab = begin()
  click_all(tab, ["Fit way B"])
  for (line, meters) in [
    ("warmth +1: an old ticket stub, under the sofa", "4 | 7"),
    ("", "3 | 8"),
  ] {
    click_all(tab, ["Fit way A"])
    expect text_of(tab, ".tally li.at-sofa") == "1 under the sofa"
    press_all(tab, ["s"])
    expect text_of(tab, ".caption") == "You find 1 screw under the sofa."
    expect text_of(tab, ".feelings li") == line and text_of(tab, ".meters b") == meters
  }
}

test "after the job in Aberdeen, waiting thaws Robin enough to help" {
  tab = begin("The job in Aberdeen")
  expect text_of(tab, ".mood-words") == "Below 2 warmth, Robin won't help."
  expect hint_of(tab, "Wait") == "Robin may thaw"
  click_all(tab, ["Wait"])
  expect text_of(tab, ".feelings li") == "warmth +1: you waited"
  expect text_of(tab, ".meters b") == "2 | 8"
  expect text_of(tab, ".forecast") == "Robin is ready to hold it for you."
}
