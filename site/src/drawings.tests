// Reads back the details of the drawings that a player goes by.
import test_tabs { css, wait }
import ./app
import ./helpers { begin, call_it_a_night, click_all, hint_of, left_side_snag, text_of }

with test_tabs

test "Robin's bubble shows Robin's reading, and not the printed one" {
  tab = begin()
  click_all(tab, ["Fit way B"])
  wait(2s)
  expect text_of(tab, ".stage .partner .letter") == "B"
  expect tab.attribute(css(".stage .partner .holes"), "transform") == "scale(-1 1)"
  expect tab.attribute(css(".detail .holes"), "transform") == "scale(1 1)"
}

test "the clock on the wall keeps the evening's time" {
  tab = begin()
  click_all(tab, ["Fit way B", "Hold it steady", "Make tea"])
  expect tab.attribute(css(".minute-hand"), "style")?.contains("240deg") == true
  expect tab.attribute(css(".hour-hand"), "style")?.contains("260deg") == true
}

test "the diagram counts the screws, and the booklet says when the dish is short of them" {
  tab = begin()
  expect text_of(tab, ".diagram .count") == "4×"

  // The tug of war over the left side loses a screw, which isn't missed until the knobs.
  click_all(tab, ["Fit way B", "Fit way A", "Hold it steady", "Fit way B", "Hold it steady"])
  click_all(tab, ["Fit way B", "Work around it", "Fit way B", "Fit way B", "Fit way A"])
  click_all(tab, ["Hold it steady", "Work around it", "Hold it steady", "Fit the left door"])
  expect tab.count(css(".shortfall")) == 0
  click_all(tab, ["Hold it steady"])
  expect text_of(tab, ".diagram .count") == "3×"
  expect text_of(tab, ".shortfall") == "The dish is 1 screw short."
  expect tab.is_disabled("Fit the knobs")

  click_all(tab, ["Wait"])
  expect text_of(tab, ".caption") == "You wait. Robin finds 1 screw under the sofa."
  expect not tab.is_disabled("Fit the knobs")
}

test "the button that takes a part off says whose work it was" {
  tab = left_side_snag()
  expect hint_of(tab, "Take off the shelf") == "Undo Robin's work"
}

test "the portrait shows a couple who have made up, and both of their teas are counted" {
  tab = begin()
  click_all(tab, ["Make tea", "Hold out your mug", "Wait", "Wait", "Make tea"])
  expect tab.count(css(".clutter .mug")) == 3
  call_it_a_night(tab)
  expect text_of(tab, ".figures dd") == "0/11 | 0 | 3 | 8"
  expect tab.count(css(".portrait .heart")) == 1 and tab.count(css(".portrait .pose-hugging")) == 2
}
