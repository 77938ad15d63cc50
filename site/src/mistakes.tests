// What happens on the page when a mistake comes to light.
import test_tabs { BrowserTab, css }
import ./app
import ./helpers {
  begin, click_all, hint_of, left_side_snag, phone_call_with_wrong_base, tape_on_suspicion, text_of,
}

with test_tabs

// Corrects both of Robin's misreadings, and stops with the back next and Robin on the phone.
fn reach_phone_call(base: Str) -> BrowserTab {
  tab = begin()
  click_all(tab, ["Make tea", "Make tea", base, "Point at A", "Hold it steady", "Fit way B"])
  click_all(tab, ["Point at B", "Hold it steady", "Fit way B"])
  tab
}

test "a snag shows the culprit, what Robin remembers and what has to come off" {
  tab = left_side_snag()
  expect tab.count(css(".stage .culprit.part-left_side")) == 1
  expect text_of(tab, ".verdict")
    == "Robin remembers fitting it in picture 2, and privately takes the blame."
  expect tab.attribute(css(".evidence .drawing"), "aria-label")
    == "You hold it steady. Robin fits the left side, way B."
  expect text_of(tab, ".undoing li") == "Robin's shelf | Robin's left side"
  expect not tab.is_visible("Fit way A") and not tab.is_visible("Take off the left side")
}

test "the button that takes a part off says whose work it was" {
  tab = left_side_snag()
  expect hint_of(tab, "Take off the shelf") == "Undo Robin's work"
}

test "given room, Robin owns up, and the two of you take it apart and put it right" {
  tab = left_side_snag()
  click_all(tab, ["Wait", "Wait"])
  expect text_of(tab, ".forecast") == "Robin is ready to own up, if you wait."
  click_all(tab, ["Wait"])
  expect text_of(tab, ".owner") == "Robin has owned it."
  expect not tab.is_visible("Own up")
  click_all(tab, ["Take off the shelf", "Hold it steady"])
  expect tab.count(css(".stage .part")) == 2
  expect tab.is_visible("Fit the left side") and not tab.is_visible("Fit way B")
}

test "working around it tapes the part, leans the wardrobe and fills your pocket" {
  tab = left_side_snag()
  expect tab.attribute(css(".stage .furniture"), "transform") == "skewX(0)"
  click_all(tab, ["Work around it"])
  expect tab.count(css(".stage .tape")) == 1
  expect tab.attribute(css(".stage .furniture"), "transform") == "skewX(-2)"
  expect text_of(tab, ".tally li") == "14 in the wardrobe | 27 in the dish | 2 in your pocket"
}

test "your mistake goes unjudged until Robin comes back and sees it" {
  tab = reach_phone_call("Fit way A")
  click_all(tab, ["Fit way B"])
  expect text_of(tab, ".verdict") == "Robin hasn't seen this yet."
  expect not tab.is_visible("Own up")
  click_all(tab, ["Wait"])
  expect text_of(tab, ".verdict") == "Robin blames you, having seen you fit it in picture 3."
  expect text_of(tab, ".undoing li")
    == "your top | Robin's shelf | your right side | Robin's left side | your base"
  click_all(tab, ["Own up"])
  expect text_of(tab, ".feelings li") == "warmth +2, pride −2: you owned up"
}

test "Robin blames the booklet for a part that went on during the phone call" {
  tab = reach_phone_call("Fit way B")
  click_all(tab, [
    "Fit way A", "Fit way A", "Hold it steady", "Fit the left door", "Hold it steady",
  ])
  expect text_of(tab, ".verdict") == "Robin didn't see it go on, and blames the booklet."
  expect text_of(tab, ".forecast") == "Robin is about to take off the left door."
}

test "only a part that nothing holds in can be taken off, and leaving it costs no time" {
  tab = reach_phone_call("Fit way B")
  click_all(tab, ["Take something off"])
  expect tab.texts(css("dialog small")) == [
    "Free, but it takes two", "Free", "Held in by the top and the shelf",
    "Held in by the top and the shelf", "Held in by the top and 3 other parts",
  ]
  expect tab.count(css("dialog li button")) == 2
  tab.press("escape")
  expect tab.count(css("dialog")) == 0 and tab.count(css(".panel")) == 9

  click_all(tab, ["Take something off", "Remove the top"])
  expect text_of(tab, ".caption") == "You can't lift the top alone. Robin isn't there to see."
  expect tab.count(css(".stage .part-top")) == 1
}

test "at a snag, any free part can be taken off, and not just the next in its list" {
  tab = phone_call_with_wrong_base()
  tape_on_suspicion(tab, "shelf")
  click_all(tab, ["Fit way B", "Hold out your mug"])
  expect tab.is_visible("Take off the top") and tab.is_visible("Take something off")

  click_all(tab, ["Take something off"])
  expect text_of(tab, "dialog b")
    == "The top | The shelf | The right side | The left side | The base"
  expect tab.texts(css("dialog small")) == [
    "Free, but it takes two", "Free", "Held in by the top and the shelf",
    "Held in by the top and the shelf", "Held in by the top and 3 other parts",
  ]

  click_all(tab, ["Remove the shelf"])
  expect text_of(tab, ".time-left b") == "21:45" and tab.count(css(".secrets")) == 0
  expect text_of(tab, ".undoing li") == "your top | your right side | Robin's left side | your base"
  expect text_of(tab, ".tally li") == "16 in the wardrobe | 26 in the dish | 1 under the sofa"

  click_all(tab, ["Wait"])
  expect text_of(tab, ".feelings li") == "warmth +1: they made you one back"
  expect text_of(tab, ".meters b") == "5 | 5"
}

test "Robin takes the blame for a shelf that you turned round during the phone call" {
  tab = begin()
  click_all(tab, ["Make tea", "Fit way B", "Point at A", "Hold it steady", "Fit way B"])
  click_all(tab, ["Make tea", "Fit way B", "Take something off", "Remove the shelf", "Fit way A"])
  click_all(tab, ["Hold it steady", "Fit way A", "Hold it steady"])
  expect text_of(tab, ".verdict")
    == "Robin remembers fitting it in picture 6, and privately takes the blame."
  expect text_of(tab, ".undoing li") == "Robin's back | your shelf"
}

test "Robin isn't said to feel that work was undone when it wouldn't come off" {
  tab = begin()
  click_all(tab, ["Fit way B", "Hold it steady", "Take something off", "Remove the left side"])
  expect text_of(tab, ".caption") == "You can't lift the left side alone. Robin's arms stay folded."
  expect text_of(tab, ".feelings li") == "warmth −1, pride +1: you doubted their work"
}

test "a shelf that Robin fitted your way isn't called your work as it comes off" {
  tab = begin()
  click_all(tab, ["Fit way B", "Hold it steady", "Make tea", "Fit way B", "Point at B"])
  click_all(tab, ["Hold it steady", "Fit way B", "Wait", "Wait"])
  expect text_of(tab, ".undoing li") == "Robin's shelf | Robin's left side"
  click_all(tab, ["Hold it steady"])
  expect text_of(tab, ".feelings li") == "pride −1: good work undone, for their mistake"
}
