// The details of the pictures that a player goes by. Captions are off by default, so the pictures
// have to say what each of the two is doing.
import test_tabs { BrowserTab, css, open_tab, wait }
import ./app
import ./helpers { begin, call_it_a_night, christmas_snag, click_all, resume, text_of }

with test_tabs

// Whether the figure in this place has that pose, with that sign over it.
fn is_drawn(tab: BrowserTab, place: Str, pose: Str, sign: Str) -> Bool {
  tab.count(css("{place} .pose-{pose}")) == 1 and tab.count(css("{place} .sign-{sign}")) == 1
}

fn icon_in(tab: BrowserTab, place: Str) -> Text {
  tab.attribute(css("{place} svg path"), "d") else panic("an icon is a path")
}

test "waiting is drawn as waiting, and holding as holding, in the room and in the manual" {
  tab = begin("The job in Aberdeen")
  click_all(tab, ["Wait"])
  expect is_drawn(tab, ".stage .you", "waiting", "hourglass")
  wait(2s)
  expect is_drawn(tab, ".stage .you", "waiting", "hourglass")
  click_all(tab, ["Wait", "Hold it steady"])
  expect is_drawn(tab, ".stage .you", "steadying", "hand")

  expect is_drawn(tab, ".panel:nth-child(1) .you", "waiting", "hourglass")
  expect is_drawn(tab, ".panel:nth-child(2) .you", "waiting", "hourglass")
  expect is_drawn(tab, ".panel:nth-child(3) .you", "steadying", "hand")
  expect tab.count(css(".panel:nth-child(3) .partner .pose-stooping")) == 1
}

test "the buttons for waiting and for holding each have the sign that their picture has" {
  tab = begin()
  for_waiting = icon_in(tab, ".gesture:first-child >")
  click_all(tab, ["Wait"])
  for_holding = icon_in(tab, ".gesture:first-child >")
  click_all(tab, ["Hold it steady"])
  expect for_waiting != for_holding
  expect icon_in(tab, ".panel:nth-child(1) .you .sign") == for_waiting
  expect icon_in(tab, ".panel:nth-child(2) .you .sign") == for_holding
}

// The couple stand closer together as they warm up, but someone who waits still keeps clear.
test "however warm the evening is, you wait well back from the wardrobe, and inside the picture" {
  tab = open_tab("/")
  for (script, warmth) in [("moving-1-ka", "2"), ("dishwasher-1-gghaahaakaa", "10")] {
    resume(tab, script)
    expect text_of(tab, ".warmth b") == warmth and text_of(tab, ".caption").starts_with("You wait.")

    picture = tab.bounding_box(css(".panel:last-child > .drawing"))
    you = tab.bounding_box(css(".panel:last-child .you"))
    base = tab.bounding_box(css(".panel:last-child .part-base"))
    expect you.x >= picture.x
    expect base.x - (you.x + you.width) > you.width / 2.0
  }
}

test "the manual keeps the wardrobe's size when someone is out, and has them in the picture" {
  tab = open_tab("/")

  // You make tea, Robin makes one back, the phone rings, and Robin walks out.
  for script in ["dishwasher-1-gaapawahaa", "dishwasher-1-aaoaxaaa", "dishwasher-1-aapawaeaa"] {
    resume(tab, script)
    widths = tab.bounding_boxes(css(".panel .part-base")).map(box => box.width.to_fixed(0))
    expect Set.of(widths).size == 1 and tab.count(css(".panel .out")) >= 2

    for n in 1..=tab.count(css(".panel")) {
      if tab.count(css(".panel:nth-child({n}) .out")) == 0 { continue }
      picture = tab.bounding_box(css(".panel:nth-child({n}) > .drawing"))
      out = tab.bounding_box(css(".panel:nth-child({n}) .out"))
      expect out.x >= picture.x and out.x + out.width <= picture.x + picture.width
      expect out.y >= picture.y
        and out.overlaps(tab.bounding_box(css(".panel:nth-child({n}) .door")))
    }
  }
}

// You stand on the left, and Robin on the right.
fn faces_right(tab: BrowserTab, place: Str) -> Bool {
  tab.attribute(css("{place} > g:first-child"), "transform") == "scale(1 1)"
}

test "when you admit nothing, you're drawn waiting and Robin glaring at you" {
  tab = begin()
  click_all(tab, ["Wait", "Hold it steady", "Fit way B", "Hold it steady", "Fit way B"])
  click_all(tab, ["Hold it steady", "Wait"])
  expect is_drawn(tab, ".panel:nth-child(7) .you", "waiting", "hourglass")
  expect is_drawn(tab, ".panel:nth-child(7) .partner", "akimbo", "finger")
  expect not faces_right(tab, ".panel:nth-child(7) .partner")
}

test "when Robin is too proud to own up, Robin is drawn turned away and whistling" {
  tab = christmas_snag()
  click_all(tab, ["Wait"])
  expect is_drawn(tab, ".panel:nth-child(6) .partner", "innocent", "whistle")
  expect faces_right(tab, ".panel:nth-child(6) .partner")
}

test "when you accuse Robin, you're drawn pointing at Robin" {
  tab = christmas_snag()
  click_all(tab, ["Point at Robin"])
  expect is_drawn(tab, ".panel:nth-child(6) .you", "pointing", "finger")
  expect faces_right(tab, ".panel:nth-child(6) .you")
}

test "Robin's bubble shows Robin's reading, and not the printed one" {
  tab = begin()
  click_all(tab, ["Fit way B"])
  wait(2s)
  expect text_of(tab, ".stage .partner .letter") == "B"
  expect tab.attribute(css(".stage .partner .holes"), "transform") == "scale(-1 1)"
  expect tab.attribute(css(".detail .holes"), "transform") == "scale(1 1)"
}

test "the clock on the wall keeps the evening's time" {
  tab = begin()
  click_all(tab, ["Fit way B", "Hold it steady", "Make tea"])
  expect tab.attribute(css(".minute-hand"), "style")?.contains("240deg") == true
  expect tab.attribute(css(".hour-hand"), "style")?.contains("260deg") == true
}

test "the diagram counts the screws, and the booklet says when the dish is short of them" {
  tab = begin()
  expect text_of(tab, ".diagram .count") == "4×"

  // The tug of war over the left side loses a screw, which isn't missed until the knobs.
  click_all(tab, ["Fit way B", "Fit way A", "Hold it steady", "Fit way B", "Hold it steady"])
  click_all(tab, ["Fit way B", "Work around it", "Fit way B", "Fit way B", "Fit way A"])
  click_all(tab, ["Hold it steady", "Work around it", "Hold it steady", "Fit the left door"])
  expect tab.count(css(".shortfall")) == 0
  click_all(tab, ["Hold it steady"])
  expect text_of(tab, ".diagram .count") == "3×"
  expect text_of(tab, ".shortfall") == "The dish is 1 screw short."
  expect tab.is_disabled("Fit the knobs")

  click_all(tab, ["Wait"])
  expect text_of(tab, ".caption") == "You wait. Robin finds 1 screw under the sofa."
  expect not tab.is_disabled("Fit the knobs")
}

test "the portrait shows a couple who have made up, and both of their teas are counted" {
  tab = begin()
  click_all(tab, ["Make tea", "Hold out your mug", "Wait", "Wait", "Make tea"])
  expect tab.count(css(".clutter .mug")) == 3
  call_it_a_night(tab)
  expect text_of(tab, ".figures dd") == "0/11 | 0 | 3 | 8"
  expect tab.count(css(".portrait .heart")) == 1 and tab.count(css(".portrait .pose-hugging")) == 2
}
