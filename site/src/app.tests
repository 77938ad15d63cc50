// The screen on which the evening is played, in its first few turns.
import test_tabs { css, wait }
import ./helpers { begin, click_all, text_of }

with test_tabs

test "each part is drawn in the color of whoever fitted it" {
  tab = begin()
  expect tab.count(css(".stage .part")) == 0 and tab.count(css(".ghost-base")) == 1
  click_all(tab, ["Fit way B", "Hold it steady"])
  expect tab.count(css(".stage .part")) == 2
  expect tab.count(css(".stage .part-base.by-you")) == 1
  expect tab.count(css(".stage .part-left_side.by-partner")) == 1
}

test "the stage acts out a turn, and then shows what the partner means to do next" {
  tab = begin()
  expect tab.count(css(".stage .partner .pose-steadying")) == 1
  click_all(tab, ["Fit way B"])
  expect tab.count(css(".stage .you .pose-stooping")) == 1
  wait(2s)
  expect tab.count(css(".stage .partner .pose-fixing")) == 1
  expect tab.count(css(".stage .partner .bubble .plate")) == 1
}

test "the pile of boards shrinks, and the caption gives the reason for a change of mood" {
  tab = begin()
  click_all(tab, ["Fit way B", "Hold it steady"])
  expect tab.count(css(".plank")) == 9
  expect tab.texts(css(".feelings li")) == ["warmth +1: you took the weight"]
}

test "the diagram is drawn the printed way round, turned, and described to match" {
  tab = begin()
  expect tab.attribute(css(".detail"), "transform") == "translate(232 90) rotate(40) scale(1.15)"
  expect tab.attribute(css(".detail .holes"), "transform") == "scale(-1 1)"
  expect tab.attribute(css(".way:first-child .holes"), "transform") == "scale(1 1)"
  expect tab.attribute(css(".way:last-child .holes"), "transform") == "scale(-1 1)"
  expect tab.attribute(css(".diagram"), "aria-label")
    == "The base takes 4 screws and one person. Its notch points to 1 o'clock, and its large hole is at 4 o'clock."

  click_all(tab, ["Fit way B"])
  expect tab.attribute(css(".detail .holes"), "transform") == "scale(1 1)"
  expect tab.count(css(".diagram .figure")) == 2
}

test "a torn page shows no holes until Robin shares the other half" {
  tab = begin()
  click_all(tab, ["Fit way B", "Hold it steady", "Point at the tear"])
  expect text_of(tab, ".caption") == "You point at the tear. Robin's head shakes, very slightly."
  expect tab.count(css(".detail .holes")) == 0
  click_all(tab, ["Make tea", "Point at the tear"])
  expect tab.count(css(".detail .holes")) == 1
  expect not tab.is_visible("Point at the tear")
}

test "after tea, pointing at the diagram changes Robin's mind" {
  tab = begin()
  click_all(tab, ["Make tea", "Fit way B", "Point at A", "Hold it steady"])
  expect text_of(tab, ".caption")
    == "You hold it steady. Robin fits the left side, way A. That's the way you pointed."
}

test "the meters and the forecast follow Robin's mood" {
  tab = begin()
  expect (tab.count(css(".warmth .lit")), tab.count(css(".pride .lit"))) == (4, 6)
  expect text_of(tab, ".mood-words") == "Robin won't give way until warmth is above pride."
  click_all(tab, ["Make tea", "Fit way B"])
  expect (tab.count(css(".warmth .lit")), tab.count(css(".pride .lit"))) == (6, 5)
  expect text_of(tab, ".meters b") == "6 | 5"
  expect text_of(tab, ".mood-words") == "Warmth is above pride, so Robin can give way."
  expect text_of(tab, ".forecast") == "Robin is about to fit the left side, way B."
}

test "the tally shows all 43 screws, wherever they've got to" {
  tab = begin()
  expect text_of(tab, ".tally li") == "43 in the dish"
  click_all(tab, ["Fit way B", "Fit way A", "Hold it steady", "Fit way B", "Hold it steady"])
  click_all(tab, ["Fit way B", "Make tea"])
  expect text_of(tab, ".tally li")
    == "14 in the wardrobe | 26 in the dish | 1 under the sofa | 2 in Robin's pocket"
  expect tab.count(css(".tally .screw")) == 43
  expect tab.count(css(".tally .at-their_pocket .screw")) == 2
  expect tab.count(css(".lost-screw")) == 1

  click_all(tab, ["Look under the sofa"])
  expect text_of(tab, ".tally li") == "14 in the wardrobe | 27 in the dish | 2 in Robin's pocket"
}

test "the manual draws each turn as it was, and doesn't give a mistake away" {
  tab = begin()
  expect tab.is_visible("Each move that you make is drawn here.")
  click_all(tab, ["Fit way A", "Hold it steady", "Make tea", "Hold out your mug", "Wait"])
  expect text_of(tab, ".panel time") == "20:10 | 20:25 | 20:40 | 20:45 | 20:50"
  expect [1, 2, 3].map(n => tab.count(css(".panel:nth-child({n}) .part"))) == [1, 2, 2]
  expect tab.count(css(".panel:nth-child(3) .you.out")) == 1
  expect tab.count(css(".panel:nth-child(5) .partner.out")) == 1
  expect text_of(tab, ".note") == "Unseen"

  click_all(tab, ["Captions"])
  expect text_of(tab, ".panel:first-child p") == "You fit the base, way A. Robin holds it steady."
}

test "a double click is one move" {
  tab = begin()
  tab.double_click("Make tea")
  expect tab.count(css(".panel")) == 1
}

test "the keys make the same moves as the buttons" {
  tab = begin()
  for key in ["t", "a", "shift+a", "h", "w"] {
    tab.press(key)
    wait(1s)
  }

  click_all(tab, ["Captions"])
  expect tab.texts(css(".panel p")) == [
    "You go and make tea.",
    "You fit the base, way A. Robin holds it steady.",
    "You point at the diagram, way A. Robin looks for a long time, and turns it round.",
    "You hold it steady. Robin fits the left side, way A. That's the way you pointed.",
  ]
}

test "the help lists this turn's keys, which do nothing while it's open" {
  tab = begin()
  click_all(tab, ["Help"])
  expect text_of(tab, "dl.shortcuts dt")
    == "Fit way A | Fit way B | Point at A | Point at B | Wait | Make tea"
  tab.press("t")
  click_all(tab, ["Back to it"])
  expect tab.count(css(".panel")) == 0
}

test "the booklet says whose turn it is" {
  tab = begin()
  expect text_of(tab, ".step small") == "Turn the diagram in your head. Is it A or B?"
  click_all(tab, ["Fit way B"])
  expect text_of(tab, ".step small") == "It's Robin's turn. Has Robin read it right?"
}

test "no run of clicks and reloads breaks the page" {
  set_time_limit(120s)
  tab = begin()
  tab.run_random_steps(150)
}
