// Playing with the Tab key, and no mouse.
import test_tabs { BrowserTab, css, open_tab, wait }
import ./app
import ./helpers { begin, click_all, resume }

with test_tabs

fn is_focus_under_the_room(tab: BrowserTab) -> Bool {
  tab.bounding_box(css(":focus")).overlaps(tab.bounding_box(css(".floor > .scene")))
}

test "in a narrow window, tabbing back from the manual brings the last move into sight" {
  tab = begin()
  tab.resize(800, 640)
  click_all(tab, ["Fit way B", "Hold it steady", "Fit way B"])
  tab.press_in("Captions", "shift+tab")
  wait(1s)
  expect tab.is_focused("Take something off")
  expect not is_focus_under_the_room(tab)
}

fn expect_each_control_in_view(tab: BrowserTab, height: Int) {
  tab.focus("Captions")
  for (key, last) in [("shift+tab", "Help"), ("tab", "Captions")] {
    while not tab.is_focused(last) {
      tab.press(key)
      wait(1s)
      box = tab.bounding_box(css(":focus"))
      expect box.y > -1.0 and box.y + box.height < F64(height) + 1.0
      expect not is_focus_under_the_room(tab)
    }
  }
}

// The room is tallest with a long caption, several feelings and a long forecast. These evenings
// stop at the booklet, at a snag, just after Robin has taped a part over tea, at a warning about
// two secrets, and as Robin finds both.
test "each control is in full view when it gets the focus, in any window" {
  set_time_limit(240s)
  tab = open_tab("/")
  for (width, height) in [(320, 600), (390, 844), (900, 600), (1280, 800)] {
    tab.resize(width, height)
    for script in [
      "dishwasher-1-kas", "dishwasher-1-kasaAa", "christmas-1-alatgAag",
      "christmas-6493-kgagaahrvhawb", "christmas-6493-kgagaahrvhawba",
    ] {
      resume(tab, script)
      expect_each_control_in_view(tab, height)
    }
  }
}

// This has the longest caption of any one turn, with two feelings and a long forecast.
test "each control is in full view after Robin comes back with the tea to a new snag" {
  set_time_limit(120s)
  tab = open_tab("/")
  tab.resize(320, 600)
  resume(tab, "dishwasher-2893-gkogawBhEI")
  expect tab.is_visible(css(".caption", showing: "Then Robin comes back"))
  expect_each_control_in_view(tab, 600)
}

// The first run has a warning of three secrets, and then seven lines, which is the most that turned
// up in 600,000 evenings. The second has three lines, and leaves no secret on show.
test "each control is in full view before and after the longest runs of holding" {
  set_time_limit(240s)
  tab = open_tab("/")
  for (width, height) in [(320, 600), (320, 740)] {
    tab.resize(width, height)
    for (script, lines) in [
      ("dishwasher-3415-laatstaaagajAaDzhvaEaaf", 7),
      ("christmas-7718-abaapcobomalpgasahzrBDE", 3),
    ] {
      resume(tab, script)
      expect_each_control_in_view(tab, height)
      click_all(tab, ["Keep holding"])
      expect tab.count(css(".feelings li")) == lines
      expect_each_control_in_view(tab, height)
    }
  }
}

// These are the tallest that turned up in 15,000 turns, and in the evenings above.
test "the words under the room fit in the space that floor.css keeps for them" {
  set_time_limit(120s)
  tab = open_tab("/")
  tab.resize(320, 740)
  for (script, is_held, wordiness, rems) in [
    ("christmas-74-gaghpppshxBBcBBbaearzBaaywyaEaaM", false, "usual", 16.0),
    ("christmas-6493-kgagaahrvhawba", false, "long", 21.0),
    ("dishwasher-3415-laatstaaagajAaDzhvaEaaf", true, "longest", 26.0),
  ] {
    resume(tab, script)
    if is_held { click_all(tab, ["Keep holding"]) }
    scene = tab.bounding_box(css(".floor > .words-{wordiness}"))
    expect scene.height - tab.bounding_box(css(".stage")).height <= rems * 16.0
  }
}

test "Tab picks out a part that's held in, as hovering does" {
  tab = begin()
  click_all(tab, ["Fit way B", "Hold it steady", "Take something off"])
  tab.press_in("Remove the left side", "tab")
  expect tab.count(css("dialog .highlight.part-base")) == 1
}

fn shaded_part(tab: BrowserTab) -> Text {
  tab.attribute(css("dialog .highlight"), "class") else panic("a part has a class")
}

test "whatever has been built, Tab shades the same parts as the mouse, in the same order" {
  // The evening stops after each part that goes on, up to the last door.
  moves = "ggkbasbaAEIaQa"
  tab = open_tab("/")
  for end in [3, 5, 6, 8, 9, 10, 11, 12, 13, 14] {
    resume(tab, "dishwasher-1-{moves[..end]}")
    click_all(tab, ["Take something off"])
    rows = tab.count(css("dialog li"))
    var tabbed = List<Text>(), hovered = List<Text>()
    for _ in 0..rows {
      tabbed.push(shaded_part(tab))
      tab.press("tab")
    }

    for row in 1..=rows {
      tab.hover(css("dialog li:nth-child({row})"))
      hovered.push(shaded_part(tab))
    }

    expect tabbed == hovered and Set.of(hovered).size == rows
    click_all(tab, ["Leave it"])
  }
}
