// Every screen fits the window, from 320 px up.
import test_tabs { BoundingBox, BrowserTab, css, open_tab, wait }
import ./app
import ./helpers { click_all, open_the_box, resume, text_of }
import ./rules/evening { Evening }
import ./rules/generators { first_with_each, random_positions }
import ./rules/holding { part_to_free }
import ./rules/samples { one_for_each_ending }

with test_tabs

// Whether these are all in view, with at least this much space between any two on a line.
fn are_apart(tab: BrowserTab, selector: Str, width: Int, space: F64) -> Bool {
  boxes = tab.bounding_boxes(css(selector))
  boxes.all(
    box => box.x >= 0.0
      and box.x + box.width <= F64(width)
      and boxes.count(other => other.overlaps(BoundingBox { ..box, width: box.width + space })) == 1
  )
}

test "at 320 px nothing scrolls sideways, and a warmth of 10 keeps clear of “Pride”" {
  set_time_limit(120s)
  tab = open_tab("/")
  tab.resize(320, 640)
  open_the_box(tab)
  expect not tab.overflows_horizontally(css("html"))

  click_all(tab, ["Make tea", "Make tea"])
  for _ in 0..4 { click_all(tab, ["Wait", "Hold it steady"]) }
  click_all(tab, ["Hold out your mug", "Wait", "Wait"])
  expect not tab.overflows_horizontally(css("html"))
  expect text_of(tab, ".meters :is(.name, b)") == "Warmth | 10 | Pride | 3"
  expect are_apart(tab, ".meters :is(.name, b)", 320, 8.0)
}

// The first is what a scroll bar leaves of 320. The others are phones, and each side of the widths
// at which the layout changes.
const widths = [305, 320, 360, 390, 640, 641, 900, 901, 1280]

// Nothing is wider than what holds it, no dialog leaves the window, and figures keep their
// distance.
fn expect_it_fits(tab: BrowserTab) {
  for width in widths {
    tab.resize(width, 700)
    expect not tab.overflows_horizontally(css("html, body :not(svg, svg *)"))
    for (selector, space) in [
      ("dialog", 0.0),
      (".meters :is(.name, b)", 8.0),
      (".figures dd", 16.0),
    ] {
      if tab.count(css(selector)) > 0 { expect are_apart(tab, selector, width, space) }
    }
  }
}

// Which of the eleven things that the page can show in play are on show now.
fn sights(evening: Evening) -> List<Int> {
  next = evening.wardrobe.next_part() else panic("the evening isn't over")
  (mood, snag) = (evening.situation.mood, evening.situation.snag)
  are_shown = [
    snag is none and evening.is_in_doubt(next),
    snag is none and evening.is_torn(next),
    snag is none and next == :right_door,
    snag is none and evening.wardrobe.in_dish < next.screws,
    snag?.is_noticed == false,
    snag?.is_noticed == true and evening.blame(snag?.culprit else next) is :themselves(_),
    part_to_free(evening) is not none,
    evening.allows(:show(:right_side)),
    not evening.suspects().is_empty(),
    mood.warmth == 10,
    mood.pride == 10,
  ]

  List.filled_by(are_shown.size, at => at).filter(at => are_shown[at])
}

test "whatever is on show during an evening fits any window" {
  set_time_limit(240s)
  positions = first_with_each(random_positions(100), position => sights(position.evening))
  expect Set.of(positions.flat_map(position => sights(position.evening))).size == 11

  tab = open_tab("/")
  for position in positions {
    resume(tab, position.script.text())
    expect_it_fits(tab)
  }
}

test "each dialog fits any window" {
  set_time_limit(120s)
  tab = open_tab("/")
  resume(tab, "dishwasher-1-aaoaxa")
  for label in ["Help", "Go to bed", "Take something off", "Tape something"] {
    click_all(tab, [label])
    expect tab.count(css("dialog")) == 1
    expect_it_fits(tab)
    tab.press("escape")
    wait(1s)
  }
}

test "each finale fits any window, and so does the cover as the range fills" {
  set_time_limit(240s)
  tab = open_tab("/")
  for script in one_for_each_ending {
    expect_it_fits(tab)
    resume(tab, script)
    expect_it_fits(tab)
    click_all(tab, ["Another evening"])
  }

  expect text_of(tab, ".range h2 small") == "9 of 9 built"
  expect_it_fits(tab)
}

test "a refused save and a refused link fit any window" {
  set_time_limit(120s)
  tab = open_tab("/")
  resume(tab, "nonsense")
  expect tab.is_visible(css(".refusal"))
  expect_it_fits(tab)
  tab.visit("/?evening=nonsense")
  expect_it_fits(tab)
}
