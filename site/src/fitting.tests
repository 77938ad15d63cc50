// Every screen fits the window, from 320 px up.
import test_tabs { BoundingBox, BrowserTab, css, open_tab }
import ./app
import ./helpers { click_all, text_of }

with test_tabs

// Whether these are all in view, with at least this much space between any two on a line.
fn are_apart(tab: BrowserTab, selector: Str, width: Int, space: F64) -> Bool {
  boxes = tab.bounding_boxes(css(selector))
  boxes.all(
    box => box.x >= 0.0
      and box.x + box.width <= F64(width)
      and boxes.count(other => other.overlaps(BoundingBox { ..box, width: box.width + space })) == 1
  )
}

test "at 320 px nothing scrolls sideways, and a warmth of 10 keeps clear of “Pride”" {
  set_time_limit(120s)
  tab = open_tab("/")
  tab.resize(320, 640)
  tab.type("Booklet no.", "1")
  click_all(tab, ["Open the box"])
  expect not tab.overflows_horizontally(css("html"))

  click_all(tab, ["Make tea", "Make tea"])
  for _ in 0..4 { click_all(tab, ["Wait", "Hold it steady"]) }
  click_all(tab, ["Hold out your mug", "Wait", "Wait"])
  expect not tab.overflows_horizontally(css("html"))
  expect text_of(tab, ".meters :is(.name, b)") == "Warmth | 10 | Pride | 3"
  expect are_apart(tab, ".meters :is(.name, b)", 320, 8.0)
}
