// How the manual is laid out, on paper and on screen.
import test_tabs { BoundingBox, BrowserTab, css, open_tab }
import ./app
import ./helpers { text_of }

with test_tabs

// The width of an A4 sheet, inside its margins.
const a4_width = 718

fn is_inside(inner: BoundingBox, outer: BoundingBox) -> Bool {
  outer.x <= inner.x
    and inner.x + inner.width <= outer.x + outer.width
    and outer.y <= inner.y
    and inner.y + inner.height <= outer.y + outer.height
}

// The pictures are all one width, and each frame holds all that belongs to it, whole and apart.
fn expect_a_tidy_manual(tab: BrowserTab) {
  pictures = tab.bounding_boxes(css(".panel > .drawing"))
  expect pictures.filter(picture => (picture.width - pictures[0].width).abs() > 0.1) == []

  for at, frame in tab.bounding_boxes(css(".panel")) {
    contents =
      tab.bounding_boxes(css(".panel:nth-child({at + 1}) :is(.count, .note, time, .drawing)"))
    for i, box in contents {
      expect is_inside(box, frame) and not contents[..i].any(other => other.overlaps(box))
    }
  }

  expect not tab.overflows_horizontally(css("html, .panel, .panel :is(.count, .note, time)"))
}

fn expect_three_to_a_row(tab: BrowserTab) {
  frames = tab.bounding_boxes(css(".panel"))
  for at in 1..frames.size { expect (frames[at].y == frames[at - 1].y) == (at % 3 != 0) }
}

const two_labels = "073db12e-dishwasher-1-glbasaAaEhnFi"

test "a manual prints at one width, three to a row, even if a picture has two labels" {
  set_time_limit(120s)
  for (evening, pictures) in [(two_labels, 13), ("dishwasher-1-aaoaxaaFi", 9)] {
    tab = open_tab("/?evening={evening}")
    tab.resize(a4_width, 1000)
    tab.set_printing(true)
    expect tab.count(css(".panel")) == pictures
    expect_a_tidy_manual(tab)
    expect_three_to_a_row(tab)
  }
}

test "on screen, a picture's two labels and its time stay inside its frame" {
  set_time_limit(120s)
  tab = open_tab("/?evening={two_labels}")
  for width in [1280, 1920, 320] {
    tab.resize(width, 900)
    expect text_of(tab, ".panel:nth-child(12) .note") == "Wrong way | Unseen, then found"
    expect text_of(tab, ".panel:nth-child(12) time") == "21:55"
    expect_a_tidy_manual(tab)
  }
}
