// How the manual is laid out, on paper and on screen.
import test_tabs { BoundingBox, BrowserTab, css, open_tab }
import ./app
import ./helpers { text_of }
import ./rules/generators { first_with_each, random_evenings }
import ./rules/played { Played }

with test_tabs

// The widths of two sheets of paper, inside their margins.
const a4_width = 718
const a5_width = 484

fn is_inside(inner: BoundingBox, outer: BoundingBox) -> Bool {
  outer.x <= inner.x
    and inner.x + inner.width <= outer.x + outer.width
    and outer.y <= inner.y
    and inner.y + inner.height <= outer.y + outer.height
}

// The pictures are all one width, and each frame holds all that belongs to it, whole and apart.
fn expect_a_tidy_manual(tab: BrowserTab) {
  pictures = tab.bounding_boxes(css(".panel > .drawing"))
  expect pictures.filter(picture => (picture.width - pictures[0].width).abs() > 0.1) == []

  // These come in the page's order, so each frame is followed by what's in it.
  frames = tab.bounding_boxes(css(".panel"))
  var frame = frames[0], contents = List<BoundingBox>()
  for box in tab.bounding_boxes(css(".panel, .panel :is(.count, .note, time, .drawing)")) {
    if frames.has(box) {
      frame = box
      contents.clear()
    } else {
      expect is_inside(box, frame) and not contents.any(other => other.overlaps(box))
      contents.push(box)
    }
  }

  expect not tab.overflows_horizontally(css("html, .panel, .panel :is(.count, .note, time)"))
}

fn expect_three_to_a_row(tab: BrowserTab) {
  frames = tab.bounding_boxes(css(".panel"))
  for at in 1..frames.size { expect (frames[at].y == frames[at - 1].y) == (at % 3 != 0) }
}

const two_labels = "073db12e-dishwasher-1-glbasaAaEhnFi"

test "a manual prints at one width, three to a row, even if a picture has two labels" {
  set_time_limit(120s)
  for (evening, pictures) in [(two_labels, 13), ("dishwasher-1-aaoaxaaFi", 9)] {
    tab = open_tab("/?evening={evening}")
    tab.resize(a4_width, 1000)
    tab.set_printing(true)
    expect tab.count(css(".panel")) == pictures
    expect_a_tidy_manual(tab)
    expect_three_to_a_row(tab)
  }
}

test "on screen, a picture's two labels and its time stay inside its frame" {
  set_time_limit(120s)
  tab = open_tab("/?evening={two_labels}")
  for width in [1280, 1920, 320] {
    tab.resize(width, 900)
    expect text_of(tab, ".panel:nth-child(12) .note") == "Wrong way | Unseen, then found"
    expect text_of(tab, ".panel:nth-child(12) time") == "21:55"
    expect_a_tidy_manual(tab)
  }
}

// A few evenings that have between them every kind of turn that could get labels of its own.
fn varied_evenings() -> List<Played> {
  first_with_each(random_evenings(600), played => played.evening.frames.map(frame => {
    is_wrong = frame.outcome is :fitted(_, :reversed, _)
    (is_wrong, frame.partner_saw(), frame.partner_found_secret(), frame.noticed is not none)
  }))
}

// The windows are the narrowest for one, two, three and four columns, and then a wide one.
test "whatever its labels are, a manual is tidy in any window and on any paper" {
  set_time_limit(240s)
  tab = open_tab("/")
  var labels = Set<Text>()
  for played in varied_evenings() {
    tab.visit("/?evening={played.text()}")
    tab.click("Captions")
    for n in 1..=played.evening.frames.size {
      labels.add(text_of(tab, ".panel:nth-child({n}) .note"))
    }

    for width in [320, 540, 823, 1090, 1920] {
      tab.resize(width, 900)
      expect_a_tidy_manual(tab)
    }

    tab.set_printing(true)
    for width in [a5_width, a4_width] {
      tab.resize(width, 1000)
      expect_a_tidy_manual(tab)
      expect_three_to_a_row(tab)
    }

    tab.set_printing(false)
  }

  expect labels == Set.of<Text>([
    "",
    "Wrong way",
    "Unseen",
    "Unseen, then found",
    "Wrong way | Unseen",
    "Wrong way | Unseen, then found",
  ])
}
