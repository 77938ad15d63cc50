// Whole evenings, played to the end.
import test_tabs { BrowserTab, css, open_tab, wait }
import ./app
import ./helpers { begin, call_it_a_night, click_all, copy_link, left_side_snag, text_of }

with test_tabs

// You take the blame for Robin's left side, and then tape Robin's shelf and your own drawer.
fn eventful_evening() -> BrowserTab {
  tab = left_side_snag()
  click_all(tab, [
    "Own up", "Hold it steady", "Hold it steady", "Fit the left side", "Hold it steady",
  ])
  click_all(tab, ["Fit way B", "Fit way B", "Fit way B", "Hold it steady", "Work around it"])
  click_all(tab, ["Hold it steady", "Make tea", "Fit the left door", "Hold it steady"])
  click_all(tab, ["Fit the knobs", "Work around it", "Fit the knobs"])
  wait(2s)
  tab
}

test "the finale names the wardrobe, and its figures add up" {
  tab = eventful_evening()
  expect text_of(tab, ".finale h2") == "VÅRT"
  expect text_of(tab, ".meaning")
    == "Swedish for “ours”. A crooked wardrobe, and two people who have made up."

  // Warmth starts at 4, with 2 for holding heavy parts, 2 for tea and 2 for covering for Robin.
  expect text_of(tab, ".figures dd") == "11/11 | 2 | 1 | 10"
  expect text_of(tab, ".finale blockquote small") == "The first words of the evening, at 23:35"
  expect text_of(tab, ".tally li") == "39 in the wardrobe | 4 in your pocket"
  expect tab.count(css(".portrait .tape")) == 2
}

test "the finale tells what really happened, and marks it in the manual" {
  tab = eventful_evening()
  expect tab.texts(css(".inquest li")) == [
    "Picture 2. Robin fitted the left side the wrong way round. Robin knew it, and you owned it. It came off again.",
    "Picture 4. Robin fitted the shelf the wrong way round. Robin never found out. It came off again.",
    "Picture 10. Robin fitted the shelf the wrong way round. Robin knew it, and nobody owned it. You taped it.",
    "Picture 13. You fitted the drawer the wrong way round. Robin blamed the booklet, and nobody owned it. You taped it.",
  ]
  expect tab.count(css(".panel")) == 22
  expect List
      .filled_by(22, at => at + 1)
      .filter(n => tab.count(css(".panel:nth-child({n}) .mistake")) == 1)
    == [2, 4, 10, 13]
}

test "the doors open and close" {
  tab = eventful_evening()
  tab.click("Open the doors")
  expect tab.count(css(".portrait .open-door")) == 2
  tab.click("Close the doors")
  expect tab.count(css(".portrait .open-door")) == 0
}

test "going to bed asks first, and ends the evening as it stands" {
  tab = begin()
  click_all(tab, ["Fit way B", "Go to bed", "Keep going"])
  expect text_of(tab, ".time-left") == "20:10 230 min to midnight"
  call_it_a_night(tab)
  expect text_of(tab, ".finale h2") == "NÄSTAN"
  expect text_of(tab, ".figures dd") == "1/11 | 0 | 0 | 4"
  expect tab.is_visible("Nothing went on the wrong way round.")
  expect not tab.is_visible("Open the doors")
}

test "midnight ends the evening" {
  tab = begin()
  for _ in 0..16 { click_all(tab, ["Make tea"]) }
  expect not tab.is_visible("Make tea")
  wait(2s)
  expect text_of(tab, ".finale blockquote small") == "The first words of the evening, at 00:00"
}

test "a link shows a friend the same manual, and leaves their own evening alone" {
  tab = eventful_evening()
  link = copy_link(tab)
  expect tab.is_visible("Link copied")

  friend = open_tab("/", browser: "friend")
  click_all(friend, ["Open the box", "Make tea"])
  friend.visit(link)
  expect text_of(friend, ".inquest li") == text_of(tab, ".inquest li")
  expect text_of(friend, ".panel time") == text_of(tab, ".panel time")
  friend.click("Build your own")
  expect text_of(friend, ".panel time") == "20:15"
}

test "a link that's damaged or cut short says so" {
  for text in ["nonsense", "dishwasher-1-o", "dishwasher-1-ka"] {
    tab = open_tab("/?evening={text}")
    expect tab.is_visible("This link is missing a few screws, so its evening can't be shown.")
    tab.click("Build your own")
    expect tab.is_visible("Open the box")
  }
}

test "the printed manual has every picture and the closing account, and no controls" {
  set_time_limit(120s)
  tab = eventful_evening()
  controls = ["Another evening", "Copy a link", "Open the doors", "Print", "Captions"]
  expect controls.all(label => tab.is_visible(label))

  // This is the width of an A4 sheet, inside its margins.
  tab.resize(718, 1000)
  tab.set_printing(true)
  expect not controls.any(label => tab.is_visible(label))
  expect tab.texts(css(".panel .count")).size == 22 and tab.texts(css(".inquest li")).size == 4
  expect tab.bounding_boxes(css(".panel > .drawing")).count(box => box.width > 150.0) == 22
  expect not tab.overflows_horizontally(css("html"))
}
