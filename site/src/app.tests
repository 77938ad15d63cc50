import test_tabs { css, open_tab }

with test_tabs

test "each part is drawn in the color of whoever fitted it" {
  tab = open_tab("/")
  expect tab.count(css(".part")) == 0 and tab.count(css(".ghost-base")) == 1
  tab.click("Fit it")
  tab.click("Hold it steady")
  expect tab.count(css(".part")) == 2
  expect tab.count(css(".part-base.by-you")) == 1
  expect tab.count(css(".part-left_side.by-partner")) == 1
}

test "the partner is drawn about to do what they intend" {
  tab = open_tab("/")
  expect tab.count(css(".partner .pose-holding")) == 1
  tab.click("Fit it")
  expect tab.count(css(".partner .pose-fixing")) == 1
  expect tab.count(css(".partner .bubble .plate")) == 1
}
