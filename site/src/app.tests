import test_tabs { css, open_tab, wait }

with test_tabs

test "each part is drawn in the color of whoever fitted it" {
  tab = open_tab("/")
  expect tab.count(css(".part")) == 0 and tab.count(css(".ghost-base")) == 1
  tab.click("Fit it")
  tab.click("Hold it steady")
  expect tab.count(css(".part")) == 2
  expect tab.count(css(".part-base.by-you")) == 1
  expect tab.count(css(".part-left_side.by-partner")) == 1
}

test "the stage acts out a turn, and then shows what the partner means to do next" {
  tab = open_tab("/")
  expect tab.count(css(".partner .pose-holding")) == 1
  tab.click("Fit it")
  expect tab.count(css(".you .pose-stooping")) == 1
  wait(2s)
  expect tab.count(css(".partner .pose-fixing")) == 1
  expect tab.count(css(".partner .bubble .plate")) == 1
}

test "the pile of boards shrinks, and the caption gives the reason for a change of mood" {
  tab = open_tab("/")
  tab.click("Fit it")
  tab.click("Hold it steady")
  expect tab.count(css(".plank")) == 9
  expect tab.texts(css(".feelings li")) == ["warmth +1: you took the weight"]
}
