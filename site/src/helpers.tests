// What the page tests share: ways to play, to save and to read the page, and some evenings to start
// from. Most of them use booklet 1, which has these pages:
//
//     Part        Printed  Robin reads  Torn
//     base        B        B
//     left side   A        B
//     right side  B        A            yes
//     shelf       B        A
//     top         B        B
//     back        B        B
//     drawer      A        B            yes
//
// The phone rings when the back is next.
import test_tabs { BrowserTab, css, open_tab, wait }

pub const hold = "Hold it steady"

// Where the browser keeps the evening, and the manuals.
pub const save_key = "some-assembly-required"
pub const manuals_key = "some-assembly-required-manuals"

pub fn begin(quarrel: Str = "The dishwasher") -> BrowserTab {
  tab = open_tab("/")
  open_the_box(tab, quarrel)
  tab
}

pub fn open_the_box(tab: BrowserTab, quarrel: Str = "The dishwasher") {
  tab.type("Booklet no.", "1")
  click_all(tab, [quarrel, "Open the box"])
}

// Clicks at a person's pace, since the page ignores a move that comes right after another.
pub fn click_all(tab: BrowserTab, labels: [Str]) {
  for label in labels {
    tab.click(label)
    wait(400ms)
  }
}

// Saves this evening as another tab would. That puts it on show, once this tab has heard.
pub fn resume(tab: BrowserTab, script: Str, is_heard: Bool = true) {
  tab.store(:local, save_key, "\{\"script\":\"{script}\"\}", is_heard: is_heard)
}

pub fn text_of(tab: BrowserTab, selector: Str) -> Text { tab.texts(css(selector)).join(" | ") }

pub fn hint_of(tab: BrowserTab, label: Str) -> Text? { tab.attribute(label, "aria-description") }

// Copies the link to a finished evening, and returns the address for a tab to visit.
pub fn copy_link(tab: BrowserTab) -> Text {
  tab.click("Copy a link")
  link = tab.copied() else panic("the link was copied")
  (_, some(query)) = link.cut('?') else panic("the link has a query")
  "/?{query}"
}

// Goes to bed, and waits for the finale.
pub fn call_it_a_night(tab: BrowserTab) {
  click_all(tab, ["Go to bed", "Call it a night"])
  wait(2s)
}

pub fn tape_on_suspicion(tab: BrowserTab, part: Str) {
  click_all(tab, ["Tape something", "Tape the {part}"])
}

// Robin's left side stops the top, with warmth at 5 and pride at 7.
pub fn left_side_snag() -> BrowserTab {
  tab = begin()
  click_all(tab, ["Fit way B", "Hold it steady", "Fit way B", "Hold it steady", "Fit way B"])
  tab
}

// Robin's left side stops the top, with warmth at 3 and pride at 10.
pub fn christmas_snag() -> BrowserTab {
  tab = begin("Christmas")
  click_all(tab, ["Fit way B", "Hold it steady", "Fit way B", "Fit way B", "Hold it steady"])
  tab
}

// Robin's right side and your shelf are both the wrong way round. It's 21:10, the meters read 6
// and 5, the back is next, and Robin is out for two moves.
pub fn phone_call() -> BrowserTab {
  tab = begin()
  click_all(tab, ["Wait", "Hold it steady", "Fit way A", "Hold it steady", "Fit way A"])
  click_all(tab, ["Hold it steady"])
  tab
}

// Your base and Robin's shelf are both the wrong way round. It's 21:25, the meters read 6 and 5,
// the back is next, and Robin is out for two moves.
pub fn phone_call_with_wrong_base() -> BrowserTab {
  tab = begin()
  click_all(tab, ["Make tea", "Fit way A", "Point at A", "Hold it steady", "Fit way B"])
  click_all(tab, ["Hold it steady", "Fit way B"])
  tab
}

// Robin is back at 21:20, and would blame Robin for the right side and you for the shelf.
pub fn both_taped() -> BrowserTab {
  tab = phone_call()
  tape_on_suspicion(tab, "right side")
  tape_on_suspicion(tab, "shelf")
  tab
}

// You tape the left side, which Robin has been glaring at you about, while Robin makes tea.
pub fn taped_over_tea() -> BrowserTab {
  tab = begin()
  click_all(tab, ["Make tea", "Wait", "Hold it steady", "Fit way B", "Hold it steady", "Fit way B"])
  click_all(tab, ["Hold it steady", "Hold out your mug", "Work around it"])
  tab
}
