// "Keep holding", which holds it steady until the wrong part is off.
import test_tabs { BrowserTab, css, open_tab, wait }
import ./app
import ./helpers {
  begin, call_it_a_night, click_all, copy_link, hint_of, hold, left_side_snag, resume, text_of,
}

with test_tabs

const humbled = "pride −1: good work undone, for their mistake"
const wasted = "warmth −1: their good work, undone"

fn time_and_meters(tab: BrowserTab) -> Text { text_of(tab, ".time-left b, .meters b") }

fn drawer_snag() -> BrowserTab {
  tab = begin()
  click_all(tab, ["Wait", hold, "Fit way A", hold, "Fit way A", hold, "Wait", "Wait"])
  click_all(tab, ["Fit way B", hold])
  tab
}

// Robin has owned up to the right side, which is held in by the back, the top and the shelf.
fn right_side_owned() -> BrowserTab {
  tab = drawer_snag()
  click_all(tab, ["Wait", "Wait"])
  tab
}

fn left_side_owned() -> BrowserTab {
  tab = left_side_snag()
  click_all(tab, ["Own up"])
  tab
}

test "it's offered after “Hold it steady”, once Robin is about to take a part off" {
  tab = drawer_snag()
  wait(2s)
  before = tab.screen()
  expect not tab.is_visible("Keep holding")
  tab.press("k")
  expect tab.screen() == before

  click_all(tab, ["Wait", "Wait"])
  expect time_and_meters(tab) == "21:45 | 9 | 4"
  expect tab.texts(css(".gesture b"))[..3] == [hold, "Keep holding", "Make tea"]
  expect hint_of(tab, "Keep holding") == "Until the right side is off"
}

test "it plays every turn at once, and tells them all" {
  tab = right_side_owned()
  tab.click("Keep holding")
  expect text_of(tab, ".caption")
    == "You hold it steady. Robin takes off the back, the top, the shelf and the right side."
  expect tab.texts(css(".feelings li")) == [humbled, humbled]
  expect time_and_meters(tab) == "22:05 | 9 | 2"
  expect text_of(tab, ".tally li") == "8 in the wardrobe | 35 in the dish"

  tab.click("Captions")
  expect tab.count(css(".panel")) == 16
  expect tab.texts(css(".panel p"))[12..] == ["back", "top", "shelf", "right side"].map(
    part => "You hold it steady. Robin takes off the {part}."
  )
}

test "the manual, the ending and the link are those of four presses of “Hold it steady”" {
  var finales = List<Text>()
  for is_held in [true, false] {
    tab = right_side_owned()
    click_all(tab, if is_held { ["Keep holding"] } else { [hold, hold, hold, hold] })
    call_it_a_night(tab)
    tab.click("Captions")
    finales.push(tab.screen())
    expect text_of(tab, ".finale h2") == "IMORGON"
    expect copy_link(tab) == "/?evening=5d62281c-dishwasher-1-aaoaxaaaEaaaaaaai"
    click_all(tab, ["Another evening"])
    tab.close()
  }

  expect finales[0] == finales[1]
}

test "K keeps holding" {
  tab = left_side_owned()
  expect time_and_meters(tab) == "21:00 | 6 | 9"
  tab.press("k")
  expect text_of(tab, ".caption")
    == "You hold it steady. Robin takes off the shelf and the left side."
  expect time_and_meters(tab) == "21:10 | 6 | 9" and tab.count(css(".feelings li")) == 0
}

test "Help always mentions it, and lists its key while it's on offer" {
  tab = left_side_owned()
  for keys in ["Hold it steady | Keep holding | Make tea", "Hold it steady | Make tea"] {
    click_all(tab, ["Help"])
    expect text_of(tab, "dialog li").contains("“Keep holding” (K)")
    expect text_of(tab, "dl.shortcuts dt").starts_with(keys)
    click_all(tab, ["Back to it", hold])
  }
}

test "it isn't offered when only the wrong part is left to come off" {
  tab = left_side_owned()
  click_all(tab, [hold])
  expect text_of(tab, ".caption") == "You hold it steady. Robin takes off the shelf."
  expect tab.is_visible(hold) and not tab.is_visible("Keep holding")
  tab.press("k")
  expect time_and_meters(tab) == "21:05 | 6 | 9"
}

test "it stops when Robin is too cold to go on" {
  tab = begin()
  click_all(tab, ["Fit way A", hold, "Fit way B", hold, "Fit way B", "Point at Robin"])
  click_all(tab, ["Keep holding", "Fit the left side", hold, "Wait", hold, "Wait", "Fit way B"])
  click_all(tab, ["Wait", "Own up"])
  expect hint_of(tab, "Keep holding") == "Until the base is off"
    and text_of(tab, ".meters b") == "3 | 3"

  click_all(tab, ["Keep holding"])
  expect text_of(tab, ".caption") == "You hold it steady. Robin takes off the top and the shelf."
  expect tab.texts(css(".feelings li")) == [wasted, wasted]
  expect time_and_meters(tab) == "22:25 | 1 | 3"
  expect text_of(tab, ".forecast") == "Robin is too cold to help."
  expect not tab.is_visible("Keep holding")
}

test "it stops at midnight, and the manual is kept" {
  tab = begin()
  for _ in 0..9 { click_all(tab, ["Make tea"]) }
  click_all(tab, ["Wait", hold, "Fit way A", hold, "Fit way A", hold, "Fit way B", "Wait", hold])
  click_all(tab, ["Wait"])
  expect text_of(tab, ".time-left b") == "23:50"

  click_all(tab, ["Keep holding"])
  expect text_of(tab, ".caption") == "You hold it steady. Robin takes off the back and the top."
  wait(2s)
  expect text_of(tab, ".finale h2") == "IMORGON"
  expect tab.texts(css(".tally li")).first() == "16 in the wardrobe"
  times = tab.texts(css(".panel time"))
  expect times.size == 21 and times.last() == "00:00"

  click_all(tab, ["Another evening", "IMORGON"])
  expect tab.texts(css(".panel time")) == times

  // The next evening doesn't begin with this one's caption.
  click_all(tab, ["Build your own", "Open the box"])
  expect text_of(tab, ".caption").ends_with("Nobody has spoken since dinner.")
}

// Opens an evening in which Robin is about to take off the top, to get at the base.
fn with_the_top_next_off(script: Str) -> BrowserTab {
  tab = open_tab("/")
  resume(tab, script)
  expect text_of(tab, ".forecast").starts_with("Robin is about to take off the top.")
  tab
}

test "the hint warns of a secret that a later turn would give away, and the caption tells of it" {
  tab = with_the_top_next_off("christmas-1-lpaaaxaaaaajzcEf")
  expect text_of(tab, ".forecast") == "Robin is about to take off the top."
  expect hint_of(tab, "Keep holding")
    == "Until the base is off. That would give away the tape on the shelf."

  click_all(tab, ["Keep holding"])
  expect text_of(tab, ".caption")
    == "You hold it steady. Robin takes off the top, the shelf and the right side. Robin finds the tape on the shelf."
  expect tab.texts(css(".feelings li"))
    == [wasted, "warmth −3, pride +1: you hid it from them", wasted]
}

test "the warning has a whole row, and goes once the secret has been shown" {
  tab = with_the_top_next_off("christmas-1-lpaaaxaaaaajzcEf")
  expect text_of(tab, ".gesture.wordy b") == "Keep holding"
  click_all(tab, ["Show the taped shelf"])
  expect hint_of(tab, "Keep holding") == "Until the base is off"
  expect tab.count(css(".gesture.wordy")) == 0
}

test "it stops when Robin walks out over a secret" {
  tab = with_the_top_next_off("dishwasher-1-lpatxarBjBazvagf")
  expect hint_of(tab, "Keep holding")
    == "Until the base is off. That would give away the tape on the right side and the shelf."
  click_all(tab, ["Keep holding"])
  expect text_of(tab, ".caption")
    == "You hold it steady. Robin takes off the top and the shelf. Robin finds the tape on the right side and the shelf."
  expect text_of(tab, ".forecast") == "Robin has walked out, and won't see your next 2 moves."
  expect not tab.is_visible("Keep holding")
}

test "the run is told until the next move" {
  tab = right_side_owned()
  click_all(tab, ["Keep holding"])
  wait(1m)
  expect tab.count(css(".feelings li")) == 2

  click_all(tab, ["Make tea"])
  expect text_of(tab, ".caption").starts_with("You go and make tea.")
  expect text_of(tab, ".feelings li") == "warmth +1, pride −1: just how they like it"
}

test "a reload shows the run's last turn" {
  tab = right_side_owned()
  click_all(tab, ["Keep holding"])
  tab.reload()
  expect text_of(tab, ".caption") == "You hold it steady. Robin takes off the right side."
  expect tab.count(css(".feelings li")) == 0 and time_and_meters(tab) == "22:05 | 9 | 2"
}

test "a move in another tab replaces the run's caption too" {
  tab = right_side_owned()
  other = open_tab("/")
  click_all(tab, ["Keep holding"])
  click_all(other, ["Make tea"])
  expect text_of(tab, ".caption").starts_with("You go and make tea.")
  expect text_of(tab, ".feelings li") == text_of(other, ".feelings li")
}

test "a run isn't played, or told, from a turn that this tab hasn't shown" {
  tab = right_side_owned()
  resume(tab, "dishwasher-1-aaoaxaaaEaaaa", is_heard: false)
  click_all(tab, ["Keep holding"])
  expect text_of(tab, ".caption") == "You hold it steady. Robin takes off the back."
  expect tab.count(css(".panel")) == 13

  // Catching up takes a run's caption away, as hearing of the move would have.
  click_all(tab, ["Keep holding"])
  resume(tab, "dishwasher-1-aaoaxaaaEaaaaaaag", is_heard: false)
  click_all(tab, ["Make tea"])
  expect text_of(tab, ".caption").starts_with("You go and make tea.")
  expect tab.count(css(".panel")) == 17
}

test "a key that comes right after a run is ignored, as the second half of a double click is" {
  tab = right_side_owned()
  tab.click("Keep holding")
  tab.press("t")
  expect tab.count(css(".panel")) == 16
  wait(400ms)
  tab.press("t")
  expect tab.count(css(".panel")) == 17
}

test "the run is told when the browser won't save it" {
  tab = right_side_owned()
  tab.set_storage_full(true)
  click_all(tab, ["Keep holding"])
  expect tab.count(css(".panel")) == 16 and tab.texts(css(".feelings li")) == [humbled, humbled]
}
