// Keeping a secret, showing it and being found out, on the page.
import test_tabs { BrowserTab, css, open_tab, wait }
import ./app
import ./helpers {
  both_taped, call_it_a_night, click_all, copy_link, phone_call, tape_on_suspicion, taped_over_tea,
  text_of,
}

with test_tabs

const you_hid_it = "warmth −3, pride +1: you hid it from them"

test "the page lists each secret, whom Robin would blame and what would give it away" {
  tab = both_taped()
  expect (text_of(tab, ".time-left b"), text_of(tab, ".meters b")) == ("21:20", "6 | 5")
  expect tab.texts(css(".secrets li")) == [
    "The taped right side. Robin would blame Robin. Robin will find it by fitting or taking off the shelf, the top or the drawer, or by seeing it come off.",
    "The taped shelf. Robin would blame you. Robin will find it by fitting or taking off the back or the rail, or by seeing it come off.",
  ]
}

test "Robin finds nothing by holding the back, and finds the right side by fitting the drawer" {
  tab = both_taped()
  click_all(tab, ["Fit way B"])
  expect text_of(tab, ".caption") == "You fit the back, way B. Robin holds it steady."
  expect text_of(tab, ".feelings li") == ""
  expect text_of(tab, ".forecast")
    == "Robin is about to fit the drawer, way B. That would give away the tape on the right side."
  expect text_of(tab, ".secrets .at-risk b") == "The taped right side."

  click_all(tab, ["Hold it steady"])
  expect tab.texts(css(".feelings li")) == [
    "pride −1: you let them get on with it",
    "warmth +2, pride −1: you covered for them, and never said",
  ]
  expect text_of(tab, ".meters b") == "8 | 3" and text_of(tab, ".secrets b") == "The taped shelf."
}

test "Robin finds your shelf by fitting the back" {
  tab = both_taped()
  click_all(tab, ["Wait", "Hold it steady"])
  expect tab.texts(css(".feelings li")) == ["pride −1: you let them get on with it", you_hid_it]
  expect text_of(tab, ".meters b") == "3 | 5"

  call_it_a_night(tab)
  expect tab.texts(css(".inquest li")) == [
    "Picture 4. Robin fitted the right side the wrong way round. You taped it in secret. Robin never saw the tape.",
    "Picture 5. You fitted the shelf the wrong way round. You taped it in secret. Robin found the tape in picture 10, and blamed you.",
  ]
}

test "secrets can be kept to the end, and a link tells of them" {
  tab = both_taped()
  click_all(tab, ["Fit way B", "Fit way A", "Fit the rail", "Hold it steady"])
  click_all(tab, ["Fit the right door", "Hold it steady"])
  wait(2s)
  tab.visit(copy_link(tab))
  expect text_of(tab, ".finale h2") == "LAGOM"
  expect text_of(tab, ".finale blockquote small") == "The first words of the evening, at 22:30"
  expect text_of(tab, ".figures dd") == "11/11 | 0 | 0 | 5"
  expect text_of(tab, ".tally li") == "39 in the wardrobe | 4 in your pocket"
  expect tab.texts(css(".inquest li")).map(it => it.ends_with("Robin never saw the tape."))
    == [true, true]
  expect tab.count(css(".portrait .tape.secret")) == 2
}

test "once both are shown there's nothing to warn of or to find, and the screws stay pocketed" {
  tab = both_taped()
  click_all(tab, ["Show the taped shelf"])
  expect text_of(tab, ".caption") == "You show Robin the taped shelf."
  expect text_of(tab, ".feelings li") == "warmth −1, pride −2: you came clean"
  expect text_of(tab, ".meters b") == "5 | 3"
  click_all(tab, ["Show the taped right side"])
  expect text_of(tab, ".feelings li") == "warmth −1, pride +1: you rubbed it in"
  expect text_of(tab, ".meters b") == "4 | 4" and tab.count(css(".secrets")) == 0

  click_all(tab, ["Wait"])
  expect text_of(tab, ".forecast") == "Robin is about to fit the back, way B."
  click_all(tab, ["Hold it steady"])
  expect text_of(tab, ".meters b") == "4 | 3"
  expect text_of(tab, ".tally li") == "22 in the wardrobe | 17 in the dish | 4 in your pocket"
}

test "Robin finds a secret by seeing it come off" {
  tab = both_taped()
  click_all(tab, ["Take something off", "Remove the shelf"])
  expect text_of(tab, ".feelings li") == you_hid_it and text_of(tab, ".meters b") == "3 | 6"
  expect text_of(tab, ".tally li") == "14 in the wardrobe | 27 in the dish | 2 in your pocket"
}

test "a secret that comes off unseen is gone" {
  tab = phone_call()
  tape_on_suspicion(tab, "shelf")
  click_all(tab, ["Take something off", "Remove the shelf"])
  expect text_of(tab, ".feelings li") == "" and tab.count(css(".secrets")) == 0
  expect text_of(tab, ".tally li") == "16 in the wardrobe | 26 in the dish | 1 under the sofa"
}

test "Robin is glad to be let in on a part that Robin never saw go on" {
  tab = phone_call()
  click_all(tab, ["Fit way A"])
  tape_on_suspicion(tab, "back")
  expect text_of(tab, ".secrets li").starts_with("The taped back. Robin would blame the booklet.")
  click_all(tab, ["Show the taped back"])
  expect text_of(tab, ".feelings li") == "warmth +1: you let them in on it"
  expect text_of(tab, ".meters b") == "7 | 5"
}

test "Robin comes back with the tea, and finds the tape on the snag" {
  tab = taped_over_tea()
  expect text_of(tab, ".secrets li")
    == "The taped left side. Robin would blame you. Robin saw it snag, and will find it on coming back."
  expect not tab.is_visible("Show the taped left side")

  click_all(tab, ["Wait"])
  expect text_of(tab, ".caption")
    == "You wait. Robin isn't there to see. Then Robin comes back, and finds the tape on the left side."
  expect tab.texts(css(".feelings li")) == ["warmth +1: they made you one back", you_hid_it]
  expect text_of(tab, ".meters b") == "3 | 5"
}

test "a link from before secrets is refused only if its tape now comes out" {
  tab = open_tab("/?evening=abd4afc8-dishwasher-1-gaapawahrai")
  expect tab.is_visible("It was changed or made under other rules.")
  tab.visit("/?evening=51e792c8-dishwasher-1-gloawaEni")
  expect text_of(tab, ".finale h2") == "NÄSTAN"
}

test "secrets are shown by their numbers or by Enter, and outlast a reload" {
  tab = both_taped()
  tab.press("4")
  wait(2s)
  tab.reload()
  expect text_of(tab, ".secrets b") == "The taped right side."
  tab.press_in("Show the taped right side", "enter")
  expect text_of(tab, ".meters b") == "4 | 4" and tab.is_focused(css(".gestures"))
}

// The pictures in the manual that have this in them.
fn pictures_with(tab: BrowserTab, selector: Str) -> List<Int> {
  List
    .filled_by(tab.count(css(".panel")), at => at + 1)
    .filter(n => tab.count(css(".panel:nth-child({n}) {selector}")) > 0)
}

test "the pictures show each tape as a secret until it's found or shown" {
  tab = both_taped()
  expect tab.count(css(".stage .tape.secret")) == 2
  click_all(tab, ["Take something off"])
  expect tab.count(css("dialog .tape.secret")) == 2
  click_all(tab, ["Leave it", "Show the taped right side", "Wait", "Hold it steady"])
  expect tab.count(css(".stage .tape-shelf .burst")) == 1
  wait(2s)
  expect tab.count(css(".stage .tape")) == 2
    and tab.count(css(".stage .secret, .stage .burst")) == 0

  expect pictures_with(tab, ".tape-right_side.secret") == [7, 8]
  expect pictures_with(tab, ".tape-right_side .burst") == [9]
  expect pictures_with(tab, ".you .pose-presenting") == [9]
  expect pictures_with(tab, ".tape-shelf.secret") == [8, 9, 10]
  expect pictures_with(tab, ".tape-shelf .burst") == [11]
  expect pictures_with(tab, ".partner .pose-startled") == [11]
}

test "tape that's found as it comes off is still in that picture" {
  tab = both_taped()
  click_all(tab, ["Take something off", "Remove the shelf", "Wait"])
  expect pictures_with(tab, ".tape-shelf") == [8, 9] and pictures_with(tab, ".burst") == [9]
}

test "Robin is drawn back in the doorway, on finding tape from there" {
  tab = taped_over_tea()
  click_all(tab, ["Wait"])
  expect pictures_with(tab, ".partner.out") == [9]
  expect pictures_with(tab, ".partner.returning .pose-startled") == [10]
  expect text_of(tab, ".note") == "Unseen | Unseen, then found"
}

test "the help explains secrets, and lists the keys that show them" {
  tab = both_taped()
  click_all(tab, ["Help"])
  expect text_of(tab, ".about-secrets li").contains("while Robin is out is a secret")
  expect text_of(tab, "dl.shortcuts dt")
    .ends_with("Show the taped right side | Show the taped shelf")
  expect text_of(tab, "dl.shortcuts dd").ends_with("3 | 4")
}
