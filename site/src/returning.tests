// What the page says and draws when Robin comes back into the room.
import test_tabs { BrowserTab, css, open_tab }
import ./app
import ./drawing/staging { tableau_of }
import ./helpers { call_it_a_night, click_all, copy_link, phone_call_with_wrong_base, text_of }
import ./rules/generators { random_evenings, turns_of }
import ./rules/mood { Feeling }
import ./rules/moves { Frame }
import ./rules/parts { Part }
import ./rules/played { Played, read_played }
import ./words { caption }

with test_tabs

const comes_back = "Then Robin comes back, and sees what's wrong with the base."

test "when Robin comes back as a part snags, the caption and the picture say so" {
  tab = phone_call_with_wrong_base()
  click_all(tab, ["Wait", "Fit way B"])
  expect text_of(tab, ".caption")
    == "The back won't go on: the base is the wrong way round. Robin isn't there to see. {comes_back}"
  expect text_of(tab, ".feelings li") == "warmth −2: they see it, and blame you"
  expect text_of(tab, ".meters b") == "4 | 5"
  expect text_of(tab, ".panel:nth-child(8) .note") == "Unseen"
  expect text_of(tab, ".panel:nth-child(9) .note") == "Unseen, then found"
  for place in [".stage", ".panel:nth-child(9)"] {
    expect tab.count(css("{place} .partner.returning :is(.pose-startled, .sign-found)")) == 2
  }
}

fn back_a_turn_after_the_snag() -> BrowserTab {
  tab = phone_call_with_wrong_base()
  click_all(tab, ["Fit way B", "Wait"])
  tab
}

test "it's told in the turn that Robin comes back, and the evening keeps its link" {
  tab = back_a_turn_after_the_snag()
  expect text_of(tab, ".panel:nth-child(8) .note") == "Unseen"
  expect text_of(tab, ".panel:nth-child(9) .note") == "Unseen, then found"
  expect text_of(tab, ".caption") == "You wait. Robin isn't there to see. {comes_back}"
  call_it_a_night(tab)
  expect copy_link(tab) == "/?evening=53f540ad-dishwasher-1-glbasaAEai"
}

test "a snag that Robin has already seen is no news" {
  tab = back_a_turn_after_the_snag()
  click_all(tab, ["Hold out your mug", "Wait", "Wait"])
  expect text_of(tab, ".caption") == "You wait. Robin isn't there to see."
  expect text_of(tab, ".panel:last-child .note") == "Unseen"
  expect tab.count(css(".panel:last-child .partner.out")) == 1
}

// Each turn that Robin is out for, with what Robin knows after it and didn't before. That goes by
// the state of the evening, and not by the record that the captions and pictures go by.
fn unseen_turns(played: Played) -> List<(Frame, List<Text>)> {
  var turns = List<(Frame, List<Text>)>()
  for turn in turns_of(played.script) {
    (before, evening) = (turn.before, turn.after)
    if before.is_partner_here() { continue }

    var news = List<Text>()
    for part in Part.all {
      if before.is_in_doubt(part) and not evening.is_in_doubt(part) {
        news.push("sees what's wrong with the {part.label}")
      }

      is_taped = evening.wardrobe.fitting(part)?.taped_by is not none
      was_known = before.wardrobe.fitting(part)?.taped_by is not none
        and not before.situation.secrets.has(part)
      if is_taped and not was_known and not evening.situation.secrets.has(part) {
        news.push("finds the tape on the {part.label}")
      }
    }

    turns.push((turn.frame, news))
  }

  turns
}

const feelings_about_news: List<Feeling> = [
  :let_down, :embarrassed, :common_enemy, :deceived, :shielded,
]

// Only about one random evening in a thousand has Robin come back to a snag and blame the booklet.
fn evenings_to_try() -> List<Played> {
  rare = read_played("dishwasher-1012-gkagashnxaaaJHhDMaawEaQUYaa") else panic("it's legal")
  random_evenings(600) + [rare]
}

test "Robin is said and drawn to come back just when there's news to find, and it's named" {
  var felt = Set<Feeling>()
  for played in evenings_to_try() {
    booklet = played.evening.booklet
    for (frame, news) in unseen_turns(played) {
      (_, afterward) = caption(frame, booklet).cut_text("Robin isn't there to see.")
      expect afterward == news.map(it => " Then Robin comes back, and {it}.").join("")

      robin = tableau_of(frame, booklet).partner
      if news.is_empty() {
        expect robin.spot == :out_of_room
        expect frame.feelings.all(it => it.feeling is :returned_tea | :cooled_off)
      } else {
        feeling = frame.feelings.last()?.feeling else panic("news brings a feeling")
        expect (robin.spot, robin.pose) == (:in_doorway, :startled)
          and robin.thought == :sign(:found)
        expect robin.face == if feeling.warmth > 0 { :happy } else { :cross }
        felt.add(feeling)
      }
    }
  }

  expect feelings_about_news.filter(it => not felt.has(it)) == []
}

test "just those turns are labeled as found, whatever Robin feels about the news" {
  set_time_limit(120s)
  tab = open_tab("/")
  evenings = evenings_to_try()
  for feeling in feelings_about_news {
    played = evenings.first_where(
      it => it.evening.frames.any(
        frame => not frame.partner_saw() and frame.feelings.last()?.feeling == feeling
      )
    ) else panic("some evening has that feeling")

    tab.visit("/?evening={played.text()}")
    labels =
      unseen_turns(played).map(it => if it.1.is_empty() { "Unseen" } else { "Unseen, then found" })
    expect text_of(tab, ".panel .unseen") == labels.join(" | ")
  }
}
