// The captions. The couple never speak, but the page says what its pictures show.
import ./rules/blame { Blame }
import ./rules/booklet { Booklet }
import ./rules/evening { Evening }
import ./rules/holding { secrets_found }
import ./rules/mood { Felt, Mood }
import ./rules/moves { Errand, Frame, Move, Reply }
import ./rules/parts { Part, goes_straight_onto }
import ./rules/teamwork { Job }
import ./rules/wardrobe { Person, Way }

fn doing(person: Person, yours: Str, theirs: Str) -> Text {
  if person == :you { "You {yours}" } else { "Robin {theirs}" }
}

// Names the way round by its letter, which doesn't give away whether it's right.
fn way_round(part: Part, way: Way, booklet: Booklet) -> Text {
  if part.is_reversible() { ", way {booklet.page(part).choice_for(way).letter}" } else { "" }
}

// Such as "the shelf, the top or the drawer".
fn listed(parts: [Part], conjunction: Str) -> Text {
  names = parts.map(part => "the {part.label}")
  if names.size < 2 { return names.join("") }
  "{names[..names.size - 1].join(", ")} {conjunction} {names[names.size - 1]}"
}

// What happened in a turn.
pub fn caption(frame: Frame, booklet: Booklet) -> Text {
  [
    gesture_words(frame, booklet),
    outcome_words(frame, booklet),
    reply_words(frame),
    finding_words(frame),
  ]
    .filter(sentence => not sentence.is_empty())
    .join(" ")
}

// What happened in the turns of "Keep holding".
pub fn held_caption(turns: [Frame]) -> Text {
  parts = turns.map(turn => match turn.outcome {
    :took_off(part, _) => part
    else => panic("a part comes off in each turn")
  })

  taking = "You hold it steady. Robin takes off {listed(parts, "and")}."
  found = secrets_found(turns)
  if found.is_empty() { taking } else { "{taking} Robin finds the tape on {listed(found, "and")}." }
}

fn gesture_words(frame: Frame, booklet: Booklet) -> Text {
  match frame.yours {
    :work(_) => ""
    :hold => if frame.you_waited() { "You wait." } else { "You hold it steady." }
    :point(way) => {
      part = frame.wardrobe.next_part() else panic("there's a part to point at")
      "You point at the diagram{way_round(part, way, booklet)}."
    }
    :ask_for_page => "You point at the tear."
    :accuse => "You point at Robin."
    :own_up => "You put your hand up."
    :make_tea => "You go and make tea."
    :offer_mug => "You hold out your empty mug."
    :go_to_bed => "You put down the Allen key and go to bed."
    :show(part) => "You show Robin the taped {part.label}."
  }
}

fn outcome_words(frame: Frame, booklet: Booklet) -> Text {
  match frame.outcome {
    :nothing => ""
    :fitted(part, way, by) =>
      "{doing(by, "fit", "fits")} the {part.label}{way_round(part, way, booklet)}."
    :snagged(part, _) => {
      culprit = frame.culprit else panic("a snag has a cause")
      "The {part.label} won't go on: the {culprit.label} is the wrong way round."
    }
    :took_off(part, by) => {
      spill = if frame.yours == :hold or frame.theirs == :hold {
        ""
      } else {
        " A screw rolls away."
      }

      "{doing(by, "take", "takes")} off the {part.label}.{spill}"
    }
    :taped(part, by) =>
      "{doing(by, "tape", "tapes")} up the {part.label}, and two screws go into a pocket."
    :found_fine(part, by) => "{doing(by, "check", "checks")} the {part.label}, and it was fine."
    :found_screws(count, by) =>
      "{doing(by, "find", "finds")} {count.with_noun("screw", "screws")} under the sofa."
    :too_heavy(part, by) => "{doing(by, "can't", "can't")} lift the {part.label} alone."
    :tug_of_war => "You both pull, and neither lets go. The dish of screws goes over."
  }
}

fn reply_words(frame: Frame) -> Text {
  match frame.theirs {
    :work(_) | :watch => ""
    :follow(_, _) => if frame.outcome is :fitted(_, _, _) {
      "That's the way you pointed."
    } else {
      ""
    }
    :hold if frame.outcome is :snagged(_, _) => ""
    :hold => if frame.yours == :hold {
      "So does Robin, and then picks up the Allen key."
    } else {
      "Robin holds it steady."
    }
    :nod => "Robin nods."
    :give_way => "Robin looks for a long time, and turns it round."
    :refuse => "Robin's head shakes, very slightly."
    :share_page => "Robin slides the other half across."
    :fold_arms => "Robin's arms stay folded."
    :glare => "Robin is looking at you."
    :look_away => "Robin studies the ceiling."
    :own_up => "Robin's hand goes up."
    :leave(:tea) => "Robin takes it, and goes to the kitchen."
    :leave(_) => "Robin walks out."
    :away(_) => "Robin isn't there to see."
  }
}

fn finding_words(frame: Frame) -> Text {
  var finds = List<Text>()
  if frame.snag_found_on_return() is some(culprit) {
    finds.push("sees what's wrong with the {culprit.label}")
  }

  if frame.partner_found_secret() {
    finds.push("finds the tape on {listed(frame.exposed, "and")}")
  }

  who = if frame.partner_came_back { "Then Robin comes back, and" } else { "Robin" }
  finds.map(find => "{who} {find}.").join(" ")
}

// What your partner is about to do, with a warning if they'd find a secret.
pub fn forecast(evening: Evening) -> Text {
  at_risk = evening.secrets_at_risk()
  if at_risk.is_empty() { return intent_words(evening) }
  "{intent_words(evening)} {warning(at_risk)}"
}

// The hint for "Keep holding". Nobody sees the forecasts for its later turns, so this warns of
// every secret that the run would give away.
pub fn holding_hint(culprit: Part, at_risk: [Part]) -> Text {
  until = "Until the {culprit.label} is off"
  if at_risk.is_empty() { until } else { "{until}. {warning(at_risk)}" }
}

fn warning(at_risk: [Part]) -> Text { "That would give away the tape on {listed(at_risk, "and")}." }

fn intent_words(evening: Evening) -> Text {
  match evening.partners_intent() {
    :work(job) => "Robin is about to {job_words(job, evening.booklet)}."
    :follow(part, way) =>
      "Robin is about to {job_words(:fit(part, way), evening.booklet)}, as you pointed."
    :hold => "Robin is ready to hold it for you."
    :fold_arms => "Robin is too cold to help."
    :glare => "Robin is waiting for you to own up."
    :look_away => "Robin is too proud to own up, and wishes you'd leave the room."
    :own_up => "Robin is ready to own up, if you wait."
    :away(errand) => {
      turns = evening.situation.outing?.turns_left else panic("someone who's away is on an outing")
      "Robin {errand_words(errand)}, and won't see your next {if turns == 1 { "move" } else { "{turns} moves" }}."
    }
    else => "Robin is watching."
  }
}

fn job_words(job: Job, booklet: Booklet) -> Text {
  match job {
    :fit(part, way) => "fit the {part.label}{way_round(part, way, booklet)}"
    :take_off(part) => "take off the {part.label}"
    :tape(part) => "give up and tape the {part.label}"
    :search => "look under the sofa"
  }
}

table errand_words(errand: Errand) -> Str {
  :phone => "is on the phone"
  :tea   => "is making tea"
  :air   => "has walked out"
}

// How far a feeling moved the meters, and why.
pub fn feeling_words(felt: Felt) -> Text {
  changes = [(felt.warmth, "warmth"), (felt.pride, "pride")]
    .filter(((amount, _)) => amount != 0)
    .map(((amount, name)) => "{name} {if amount > 0 { "+" } else { "−" }}{amount.abs()}")
  "{if changes.is_empty() { "no change" } else { changes.join(", ") }}: {felt.feeling.reason}"
}

// What the two meters mean for what you can do.
pub fn mood_words(mood: Mood) -> Str {
  if not mood.will_help() { return "Below 2 warmth, Robin won't help." }
  if mood.gives_way() { return "Warmth is above pride, so Robin can give way." }
  "Robin won't give way until warmth is above pride."
}

// Who your partner blames, and the picture in the manual that they're going by.
pub fn blame_words(blame: Blame, frames: [Frame]) -> Text {
  match blame {
    :you(at) if frames[at].theirs is :follow(_, _) =>
      "Robin blames you, having fitted it your way in picture {at + 1}."
    :you(at) => "Robin blames you, having seen you fit it in picture {at + 1}."
    :themselves(at) =>
      "Robin remembers fitting it in picture {at + 1}, and privately takes the blame."
    :booklet => "Robin didn't see it go on, and blames the booklet."
  }
}

// Whom your partner would blame for a secret's part, and what would give it away.
pub fn secret_words(part: Part, evening: Evening) -> Text {
  blamed = match evening.blame(part) {
    :you(_) => "Robin would blame you."
    :themselves(_) => "Robin would blame Robin."
    :booklet => "Robin would blame the booklet."
  }

  if not evening.is_in_doubt(part) {
    return "{blamed} Robin saw it snag, and will find it on coming back."
  }

  on_it = listed(Part.all.filter(outer => goes_straight_onto(outer, part)), "or")
  "{blamed} Robin will find it by fitting or taking off {on_it}, or by seeing it come off."
}
