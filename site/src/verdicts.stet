// The words for the end of the evening.
import ./rules/blame { Blame }
import ./rules/endings { Ending, Peace }
import ./rules/inquest { Mistake, Secret }

table peace_words(peace: Peace) -> Str {
  :warm    => "have made up"
  :thawing => "are getting there"
  :cold    => "are still at war"
}

pub fn summary(ending: Ending) -> Text {
  article = if ending.build == :unfinished { "An" } else { "A" }
  "{article} {ending.build.name} wardrobe, and two people who {peace_words(ending.peace)}."
}

pub fn short_summary(ending: Ending) -> Text {
  "It's {ending.build.name}, and you {peace_words(ending.peace)}."
}

pub fn mistake_story(mistake: Mistake) -> Text {
  who = if mistake.by == :you { "You" } else { "Robin" }
  made = "{who} fitted the {mistake.part.label} the wrong way round."
  secret = mistake.secret else return "{made} {reckoning(mistake)} {fate(mistake)}"

  var story: List<Text> = [made]
  if mistake.blame is not none { story.push(reckoning(mistake)) }
  story.push("You taped it in secret. {secret_story(secret)}")
  if mistake.fate == :taken_off { story.push(fate(mistake)) }
  story.join(" ")
}

fn secret_story(secret: Secret) -> Text {
  match secret {
    :never_seen => "Robin never saw the tape."
    :found(at, blame) => "Robin found the tape in picture {at + 1}, and blamed {blamed_one(blame)}."
    :shown(at, blame) =>
      "Robin was shown the tape in picture {at + 1}, and blamed {blamed_one(blame)}."
  }
}

table blamed_one(blame: Blame) -> Str {
  :you(_)        => "you"
  :themselves(_) => "themselves"
  :booklet       => "the booklet"
}

fn reckoning(mistake: Mistake) -> Text {
  blamed = match mistake.blame {
    none => return "Robin never found out."
    some(:you(_)) => "Robin blamed you"
    some(:themselves(_)) if mistake.by == :you => "Robin thought it was their own doing"
    some(:themselves(_)) => "Robin knew it"
    some(:booklet) => "Robin blamed the booklet"
  }

  match mistake.owner {
    none => "{blamed}, and nobody owned it."
    some(:you) => "{blamed}, and you owned it."
    some(:partner) => "{blamed}, and owned up."
  }
}

fn fate(mistake: Mistake) -> Str {
  match mistake.fate {
    :undiscovered => "It's still waiting."
    :in_the_way => "It's still in the way."
    :taken_off => "It came off again."
    :taped(:you) => "You taped it."
    :taped(:partner) => "Robin taped it."
  }
}
