// The words for the end of the evening.
import ./rules/endings { Ending }
import ./rules/inquest { Mistake }

pub fn summary(ending: Ending) -> Text {
  build = match ending.build {
    :straight => "A straight wardrobe"
    :crooked => "A crooked wardrobe"
    :unfinished => "An unfinished wardrobe"
  }

  peace = match ending.peace {
    :warm => "two people who have made up"
    :thawing => "two people who are getting there"
    :cold => "two people who are still at war"
  }

  "{build}, and {peace}."
}

pub fn mistake_story(mistake: Mistake) -> Text {
  who = if mistake.by == :you { "You" } else { "Robin" }
  "{who} fitted the {mistake.part.label} the wrong way round. {reckoning(mistake)} {fate(mistake)}"
}

fn reckoning(mistake: Mistake) -> Text {
  blamed = match mistake.blame {
    none => return "Robin never found out."
    some(:you(_)) => "Robin blamed you"
    some(:themselves(_)) if mistake.by == :you => "Robin thought it was their own doing"
    some(:themselves(_)) => "Robin knew it"
    some(:booklet) => "Robin blamed the booklet"
  }

  match mistake.owner {
    none => "{blamed}, and nobody owned it."
    some(:you) => "{blamed}, and you owned it."
    some(:partner) => "{blamed}, and owned up."
  }
}

fn fate(mistake: Mistake) -> Str {
  match mistake.fate {
    :undiscovered => "It's still waiting."
    :in_the_way => "It's still in the way."
    :taken_off => "It came off again."
    :taped(:you) => "You taped it."
    :taped(:partner) => "Robin taped it."
  }
}
