// What the evening produced: a wardrobe, and a couple. Each ending is named like flat-pack
// furniture.
import ./evening { Evening }
import ./parts { Part }
import ./wardrobe { Wardrobe }

pub type Build = straight | crooked | unfinished
pub type Peace = warm | thawing | cold

pub table Ending | title: Str | meaning: Str    | build: Build | peace: Peace {
  sorry          | "FÖRLÅT"   | "forgive me"    | :straight    | :warm
  decent         | "HYFSAT"   | "fairly decent" | :straight    | :thawing
  correct        | "KORREKT"  | "correct"       | :straight    | :cold
  ours           | "VÅRT"     | "ours"          | :crooked     | :warm
  enough         | "LAGOM"    | "just enough"   | :crooked     | :thawing
  askew          | "SNETT"    | "askew"         | :crooked     | :cold
  tomorrow       | "IMORGON"  | "tomorrow"      | :unfinished  | :warm
  almost         | "NÄSTAN"   | "almost"        | :unfinished  | :thawing
  firewood       | "VED"      | "firewood"      | :unfinished  | :cold
}

// The first words that either of them has said all evening.
pub table first_words(ending: Ending) -> Str {
  :sorry    => "“I'm sorry.” “No, I am.” “Don't start.”"
  :decent   => "“It's a good wardrobe.” “It is a good wardrobe.”"
  :correct  => "“You can have the left half.”"
  :ours     => "“Does it lean?” “Only if you look at it.”"
  :enough   => "“We'll put it against the other wall.”"
  :askew    => "“Don't open it. Just don't open it.”"
  :tomorrow => "“Leave it. Come to bed.”"
  :almost   => "“We could get a man in.”"
  :firewood => "“I'll take the sofa.”"
}

pub fn build_of(wardrobe: Wardrobe) -> Build {
  claim (result == :unfinished) == any part: Part { not wardrobe.has(part) }

  // A wardrobe is never called straight with a mistake in it, or crooked without one.
  claim (result == :straight) == every part: Part { wardrobe.fitting(part)?.way == :as_printed }
  claim if result == :crooked {
    any part: Part { wardrobe.fitting(part)?.way == :reversed }
  }

  if wardrobe.next_part() is not none { return :unfinished }
  if Part.all.any(part => wardrobe.is_taped(part)) { :crooked } else { :straight }
}

table peace_at(warmth: Int) -> Peace {
  0..=3 => :cold
  4..=7 => :thawing
  else  => :warm
}

pub fn ending_of(evening: Evening) -> Ending {
  claim never panics
  claim result.build == build_of(evening.wardrobe)

  // The couple have made up at 8 warmth, as the help says, and are still at war below 4.
  claim (result.peace == :warm) == (evening.situation.mood.warmth >= 8)
  claim (result.peace == :cold) == (evening.situation.mood.warmth < 4)

  (build, peace) = (build_of(evening.wardrobe), peace_at(evening.situation.mood.warmth))
  Ending.all.first_where(ending => ending.build == build and ending.peace == peace)
    else panic("there's an ending for every build and every peace")
}

claim every build: Build {
  every peace: Peace {
    any ending: Ending { ending.build == build and ending.peace == peace }
  }
}

// No two endings are for the same wardrobe and couple, so none is out of reach behind another.
claim every one: Ending {
  every other: Ending {
    one == other or one.build != other.build or one.peace != other.peace
  }
}
