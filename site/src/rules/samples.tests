// Booklets, wardrobes, moves, evenings and outlooks for the tests, each made by hand.
import ./blame { Blame }
import ./booklet { Booklet, Page }
import ./evening { Evening }
import ./mood { Mood }
import ./moves { Move }
import ./partner { Outlook, SnagOutlook }
import ./parts { Part }
import ./script { read_script }
import ./wardrobe { Wardrobe, Way }

// A booklet in which A is always right, with just the tears and misreadings that a test needs.
pub fn booklet_with(
  misread: [Part] = [],
  torn: [Part] = [],
  phone_rings_at: Part? = none,
) -> Booklet {
  var pages = [Page {}; 11]
  for part in misread { pages[Int(part)].partners_reading = :reversed }
  for part in torn { pages[Int(part)].is_torn = true }
  Booklet { pages, phone_rings_at }
}

// Builds as far as `last`, with one part the wrong way round if it's given.
pub fn built_up_to(last: Part, reversed: Part? = none) -> Wardrobe {
  var wardrobe = Wardrobe()
  for part in Part.all {
    if part.step() > last.step() { break }
    expect wardrobe.fit(part, if reversed == part { :reversed } else { :as_printed }, :you)
  }

  wardrobe
}

pub fn fit(part: Part, way: Way = :as_printed) -> Move { :work(:fit(part, way)) }

pub fn take_off(part: Part) -> Move { :work(:take_off(part)) }

pub fn tape(part: Part) -> Move { :work(:tape(part)) }

// Takes turns as far as the top, which is the fifth part.
pub fn up_to_top() -> List<Move> { [fit(:base), :hold, fit(:right_side), :hold, fit(:top)] }

pub fn back_onward() -> List<Move> {
  [:hold, fit(:drawer), :hold, fit(:left_door), :hold, fit(:knobs)]
}

const usual_mood = Mood { warmth: 4, pride: 6 }

pub fn after(booklet: Booklet, moves: [Move], mood: Mood = usual_mood) -> Evening {
  var evening = Evening(booklet, mood)
  play_all(edit evening, moves)
  evening
}

pub fn play_all(edit evening: Evening, moves: [Move]) {
  for move in moves { expect evening.play(move) }
}

pub fn evening_of(script: Str) -> Evening {
  read_script(script)?.perform() else panic("the script is legal")
}

// These were found by playing at random. If one stops working, so have people's saves and links.
pub const one_for_each_ending = [
  "moving-5-kaaaagwahEIaaaUY",
  "moving-6-kaaswaaEaMaUa",
  "moving-4-akaswaEaIMaUSaY",
  "dishwasher-2-kaswAaaraEIgQUajaY",
  "moving-7-kaaaawaraEIMQQaUaa",
  "moving-4-akasbaAEaIazMQaaUY",
  "moving-2-akasagAfgaaawjywaEaaggaaQ",
  "moving-4-aagoawAaEGEaMggQQQhQaaKIaa",
  "moving-4-akgagsaAEIMfaagygawEaaQQaa",
]

pub const proud = Mood { warmth: 5, pride: 5 }
pub const soft = Mood { warmth: 6, pride: 5 }
pub const frozen = Mood { warmth: 1, pride: 5 }

pub fn about_to_fit(part: Part, mood: Mood) -> Outlook {
  Outlook { mood, next: part, reading: :reversed, is_their_turn: true }
}

// The rail has snagged on the shelf, which the back holds in.
pub fn snagged(blame: Blame, mood: Mood, turns_waited: Int = 0, is_owned: Bool = false) -> Outlook {
  snag = SnagOutlook { culprit: :shelf, first_off: :back, blame, is_owned, turns_waited }
  Outlook { mood, next: :rail, snag }
}
