// An evening written down as a short text, such as "dishwasher-1-jaa". Only the player's moves are
// kept, since playing them again by the same rules gives the same evening.
import ./booklet { print_booklet }
import ./evening { Evening }
import ./mood { Quarrel }
import ./moves { Move }
import ./parts { Part }

pub type BookletNumber = Int where 1 <= it <= 999_999, "Choose a number from 1 to 999999."

pub data Script { quarrel: Quarrel, booklet: BookletNumber, moves: List<Move> = [] }

// A move is written as the letter at its position in `every_move`. Saved evenings and links rely on
// that order, so a new move has to go at the end.
const letters = "abcdefghijklmnopqrstuvwxyzABCDEFGHIJKLMNOPQRSTUVWXYZ0123456789_.~"

const gestures: List<Move> = [
  :hold, :point(:as_printed), :point(:reversed), :ask_for_page, :accuse, :own_up, :make_tea,
  :offer_mug, :go_to_bed, :work(:search),
]

pub const every_move: List<Move> =
  gestures + Part.all.flat_map(jobs_on) + Part.all.map(part => Move.show(part))

fn jobs_on(part: Part) -> List<Move> {
  [
    :work(:fit(part, :as_printed)),
    :work(:fit(part, :reversed)),
    :work(:take_off(part)),
    :work(:tape(part)),
  ]
}

pub fn Script.text(self) -> Text {
  var text = "{@quarrel.name}-{@booklet}-"
  for move in @moves {
    text.push(letters[every_move.find(move) else panic("every move has a letter")])
  }

  text
}

pub fn read_script(text: Str) -> Script? {
  [quarrel, booklet, written] = text.split('-').list() else return none
  var moves = List<Move>()
  for letter in written.bytes { moves.push(every_move[try letters.bytes.find(letter)]) }
  Script {
    quarrel: try Quarrel.from_name(quarrel),
    booklet: try BookletNumber.of(try booklet.to_int()),
    moves,
  }
}

// Returns none if the script has a move that the rules don't allow.
pub fn Script.perform(self) -> Evening? {
  claim if result is some(evening) { evening.frames.map(frame => frame.yours) == @moves }

  var evening = Evening(print_booklet(@booklet), @quarrel.mood)
  for move in @moves {
    if not evening.play(move) { return none }
  }

  evening
}
