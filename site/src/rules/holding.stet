// "Keep holding", which holds it steady turn after turn while your partner takes parts off to get
// at a mistake. It isn't a move of its own, so it leaves no trace in a save or a link.
import ./evening { Evening }
import ./moves { Frame, Move }
import ./parts { Part }

// What a button or a key asks for.
pub type Plan = once(Move) | keep_holding

pub fn Plan.is_allowed(self, evening: Evening) -> Bool {
  match self {
    :once(move) => evening.allows(move)
    :keep_holding => part_to_free(evening) is not none
  }
}

// The wrong part, if your partner is about to take off one that holds it in.
pub fn part_to_free(evening: Evening) -> Part? {
  culprit = try evening.situation.snag?.culprit
  :work(:take_off(part)) = evening.partners_intent() else return none
  if part == culprit { none } else { culprit }
}

// The turns that it would play from here, which are none unless it's on offer.
pub fn turns_held(evening: Evening) -> List<Frame> {
  if part_to_free(evening) is none { return [] }
  var later = copy evening
  hold_on(edit later)
  later.frames[evening.frames.size..]
}

// They only take parts off at a snag, so this stops once the wrong part is off.
fn hold_on(edit evening: Evening) {
  while evening.partners_intent() is :work(:take_off(_)) {
    if not evening.play(:hold) { panic("nobody means to work once the evening is over") }
  }
}
