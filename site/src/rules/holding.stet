// "Keep holding", which holds it steady turn after turn while your partner takes parts off to get
// at a mistake. It isn't a move of its own, so it leaves no trace in a save or a link.
import ./evening { Evening }
import ./moves { Frame, Move }
import ./parts { Part, holds_in }

// What a button or a key asks for.
pub type Plan = once(Move) | keep_holding

pub fn Plan.is_allowed(self, evening: Evening) -> Bool {
  match self {
    :once(move) => evening.allows(move)
    :keep_holding => part_to_free(evening) is not none
  }
}

// The wrong part, if your partner is about to take off one that holds it in.
pub fn part_to_free(evening: Evening) -> Part? {
  claim every wrong: Part {
    (result == wrong)
      == (evening.situation.snag?.culprit == wrong
        and evening.partners_intent() is :work(:take_off(outer))
        and holds_in(outer, wrong))
  }

  proof takes_off_to_free(evening)
  culprit = try evening.situation.snag?.culprit
  :work(:take_off(part)) = evening.partners_intent() else return none
  if part == culprit { none } else { culprit }
}

// The turns that it would play from here, which are none unless it's on offer.
pub fn turns_held(evening: Evening) -> List<Frame> {
  claim never panics
  claim result.is_empty() == (part_to_free(evening) is none)

  // In each one you hold it steady, and no part comes off that didn't have to.
  claim if part_to_free(evening) is some(wrong) {
    every turn in result { is_freeing(turn, wrong) }
  }

  // The changes that are listed for all those turns add up to just how far each meter moved.
  claim if result.last() is some(last) {
    warmth_felt(result) == last.warmth - evening.situation.mood.warmth
      and pride_felt(result) == last.pride - evening.situation.mood.pride
  }

  // The secrets that you're warned of are just those that you'd no longer have afterward.
  claim if result.last() is some(last) {
    every part: Part {
      secrets_found(result).has(part)
        == (evening.situation.secrets.has(part) and not last.secrets.has(part))
    }
  }

  wrong = part_to_free(evening) else return []
  var later = copy evening
  hold_on(edit later, wrong)
}

// The secrets that come out in these turns, in the order that they do.
pub fn secrets_found(turns: [Frame]) -> List<Part> {
  claim every part: Part {
    result.has(part) == any turn in turns { turn.exposed.has(part) }
  }

  turns.flat_map(turn => turn.exposed)
}

// Returns the turns that it played.
fn hold_on(edit evening: Evening, wrong: Part) -> List<Frame> {
  proved require evening.situation.snag?.culprit == wrong
  claim evening.frames == (old evening).frames + result
  claim result.is_empty() == ((old evening).partners_intent() is not :work(:take_off(_)))
  claim every turn in result { is_freeing(turn, wrong) }
  claim if result.last() is some(last) {
    every part: Part {
      (any turn in result { turn.exposed.has(part) })
        == ((old evening).situation.secrets.has(part) and not last.secrets.has(part))
    }
  }

  // It goes on until the wrong part is off, your partner stops taking parts off or the evening
  // ends.
  claim not evening.wardrobe.has(wrong)
    or evening.partners_intent() is not :work(:take_off(_))
    or evening.is_over()

  var turns = List<Frame>()
  while evening.partners_intent() is :work(:take_off(_)) {
    invariant evening.frames == (old evening).frames + turns
    invariant if turns.is_empty() {
      identical(evening, old evening)
    } else {
      (old evening).partners_intent() is :work(:take_off(_))
    }

    invariant evening.situation.snag is none or evening.situation.snag?.culprit == wrong
    invariant every turn in turns { is_freeing(turn, wrong) }
    invariant warmth_felt(turns)
      == evening.situation.mood.warmth - (old evening).situation.mood.warmth
    invariant pride_felt(turns) == evening.situation.mood.pride - (old evening).situation.mood.pride
    invariant if turns.last() is some(last) {
      (last.warmth, last.pride) == (evening.situation.mood.warmth, evening.situation.mood.pride)
        and last.secrets == evening.situation.secrets
    }

    invariant every part: Part {
      is_found = any turn in turns { turn.exposed.has(part) }
      if evening.situation.secrets.has(part) {
        (old evening).situation.secrets.has(part) and not is_found
      } else {
        is_found == (old evening).situation.secrets.has(part)
      }
    }

    proof takes_off_to_free(evening)
    if not evening.play(:hold) { panic("nobody means to work once the evening is over") }
    turns.push(evening.frames.last() else panic("a turn was played"))
  }

  turns
}

// Your partner only takes a part off to get at a snag, and only one that's free.
proof fn takes_off_to_free(evening: Evening) {
  claim if evening.partners_intent() is :work(:take_off(part)) {
    evening.situation.snag is some(snag)
      and (part == snag.culprit or holds_in(part, snag.culprit))
      and evening.wardrobe.can_take_off(part)
  }
}

// Whether you held it steady while your partner took off the wrong part, or one that held it in.
spec fn is_freeing(turn: Frame, wrong: Part) -> Bool {
  turn.yours == :hold
    and turn.outcome is :took_off(part, :partner)
    and (part == wrong or holds_in(part, wrong))
}

spec fn warmth_felt(turns: [Frame]) -> Int {
  turns.sum(turn => turn.feelings.sum(felt => felt.warmth))
}

spec fn pride_felt(turns: [Frame]) -> Int {
  turns.sum(turn => turn.feelings.sum(felt => felt.pride))
}
