// The page gives a reason for each change of mood. This holds its words against the turn.
import ./rules/evening { Evening }
import ./rules/generators { generated_turns, picked_move }
import ./rules/mood { Mood }
import ./rules/moves { Frame }
import ./rules/parts { Part }

// It goes by the words, so a reason that's added or reworded has to say here what it tells of.
// Whom Robin blames is left to the claims.
fn is_borne_out(reason: Str, before: Evening, frame: Frame) -> Bool {
  (yours, theirs, outcome) = (frame.yours, frame.theirs, frame.outcome)
  removed: Part? = if outcome is :took_off(part, _) { part } else { none }
  match reason {
    "you took the weight" =>
      yours == :hold and outcome is :fitted(part, _, :partner) and part.is_heavy
    "you let them get on with it" => yours == :hold and outcome is :fitted(_, _, :partner)
    "you waited" | "you didn't rub it in" | "they're still waiting" =>
      yours == :hold and outcome == :nothing
    "just how they like it" => yours == :make_tea
    "a second cup" => yours == :make_tea and before.cups_you_made() == 1
    "they made you one back" => theirs == :away(:tea)
    "some fresh air" => theirs == :away(:air)
    "an old ticket stub, under the sofa" => outcome is :found_screws(_, _)
    "it was their turn" => yours is :work(_) and before.partners_intent().effort() is :work(_)
    "being corrected" => yours is :point(way)
      and before.partners_intent().effort() is :work(:fit(_, meant))
      and meant != way
    "you doubted their work" =>
      yours is :work(:take_off(part)) and before.blame(part) is :themselves(_)
    "they see it, and blame you" | "they see it, and blame themselves"
      | "you can both hate the booklet" => frame.culprit is not none
    "you owned up" | "you took the blame for them" => yours == :own_up
    "they owned up" => theirs == :own_up
    "you made them admit it" => yours == :accuse and theirs == :own_up
    "you pointed the finger" => yours == :accuse
    "you covered it up in front of them" | "you covered for them" =>
      outcome is :taped(_, :you) and frame.partner_saw()
    "they covered it up" | "they had to sort it out" => outcome is :taped(_, :partner)
    "their good work, undone" => removed is some(part) and before.blame(part) is :themselves(_)
    "good work undone, for their mistake" =>
      removed is some(part) and before.snag_outlook() is some(snag) and snag.culprit != part
    "you hid it from them" | "you covered for them, and never said"
      | "you went behind their back" =>
        yours is not :show(_) and frame.exposed.any(part => is_your_tape(part, before, frame))
    "you came clean" | "you rubbed it in" | "you let them in on it" =>
      yours is :show(part) and is_your_tape(part, before, frame)
    else => false
  }
}

fn is_your_tape(part: Part, before: Evening, frame: Frame) -> Bool {
  before.wardrobe.fitting(part)?.taped_by == :you or frame.outcome == :taped(part, :you)
}

test "every reason for a change of mood tells of something that happened" (
  seed: Int,
  mood: Mood,
  picks: [u8; 48],
) {
  for turn in generated_turns(seed, mood, picks, picked_move) {
    (before, frame) = (turn.before, turn.frame)
    untrue = frame.feelings.filter(felt => not is_borne_out(felt.feeling.reason, before, frame))
    expect untrue.map(felt => felt.feeling.reason) == []
  }
}
