// The true story of each mistake, for the end of the evening.
import ./blame { Blame, blame_for }
import ./moves { Frame }
import ./parts { Part }
import ./wardrobe { Person }

pub type Fate = undiscovered | in_the_way | taken_off | taped(by: Person)

// `made_at` is the position of its frame. `blame` is none if your partner never found out.
pub data Mistake {
  key made_at: Int,
  part: Part,
  by: Person,
  fate: Fate = :undiscovered,
  blame: Blame? = none,
  owner: Person? = none,
}

pub fn mistakes_in(frames: [Frame]) -> List<Mistake> {
  var mistakes = List<Mistake>()
  for made_at, frame in frames {
    if frame.outcome is :fitted(part, :reversed, by) {
      mistakes.push(follow(Mistake { made_at, part, by }, frames))
    }
  }

  mistakes
}

// Follows a mistake from the turn after it was made, until the part comes off or the evening ends.
fn follow(take made: Mistake, frames: [Frame]) -> Mistake {
  var mistake = made
  for at in mistake.made_at + 1..frames.size {
    frame = frames[at]
    match frame.outcome {
      :took_off(part, _) if part == mistake.part => return Mistake { ..mistake, fate: :taken_off }
      :worked_around(part, by) if part == mistake.part => mistake.fate = :taped(by)
      else => {}
    }

    if frame.culprit != mistake.part { continue }
    mistake.fate = :in_the_way
    if frame.yours == :own_up { mistake.owner = :you }
    if frame.theirs == :own_up { mistake.owner = :partner }
    if frame.feelings.any(feeling => feeling is :let_down | :embarrassed | :common_enemy) {
      mistake.blame = blame_for(mistake.part, frames[..=at])
    }
  }

  mistake
}
