// The true story of each mistake, for the end of the evening.
import ./blame { Blame, blame_for }
import ./moves { Frame }
import ./parts { Part }
import ./wardrobe { Person }

pub type Fate = undiscovered | in_the_way | taken_off | taped(by: Person)

// What became of tape that you put on in secret. `at` is the position of the frame it came out in.
pub type Secret = never_seen | found(at: Int, blame: Blame) | shown(at: Int, blame: Blame)

// `made_at` is the position of its frame. `blame` is none if your partner never saw its snag.
pub data Mistake {
  key made_at: Int,
  part: Part,
  by: Person,
  fate: Fate = :undiscovered,
  blame: Blame? = none,
  owner: Person? = none,
  secret: Secret? = none,
}

pub fn mistakes_in(frames: [Frame]) -> List<Mistake> {
  // Every part that went on the wrong way round is listed, and nothing else is.
  claim result.size == frames.count(frame => frame.outcome is :fitted(_, :reversed, _))
  claim every i in 1..result.size { result[i - 1].made_at < result[i].made_at }
  claim every mistake in result { is_told_truly(mistake, frames) }

  var mistakes = List<Mistake>()
  for made_at, frame in frames {
    invariant every mistake in mistakes {
      mistake.made_at < made_at and is_told_truly(mistake, frames)
    }

    if frame.outcome is :fitted(part, :reversed, by) {
      mistakes.push(trace_mistake(Mistake { made_at, part, by }, frames))
    }
  }

  mistakes
}

// Whether it names the person who made it, any blame is what the record gave while it was in the
// way, and any secret came out where and how it says.
spec fn is_told_truly(mistake: Mistake, frames: [Frame]) -> Bool {
  0 <= mistake.made_at < frames.size
    and frames[mistake.made_at].outcome == :fitted(mistake.part, :reversed, mistake.by)
    and (mistake.blame is none or any at in mistake.made_at + 1..frames.size {
      frames[at].culprit == mistake.part and mistake.blame == blame_for(mistake.part, frames[..=at])
    })
    and match mistake.secret {
      some(:found(at, blame)) =>
        came_out(mistake, frames, at, blame) and frames[at].yours != :show(mistake.part)
      some(:shown(at, blame)) =>
        came_out(mistake, frames, at, blame) and frames[at].yours == :show(mistake.part)
      else => true
    }
}

spec fn came_out(mistake: Mistake, frames: [Frame], at: Int, blame: Blame) -> Bool {
  mistake.made_at < at < frames.size
    and frames[at].exposed.has(mistake.part)
    and blame == blame_for(mistake.part, frames[..at])
}

// Traces a mistake from the turn after it was made, until the part comes off or the evening ends.
fn trace_mistake(take made: Mistake, frames: [Frame]) -> Mistake {
  proved require is_told_truly(made, frames)
  claim result.made_at == made.made_at and is_told_truly(result, frames)

  var mistake = made
  for at in mistake.made_at + 1..frames.size {
    frame = frames[at]
    if frame.secrets.has(mistake.part) { mistake.secret = :never_seen }
    if frame.exposed.has(mistake.part) {
      blame = blame_for(mistake.part, frames[..at])
      mistake.secret = if frame.yours == :show(mistake.part) {
        :shown(at, blame)
      } else {
        :found(at, blame)
      }
    }

    match frame.outcome {
      :took_off(part, _) if part == mistake.part => return Mistake { ..mistake, fate: :taken_off }
      :taped(part, by) if part == mistake.part => mistake.fate = :taped(by)
      else => {}
    }

    if frame.culprit != mistake.part { continue }
    mistake.fate = :in_the_way
    if frame.yours == :own_up { mistake.owner = :you }
    if frame.theirs == :own_up { mistake.owner = :partner }
    if frame.noticed is not none { mistake.blame = blame_for(mistake.part, frames[..=at]) }
  }

  mistake
}
