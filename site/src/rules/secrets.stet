// Tape that you put on while your partner is out is a secret, until they come to see it.
import ./blame { Blame }
import ./mood { Feeling }
import ./moves { Frame }
import ./parts { Part, goes_straight_onto }
import ./teamwork { Job }

// Whether what was done in this turn puts the tape on that part before your partner's eyes.
pub fn exposes(frame: Frame, taped: Part) -> Bool {
  if frame.yours == :show(taped) { return true }
  match frame.outcome {
    :took_off(part, _) if part == taped => frame.partner_saw()
    :fitted(part, _, :partner) | :took_off(part, :partner) => goes_straight_onto(part, taped)
    else => false
  }
}

// Whether your partner would come across the tape on that part, if they got this job done.
pub fn would_expose(job: Job, taped: Part) -> Bool {
  match job {
    :fit(part, _) => goes_straight_onto(part, taped)
    :take_off(part) => part == taped or goes_straight_onto(part, taped)
    else => false
  }
}

// What they feel as a secret comes out, given whom they blame for its part.
pub table on_exposure(blame: Blame, is_shown: Bool) -> Feeling {
  :you(_)        | false => :deceived
  :themselves(_) | false => :shielded
  :booklet       | false => :left_out
  :you(_)        | true  => :confided_in
  :themselves(_) | true  => :shown_up
  :booklet       | true  => :let_in
}
