// Tape that you put on while your partner is out is a secret, until they come to see it.
import ./blame { Blame }
import ./mood { Feeling }
import ./moves { Deeds, Frame }
import ./parts { Part, goes_onto, goes_straight_onto }
import ./teamwork { Job }

// Whether this turn puts the tape on that part before your partner's eyes.
pub fn exposes(deeds: Deeds, taped: Part, has_seen_its_snag: Bool) -> Bool {
  claim result == comes_out(taped, deeds, has_seen_its_snag)

  if not deeds.partner_saw() {
    return deeds.partner_came_back and has_seen_its_snag and deeds.wardrobe.has(taped)
  }

  if deeds.yours == :show(taped) { return true }
  match deeds.outcome {
    :took_off(part, _) if part == taped => true
    :fitted(part, _, :partner) | :took_off(part, :partner) => goes_straight_onto(part, taped)
    else => false
  }
}

// Whether your partner would come across the tape on that part, if they got this job done.
pub fn would_expose(job: Job, taped: Part) -> Bool {
  match job {
    :fit(part, _) => goes_straight_onto(part, taped)
    :take_off(part) => part == taped or goes_straight_onto(part, taped)
    else => false
  }
}

// What they feel as a secret comes out, given whom they blame for its part.
pub table on_exposure(blame: Blame, is_shown: Bool) -> Feeling {
  :you(_)        | false => :deceived
  :themselves(_) | false => :shielded
  :booklet       | false => :left_out
  :you(_)        | true  => :confided_in
  :themselves(_) | true  => :shown_up
  :booklet       | true  => :let_in
}

// Whether a secret on this part comes out in this turn, in one of the ways that README.md lists.
pub spec fn comes_out(taped: Part, deeds: Deeds, has_seen_its_snag: Bool) -> Bool {
  if deeds.theirs is :away(_) {
    return deeds.partner_came_back and has_seen_its_snag and deeds.wardrobe.has(taped)
  }

  deeds.yours == :show(taped)
    or (deeds.outcome is :took_off(removed, _) and removed == taped)
    or (deeds.outcome is :took_off(outer, :partner) and goes_onto(outer).has(taped))
    or (deeds.outcome is :fitted(outer, _, :partner) and goes_onto(outer).has(taped))
}

pub spec fn is_about_a_secret(feeling: Feeling) -> Bool {
  feeling is :deceived | :shielded | :left_out | :confided_in | :shown_up | :let_in
}

// Whether these are in the booklet's order, with none twice.
pub spec fn is_in_order(parts: [Part]) -> Bool {
  every later in 0..parts.size {
    every earlier in 0..later { parts[earlier].step() < parts[later].step() }
  }
}

pub spec fn times_exposed(part: Part, frames: [Frame]) -> Int {
  frames.count(frame => frame.exposed.has(part))
}
