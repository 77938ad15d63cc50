// What `Evening.play` claims of every turn, in the order that it lists them. Each takes the evening
// as it was before the turn and as it is after, when the turn is its last frame.
import ./blame { Blame, acts_on, blame_for, is_felt_for }
import ./evening { Evening }
import ./mood { Feeling, Felt }
import ./moves { Deeds, Frame, Move }
import ./partner { keeps_to, reply }
import ./parts { Part, holds_in }
import ./reactions { is_felt_on_returning }
import ./secrets { comes_out, is_about_a_secret, is_in_order, on_exposure }
import ./situation { Situation, Snag }
import ./teamwork { both_choose, is_done_alone, tells_of_change, tells_of_sofa, was_chosen }

// A part stays on for as long as anything holds it in.
pub spec fn keeps_held_parts_on(before: Evening, after: Evening) -> Bool {
  every part: Part {
    every outer: Part {
      if before.wardrobe.has(outer) and holds_in(outer, part) { after.wardrobe.has(part) }
    }
  }
}

// A screw is lost or found only as the record says. That they add up is a claim of `Wardrobe`'s.
pub spec fn accounts_for_screws(before: Evening, after: Evening) -> Bool {
  frame = after.frames.last() else return false
  is_held = frame.yours == :hold or frame.theirs == :hold
  tells_of_sofa(frame.outcome, is_held, before.wardrobe, after.wardrobe)
}

// A turn that your partner is out for changes no blame, except for a part that they come back to
// find missing, and they feel nothing about what you do.
pub spec fn blames_only_what_was_seen(before: Evening, after: Evening) -> Bool {
  frame = after.frames.last() else return false
  if before.is_partner_here() { return true }
  keeps_blame = every part: Part {
    is_found_gone = frame.partner_came_back and not after.wardrobe.has(part)
    after.blame(part) == if is_found_gone { :booklet } else { before.blame(part) }
  }

  keeps_blame and every felt in frame.feelings { is_felt_on_returning(felt.feeling) }
}

// A heavy part moves only when both choose to move it. So it never does while your partner is out,
// is shown as refusing, or is too cold to help.
pub spec fn moves_heavy_parts_together(before: Evening, after: Evening) -> Bool {
  frame = after.frames.last() else return false
  every part: Part {
    if part.is_heavy and after.wardrobe.has(part) != before.wardrobe.has(part) {
      both_choose(part, frame.yours.effort(), frame.theirs.effort())
        and before.is_partner_here()
        and before.partners_intent() is not (:fold_arms | :glare | :look_away)
        and before.situation.mood.warmth >= 2
    }
  }
}

// When both do choose to move a part, it moves, unless a mistake stops it and it's said to snag.
pub spec fn does_what_both_choose(before: Evening, after: Evening) -> Bool {
  frame = after.frames.last() else return false
  every part: Part {
    if both_choose(part, frame.yours.effort(), frame.theirs.effort())
        and after.wardrobe.has(part) == before.wardrobe.has(part) {
      before.wardrobe.obstacle(part) is not none
        and frame.outcome is :snagged(blocked, _)
        and blocked == part
    }
  }
}

// Either of you can search, tape a mistake or move a light part, unless the other is at work too.
pub spec fn does_light_jobs_alone(before: Evening, after: Evening) -> Bool {
  frame = after.frames.last() else return false
  (yours, theirs) = (frame.yours.effort(), frame.theirs.effort())
  is_done_alone(:you, yours, theirs, before.wardrobe, frame.outcome)
    and is_done_alone(:partner, theirs, yours, before.wardrobe, frame.outcome)
}

// A mistake comes to light just when it stops a part, and stays until it's undone or taped.
pub spec fn brings_mistakes_to_light(before: Evening, after: Evening) -> Bool {
  frame = after.frames.last() else return false
  after.situation.snag?.culprit == culprit_after(frame.deeds(), before.situation.snag)
    and if frame.outcome is :snagged(_, _) { after.situation.snag is not none }
}

// What your partner does is their reply to your move, and agrees with what the page had shown.
pub spec fn keeps_to_the_forecast(before: Evening, after: Evening) -> Bool {
  frame = after.frames.last() else return false
  keeps_to(before.partners_intent(), frame.yours, frame.theirs)
    and if before.is_partner_here() and before.wardrobe.next_part() is some(next) {
      frame.theirs == reply(before.outlook(next), frame.yours)
    }
}

// What your partner does and feels about a mistake goes by the blame that the record gives.
pub spec fn goes_by_the_blame(before: Evening, after: Evening) -> Bool {
  frame = after.frames.last() else return false
  snag = before.situation.snag
  acts_on(blame_for_snag(snag, before.frames), frame.theirs) and every felt in frame.feelings {
    is_felt_for(blame_for_snag(snag else after.situation.snag, before.frames), felt.feeling)
  }
}

// They only find out how a part goes from its snag or its secret, in the room or as they come back
// into it.
pub spec fn learns_only_by_seeing(before: Evening, after: Evening) -> Bool {
  frame = after.frames.last() else return false
  every part: Part {
    if after.is_in_doubt(part) != before.is_in_doubt(part) {
      (frame.culprit == part or frame.exposed.has(part)) and frame.deeds().partner_saw_the_end()
    }
  }
}

// A secret is made just when you tape a part while your partner is out. It comes out only in the
// ways that `comes_out` lists, and otherwise it's kept for as long as its part is on.
pub spec fn keeps_secrets_until_seen(before: Evening, after: Evening) -> Bool {
  frame = after.frames.last() else return false
  every part: Part {
    is_secret = before.situation.secrets.has(part)
      or (not before.is_partner_here() and frame.outcome == :taped(part, :you))
    is_exposed = is_secret and comes_out(part, frame.deeds(), not before.is_in_doubt(part))
    is_kept = is_secret and not is_exposed and after.wardrobe.has(part)
    frame.exposed.has(part) == is_exposed and after.situation.secrets.has(part) == is_kept
  }
}

// They have one feeling for each secret that comes out, by the blame that they began the turn with.
// Those are the turn's last, and they feel nothing about any other secret.
pub spec fn feels_each_secret_once(before: Evening, after: Evening) -> Bool {
  frame = after.frames.last() else return false
  ends_with_secrets(frame.feelings, frame.exposed, frame.yours, before.frames)
}

// No job of their own finds a secret without a warning.
pub spec fn warns_of_each_secret(before: Evening, after: Evening) -> Bool {
  frame = after.frames.last() else return false
  if frame.theirs.effort() is not :work(_) { return true }
  every part in frame.exposed { before.secrets_at_risk().has(part) }
}

// While you show a secret, nothing else happens.
pub spec fn stops_to_show_a_secret(before: Evening, after: Evening) -> Bool {
  frame = after.frames.last() else return false
  :show(part) = frame.yours else return true
  frame.exposed.has(part)
    and frame.theirs == :watch
    and frame.outcome == :nothing
    and after.minute == before.minute + 5
}

// Your move is added to the record, which shows the evening as it now is and is never rewritten.
pub spec fn records_the_move(before: Evening, yours: Move, after: Evening) -> Bool {
  frame = after.frames.last() else return false
  situation = after.situation
  after.frames.size == before.frames.size + 1
    and after.frames[..before.frames.size] == before.frames
    and (frame.yours, frame.wardrobe, frame.minute) == (yours, after.wardrobe, after.minute)
    and (frame.warmth, frame.pride) == (situation.mood.warmth, situation.mood.pride)
    and (frame.culprit, frame.secrets) == (situation.snag?.culprit, situation.secrets)
}

// A part goes on the way round that was chosen and recorded. Nothing else about any part changes,
// unless the record says so and names the person who chose it.
pub spec fn records_the_work(before: Evening, after: Evening) -> Bool {
  frame = after.frames.last() else return false
  tells_of_change(frame.outcome, before.wardrobe, after.wardrobe)
    and was_chosen(frame.outcome, frame.yours.effort(), frame.theirs.effort())
    and if frame.outcome is :fitted(part, way, by) {
      (by == :you) == (frame.yours == :work(:fit(part, way)))
    }
}

// Your partner sees the turn just when they were in the room for it, and comes back just when their
// outing ends, even if another begins at once. If they're shown leaving, they miss the next turn.
pub spec fn records_who_was_there(before: Evening, after: Evening) -> Bool {
  frame = after.frames.last() else return false
  frame.partner_saw() == before.is_partner_here()
    and frame.partner_came_back == is_last_turn_away(before.situation)
    and if frame.theirs is :leave(_) { not after.is_partner_here() }
}

// They notice a snag in the first turn that ends with it in their sight, and in no other. What they
// feel about that, and about each secret that comes out, is the last that they feel in the turn.
pub spec fn records_what_was_noticed(before: Evening, after: Evening) -> Bool {
  frame = after.frames.last() else return false
  news_count = frame.exposed.size + if frame.noticed is none { 0 } else { 1 }
  frame.noticed == newly_noticed(frame.deeds(), before.situation.snag, frame.culprit)
    and frame.felt_about_news.size == news_count
    and ends_with(frame.feelings, frame.felt_about_news)
}

// The changes that are listed for a turn add up to just how far each meter moved.
pub spec fn records_the_feelings(before: Evening, after: Evening) -> Bool {
  frame = after.frames.last() else return false
  (was, now) = (before.situation.mood, after.situation.mood)
  frame.feelings.sum(felt => felt.warmth) == now.warmth - was.warmth
    and frame.feelings.sum(felt => felt.pride) == now.pride - was.pride
}

// The rest are terms that the claims above share with those of `aftermath_of` and `Evening`.

// Who the record says is blamed for a mistake that's in the way.
pub spec fn blame_for_snag(snag: Snag?, frames: [Frame]) -> Blame? {
  blame_for((try snag).culprit, frames)
}

// The mistake that's in the way once this turn is over, given the snag that there was before it.
pub spec fn culprit_after(deeds: Deeds, before: Snag?) -> Part? {
  if deeds.outcome is :snagged(blocked, _) { return deeds.wardrobe.obstacle(blocked) }
  culprit = (try before).culprit
  if deeds.wardrobe.is_misfitted(culprit) { culprit } else { none }
}

// The culprit that this turn leaves in the way, if your partner sees it now and hadn't before.
pub spec fn newly_noticed(deeds: Deeds, before: Snag?, culprit: Part?) -> Part? {
  if deeds.partner_saw_the_end() and before?.is_noticed != true { culprit } else { none }
}

// Whether your partner is out of the room, and the next turn is the last of their outing.
pub spec fn is_last_turn_away(situation: Situation) -> Bool {
  situation.outing is some(outing) and outing.turns_left <= 1
}

// Whether a turn's feelings about secrets are just its last ones, with one for each that came out,
// in the booklet's order.
pub spec fn ends_with_secrets(
  feelings: [Felt],
  exposed: [Part],
  yours: Move,
  earlier: [Frame],
) -> Bool {
  others = feelings.size - exposed.size
  others >= 0 and is_in_order(exposed) and every i in 0..feelings.size {
    if i < others {
      not is_about_a_secret(feelings[i].feeling)
    } else {
      part = exposed[i - others]
      feelings[i].feeling == on_exposure(blame_for(part, earlier), yours == :show(part))
    }
  }
}

pub spec fn ends_with(feelings: [Felt], last: [Feeling]) -> Bool {
  others = feelings.size - last.size
  others >= 0 and every i in 0..last.size { feelings[others + i].feeling == last[i] }
}
