// The terms in which the claims about a turn are stated.
import ./blame { Blame, blame_for }
import ./mood { Felt }
import ./moves { Deeds, Frame, Move }
import ./parts { Part }
import ./secrets { is_about_a_secret, is_in_order, on_exposure }
import ./situation { Situation, Snag }

// Whether your partner is out of the room, and the next turn is the last of their outing.
pub spec fn is_last_turn_away(situation: Situation) -> Bool {
  situation.outing is some(outing) and outing.turns_left <= 1
}

// The mistake that's in the way once this turn is over, given the snag that there was before it.
pub spec fn culprit_after(deeds: Deeds, before: Snag?) -> Part? {
  if deeds.outcome is :snagged(blocked, _) { return deeds.wardrobe.obstacle(blocked) }
  culprit = (try before).culprit
  if deeds.wardrobe.is_misfitted(culprit) { culprit } else { none }
}

// Whether a turn's feelings about secrets are just its last ones, with one for each that came out,
// in the booklet's order.
pub spec fn ends_with_secrets(
  feelings: [Felt],
  exposed: [Part],
  yours: Move,
  earlier: [Frame],
) -> Bool {
  others = feelings.size - exposed.size
  others >= 0 and is_in_order(exposed) and every i in 0..feelings.size {
    if i < others {
      not is_about_a_secret(feelings[i].feeling)
    } else {
      part = exposed[i - others]
      feelings[i].feeling == on_exposure(blame_for(part, earlier), yours == :show(part))
    }
  }
}

// Who the record says is blamed for a mistake that's in the way.
pub spec fn blame_for_snag(snag: Snag?, frames: [Frame]) -> Blame? {
  blame_for((try snag).culprit, frames)
}
