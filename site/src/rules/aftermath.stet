// The second half of a turn, in which your partner takes in what was done.
import ./blame { acts_on, is_felt_for }
import ./evening { Evening }
import ./mood { Feeling, Felt }
import ./moves { Deeds, Frame }
import ./partner { Outlook }
import ./parts { Part }
import ./reactions { is_felt_on_returning, on_noticing, on_tea, reactions }
import ./secrets { comes_out, is_about_a_secret, on_exposure }
import ./situation { Situation }
import ./turn_claims {
  blame_for_snag, culprit_after, ends_with, ends_with_secrets, is_last_turn_away, newly_noticed,
}

// How your partner took a turn, and the situation that it leaves behind. The other fields are as in
// a `Frame`.
pub data Aftermath {
  situation: Situation,
  feelings: List<Felt>,
  noticed: Part?,
  exposed: List<Part>,
  felt_about_news: List<Feeling>,
}

pub fn aftermath_of(before: Evening, outlook: Outlook, deeds: Deeds) -> Aftermath {
  proved require outlook.snag?.blame == blame_for_snag(before.situation.snag, before.frames)
  proved require acts_on(outlook.snag?.blame, deeds.theirs)
  proved require before.situation.snag is none or deeds.outcome is not :snagged(_, _)
  proved require if deeds.theirs is :leave(_) {
    before.is_partner_here() and deeds.outcome is not :snagged(_, _)
  }

  proved require deeds.partner_saw() == before.is_partner_here()
  proved require if deeds.yours is :show(_) { deeds.partner_saw() }
  proved require deeds.partner_came_back == is_last_turn_away(before.situation)

  // They come and go, and notice a snag once it's in their sight.
  claim if deeds.theirs is :leave(_) { result.situation.outing is not none }
  claim if result.situation.outing is none { deeds.partner_saw_the_end() }
  claim result.situation.snag?.culprit == culprit_after(deeds, before.situation.snag)
  claim if result.situation.snag is some(snag) {
    deeds.wardrobe.obstacle(snag.blocked) == snag.culprit
  }

  claim if result.situation.snag is some(snag) { 0 <= snag.turns_waited <= before.frames.size + 1 }
  claim if result.situation.snag is some(snag) {
    snag.is_noticed == (before.situation.snag?.is_noticed == true or deeds.partner_saw_the_end())
  }

  claim result.noticed
    == newly_noticed(deeds, before.situation.snag, result.situation.snag?.culprit)

  // A secret is kept until it comes out, or its part comes off.
  claim every part: Part {
    is_secret = before.situation.secrets.has(part) or deeds.taped_in_secret() == part
    is_exposed = is_secret and comes_out(part, deeds, before.situation.learned.has(part))
    is_kept = is_secret and not is_exposed and deeds.wardrobe.has(part)
    result.exposed.has(part) == is_exposed and result.situation.secrets.has(part) == is_kept
  }

  // A snag or a secret teaches them how its part goes, whatever they'd been talked into.
  claim every part: Part {
    result.situation.learned.has(part)
      == (before.situation.learned.has(part) or result.noticed == part or result.exposed.has(part))
  }

  claim every part: Part {
    now = result.situation.persuaded.get(part)
    match (deeds.yours, deeds.theirs) {
      _ if result.noticed == part or result.exposed.has(part) => now is none
      (:point(way), :give_way) if part == outlook.next => now == way
      else => now == before.situation.persuaded.get(part)
    }
  }

  // What they feel goes by what they saw, ends with the news, and adds up.
  claim every felt in result.feelings {
    snag = before.situation.snag else result.situation.snag
    is_felt_for(blame_for_snag(snag, before.frames), felt.feeling)
  }

  claim if deeds.theirs is :away(_) {
    every felt in result.feelings { is_felt_on_returning(felt.feeling) }
  }

  claim result.felt_about_news.size
    == result.exposed.size + if result.noticed is none { 0 } else { 1 }
  claim ends_with(result.feelings, result.felt_about_news)
  claim ends_with_secrets(result.feelings, result.exposed, deeds.yours, before.frames)
  claim result.feelings.sum(felt => felt.warmth)
    == result.situation.mood.warmth - before.situation.mood.warmth
  claim result.feelings.sum(felt => felt.pride)
    == result.situation.mood.pride - before.situation.mood.pride

  var situation = before.situation
  var feelings = if deeds.partner_saw() { feelings_about(before, outlook, deeds) } else { [] }
  if situation.pass_outing() is some(feeling) { feelings.push(feeling) }
  situation.note_exchange(outlook.next, deeds.yours, deeds.theirs)
  situation.note_outcome(deeds.outcome, deeds.wardrobe)
  exposed = situation.update_secrets(deeds)
  noticed = situation.notice_snag()

  var felt_about_news = List<Feeling>()
  if noticed is some(culprit) { felt_about_news.push(on_noticing(before.blame(culprit))) }
  felt_about_news.extend(
    exposed.map(part => on_exposure(before.blame(part), deeds.yours == :show(part)))
  )
  feelings.extend(felt_about_news)

  changes = situation.mood.feel_in_turn(feelings)
  is_phone_due = deeds.wardrobe.next_part() is some(next) and before.booklet.phone_rings_at == next
  situation.maybe_leave(feelings, is_phone_due)
  Aftermath { situation, feelings: changes, noticed, exposed, felt_about_news }
}

fn feelings_about(before: Evening, outlook: Outlook, deeds: Deeds) -> List<Feeling> {
  claim every feeling in result { not is_about_a_secret(feeling) }

  var felt = reactions(outlook, deeds.yours, deeds.theirs, deeds.outcome)
  if deeds.yours == :make_tea and on_tea(before.cups_you_made()) is some(feeling) {
    felt.push(feeling)
  }

  has_found_keepsake =
    before.frames.any(earlier => earlier.feelings.any(it => it.feeling == :keepsake))
  if deeds.outcome is :found_screws(_, _) and not has_found_keepsake { felt.push(:keepsake) }
  felt
}

// The record of the whole turn, which ended at that minute.
pub fn Aftermath.frame(self, take deeds: Deeds, minute: Int) -> Frame {
  Frame {
    yours: deeds.yours,
    theirs: deeds.theirs,
    outcome: deeds.outcome,
    wardrobe: deeds.wardrobe,
    partner_came_back: deeds.partner_came_back,
    minute,
    warmth: @situation.mood.warmth,
    pride: @situation.mood.pride,
    feelings: @feelings,
    culprit: @situation.snag?.culprit,
    secrets: @situation.secrets,
    noticed: @noticed,
    exposed: @exposed,
    felt_about_news: @felt_about_news,
  }
}
