import ./generators { generated_turns, picked_move }
import ./mood { Quarrel }
import ./moves { Move }
import ./samples { after, back_onward, booklet_with, fit, take_off, tape, up_to_top }

fn with_their_side_wrong(moves: [Move]) -> List<Mistake> {
  mistakes_in(after(booklet_with(misread: [:left_side]), moves).frames)
}

const their_side = Mistake { made_at: 1, part: :left_side, by: :partner }

test "a faultless evening has no mistakes" {
  expect mistakes_in(after(booklet_with(), up_to_top() + back_onward()).frames) == []
}

test "a mistake is traced from hidden, to in the way, to taped or taken off" {
  expect with_their_side_wrong(up_to_top()[..4]) == [their_side]
  blamed = Mistake { ..their_side, blame: :themselves(1), fate: :in_the_way }
  expect with_their_side_wrong(up_to_top()) == [blamed]
  expect with_their_side_wrong(up_to_top() + [:make_tea])
    == [Mistake { ..blamed, fate: :taped(:partner) }]
  expect with_their_side_wrong(up_to_top() + [:own_up, :hold, :hold])
    == [Mistake { ..blamed, fate: :taken_off, owner: :you }]
}

test "a mistake that's taped while they're out is never blamed on anyone" {
  moves = [fit(:base, :reversed)] + up_to_top()[1..] + [fit(:back), :work(:tape(:base))]
  expect mistakes_in(after(booklet_with(phone_rings_at: :back), moves).frames)
    == [Mistake { made_at: 0, part: :base, by: :you, fate: :taped(:you), secret: :never_seen }]
}

test "a secret belongs to the fitting that was taped, and not to the next one" {
  moves = up_to_top() + [tape(:shelf), take_off(:shelf), :hold, :make_tea, :offer_mug]
  booklet = booklet_with(misread: [:shelf], phone_rings_at: :back)
  evening = after(booklet, moves + [:hold, tape(:shelf), :show(:shelf)])
  expect mistakes_in(evening.frames).map(it => it.secret)
    == [some(:never_seen), some(:shown(12, :themselves(7)))]
}

test "the same part fitted wrongly twice is two mistakes" {
  moves = [fit(:base, :reversed), take_off(:base), fit(:base, :reversed)]
  expect mistakes_in(after(booklet_with(), moves).frames).map(it => it.fate)
    == [:taken_off, :undiscovered]
}

test "whatever is played, the account agrees with the wardrobe and with what the page showed" (
  seed: Int,
  quarrel: Quarrel,
  picks: [u8; 48],
) {
  for turn in generated_turns(seed, quarrel.mood, picks, picked_move) {
    evening = turn.after
    standing = mistakes_in(evening.frames).filter(mistake => mistake.fate != :taken_off)
    expect standing.size == Part.all.count(part => evening.wardrobe.fitting(part)?.way == :reversed)
    for mistake in standing {
      fitting = evening.wardrobe.fitting(mistake.part) else panic("it hasn't come off")
      expect (fitting.way, fitting.by) == (:reversed, mistake.by)
      if evening.situation.snag is some(snag) and snag.culprit == mistake.part {
        shown: Blame? = if snag.is_noticed { evening.blame(snag.culprit) } else { none }
        expect (mistake.fate, mistake.blame, mistake.owner) == (:in_the_way, shown, snag.owner)
      } else if fitting.taped_by is some(person) {
        expect mistake.fate == :taped(person)
      } else {
        expect (mistake.fate, mistake.blame, mistake.owner) == (:undiscovered, none, none)
      }
    }
  }
}
