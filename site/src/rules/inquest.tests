import ./booklet { booklet_with }
import ./evening { after, back_onward, fit, take_off, up_to_top }
import ./moves { Move }

fn with_their_side_wrong(moves: [Move]) -> List<Mistake> {
  mistakes_in(after(booklet_with(misread: [:left_side]), moves).frames)
}

const their_side = Mistake { made_at: 1, part: :left_side, by: :partner }

test "a faultless evening has no mistakes" {
  expect mistakes_in(after(booklet_with(), up_to_top() + back_onward()).frames) == []
}

test "a mistake is followed from hidden, to in the way, to taped or taken off" {
  expect with_their_side_wrong(up_to_top()[..4]) == [their_side]
  blamed = Mistake { ..their_side, blame: :themselves(1), fate: :in_the_way }
  expect with_their_side_wrong(up_to_top()) == [blamed]
  expect with_their_side_wrong(up_to_top() + [:make_tea])
    == [Mistake { ..blamed, fate: :taped(:partner) }]
  expect with_their_side_wrong(up_to_top() + [:own_up, :hold, :hold])
    == [Mistake { ..blamed, fate: :taken_off, owner: :you }]
}

test "a mistake that's taped while they're out is never blamed on anyone" {
  moves = [fit(:base, :reversed)] + up_to_top()[1..] + [fit(:back), :work(:work_around(:base))]
  expect mistakes_in(after(booklet_with(phone_rings_at: :back), moves).frames)
    == [Mistake { made_at: 0, part: :base, by: :you, fate: :taped(:you) }]
}

test "the same part fitted wrongly twice is two mistakes" {
  moves = [fit(:base, :reversed), take_off(:base), fit(:base, :reversed)]
  expect mistakes_in(after(booklet_with(), moves).frames).map(it => it.fate)
    == [:taken_off, :undiscovered]
}
