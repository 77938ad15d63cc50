import ./partner { reply }
import ./samples { about_to_fit, proud, snagged, soft }

fn felt(outlook: Outlook, yours: Move, outcome: Outcome = :nothing) -> List<Feeling> {
  reactions(outlook, yours, reply(outlook, yours), outcome)
}

test "holding a heavy part warms them, and holding a light one eases their pride" {
  expect felt(about_to_fit(:top, proud), :hold, :fitted(:top, :reversed, :partner)) == [:supported]
  expect felt(about_to_fit(:back, proud), :hold, :fitted(:back, :reversed, :partner)) == [:trusted]
}

test "pointing stings only if they were about to fit the part the other way" {
  expect felt(about_to_fit(:top, soft), :point(:as_printed)) == [:corrected]
  expect felt(about_to_fit(:top, soft), :point(:reversed)) == []
  expect felt(Outlook { mood: soft, next: :top }, :point(:reversed)) == []
}

test "pushing in stings, and so does undoing work that nobody has found fault with" {
  expect felt(about_to_fit(:back, soft), :work(:fit(:back, :as_printed))) == [:pushed_aside]
  outlook = Outlook { mood: soft, next: :top, own_work: [:shelf] }
  expect felt(outlook, :work(:take_off(:shelf)), :took_off(:shelf, :you)) == [:second_guessed]
}

test "the same move feels different, depending on who they blame" {
  (yours, theirs) = (snagged(:you(0), proud), snagged(:themselves(0), proud))
  expect (felt(yours, :own_up), felt(theirs, :own_up)) == ([:apologized_to], [:let_off])
  expect (felt(yours, :hold), felt(theirs, :hold)) == ([:stonewalled], [:given_room])
  expect (felt(yours, :accuse), felt(theirs, :accuse)) == ([:accused], [:cornered])
  cover = Move.work(:tape(:shelf))
  expect (felt(yours, cover), felt(theirs, cover)) == ([:brushed_off], [:face_saved])
}

test "it costs something to undo one person's work for the other's mistake" {
  back_off = Outcome.took_off(:back, :partner)
  your_fault = Outlook { ..snagged(:you(0), proud, is_owned: true), own_work: [:back] }
  expect felt(your_fault, :hold, back_off) == [:work_wasted]
  their_fault = Outlook { ..snagged(:themselves(0), proud, is_owned: true), own_work: [:shelf] }
  expect felt(their_fault, :hold, back_off) == [:humbled]
  expect felt(their_fault, :hold, :took_off(:shelf, :partner)) == []
}

test "they're ashamed to tape their own mistake, and resent taping yours" {
  taped = Outcome.taped(:shelf, :partner)
  expect felt(snagged(:themselves(0), proud), :make_tea, taped) == [:ashamed]
  expect felt(snagged(:you(0), proud, turns_waited: 2), :hold, taped) == [:left_to_it]
}
