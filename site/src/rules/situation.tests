const no_warmth = Mood { warmth: 0, pride: 5 }

fn errand_after(take before: Situation, felt: [Feeling], is_phone_due: Bool = false) -> Errand? {
  var situation = before
  situation.maybe_leave(felt, is_phone_due)
  situation.outing?.errand
}

test "they walk out only when a hurt leaves them with no warmth" {
  expect errand_after(Situation { mood: no_warmth }, [:corrected]) == :air
  expect errand_after(Situation { mood: no_warmth }, [:embarrassed]) is none
  expect errand_after(Situation { mood: no_warmth }, []) is none
  expect errand_after(Situation { mood: Mood { warmth: 1, pride: 5 } }, [:corrected]) is none
}

test "the phone rings once, and never during a snag or another errand" {
  calm = Situation { mood: Mood { warmth: 4, pride: 6 } }
  snag = Snag { blocked: :back, culprit: :base }
  expect errand_after(calm, [], is_phone_due: true) == :phone
  expect errand_after(Situation { ..calm, has_phone_rung: true }, [], is_phone_due: true) is none
  expect errand_after(Situation { ..calm, snag }, [], is_phone_due: true) is none
  expect errand_after(Situation { ..calm, outing: Outing { errand: :tea } }, [], is_phone_due: true)
    == :tea
}
