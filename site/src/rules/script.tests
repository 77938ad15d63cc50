test "any script reads back as it was written" (script: Script) {
  expect read_script(script.text()) == script
}

test "the letters mean what they always have" {
  moves: List<Move> = [:work(:fit(:base, :reversed)), :hold, :make_tea, :work(:tape(:knobs))]
  expect Script { quarrel: :moving, booklet: 12, moves }.text() == "moving-12-lag1"
  expect every_move.size == letters.size
}

test "each gesture keeps its letter, and each part has four in the booklet's order" {
  expect read_script("moving-1-abcdefghij")?.moves == [
    :hold, :point(:as_printed), :point(:reversed), :ask_for_page, :accuse, :own_up, :make_tea,
    :offer_mug, :go_to_bed, :work(:search),
  ]

  for i, four in "klmn opqr stuv wxyz ABCD EFGH IJKL MNOP QRST UVWX YZ01".words().list() {
    part = Part.all[i]
    expect read_script("moving-1-{four}")?.moves == [
      :work(:fit(part, :as_printed)),
      :work(:fit(part, :reversed)),
      :work(:take_off(part)),
      :work(:tape(part)),
    ]
  }
}

test "showing a secret has a letter for each part, which is a digit for any that can be taped" {
  expect read_script("moving-1-23456789_.~")?.moves == Part.all.map(part => Move.show(part))
  expect Part.all.count(part => part.is_reversible()) == 7
    and Part.all[..7].all(part => part.is_reversible())
}

test "damaged text isn't a script" {
  for text in [
    "", "moving-12", "cats-12-a", "moving-0-a", "moving-x-a", "moving-12-a!", "moving-12-é",
    "moving-1-a-a",
  ] {
    expect read_script(text) is none
  }
}

test "a script can't break the rules" {
  expect read_script("dishwasher-1-ka")?.perform()?.frames.size == 2

  // The left side is fitted before the base, and then a move is made after going to bed.
  expect read_script("dishwasher-1-o")?.perform() is none
  expect read_script("dishwasher-1-ia")?.perform() is none
}
