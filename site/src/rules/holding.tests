import ./generators { generated_turns, picked_move }
import ./mood { Mood }
import ./samples { after, booklet_with, evening_of, fit, play_all, up_to_top }

fn parts_off(turns: [Frame]) -> List<Part> {
  turns.map(turn => if turn.outcome is :took_off(part, :partner) {
    part
  } else {
    panic("it came off")
  })
}

test "a wrong base takes five turns, once it's owned" {
  var evening = after(booklet_with(), [fit(:base, :reversed)] + up_to_top()[1..] + [:hold])
  expect part_to_free(evening) is none and turns_held(evening).is_empty()

  play_all(edit evening, [:own_up])
  expect part_to_free(evening) == :base
  expect parts_off(turns_held(evening)) == [:top, :shelf, :right_side, :left_side, :base]

  play_all(edit evening, [:hold, :hold, :hold])
  expect parts_off(turns_held(evening)) == [:left_side, :base]

  play_all(edit evening, [:hold])
  expect evening.partners_intent() == :work(:take_off(:base))
  expect part_to_free(evening) is none and turns_held(evening).is_empty()
}

test "nobody has to own a mistake that Robin blames on the booklet" {
  evening = evening_of("dishwasher-1-ggkbasbaAFIaQa")
  expect evening.blame(:back) == :booklet and part_to_free(evening) == :back
  expect parts_off(turns_held(evening)) == [:left_door, :back]
}

// Someone who reads the list of parts to come off, and presses "Hold it steady" for each one that
// Robin is about to take. They don't bother for a list of one.
fn pressed_by_hand(take evening: Evening) -> List<Frame> {
  snag = copy evening.situation.snag else return []
  parts = evening.wardrobe.holding_in(snag.culprit) + [snag.culprit]
  if parts.size == 1 { return [] }

  var turns = List<Frame>()
  for part in parts {
    if evening.is_over() or evening.partners_intent() != :work(:take_off(part)) { break }
    expect evening.play(:hold)
    turns.push(evening.frames.last() else panic("a turn was played"))
  }

  turns
}

// A player who often owns up at once, which makes for more runs.
fn contrite_move(evening: Evening, pick: u8) -> Move {
  if pick % 2 == 0 and evening.allows(:own_up) { :own_up } else { picked_move(evening, pick) }
}

test "at every turn of any evening, it plays what pressing for each part would" (
  seed: Int,
  mood: Mood,
  picks: [u8; 48],
) {
  for turn in generated_turns(seed, mood, picks, contrite_move) {
    evening = turn.after
    expect turns_held(evening) == pressed_by_hand(evening)
    expect (part_to_free(evening) is none) == turns_held(evening).is_empty()
  }
}
