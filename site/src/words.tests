import ./rules/booklet { booklet_with, print_booklet }
import ./rules/evening { after, fit, take_off, up_to_top }
import ./rules/script { every_move }

fn captions(booklet: Booklet, moves: [Move]) -> List<Text> {
  after(booklet, moves).frames.map(frame => caption(frame, booklet))
}

test "captions say who did what, and name a way round only by its letter" {
  expect captions(booklet_with(misread: [:left_side]), up_to_top() + [:make_tea]) == [
    "You fit the base, way A. Robin holds it steady.",
    "You hold it steady. Robin fits the left side, way B.",
    "You fit the right side, way A. Robin holds it steady.",
    "You hold it steady. Robin fits the shelf, way A.",
    "The top won't go on: the left side is the wrong way round.",
    "You go and make tea. Robin tapes up the left side, and two screws go into a pocket.",
  ]
}

test "captions explain the turns in which nothing gets built" {
  moves: List<Move> = [fit(:base), fit(:left_side), :point(:reversed), :make_tea, :work(:search)]
  expect captions(booklet_with(), moves)[1..] == [
    "You both pull, and neither lets go. The dish of screws goes over.",
    "You point at the diagram, way B. Robin's head shakes, very slightly.",
    "You go and make tea. Robin can't lift the left side alone.",
    "You find 1 screw under the sofa.",
  ]
}

test "the forecast counts down a phone call" {
  booklet = booklet_with(phone_rings_at: :back)
  expect forecast(after(booklet, up_to_top()))
    == "Robin is on the phone, and won't see your next 2 moves."
  expect forecast(after(booklet, up_to_top() + [take_off(:shelf)]))
    == "Robin is on the phone, and won't see your next move."
}

test "every turn of any evening has a caption, and a hint that's true" (
  seed: Int,
  mood: Mood,
  picks: [u8; 40],
) {
  var evening = Evening(print_booklet(seed), mood)
  for pick in picks {
    moves = every_move.filter(move => move != :go_to_bed and evening.allows(move))
    if moves.is_empty() { break }
    progress = moves.filter(move => move is :hold | :work(:fit(_, _)))
    choices = if pick % 3 == 0 { moves } else { progress }
    was_unwilling = mood_words(evening.situation.mood).ends_with("won't help.")
    lost_before = evening.wardrobe.under_sofa
    expect evening.play(choices[Int(pick) / 3 % choices.size])

    words = caption(evening.frames.last() else panic("a turn was played"), evening.booklet)
    expect words.ends_with(".")
    expect not (was_unwilling and words.contains("Robin holds"))
    if words.contains("A screw rolls away") {
      expect evening.wardrobe.under_sofa == lost_before + 1
    }
  }
}
